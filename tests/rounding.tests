import big { Integer }
import random
import ../exactrandom { OutOfBits, Ratio, Scale, TooLarge, bits_of, exponential }
import ./reference { Fraction, Line, any_bits, any_line, any_sample, without_last_digit }

// Every continuation rounds to the answer, and that wasn't yet so before the last digit was drawn.
fn expect_just_settled<T: Equal + Owned>(
  answer: T,
  line: Line,
  before: Str,
  after: Str,
  round: fn(Fraction) -> T,
) {
  expect after.starts_with(before.trim_suffix("…"))
  for extreme in line.extremes(after) { expect round(extreme) == answer }
  if after != before {
    earlier = line.extremes(without_last_digit(after))
    expect round(earlier[0]) != round(earlier[1])
  }
}

fn plain_units(value: Fraction, places: Size, mode: Round) -> Integer? {
  value.top.mul(Integer.from_int(10).pow(places)).div_rounded(value.bottom, mode)
}

fn units_in(decimal: Str, places: Size) -> Integer? {
  expect (decimal.cut('.').1 else "").size == places
  Integer.parse_decimal(decimal.replace(".", ""))
}

type Places = Int where 0 <= it <= 50

test "a sample rounds to an integer or a decimal as soon as every continuation agrees" (
  seed: Int,
  places: Places,
) {
  mode = each(Round.all)
  var rng = random.new(seed)
  var x = any_sample(edit rng), bits = any_bits(edit rng)
  drawn = "{x}"
  integer = some(Integer.from_int(x.to_int(edit bits, mode)))
  expect_just_settled(integer, Line {}, drawn, "{x}", value => plain_units(value, 0, mode))

  before = "{x}"
  units = units_in(x.to_decimal(edit bits, places, mode), places)
  expect_just_settled(units, Line {}, before, "{x}", value => plain_units(value, places, mode))
}

test "a scaled sample rounds to a decimal as soon as every continuation agrees" (
  seed: Int,
  places: Places,
) {
  mode = each(Round.all)
  var rng = random.stream(seed, Int(mode))
  line = any_line(edit rng)
  var x = any_sample(edit rng).scaled(line.scale()), bits = any_bits(edit rng)
  before = "{x.sample}"
  units = units_in(x.to_decimal(edit bits, places, mode), places)
  expect_just_settled(units, line, before, "{x.sample}", value => plain_units(value, places, mode))

  if x.to_decimal(edit bits, 0, mode).to_int() is some(integer) {
    expect x.to_int(edit bits, mode) == integer
  } else {
    expect x.to_int(edit bits, mode) fails TooLarge {}
  }
}

test "a decimal has a digit before its point, and zero has no sign" {
  // This is just under -1/64.
  var bits = bits_of([0b0_1_000010, 0, 0, 0])
  var x = exponential(edit bits).scaled(Scale(Ratio(-1)))
  expect x.to_decimal(edit bits, 0) == "0" and x.to_decimal(edit bits, 0, :floor) == "-1"
  expect x.to_decimal(edit bits, 1) == "0.0" and x.to_decimal(edit bits, 3) == "-0.016"
  expect x.to_decimal(edit bits, 5) == "-0.01563"
  expect x.to_decimal(edit bits, 1 << 56) fails OutOfBits {}
}
