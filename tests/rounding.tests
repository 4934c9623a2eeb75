import big { Integer }
import random
import ../exactrandom { OutOfBits, Ratio, Scale, TooLarge, bits_of, exponential }
import ./helpers/reference {
  Fraction, Line, any_bits, any_line, any_sample, fraction, without_last_digit,
}

// Every continuation rounds to the answer, and that wasn't yet so before the last digit was drawn.
fn expect_just_settled<T: Equal + Owned>(
  answer: T,
  line: Line,
  before: Str,
  after: Str,
  round: fn(Fraction) -> T,
) {
  expect after.starts_with(before.trim_suffix("…"))
  for extreme in line.extremes(after) { expect round(extreme) == answer }
  if after != before {
    earlier = line.extremes(without_last_digit(after))
    expect round(earlier[0]) != round(earlier[1])
  }
}

fn plain_units(value: Fraction, places: Size, mode: Round) -> Integer? {
  value.top.mul(Integer.from_int(10).pow(places)).div_rounded(value.bottom, mode)
}

fn units_in(decimal: Str, places: Size) -> Integer? {
  expect (decimal.cut('.').1 else "").size == places
  Integer.parse_decimal(decimal.replace(".", ""))
}

type Places = Int where 0 <= it <= 50

test "a sample rounds to an integer or a decimal as soon as every continuation agrees" (
  seed: Int,
  places: Places,
) {
  mode = each(Round.all)
  var rng = random.new(seed)
  var x = any_sample(edit rng), bits = any_bits(edit rng)
  drawn = "{x}"
  integer = some(Integer.from_int(x.to_int(edit bits, mode)))
  expect_just_settled(integer, Line {}, drawn, "{x}", value => plain_units(value, 0, mode))

  before = "{x}"
  units = units_in(x.to_decimal(edit bits, places, mode), places)
  expect_just_settled(units, Line {}, before, "{x}", value => plain_units(value, places, mode))
}

test "a scaled sample rounds to a decimal as soon as every continuation agrees" (
  seed: Int,
  places: Places,
) {
  mode = each(Round.all)
  var rng = random.stream(seed, Int(mode))
  line = any_line(edit rng)
  var x = any_sample(edit rng).scaled(line.scale()), bits = any_bits(edit rng)
  before = "{x.sample}"
  units = units_in(x.to_decimal(edit bits, places, mode), places)
  expect_just_settled(units, line, before, "{x.sample}", value => plain_units(value, places, mode))

  if x.to_decimal(edit bits, 0, mode).to_int() is some(integer) {
    expect x.to_int(edit bits, mode) == integer
  } else {
    expect x.to_int(edit bits, mode) fails TooLarge {}
  }
}

test "so does a decimal with hundreds of places" (seed: Int) {
  var rng = random.new(seed)
  var x = any_sample(edit rng), bits = any_bits(edit rng)
  (before, places, mode) = ("{x}", rng.below(700), Round.all[rng.below(7)])
  units = units_in(x.to_decimal(edit bits, places, mode), places)
  expect_just_settled(units, Line {}, before, "{x}", value => plain_units(value, places, mode))
}

// TooLarge is an answer too. Its two sides are told apart, since all the Ints lie between them.
type IntAnswer = fits(Int) | too_low | too_high

fn too_large(value: Fraction) -> IntAnswer {
  if value.top.negative { :too_low } else { :too_high }
}

fn plain_int(value: Fraction, mode: Round) -> IntAnswer {
  if plain_units(value, 0, mode)?.to_int() is some(n) { :fits(n) } else { too_large(value) }
}

fn expect_scaled_int(edit rng: random.Rng, line: Line, mode: Round) {
  var x = any_sample(edit rng).scaled(line.scale()), bits = any_bits(edit rng)
  before = "{x.sample}"
  answer = IntAnswer.fits(x.to_int(edit bits, mode)) catch TooLarge(_) {
    too_large(line.at("{x.sample}", "1"))
  }

  expect_just_settled(answer, line, before, "{x.sample}", value => plain_int(value, mode))
}

test "a scaled sample rounds to an Int, or is too large, as soon as every continuation agrees" (
  seed: Int,
) {
  mode = each(Round.all)
  var rng = random.stream(seed, Int(mode))
  line = any_line(edit rng)
  expect_scaled_int(edit rng, line, mode)
}

test "so does one that's close to either end of the Ints" {
  (sign, mode) = (each(-1, 1), each(Round.all))
  var rng = random.stream(sign, Int(mode))
  for exponent in [-2, 0, 1, 2, 30, 60, 61, 62, 63, 64] {
    for offset in [fraction(0), fraction(sign, exponent: 63), fraction(sign * Int.max_value())] {
      for direction in [-1, 1] {
        factor = fraction(direction, exponent: exponent)
        expect_scaled_int(edit rng, Line { factor, offset }, mode)
      }
    }
  }
}

test "a decimal has a digit before its point, and zero has no sign" {
  // This is just under -1/64.
  var bits = bits_of([0b0_1_000010, 0, 0, 0])
  var x = exponential(edit bits).scaled(Scale(Ratio(-1)))
  expect x.to_decimal(edit bits, 0) == "0" and x.to_decimal(edit bits, 0, :floor) == "-1"
  expect x.to_decimal(edit bits, 1) == "0.0" and x.to_decimal(edit bits, 3) == "-0.016"
  expect x.to_decimal(edit bits, 5) == "-0.01563"
  expect x.to_decimal(edit bits, 1 << 56) fails OutOfBits { is_stuck: false }
}

// The exact value of a positive F64. Infinity counts as 2^1024.
fn exact(x: F64) -> Fraction {
  if not x.is_finite() { return fraction(1, exponent: 1024) }
  (significand, exponent) = x.frexp()
  fraction(significand.ldexp(53).to_int() else panic("it's finite"), exponent: exponent - 53)
}

// Searches the positive floats, which are in the order of their bits, for the two around a value.
fn plain_float(
  value: Fraction,
  mode: Round,
  infinity: u64,
  sign_bit: u64,
  value_of: fn(u64) -> Fraction,
) -> u64 {
  magnitude = Fraction { ..value, top: value.top.abs() }
  var below = u64(0), above = infinity
  while above - below > 1 {
    middle = (below + above) / 2
    if value_of(middle).is_less(magnitude) { below = middle } else { above = middle }
  }

  is_away = match mode {
    :up => true
    :down => false
    :floor => value.top.negative
    :ceiling => not value.top.negative
    else => value_of(below).halfway_to(value_of(above)).is_less(magnitude)
  }

  (if is_away { above } else { below }) + if value.top.negative { sign_bit } else { 0 }
}

fn plain_f64(value: Fraction, mode: Round) -> u64 {
  plain_float(value, mode, F64.infinity().bits(), 1 << 63, bits => exact(F64.from_bits(bits)))
}

fn plain_f32(value: Fraction, mode: Round) -> u32 {
  u32(plain_float(value, mode, F32.infinity().bits(), 1 << 31, bits => {
    exact(min(F64(F32.from_bits(u32(bits))), 1.0.ldexp(128)))
  }))
}

test "a sample rounds to a float as soon as every continuation agrees" (seed: Int) {
  mode = each(Round.all)
  var rng = random.stream(seed, Int(mode))
  var x = any_sample(edit rng), bits = any_bits(edit rng)
  for is_single in [rng.chance(0.5), rng.chance(0.5)] {
    before = "{x}"
    if is_single {
      single = x.to_f32(edit bits, mode).bits()
      expect_just_settled(single, Line {}, before, "{x}", value => plain_f32(value, mode))
    } else {
      double = x.to_float(edit bits, mode).bits()
      expect_just_settled(double, Line {}, before, "{x}", value => plain_f64(value, mode))
    }
  }
}

fn expect_scaled_floats(edit rng: random.Rng, line: Line, mode: Round) {
  var x = any_sample(edit rng).scaled(line.scale()), bits = any_bits(edit rng)
  drawn = "{x.sample}"
  single = x.to_f32(edit bits, mode).bits()
  expect_just_settled(single, line, drawn, "{x.sample}", value => plain_f32(value, mode))

  before = "{x.sample}"
  double = x.to_float(edit bits, mode).bits()
  expect_just_settled(double, line, before, "{x.sample}", value => plain_f64(value, mode))
}

test "a scaled sample rounds to a float as soon as every continuation agrees" (seed: Int) {
  mode = each(Round.all)
  var rng = random.stream(seed, Int(mode))
  line = any_line(edit rng)
  expect_scaled_floats(edit rng, line, mode)
}

test "floats round rightly where they underflow, turn subnormal, change exponent or overflow" {
  var rng = random.new(1)
  for exponent in [-1075, -1074, -1022, -150, -149, -126, 0, 128, 1024] {
    edge = fraction(1, exponent: exponent)
    for mode in [Round.down, :up, :floor, :half_even] {
      expect_scaled_floats(edit rng, Line { factor: edge }, mode)
      for precision in [24, 53] {
        factor = fraction(1, exponent: exponent - precision)
        expect_scaled_floats(edit rng, Line { factor, offset: edge }, mode)
      }
    }
  }
}

test "a sample that begins with many zeros still gets a float's full precision" {
  zero_bytes = each(0, 8, 9, 12, 15, 16, 18, 19, 127, 128, 133, 134, 140)
  mode = each(Round.down, :up, :half_even)
  var bits = bits_of([u8(0b0_1_000000)] + List.filled(zero_bytes, u8(0)) + random.new(1).bytes(9))
  var x = exponential(edit bits)
  single = x.to_f32(edit bits, mode).bits()
  expect_just_settled(single, Line {}, "0.0…", "{x}", value => plain_f32(value, mode))
  double = x.to_float(edit bits, mode).bits()
  expect_just_settled(double, Line {}, "0.0…", "{x}", value => plain_f64(value, mode))
}
