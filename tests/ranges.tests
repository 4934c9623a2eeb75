// Shares of 200,000 draws from tails and intervals. The seeds are fixed, so these tests never fail
// by chance.

import big { Integer }
import random
import ../exactrandom {
  Bits, Curve, Ratio, Sample, Scale, bits_from, bits_of, scaled_exponential_within,
  scaled_normal_within,
}
import ./helpers/request { draw_within }

const draws = 200_000

// The samples, and the bits that they take from there on.
type Drawn { samples: List<Sample>, bits: Bits<random.Rng> }

// Checks the draws' cost, and that it takes no bits to see that each is within its limits.
fn Drawn.new(curve: Curve, above: Ratio? = none, below: Ratio? = none) -> Drawn {
  var bits = bits_from(random.new(1)), no_bits = bits_of([])
  samples = List.filled_by(draws, _ => {
    var x = draw_within(edit bits, curve, above, below)
    if above is some(limit) { expect x.is_above(edit no_bits, limit) }
    if below is some(limit) { expect not x.is_above(edit no_bits, limit) }
    x
  })

  expect bits.used() < 300 * draws
  Drawn { samples, bits }
}

fn Drawn.expect_above(edit self, threshold: Ratio, share: F64) {
  var count = 0
  for edit x in @samples { count += Int(x.is_above(edit @bits, threshold)) }
  expect_share(count, share)
}

fn expect_share(count: Int, share: F64) { expect (F64(count) / F64(draws) - share).abs() < 0.005 }

fn power_of_ten(exponent: Size) -> Integer { Integer.from_int(10).pow(exponent) }

// top / bottom + 1 / small
fn just_over(top: Int, bottom: Int, small: Integer) -> Ratio {
  Ratio.from_big(small.mul_int(top).add_int(bottom), small.mul_int(bottom))
}

test "a normal above 10" {
  set_time_limit(120s)
  var drawn = Drawn(:normal, above: Ratio(10)), total = 0.0
  drawn.expect_above(Ratio(101, 10), 0.3625)
  for edit x in drawn.samples { total += x.to_float(edit drawn.bits) }
  expect (total / F64(draws)).to_fixed(3) == "10.098"
}

test "a normal below -10^6" {
  set_time_limit(120s)
  var drawn = Drawn(:normal, below: Ratio(-1_000_000))
  drawn.expect_above(Ratio(-1_000_000_000_001, 1_000_000), 1.0 - 0.3679)
}

test "a normal above 10^12" {
  set_time_limit(120s)
  var drawn = Drawn(:normal, above: Ratio(1_000_000_000_000))
  drawn.expect_above(just_over(1_000_000_000_000, 1, power_of_ten(12)), 0.3679)
}

test "a normal between -1 and 2" {
  set_time_limit(120s)
  var drawn = Drawn(:normal, Ratio(-1), Ratio(2))
  drawn.expect_above(Ratio(0), 1.0 - 0.4170)
  drawn.expect_above(Ratio(1), 0.1660)
}

test "a normal between 7/3 and 3" {
  set_time_limit(120s)
  var drawn = Drawn(:normal, Ratio(7, 3), Ratio(3))
  drawn.expect_above(Ratio(8, 3), 0.2930)
}

test "a normal above -1/3" {
  set_time_limit(120s)
  var drawn = Drawn(:normal, above: Ratio(-1, 3))
  drawn.expect_above(Ratio(0), 0.7929)
}

test "a normal between -10^300 and 10^300" {
  set_time_limit(120s)
  (huge, one) = (power_of_ten(300), power_of_ten(0))
  var drawn = Drawn(:normal, Ratio.from_big(huge.neg(), one), Ratio.from_big(huge, one))
  drawn.expect_above(Ratio(1), 0.1587)
}

test "a normal between 1/3 and 1/3 + 10^-400" {
  set_time_limit(120s)
  var drawn = Drawn(:normal, Ratio(1, 3), just_over(1, 3, power_of_ten(400))), no_bits = bits_of([])
  threes = "0." + "3".repeat(399)
  for edit x in drawn.samples { expect x.to_decimal(edit no_bits, 399) == threes }
  drawn.expect_above(just_over(1, 3, power_of_ten(400).mul_int(2)), 0.5)
}

test "an exponential between 1000 and 1002" {
  set_time_limit(120s)
  var drawn = Drawn(:exponential, Ratio(1000), Ratio(1002))
  drawn.expect_above(Ratio(1001), 0.2689)
}

test "an exponential between -5 and 1/3" {
  set_time_limit(120s)
  var drawn = Drawn(:exponential, Ratio(-5), Ratio(1, 3))
  expect not drawn.samples.any(x => x.is_negative())
  drawn.expect_above(Ratio(1, 6), 0.4584)
}

test "an exponential above 10^12" {
  set_time_limit(120s)
  var drawn = Drawn(:exponential, above: Ratio(1_000_000_000_000))
  drawn.expect_above(Ratio(1_000_000_000_001), 0.3679)
}

test "rods of 100 mm, give or take 0.1, that are over 101" {
  set_time_limit(120s)
  sign = each(1, -1)
  millimeters = Scale(Ratio(sign, 10), offset: Ratio(100))
  var bits = bits_from(random.new(1)), no_bits = bits_of([]), count = 0
  for _ in 0..draws {
    var rod = scaled_normal_within(edit bits, millimeters, above: Ratio(101))
    expect rod.is_above(edit no_bits, Ratio(101))
    expect rod.sample.is_above(edit no_bits, Ratio(10 * sign)) == (sign > 0)
    count += Int(rod.is_above(edit bits, Ratio(10_101, 100)))
  }

  expect_share(count, 0.3625)
  expect bits.used() < 300 * draws
}

test "an exponential with a factor of -90 and an offset of 5, below -8995" {
  set_time_limit(120s)
  scale = Scale(Ratio(-90), offset: Ratio(5))
  var bits = bits_from(random.new(1)), no_bits = bits_of([]), count = 0
  for _ in 0..draws {
    var x = scaled_exponential_within(edit bits, scale, below: Ratio(-8995))
    expect not x.is_above(edit no_bits, Ratio(-8995))
    expect x.sample.is_above(edit no_bits, Ratio(100))
    count += Int(not x.is_above(edit bits, Ratio(-9085)))
  }

  expect_share(count, 0.3679)
  expect bits.used() < 300 * draws
}
