// The seeds are fixed, so these tests never fail by chance.

import random
import ../exactrandom { Curve, Ratio, Scale, bits_from, exponential, normal, normal_within }
import ./helpers/reference { Fraction, any_limits, fraction }
import ./helpers/request { draw_within }
import ./helpers/rigged { below_a_half }

const draws = 1_000_000

// Takes the counts in a row of bins, the last of which has no upper end, and the true chance of
// being in each bin or a later one.
fn expect_fit(counts: [Int], chance_from: fn(Int) -> F64) {
  var chi_squared = 0.0
  for bin, count in counts {
    later = if bin + 1 == counts.size { 0.0 } else { chance_from(bin + 1) }
    expected = F64(counts.sum()) * (chance_from(bin) - later)
    chi_squared += (F64(count) - expected).powi(2) / expected
  }

  freedom = F64(counts.size - 1)
  expect chi_squared < freedom + 4.0 * (2.0 * freedom).sqrt()
}

test "exponential numbers fit their curve, in steps of 1/16 out to 8" {
  set_time_limit(120s)
  var bits = bits_from(random.new(1)), counts = [0; 129]
  sixteenths = Scale(Ratio(16))
  for _ in 0..draws {
    var x = exponential(edit bits).scaled(sixteenths)
    counts[min(x.to_int(edit bits, :floor), 128)] += 1
  }

  expect_fit(counts, bin => (F64(-bin) / 16.0).exp())
}

test "normal numbers fit their curve, in steps of 1/16 out to 4 on each side" {
  set_time_limit(120s)
  var bits = bits_from(random.new(2)), counts = [0; 129]
  for _ in 0..draws {
    var x = normal(edit bits)
    counts[64 + (16.0 * x.to_float(edit bits, :floor)).floor().to_int_clamped(-64, 64)] += 1
  }

  expect_fit(counts, bin => if bin == 0 {
    1.0
  } else {
    (F64(bin - 64) / 16.0 / 2.0.sqrt()).erfc() / 2.0
  })
}

test "comparing doesn't bias later digits: the lesser of two exponentials has twice the rate" {
  set_time_limit(120s)
  var bits = bits_from(random.new(3)), counts = [0; 65]
  for _ in 0..draws {
    var x = exponential(edit bits), y = exponential(edit bits)
    var lesser = if x.is_less_than(edit bits, edit y) { x } else { y }
    counts[(16.0 * lesser.to_float(edit bits, :floor)).floor().to_int_clamped(0, 64)] += 1
  }

  expect_fit(counts, bin => (F64(-bin) / 8.0).exp())
}

test "starved draws fit their curve, and leave fair bits for the calls that come between" {
  set_time_limit(120s)
  var rng = random.new(4), bits = exactrandom.bits_of([]), counts = [0; 33], digits = [0; 2]
  while counts.sum() < draws / 10 {
    bits.feed(rng.bytes(1))
    var x = normal(edit bits) catch exactrandom.OutOfBits(_) {
      bits.feed(rng.bytes(1))
      digits[below_a_half().digit(edit bits, 1)] += 1
      continue
    }

    var spare = exactrandom.bits_of(rng.bytes(1))
    eighths = 8 * x.integer_part()
      + 4 * x.digit(edit spare, 0)
      + 2 * x.digit(edit spare, 1)
      + x.digit(edit spare, 2)
    counts[min(eighths, 32)] += 1
  }

  expect_fit(counts, bin => (F64(bin) / 8.0 / 2.0.sqrt()).erfc())
  expect_fit(digits, bin => 1.0 - F64(bin) / 2.0)
}

// A row of equal bins. If it's open, then the last bin has no upper end.
data Bins { curve: Curve, lower: Fraction, length: Fraction, is_open: Bool = false }

const bin_count = 32

fn float_of(value: Fraction) -> F64 {
  value.top.divide_to_float(value.bottom) else panic("it's in a float's range")
}

// The area under the curve from a bin on, in units that only suit a comparison with other bins'.
fn Bins.area_from(self, bin: Int) -> F64 {
  (start, step) = (float_of(@lower), float_of(@length) / F64(100 * bin_count))
  var area = 0.0
  for i in 100 * bin..100 * bin_count * if @is_open { 10 } else { 1 } {
    t = step * (F64(i) + 0.5)
    area += (if @curve is :normal { -t * (start + t / 2.0) } else { -t }).exp()
  }

  area
}

test "samples fit their curve across a range, wherever it lies" {
  set_time_limit(120s)
  tiny = fraction(1, 3, -1100)
  bins = each(
    Bins { curve: :normal, lower: fraction(99, 100), length: fraction(101, 100) },
    Bins { curve: :normal, lower: fraction(-5, 2), length: fraction(7, 3) },
    Bins { curve: :normal, lower: fraction(-1, 7), length: fraction(9, 10) },
    Bins { curve: :normal, lower: fraction(-6, 7), length: fraction(1) },
    Bins { curve: :normal, lower: fraction(1), length: fraction(2), is_open: true },
    Bins { curve: :normal, lower: fraction(199, 100), length: fraction(3, 2), is_open: true },
    Bins { curve: :normal, lower: fraction(159, 10), length: fraction(1, 9) },
    Bins { curve: :normal, lower: fraction(-33, 2), length: fraction(1, 7) },
    Bins { curve: :normal, lower: fraction(2_999_999_999_999, 3), length: fraction(1, 3, -38) },
    Bins { curve: :normal, lower: fraction(2_999_999_999_999, 3), length: fraction(1, 3, -36) },
    Bins { curve: :normal, lower: fraction(-1, 11, -1100), length: tiny },
    Bins { curve: :normal, lower: fraction(4).plus(fraction(-1, 5, -1100)), length: tiny },
    Bins { curve: :exponential, lower: fraction(0), length: fraction(99, 100) },
    Bins { curve: :exponential, lower: fraction(1499, 1000), length: fraction(4), is_open: true },
    Bins { curve: :exponential, lower: fraction(2_999_999_999_999, 3), length: fraction(5, 7) },
  )

  lower = bins.lower.ratio()
  upper: Ratio? = if bins.is_open { none } else { bins.lower.plus(bins.length).ratio() }
  to_bin = Scale(Ratio(1), offset: Ratio.from_big(bins.lower.top.neg(), bins.lower.bottom))
    .then(Scale(Ratio.from_big(bins.length.bottom.mul_int(bin_count), bins.length.top)))
  var bits = bits_from(random.new(5)), counts = [0; bin_count]
  for _ in 0..draws / 10 {
    bin = draw_within(edit bits, bins.curve, lower, upper).scaled(to_bin).to_int(edit bits, :floor)
    counts[if bins.is_open { min(bin, bin_count - 1) } else { bin }] += 1
  }

  expect_fit(counts, bin => bins.area_from(bin) / bins.area_from(0))
}

test "two ranges that starve each other both fit their curve" {
  set_time_limit(120s)
  var rng = random.new(6), bits = exactrandom.bits_of([]), spare = bits_from(random.new(7))
  var counts = [[0; bin_count]; 2]
  for _ in 0..draws / 2 {
    which = rng.below(2)
    bits.feed(rng.bytes(1))
    x = normal_within(edit bits, above: Ratio(2 + which)) catch exactrandom.OutOfBits(_) {
      continue
    }

    to_bin = Scale(Ratio(bin_count), offset: Ratio(-bin_count * (2 + which)))
    counts[which][min(x.scaled(to_bin).to_int(edit spare, :floor), bin_count - 1)] += 1
  }

  for which in 0..2 {
    tail = F64(2 + which)
    expect_fit(
      counts[which],
      bin => ((tail + F64(bin) / F64(bin_count)) / 2.0.sqrt()).erfc() / (tail / 2.0.sqrt()).erfc(),
    )
  }
}

test "a draw takes under 300 bits on average, whatever its range" (seed: Int) {
  var rng = random.new(seed), bits = bits_from(random.stream(seed, 1))
  (lower, upper) = any_limits(edit rng)
  for _ in 0..100 { _ = normal_within(edit bits, lower, upper) }
  expect bits.used() < 300 * 100
}

test "so does one that's just on either side of where the sampler changes its method" {
  set_time_limit(120s)
  (curve, power) = (each(Curve.all), each(0, 1, 2, 39))
  var bits = bits_from(random.new(8))
  for lower in [
    fraction(-1, 1000, -power),
    fraction(0),
    fraction(1 << power),
    fraction((1000 << power) - 1, 1000),
  ] {
    for eighths in 1..=17 {
      limits = (lower.ratio(), lower.plus(fraction(125 * eighths - 1, 1000, -power)).ratio())
      before = bits.used()
      for _ in 0..100 { _ = draw_within(edit bits, curve, limits.0, limits.1) }
      expect bits.used() - before < 300 * 100
    }
  }
}
