// The seeds are fixed, so these tests never fail by chance.

import random
import ../exactrandom { Ratio, Scale, bits_from, exponential, normal }

const draws = 1_000_000

// Takes the counts in a row of bins, the last of which has no upper end, and the true chance of
// being in each bin or a later one.
fn expect_fit(counts: [Int], chance_from: fn(Int) -> F64) {
  var chi_squared = 0.0
  for bin, count in counts {
    later = if bin + 1 == counts.size { 0.0 } else { chance_from(bin + 1) }
    expected = F64(counts.sum()) * (chance_from(bin) - later)
    chi_squared += (F64(count) - expected).powi(2) / expected
  }

  freedom = F64(counts.size - 1)
  expect chi_squared < freedom + 4.0 * (2.0 * freedom).sqrt()
}

test "exponential numbers fit their curve, in steps of 1/16 out to 8" {
  set_time_limit(120s)
  var bits = bits_from(random.new(1)), counts = [0; 129]
  sixteenths = Scale(Ratio(16))
  for _ in 0..draws {
    var x = exponential(edit bits).scaled(sixteenths)
    counts[min(x.to_int(edit bits, :floor), 128)] += 1
  }

  expect_fit(counts, bin => (F64(-bin) / 16.0).exp())
}

test "normal numbers fit their curve, in steps of 1/16 out to 4 on each side" {
  set_time_limit(120s)
  var bits = bits_from(random.new(2)), counts = [0; 129]
  for _ in 0..draws {
    var x = normal(edit bits)
    counts[64 + (16.0 * x.to_float(edit bits, :floor)).floor().to_int_clamped(-64, 64)] += 1
  }

  expect_fit(counts, bin => if bin == 0 {
    1.0
  } else {
    (F64(bin - 64) / 16.0 / 2.0.sqrt()).erfc() / 2.0
  })
}

test "comparing doesn't bias later digits: the lesser of two exponentials has twice the rate" {
  set_time_limit(120s)
  var bits = bits_from(random.new(3)), counts = [0; 65]
  for _ in 0..draws {
    var x = exponential(edit bits), y = exponential(edit bits)
    var lesser = if x.is_less_than(edit bits, edit y) { x } else { y }
    counts[(16.0 * lesser.to_float(edit bits, :floor)).floor().to_int_clamped(0, 64)] += 1
  }

  expect_fit(counts, bin => (F64(-bin) / 8.0).exp())
}

test "starved draws fit their curve, and leave fair bits for the calls that come between" {
  set_time_limit(120s)
  var rng = random.new(4), bits = exactrandom.bits_of([]), counts = [0; 33], digits = [0; 2]
  while counts.sum() < draws / 10 {
    bits.feed(rng.bytes(1))
    var x = normal(edit bits) catch exactrandom.OutOfBits(_) {
      var own = exactrandom.bits_of([0b01_000000])
      bits.feed(rng.bytes(1))
      digits[exponential(edit own).digit(edit bits, 1)] += 1
      continue
    }

    var spare = exactrandom.bits_of(rng.bytes(1))
    eighths = 8 * x.integer_part()
      + 4 * x.digit(edit spare, 0)
      + 2 * x.digit(edit spare, 1)
      + x.digit(edit spare, 2)
    counts[min(eighths, 32)] += 1
  }

  expect_fit(counts, bin => (F64(bin) / 8.0 / 2.0.sqrt()).erfc())
  expect_fit(digits, bin => 1.0 - F64(bin) / 2.0)
}
