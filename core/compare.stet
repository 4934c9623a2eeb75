// Comparisons. Each draws one digit at a time, until the intervals that it compares are apart.

import ./digits { Digits }
import ./ratio { Ratio }
import ./scale { Affine, Interval }
import ./tape as tapes { OutOfBits, Tape }

pub inline fn is_above(edit x: Digits, affine: Affine, threshold: Ratio, edit tape: Tape) -> Bool
    fails OutOfBits {
  // Every continuation agrees. The two sides are fractions, compared by cross-multiplying.
  claim if succeeds {
    limit = threshold.top.value() * affine.denominator_for(x)
    if result {
      affine.least(x) * threshold.bottom.value() >= limit
    } else {
      affine.most(x) * threshold.bottom.value() <= limit
    }
  }

  loop {
    interval = affine.interval(x)
    limit = threshold.top.mul(interval.divisor).shl(interval.shift)
    if interval.high.mul(threshold.bottom).is_at_most(limit) { return false }
    if limit.is_at_most(interval.low.mul(threshold.bottom)) { return true }
    x.extend_to(edit tape, x.count() + 1)
  }
}

pub fn is_less(
  edit x: Digits,
  x_affine: Affine,
  edit y: Digits,
  y_affine: Affine,
  edit tape: Tape,
) -> Bool fails OutOfBits {
  // Every continuation of each agrees.
  claim if succeeds {
    if result {
      is_wholly_below(x, x_affine, y, y_affine)
    } else {
      is_wholly_below(y, y_affine, x, x_affine)
    }
  }

  loop {
    (a, b) = (x_affine.interval(x), y_affine.interval(y))
    (left, right) = (a.aligned_with(b), b.aligned_with(a))
    proof aligning_keeps_order(a, b)
    proof aligning_keeps_order(b, a)
    if left.high.is_at_most(right.low) { return true }
    if right.high.is_at_most(left.low) { return false }

    // A digit of the wider one is likelier to settle it.
    if right.width().is_at_most(left.width()) {
      x.extend_to(edit tape, x.count() + 1)
    } else {
      y.extend_to(edit tape, y.count() + 1)
    }
  }
}

pub spec fn is_wholly_below(x: Digits, x_affine: Affine, y: Digits, y_affine: Affine) -> Bool {
  x_affine.most(x) * y_affine.denominator_for(y) <= y_affine.least(y) * x_affine.denominator_for(x)
}

// Aligning two intervals is cross-multiplying, without the power of two that both sides have.
proof fn aligning_keeps_order(a: Interval, b: Interval) {
  spec shift = max(a.shift, b.shift)
  spec left = a.high.value() * (b.divisor.value() * (1 << (shift - a.shift)))
  spec right = b.low.value() * (a.divisor.value() * (1 << (shift - b.shift)))
  claim if left <= right {
    a.high.value() * (b.divisor.value() * (1 << b.shift))
      <= b.low.value() * (a.divisor.value() * (1 << a.shift))
  }

  common = min(a.shift, b.shift)
  prove left * (1 << common) == a.high.value() * (b.divisor.value() * (1 << b.shift))
  prove right * (1 << common) == b.low.value() * (a.divisor.value() * (1 << a.shift))
}
