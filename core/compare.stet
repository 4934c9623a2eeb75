// Comparisons. Each draws one digit at a time, until the intervals that it compares are apart.

import ./digits { Digits }
import ./ratio { Ratio }
import ./scale { Affine }
import ./tape as tapes { OutOfBits, Tape }

pub inline fn is_above(edit x: Digits, affine: Affine, threshold: Ratio, edit tape: Tape) -> Bool
    fails OutOfBits {
  loop {
    interval = affine.interval(x)
    limit = threshold.top.mul(interval.divisor).shl(interval.shift)
    if interval.high.mul(threshold.bottom).is_at_most(limit) { return false }
    if limit.is_at_most(interval.low.mul(threshold.bottom)) { return true }
    x.extend_to(edit tape, x.count() + 1)
  }
}

pub fn is_less(
  edit x: Digits,
  x_affine: Affine,
  edit y: Digits,
  y_affine: Affine,
  edit tape: Tape,
) -> Bool fails OutOfBits {
  loop {
    (a, b) = (x_affine.interval(x), y_affine.interval(y))
    (left, right) = (a.aligned_with(b), b.aligned_with(a))
    if left.high.is_at_most(right.low) { return true }
    if right.high.is_at_most(left.low) { return false }

    // A digit of the wider one is likelier to settle it.
    if right.width().is_at_most(left.width()) {
      x.extend_to(edit tape, x.count() + 1)
    } else {
      y.extend_to(edit tape, y.count() + 1)
    }
  }
}
