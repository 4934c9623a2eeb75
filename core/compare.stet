// Comparisons. Each draws one digit at a time, until the intervals that it compares are apart.

part proofs/compare

import ./arithmetic
import ./digits { Digits }
import ./fraction { Fraction }
import ./pair { Pair }
import ./ratio { Ratio }
import ./scale { Affine, Interval }
import ./tape as tapes { EndOfTape, Tape }

pub inline fn is_above(edit x: Digits, affine: Affine, threshold: Ratio, edit tape: Tape) -> Bool
    fails EndOfTape {
  claim x.drew(old x, tape, old tape)
  claim if succeeds {
    is_surely_beside(x, affine, threshold.exact(), is_above: result)
  } by {
    interval_settles_side(x, affine, threshold.exact(), result)
  }

  claim if fails {
    tape.remaining() == 0 and straddles(x, affine, threshold.exact())
  }

  loop {
    invariant x.drew(old x, tape, old tape)

    interval = affine.interval(x)
    limit = threshold.top.mul(interval.divisor).shl(interval.shift)
    if interval.high.mul(threshold.bottom).is_at_most(limit) { return false }
    if limit.is_at_most(interval.low.mul(threshold.bottom)) { return true }
    x.extend_to(edit tape, x.count() + 1)
  }
}

// Whether every continuation, once it's scaled, is on this side of the threshold.
pub spec fn is_surely_beside(
  x: Digits,
  affine: Affine,
  threshold: Fraction,
  is_above: Bool,
) -> Bool {
  every value: Fraction {
    if x.may_be(value) {
      if is_above {
        threshold.is_less(affine.at(value))
      } else {
        affine.at(value).is_less(threshold)
      }
    }
  }
}

pub spec fn straddles(x: Digits, affine: Affine, threshold: Fraction) -> Bool {
  affine.lower(x).is_less(threshold) and threshold.is_less(affine.upper(x))
}

pub fn is_less(
  edit x: Digits,
  x_affine: Affine,
  edit y: Digits,
  y_affine: Affine,
  edit tape: Tape,
) -> Bool fails EndOfTape {
  spec start = Pair { x: old x, y: old y, tape: old tape }

  claim Pair { x, y, tape }.drew(start)
  claim if succeeds {
    if result {
      is_surely_less(x, x_affine, y, y_affine)
    } else {
      is_surely_less(y, y_affine, x, x_affine)
    }
  } by {
    if result {
      intervals_settle_order(x, x_affine, y, y_affine)
    } else {
      intervals_settle_order(y, y_affine, x, x_affine)
    }
  }

  claim if fails { tape.remaining() == 0 and overlap(x, x_affine, y, y_affine) }

  race(edit x, edit y, edit tape, (first, second) => {
    invariant Pair { x, y, tape }.drew(start)

    (a, b) = (x_affine.interval(first), y_affine.interval(second))
    proof aligning_keeps_order(a, b)
    proof aligning_keeps_order(b, a)
    (a, b)
  })
}

// Draws digits until the intervals that x and y give are apart, and says whether x's is the lower.
pub inline fn race(
  edit x: Digits,
  edit y: Digits,
  edit tape: Tape,
  intervals_of: fn(Digits, Digits) -> (Interval, Interval),
) -> Bool fails EndOfTape {
  loop {
    (a, b) = intervals_of(x, y)
    (left, right) = (a.aligned_with(b), b.aligned_with(a))
    if left.high.is_at_most(right.low) { return true }
    if right.high.is_at_most(left.low) { return false }

    // A digit of the wider one is likelier to settle it.
    if right.width().is_at_most(left.width()) {
      x.extend_to(edit tape, x.count() + 1)
    } else {
      y.extend_to(edit tape, y.count() + 1)
    }
  }
}

// Whether every continuation of x is less than every continuation of y, once they're scaled.
pub spec fn is_surely_less(x: Digits, x_affine: Affine, y: Digits, y_affine: Affine) -> Bool {
  every a: Fraction {
    every b: Fraction {
      if x.may_be(a) and y.may_be(b) { x_affine.at(a).is_less(y_affine.at(b)) }
    }
  }
}

pub spec fn overlap(x: Digits, x_affine: Affine, y: Digits, y_affine: Affine) -> Bool {
  y_affine.lower(y).is_less(x_affine.upper(x)) and x_affine.lower(x).is_less(y_affine.upper(y))
}
