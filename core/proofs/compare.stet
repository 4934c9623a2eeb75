part of compare

proof fn interval_settles_side(x: Digits, affine: Affine, threshold: Fraction, is_above: Bool) {
  require if is_above {
    threshold.is_at_most(affine.lower(x))
  } else {
    affine.upper(x).is_at_most(threshold)
  }

  claim is_surely_beside(x, affine, threshold, is_above)

  prove every value: Fraction {
    if x.may_be(value) {
      if is_above {
        threshold.is_less(affine.at(value))
      } else {
        affine.at(value).is_less(threshold)
      }
    }
  } by {
    scale.lies_between(affine, x, value)
    if is_above {
      fraction.order_is_transitive(threshold, affine.lower(x), affine.at(value))
    }
  }
}

// Aligning two intervals is cross-multiplying, without the power of two that both sides have.
proof fn aligning_keeps_order(a: Interval, b: Interval) {
  spec shift = max(a.shift, b.shift)
  spec left = a.high.value() * (b.divisor.value() * (1 << (shift - a.shift)))
  spec right = b.low.value() * (a.divisor.value() * (1 << (shift - b.shift)))
  claim (left <= right)
    == (a.high.value() * (b.divisor.value() * (1 << b.shift))
      <= b.low.value() * (a.divisor.value() * (1 << a.shift)))

  common = min(a.shift, b.shift)
  prove left * (1 << common) == a.high.value() * (b.divisor.value() * (1 << b.shift))
  prove right * (1 << common) == b.low.value() * (a.divisor.value() * (1 << a.shift))
}

pub proof fn intervals_settle_order(x: Digits, x_affine: Affine, y: Digits, y_affine: Affine) {
  require x_affine.upper(x).is_at_most(y_affine.lower(y))
  claim is_surely_less(x, x_affine, y, y_affine)

  prove every a: Fraction {
    every b: Fraction {
      if x.may_be(a) and y.may_be(b) { x_affine.at(a).is_less(y_affine.at(b)) }
    }
  } by {
    scale.lies_between(x_affine, x, a)
    scale.lies_between(y_affine, y, b)
    fraction.order_is_transitive(x_affine.at(a), x_affine.upper(x), y_affine.lower(y))
    fraction.order_is_transitive(x_affine.at(a), y_affine.lower(y), y_affine.at(b))
  }
}
