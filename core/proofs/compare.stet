part of compare

proof fn interval_settles_side(x: Digits, affine: Affine, threshold: Fraction, is_above: Bool) {
  require if is_above {
    threshold.is_at_most(affine.lower(x))
  } else {
    affine.upper(x).is_at_most(threshold)
  }

  claim is_surely_beside(x, affine, threshold, is_above)

  prove every value: Fraction {
    if x.may_be(value) {
      if is_above {
        threshold.is_less(affine.at(value))
      } else {
        affine.at(value).is_less(threshold)
      }
    }
  } by {
    scale.lies_between(affine, x, value)
    if is_above {
      fraction.order_is_transitive(threshold, affine.lower(x), affine.at(value))
    } else {
      fraction.order_is_transitive(affine.at(value), affine.upper(x), threshold)
    }
  }
}

// Aligning two intervals is cross-multiplying, without the power of two that both sides have.
proof fn aligning_keeps_order(a: Interval, b: Interval) {
  spec shift = max(a.shift, b.shift)
  spec left = a.high.value() * (b.divisor.value() * (1 << (shift - a.shift)))
  spec right = b.low.value() * (a.divisor.value() * (1 << (shift - b.shift)))
  claim if left <= right {
    a.high.value() * (b.divisor.value() * (1 << b.shift))
      <= b.low.value() * (a.divisor.value() * (1 << a.shift))
  }

  common = min(a.shift, b.shift)
  prove left * (1 << common) == a.high.value() * (b.divisor.value() * (1 << b.shift))
  prove right * (1 << common) == b.low.value() * (a.divisor.value() * (1 << a.shift))
}
