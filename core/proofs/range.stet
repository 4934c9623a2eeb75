part of range

// The number that a scale takes to this one.
spec fn source_of(scaled: Fraction, affine: Affine) -> Fraction {
  (factor, denominator) = (affine.factor.value(), affine.divisor.value() * (1 << affine.shift))
  Fraction {
    top: scaled.top * denominator - affine.offset.value() * scaled.bottom,
    bottom: max(factor, -factor) * scaled.bottom,
  }.negated_if(factor < 0)
}

// A number is on the same side of a limit before it's scaled and after, unless the factor is
// negative.
proof fn unscaling(affine: Affine, limit: Fraction, value: Fraction) {
  spec (own, scaled) = (source_of(limit, affine), affine.at(value))

  claim limit.is_less(scaled)
    == if affine.factor.value() > 0 { own.is_less(value) } else { value.is_less(own) }
  claim scaled.is_less(limit)
    == if affine.factor.value() > 0 { value.is_less(own) } else { own.is_less(value) }

  denominator = affine.exact_factor().bottom
  left = limit.top * denominator * value.bottom
  right = (affine.factor.value() * value.top + affine.offset.value() * value.bottom) * limit.bottom
  prove limit.top * scaled.bottom == left * denominator
  prove scaled.top * limit.bottom == right * denominator
  multiplying_keeps_order(left, right, denominator)
  multiplying_keeps_order(right, left, denominator)
}

proof fn unscaling_both(affine: Affine, lower: Fraction, upper: Fraction) {
  spec (first, second) = (source_of(lower, affine), source_of(upper, affine))

  claim if lower.is_less(upper) {
    if affine.factor.value() > 0 { first.is_less(second) } else { second.is_less(first) }
  }

  weight = max(affine.factor.value(), -affine.factor.value()) * affine.exact_factor().bottom
  multiplying_keeps_order(upper.top * lower.bottom, lower.top * upper.bottom, weight)
}
