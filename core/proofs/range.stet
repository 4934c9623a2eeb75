part of range

// The number that a scale takes to this one.
spec fn source_of(scaled: Fraction, affine: Affine) -> Fraction {
  (factor, denominator) = (affine.factor.value(), affine.divisor.value() * (1 << affine.shift))
  Fraction {
    top: scaled.top * denominator - affine.offset.value() * scaled.bottom,
    bottom: max(factor, -factor) * scaled.bottom,
  }.negated_if(factor < 0)
}

// Whether a number is on the same side of a limit before it's scaled and after, or on the other
// side if the factor is negative.
spec fn keeps_its_side(value: Fraction, limit: Fraction, affine: Affine) -> Bool {
  (own, scaled) = (source_of(limit, affine), affine.at(value))
  (is_above, is_below) = (own.is_less(value), value.is_less(own))
  (limit.is_less(scaled), scaled.is_less(limit))
    == if affine.factor.value() > 0 { (is_above, is_below) } else { (is_below, is_above) }
}

proof fn unscaling_limits(asked: Range, value: Fraction) {
  claim if asked.lower is some(limit) { keeps_its_side(value, limit.exact(), asked.affine) }
  claim if asked.upper is some(limit) { keeps_its_side(value, limit.exact(), asked.affine) }

  if asked.lower is some(limit) { unscaling(asked.affine, limit.exact(), value) }
  if asked.upper is some(limit) { unscaling(asked.affine, limit.exact(), value) }
}

proof fn unscaling(affine: Affine, limit: Fraction, value: Fraction) {
  claim keeps_its_side(value, limit, affine)

  scaled = affine.at(value)
  denominator = affine.exact_factor().bottom
  left = limit.top * denominator * value.bottom
  right = (affine.factor.value() * value.top + affine.offset.value() * value.bottom) * limit.bottom
  prove limit.top * scaled.bottom == left * denominator
  prove scaled.top * limit.bottom == right * denominator
  multiplying_keeps_order(left, right, denominator)
  multiplying_keeps_order(right, left, denominator)
}

proof fn unscaling_both(affine: Affine, lower: Fraction, upper: Fraction) {
  spec (first, second) = (source_of(lower, affine), source_of(upper, affine))

  claim if lower.is_less(upper) {
    if affine.factor.value() > 0 { first.is_less(second) } else { second.is_less(first) }
  }

  weight = max(affine.factor.value(), -affine.factor.value()) * affine.exact_factor().bottom
  multiplying_keeps_order(upper.top * lower.bottom, lower.top * upper.bottom, weight)
}
