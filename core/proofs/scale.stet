part of scale

// Once it's scaled, every continuation is strictly inside the interval that the code works with.
pub proof fn lies_between(affine: Affine, x: Digits, value: Fraction) {
  require x.may_be(value)
  claim affine.lower(x).is_less(affine.at(value)) and affine.at(value).is_less(affine.upper(x))

  (prefix, unit) = (x.prefix().value(), 1 << x.count())
  denominator = affine.exact_factor().bottom
  magnitude = value.negated_if(x.is_negative()).top
  slope = if x.is_negative() { -affine.factor.value() } else { affine.factor.value() }
  scaled = (slope * magnitude + affine.offset.value() * value.bottom) * unit

  // Its distance from each end is the slope times its distance from that end before it was scaled.
  (gone, left) =
    (magnitude * unit - prefix * value.bottom, (prefix + 1) * value.bottom - magnitude * unit)
  prove scaled - affine.numerator_at(x, prefix) * value.bottom == slope * gone
    and affine.numerator_at(x, prefix + 1) * value.bottom - scaled == slope * left

  // A negative slope swaps the ends.
  prove if slope > 0 {
    slope * gone > 0 and slope * left > 0
  } else {
    slope * gone < 0 and slope * left < 0
  }

  // Either way, it's between them.
  prove affine.least(x) * value.bottom < scaled < affine.most(x) * value.bottom by {
    cases slope > 0
  }

  shift_of_sum(affine.shift, x.count())

  // The ends are over this denominator.
  prove affine.denominator_for(x) == denominator * unit
  prove affine.at(value).top * affine.denominator_for(x) == scaled * (denominator * denominator)

  // Cross-multiplying leaves the same square on each side.
  prove affine.at(value).bottom == value.bottom * (denominator * denominator)
  multiplying_keeps_order(scaled, affine.least(x) * value.bottom, denominator * denominator)
  multiplying_keeps_order(affine.most(x) * value.bottom, scaled, denominator * denominator)
}
