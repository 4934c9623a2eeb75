import ./scale { Scale, affine_of }

const far = 1_000_000_000_000

fn range_of(curve: Curve, lower: Int?, upper: Int?, scale: Scale) -> Range {
  Range {
    curve,
    affine: affine_of(scale),
    lower: lower.map(n => Ratio(n)),
    upper: upper.map(n => Ratio(n)),
  }
}

fn refusal_of(
  curve: Curve,
  lower: Int?,
  upper: Int?,
  factor: Int = 1,
  offset: Int = 0,
) -> BadRange? {
  range_of(curve, lower, upper, Scale(Ratio(factor), Ratio(offset))).refusal()
}

test "limits have to be in order, whatever the factor's sign" {
  (curve, factor) = (each(Curve.all), each(1, -1))
  expect refusal_of(curve, each(2, 3, 2 * far), 2, factor) == :out_of_order
  expect refusal_of(curve, -2, 2, factor) is none
}

test "an exponential has no chance on the other side of its offset" {
  expect refusal_of(:exponential, each(none, -5), each(0, -1)) == :no_chance
  expect refusal_of(:exponential, none, -2 * far) == :no_chance
  expect refusal_of(:exponential, 5, none, factor: -90, offset: 5) == :no_chance
  expect refusal_of(:exponential, 4, none, factor: -90, offset: 5) is none
  expect refusal_of(:exponential, -2 * far, 1) is none and refusal_of(:normal, none, 0) is none
}

test "a range may start at 10^12 in the curve's own units, and no further" {
  curve = each(Curve.all)
  expect refusal_of(curve, far, each(none, 2 * far)) is none
  expect refusal_of(curve, far + 1, none) == :too_far
  expect refusal_of(curve, none, 7 - 3 * far, factor: -3, offset: 7) is none
  expect refusal_of(curve, none, 6 - 3 * far, factor: -3, offset: 7) == :too_far
  expect refusal_of(:normal, none, -far) is none and refusal_of(:normal, none, -far - 1) == :too_far
  expect refusal_of(curve, -2 * far, 2 * far) is none and refusal_of(curve, none, none) is none
}
