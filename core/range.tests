import random
import ./scale { Scale, affine_of, unscaled }

const far = 1_000_000_000_000

fn range_of(curve: Curve, lower: Int?, upper: Int?, scale: Scale) -> Range {
  Range {
    curve,
    affine: affine_of(scale),
    lower: lower.map(n => Ratio(n)),
    upper: upper.map(n => Ratio(n)),
  }
}

fn refusal_of(
  curve: Curve,
  lower: Int?,
  upper: Int?,
  factor: Int = 1,
  offset: Int = 0,
) -> BadRange? {
  range_of(curve, lower, upper, Scale(Ratio(factor), Ratio(offset))).refusal()
}

test "limits have to be in order, whatever the factor's sign" {
  (curve, factor) = (each(Curve.all), each(1, -1))
  expect refusal_of(curve, each(2, 3, 2 * far), 2, factor) == :out_of_order
  expect refusal_of(curve, -2, 2, factor) is none
}

test "an exponential has no chance on the other side of its offset" {
  expect refusal_of(:exponential, each(none, -5), each(0, -1)) == :no_chance
  expect refusal_of(:exponential, none, -2 * far) == :no_chance
  expect refusal_of(:exponential, 5, none, factor: -90, offset: 5) == :no_chance
  expect refusal_of(:exponential, 4, none, factor: -90, offset: 5) is none
  expect refusal_of(:exponential, -2 * far, 1) is none and refusal_of(:normal, none, 0) is none
}

test "a range may start at 10^12 in the curve's own units, and no further" {
  curve = each(Curve.all)
  expect refusal_of(curve, far, each(none, 2 * far)) is none
  expect refusal_of(curve, far + 1, none) == :too_far
  expect refusal_of(curve, none, 7 - 3 * far, factor: -3, offset: 7) is none
  expect refusal_of(curve, none, 6 - 3 * far, factor: -3, offset: 7) == :too_far
  expect refusal_of(:normal, none, -far) is none and refusal_of(:normal, none, -far - 1) == :too_far
  expect refusal_of(curve, -2 * far, 2 * far) is none and refusal_of(curve, none, none) is none
}

test "a number that shares a limit's digits is placed by the first that differs, however late" {
  // One third is 0.010101… in binary.
  (tied, last) = (each(0, 1, 50), each(u8(0b0101_0100), u8(0b0101_0110)))
  is_lower = each(true, false)
  range = Range {
    curve: :normal,
    affine: unscaled,
    lower: if is_lower { Ratio(1, 3) } else { none },
    upper: if is_lower { none } else { Ratio(1, 3) },
  }

  var x = Digits.above(0), tape = Tape.new(List.filled(tied, u8(0x55)))
  expect range.lands_inside(edit x, edit tape) fails EndOfTape {}
  tape.append([last])
  is_above = last > 0x55
  expect range.lands_inside(edit x, edit tape) == (is_above == is_lower)
  expect x.count() == 8 * tied + if is_above { 7 } else { 8 }
}

test "a sample's bounds are within its range" (
  curve: Curve,
  lower: i8?,
  upper: i8?,
  factor: i8,
  offset: i8,
  seed: Int,
) {
  scale = Scale(Ratio(2 * Int(factor) + 1, 7), Ratio(offset))
  range = range_of(curve, lower.map(n => Int(n)), upper.map(n => Int(n)), scale)
  if range.refusal() is not none { return }
  var tape = Tape.new(random.new(seed).bytes(2000))
  for _ in 0..20 {
    x = range.draw(edit tape)
    (low, high) = range.affine.bounds(x)
    if lower is some(limit) { expect not Limit.of(low).is_less(Limit(limit)) }
    if upper is some(limit) { expect not Limit(limit).is_less(Limit.of(high)) }
    expect curve is :normal or not x.is_negative()
  }
}
