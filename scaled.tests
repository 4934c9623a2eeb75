// Between 1.5 and 2.
fn one_and_a_half() -> Sample {
  var bits = bits_of([0b111_0_1_000])
  exponential(edit bits)
}

test "a scale moves a sample's bounds exactly" {
  x = one_and_a_half()
  expect x.bounds() == (Ratio(3, 2), Ratio(2))
  y = x.scaled(Scale(Ratio(-1, 3), offset: Ratio(1, 10)))
  expect y.bounds() == (Ratio(-17, 30), Ratio(-2, 5))
  back = y.scaled(Scale(Ratio(-3), offset: Ratio(3, 10)))
  expect back.bounds() == (Ratio(3, 2), Ratio(2)) and "{back.sample}" == "1.1…"
}

test "an offset that would swallow a float loses nothing" {
  far = one_and_a_half().scaled(Scale.from_floats(0.25, offset: 1e300))
  expect far.scaled(Scale.from_floats(1.0, offset: -1e300)).bounds() == (Ratio(3, 8), Ratio(1, 2))
}

test "a scale has to be finite, and its factor can't be zero" {
  expect Scale(Ratio(0)) fails :zero_factor
  expect Scale.from_floats(-0.0) fails :zero_factor
  expect Scale.from_floats(1.0, offset: F64.nan()) fails :not_finite
}

test "a sample that's sure to be too large for an Int needs no bits to say so" {
  var x = one_and_a_half().scaled(Scale.from_floats(each(1e300, -1e300))), bits = bits_of([])
  expect x.to_int(edit bits) fails TooLarge {}
}

test "each rounding of a scaled sample takes just the digits that it needs, worked by hand" {
  var bits = bits_of([235])
  var x = exponential(edit bits).scaled(Scale(Ratio(-1, 3), offset: Ratio(1, 10)))
  expect x.to_int(edit bits, :floor) == -1 and x.to_int(edit bits, :ceiling) == 0
  expect bits.used() == 5
  expect x.to_int(edit bits) == 0 and bits.used() == 6
  expect x.to_decimal(edit bits, 1) == "-0.5" and bits.used() == 8
  expect x.bounds() == (Ratio(-29, 60), Ratio(-37, 80))
}
