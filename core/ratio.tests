test "a ratio is kept in its lowest terms" {
  expect "{Ratio(6, -4)}" == "-3/2" and "{Ratio(0, -7)}" == "0" and Ratio(-2, -4) == Ratio(1, 2)
  expect "{Ratio(Int.min_value(), -1)}" == "9223372036854775808"
  expect Ratio(Int.min_value(), Int.min_value()) == Ratio(1)
}

test "Ints and big integers make the same ratio" (numerator: Int, denominator: Int) {
  (top, bottom) = (Integer.from_int(numerator), Integer.from_int(denominator))
  if denominator == 0 {
    expect Ratio(numerator, denominator) fails :zero_denominator
    expect Ratio.from_big(top, bottom) fails :zero_denominator
  } else {
    ratio = Ratio(numerator, denominator)
    expect ratio == Ratio.from_big(top.shl(200), bottom.shl(200))
    expect ratio.numerator().mul(bottom) == top.mul(ratio.denominator())
  }
}

test "a float becomes its exact value" {
  expect Ratio.from_float(0.1) == Ratio(3_602_879_701_896_397, 1 << 55)
  expect Ratio.from_float(-0.0) == Ratio(0) and Ratio.from_float(-2.5) == Ratio(-5, 2)
  expect Ratio.from_float(5e-324).denominator() == Integer.from_int(1).shl(1074)
  expect Ratio.from_float(F64.max_value()).numerator() == Integer.from_float(F64.max_value())
  expect Ratio.from_float(each(F64.nan(), F64.infinity(), -F64.infinity())) fails :not_finite
}

test "any finite float becomes a ratio that divides back to it" (bits: u64, x: F64) {
  for float in [F64.from_bits(bits), x] {
    if not float.is_finite() { continue }
    ratio = Ratio.from_float(float)
    expect ratio.numerator().divide_to_float(ratio.denominator()) == float
  }
}
