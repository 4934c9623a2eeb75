part of quick

proof fn signs_settle_order(x: Digits, y: Digits) {
  claim if x.is_negative() and not y.is_negative() { is_surely_less(x, unscaled, y, unscaled) } by {
    prove unscaled.most(x) * unscaled.denominator_for(y) <= 0
    prove unscaled.least(y) * unscaled.denominator_for(x) >= 0
    compare.intervals_settle_order(x, unscaled, y, unscaled)
  }
}

// `left` and `right` are the two prefixes, cut to the shorter one's count of digits.
proof fn first_digits_settle_order(x: Digits, y: Digits, left: Int, right: Int) {
  spec common = min(x.count(), y.count())

  require x.is_negative() == y.is_negative()
  require is_quotient(left, x.prefix().value(), 1 << (x.count() - common))
  require is_quotient(right, y.prefix().value(), 1 << (y.count() - common))

  claim if left == right { overlap(x, unscaled, y, unscaled) }
  claim if left != right and (left < right) != x.is_negative() {
    is_surely_less(x, unscaled, y, unscaled)
  }

  (a, b) = (x.prefix().value(), y.prefix().value())
  (x_more, y_more) = (1 << (x.count() - common), 1 << (y.count() - common))
  shift_of_sum(common, x.count() - common)
  shift_of_sum(common, y.count() - common)
  prove x_more == 1 or y_more == 1
  prove (left < right) == ((a + 1) * y_more <= b * x_more)
  prove (right < left) == ((b + 1) * x_more <= a * y_more)
  multiplying_keeps_order((a + 1) * y_more, b * x_more, 1 << common)
  multiplying_keeps_order((b + 1) * x_more, a * y_more, 1 << common)
  prove (left < right) == ((a + 1) * (1 << y.count()) <= b * (1 << x.count()))
  prove (right < left) == ((b + 1) * (1 << x.count()) <= a * (1 << y.count()))
  if left != right and (left < right) != x.is_negative() {
    compare.intervals_settle_order(x, unscaled, y, unscaled)
  }
}

proof fn shift_fits(n: i128, width: Int, count: Int) {
  require arithmetic.has_width(max(n, -n), width), count >= 0, width + count <= 124
  claim n <<% count == n * (1 << count)

  shift_of_sum(width, count)
  arithmetic.powers_grow(width + count, 124)
  multiplying_keeps_order(max(n, -n), 1 << width, 1 << count)
  prove -(1 << 124) <= n * (1 << count) <= 1 << 124
}

proof fn shift_is_quotient(n: i128, count: Int) {
  require n >= 0, count >= 0
  claim is_quotient(n >> min(count, 127), n, 1 << count)

  if count > 127 { arithmetic.powers_grow(127, count) }
}

proof fn quotients_bound_span(span: Span, exponent: Int, low: Int, high: Int) {
  spec dropped = span.shift + exponent
  spec (up, down) = (1 << max(-dropped, 0), 1 << max(dropped, 0))

  require span.is_valid()
  require is_quotient(low, span.low * up, down), is_quotient(high, span.high * up - 1, down)

  claim 0 <= low / span.divisor <= high / span.divisor
  claim multiple(low / span.divisor, exponent).is_at_most(span.edge(span.low))
  claim span.edge(span.high).is_at_most(multiple(high / span.divisor + 1, exponent))

  prove 0 <= span.low * up < span.high * up
  prove 0 <= low <= high
  arithmetic.quotient_of_quotient(low / span.divisor, low, span.low * up, down, span.divisor)
  arithmetic.quotient_of_quotient(high / span.divisor, high, span.high * up - 1, down, span.divisor)
  fraction.comparing_a_multiple(low / span.divisor, exponent, span.low, span.divisor, span.shift)
  fraction.comparing_a_multiple(
    high / span.divisor + 1,
    exponent,
    span.high,
    span.divisor,
    span.shift,
  )
}

proof fn span_settles_integer(
  x: Digits,
  affine: Affine,
  span: Span,
  least: Int,
  most: Int,
  mode: Round,
) {
  spec integer = rounding.rounded_halves(span.is_negative, least, mode)

  require span.is_of(x, affine), 0 <= least <= most
  require multiple(least, -1).is_at_most(span.edge(span.low))
  require span.edge(span.high).is_at_most(multiple(most + 1, -1))
  require rounding.rounded_halves(span.is_negative, most, mode) == integer

  claim rounding.surely_rounds_to(x, affine, integer, mode)

  if span.is_negative {
    rounding.halves_settle_integer(x, affine, -most - 1, -least - 1, integer, mode)
  } else {
    rounding.halves_settle_integer(x, affine, least, most, integer, mode)
  }
}
