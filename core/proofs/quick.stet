part of quick

proof fn signs_settle_order(x: Digits, y: Digits) {
  claim if x.is_negative() and not y.is_negative() { is_surely_less(x, unscaled, y, unscaled) } by {
    compare.intervals_settle_order(x, unscaled, y, unscaled)
  }
}

// `left` and `right` are the two prefixes, cut to the shorter one's count of digits.
proof fn first_digits_settle_order(x: Digits, y: Digits, left: Int, right: Int) {
  spec common = min(x.count(), y.count())

  require x.is_negative() == y.is_negative()
  require is_quotient(left, x.prefix().value(), 1 << (x.count() - common))
  require is_quotient(right, y.prefix().value(), 1 << (y.count() - common))

  claim if left == right { overlap(x, unscaled, y, unscaled) }
  claim if left != right and (left < right) != x.is_negative() {
    is_surely_less(x, unscaled, y, unscaled)
  }

  (a, b) = (x.prefix().value(), y.prefix().value())
  (x_more, y_more) = (1 << (x.count() - common), 1 << (y.count() - common))
  shift_of_sum(common, x.count() - common)
  shift_of_sum(common, y.count() - common)
  prove x_more == 1 or y_more == 1
  prove (left < right) == ((a + 1) * y_more <= b * x_more)
  prove (right < left) == ((b + 1) * x_more <= a * y_more)
  multiplying_keeps_order((a + 1) * y_more, b * x_more, 1 << common)
  multiplying_keeps_order((b + 1) * x_more, a * y_more, 1 << common)
  prove (right < left) == ((b + 1) * (1 << x.count()) <= a * (1 << y.count()))
  if left != right and (left < right) != x.is_negative() {
    compare.intervals_settle_order(x, unscaled, y, unscaled)
  }
}

proof fn shift_fits(n: i128, width: Int, count: Int) {
  require arithmetic.has_width(max(n, -n), width), count >= 0, width + count <= 124
  claim n <<% count == n * (1 << count)

  arithmetic.powers_grow(width + count, 124)
  multiplying_keeps_order(max(n, -n), 1 << width, 1 << count)
}

proof fn quotients_bound_span(span: Span, exponent: Int, low: Int, high: Int) {
  spec dropped = span.shift + exponent
  spec (up, down) = (1 << max(-dropped, 0), 1 << max(dropped, 0))

  require span.is_valid()
  require is_quotient(low, span.low * up, down), is_quotient(high, span.high * up - 1, down)

  claim 0 <= low / span.divisor <= high / span.divisor
  claim multiple(low / span.divisor, exponent).is_at_most(span.edge(span.low))
  claim span.edge(span.high).is_at_most(multiple(high / span.divisor + 1, exponent))

  prove 0 <= span.low * up < span.high * up
  arithmetic.quotient_of_quotient(low / span.divisor, low, span.low * up, down, span.divisor)
  fraction.comparing_a_multiple(low / span.divisor, exponent, span.low, span.divisor, span.shift)
  fraction.comparing_a_multiple(
    high / span.divisor + 1,
    exponent,
    span.high,
    span.divisor,
    span.shift,
  )
}

proof fn span_settles_integer(
  x: Digits,
  affine: Affine,
  span: Span,
  least: Int,
  most: Int,
  mode: Round,
) {
  spec integer = rounding.rounded_halves(span.is_negative, least, mode)

  require span.is_of(x, affine), 0 <= least <= most
  require multiple(least, -1).is_at_most(span.edge(span.low))
  require span.edge(span.high).is_at_most(multiple(most + 1, -1))
  require rounding.rounded_halves(span.is_negative, most, mode) == integer

  claim rounding.surely_rounds_to(x, affine, integer, mode)

  if span.is_negative {
    rounding.halves_settle_integer(x, affine, -most - 1, -least - 1, integer, mode)
  } else {
    rounding.halves_settle_integer(x, affine, least, most, integer, mode)
  }
}

proof fn own_digits_settle_float(
  x: Digits,
  prefix: u64,
  format: Format,
  halves: u64,
  exponent: Int,
  mode: Round,
) {
  spec width = prefix.bit_width()
  spec added = halves_to_add(mode, x.is_negative())
  spec own = format.rounded(halves, exponent, added)

  require x.prefix().value() == prefix < 1 << 56, width >= format.precision + Int(added == 1)
  require exponent == width - x.count() - format.precision, exponent >= format.min_exponent
  require halves == (2 * prefix) >> (width - format.precision)

  claim format.is_normalized(halves, exponent) and 0 <= own <= format.infinity_bits()
  claim floats.surely_rounds_to(
    x,
    unscaled,
    format,
    u64(own + format.sign_bit * Int(x.is_negative())),
    mode,
  )

  // The interval is two of these wide. A mode that isn't to nearest can span two halves.
  fine = -x.count() - 1
  excess = width - format.precision
  last = halves + Int(excess == 0)
  prove 1 << format.precision <= halves <= last < 2 << format.precision
  floats.coarser_multiples(2 * prefix, fine, halves, excess)
  floats.coarser_multiples(2 * prefix + 1, fine, last, excess)
  (near, far) = (unscaled.near(x, x.is_negative()), unscaled.far(x, x.is_negative()))
  fraction.order_is_transitive(multiple(halves, exponent - 1), multiple(2 * prefix, fine), near)
  fraction.order_is_transitive(
    far,
    multiple(2 * prefix + 2, fine),
    multiple(last + 1, exponent - 1),
  )
  floats.halves_settle_float(
    x,
    unscaled,
    format,
    x.is_negative(),
    Halves { count: halves, exponent },
    Halves { count: last, exponent },
    mode,
  )
}

proof fn span_settles_float(
  x: Digits,
  affine: Affine,
  span: Span,
  format: Format,
  low: u64,
  high: u64,
  guess: Int,
  excess: Int,
  mode: Round,
) {
  spec exponent = guess + excess
  spec added = halves_to_add(mode, span.is_negative)

  require span.is_of(x, affine), low <= high, guess >= format.min_exponent
  require multiple(low, guess - 1).is_at_most(span.edge(span.low))
  require span.edge(span.high).is_at_most(multiple(high + 1, guess - 1))
  require 0 <= excess == high.bit_width() - format.precision - 1
  require low >> excess >= 1 << format.precision
  require ((low >> excess) + added) / 2 == ((high >> excess) + added) / 2

  claim format.is_normalized(high >> excess, exponent)
  claim 0 <= format.rounded(high >> excess, exponent, added) <= format.infinity_bits()
  claim floats.surely_rounds_to(
    x,
    affine,
    format,
    u64(format.rounded(high >> excess, exponent, added) + format.sign_bit * Int(span.is_negative)),
    mode,
  )

  (least, most) = (low >> excess, high >> excess)
  floats.dropping_excess(high, format.precision, excess)
  floats.coarser_multiples(low, guess - 1, least, excess)
  floats.coarser_multiples(high, guess - 1, most, excess)
  fraction.order_is_transitive(
    multiple(least, exponent - 1),
    multiple(low, guess - 1),
    span.edge(span.low),
  )
  fraction.order_is_transitive(
    span.edge(span.high),
    multiple(high + 1, guess - 1),
    multiple(most + 1, exponent - 1),
  )
  floats.halves_settle_float(
    x,
    affine,
    format,
    span.is_negative,
    Halves { count: least, exponent },
    Halves { count: most, exponent },
    mode,
  )
}
