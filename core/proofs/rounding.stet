part of rounding

// What the code makes of a number whose magnitude has this many whole halves.
pub spec fn rounded_halves(is_negative: Bool, halves: Int, mode: Round) -> Int {
  magnitude = (halves + halves_to_add(mode, is_negative)) / 2
  if is_negative { -magnitude } else { magnitude }
}

// Counts halves toward minus infinity instead.
pub spec fn signed_halves(is_negative: Bool, halves: Int) -> Int {
  if is_negative { -halves - 1 } else { halves }
}

pub spec fn rounded_signed(halves: Int, mode: Round) -> Int {
  rounded_halves(halves < 0, signed_halves(halves < 0, halves), mode)
}

proof fn quotient_counts_units(end: End, exponent: Int, shifted: Int, units: Int) {
  spec dropped = end.shift + exponent
  spec top = end.top.value() * (1 << max(-dropped, 0)) - Int(end.is_just_under)

  require end.is_valid()
  require is_quotient(shifted, top, 1 << max(dropped, 0)),
    is_quotient(units, shifted, end.divisor.value())

  claim end.has_units(units, exponent)

  prove top >= 0
  fraction.comparing_a_multiple(units, exponent, end.top.value(), end.divisor.value(), end.shift)
  fraction.comparing_a_multiple(
    units + 1,
    exponent,
    end.top.value(),
    end.divisor.value(),
    end.shift,
  )
}

proof fn halves_settle_value(value: Fraction, first: Int, last: Int, integer: Int, mode: Round) {
  require multiple(first, -1).is_less(value), value.is_less(multiple(last + 1, -1))
  require rounded_signed(first, mode) == integer, rounded_signed(last, mode) == integer
  claim value.rounds_to(integer, mode)

  multiplying_keeps_order(2 * integer - 2, first, value.bottom)
  multiplying_keeps_order(2 * integer, first, value.bottom)
  multiplying_keeps_order(last + 1, 2 * integer + 2, value.bottom)
}

// If an interval's first and last halves round alike, then so does all of it.
pub proof fn halves_settle_integer(
  x: Digits,
  affine: Affine,
  first: Int,
  last: Int,
  integer: Int,
  mode: Round,
) {
  require multiple(first, -1).is_at_most(affine.lower(x)),
    affine.upper(x).is_at_most(multiple(last + 1, -1))
  require rounded_signed(first, mode) == integer, rounded_signed(last, mode) == integer
  claim surely_rounds_to(x, affine, integer, mode)

  prove every value: Fraction {
    if x.may_be(value) { affine.at(value).rounds_to(integer, mode) }
  } by {
    scale.lies_between(affine, x, value)
    fraction.order_is_transitive(multiple(first, -1), affine.lower(x), affine.at(value))
    fraction.order_is_transitive(affine.at(value), affine.upper(x), multiple(last + 1, -1))
    halves_settle_value(affine.at(value), first, last, integer, mode)
  }
}

proof fn halves_bound_value(value: Fraction, first: Int, last: Int, integer: Int, mode: Round) {
  require multiple(first, -1).is_less(value), value.is_less(multiple(last + 1, -1))
  require value.rounds_to(integer, mode)
  claim rounded_signed(first, mode) <= integer <= rounded_signed(last, mode)
}

// If an interval's first half rounds above the Ints, or its last below them, then so does all of
// it.
proof fn halves_settle_overflow(x: Digits, affine: Affine, first: Int, last: Int, mode: Round) {
  require multiple(first, -1).is_at_most(affine.lower(x)),
    affine.upper(x).is_at_most(multiple(last + 1, -1))
  require rounded_signed(first, mode) > Int.max_value()
    or rounded_signed(last, mode) < Int.min_value()
  claim surely_overflows(x, affine, mode)

  prove every value: Fraction {
    every integer in Int.min_value()..=Int.max_value() {
      if x.may_be(value) { not affine.at(value).rounds_to(integer, mode) }
    }
  } by {
    scale.lies_between(affine, x, value)
    fraction.order_is_transitive(multiple(first, -1), affine.lower(x), affine.at(value))
    fraction.order_is_transitive(affine.at(value), affine.upper(x), multiple(last + 1, -1))
    if affine.at(value).rounds_to(integer, mode) {
      halves_bound_value(affine.at(value), first, last, integer, mode)
    }
  }
}

proof fn powers_agree(base: Int, exponent: Int) {
  claim big.power(base, exponent) == base.power(exponent)

  if exponent > 0 { powers_agree(base, exponent - 1) }
}

proof fn digits_are_chars(digits: [u8]) {
  require every c in digits { '0' <= c <= '9' }
  claim digits.char_count() == digits.size

  if digits.size > 0 { digits_are_chars(digits[..digits.size - 1]) }
}

proof fn padding_reads_back(n: Int, width: Int) {
  spec digits = signed_decimal(max(n, -n))
  spec sign = if n < 0 { "-".bytes } else { "".bytes }

  claim parsed_int(sign + digits.pad_start(width, '0')) == n

  digits_are_chars(digits)
  prove sign + digits.pad_start(width, '0') == zero_padded(n, sign.size + width)
}
