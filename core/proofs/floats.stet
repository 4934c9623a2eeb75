part of floats

// Whether `exponent` is that of the last place, for a number that has this many halves of it.
pub spec fn Format.is_normalized(self, halves: Int, exponent: Int) -> Bool {
  0 <= halves < 2 << @precision
    and exponent >= @min_exponent
    and (exponent == @min_exponent or halves >= 1 << @precision)
}

// What the code makes of such a number.
pub spec fn Format.rounded(self, halves: Int, exponent: Int, added: Int) -> Int {
  if exponent > @max_exponent { return @infinity_bits() - Int(added == 0) }
  (exponent - @min_exponent) * (1 << (@precision - 1)) + (halves + added) / 2
}

spec fn Format.is_end_rounded(self, end: End, halves: Int, rounded: Rounded, mode: Round) -> Bool {
  end.has_units(halves, rounded.exponent - 1)
    and @is_normalized(halves, rounded.exponent)
    and rounded.magnitude
      == @rounded(halves, rounded.exponent, halves_to_add(mode, end.is_negative))
}

proof fn size_of_encoding(format: Format, units: Int, steps: Int) {
  spec hidden_bit = 1 << (format.precision - 1)

  require steps >= 0, 0 <= units <= 2 * hidden_bit, steps == 0 or units >= hidden_bit

  claim format.size_of(steps * hidden_bit + units) == units * (1 << steps)
}

proof fn sizes_grow(format: Format, bits: Int) {
  require bits >= 0
  claim format.size_of(bits) < format.size_of(bits + 1)
}

// The numbers that round to a float start here, in halves of the least subnormal.
spec fn Format.start_of(self, own: Int, added: Int) -> Int {
  if own <= 0 { return 0 }
  @size_of(own - Int(added > 0)) + @size_of(own - Int(added > 1))
}

spec fn Format.is_last(self, own: Int, added: Int) -> Bool {
  own == @infinity_bits() - Int(added == 0)
}

proof fn halves_are_inside(format: Format, halves: Int, exponent: Int, added: Int) {
  spec own = format.rounded(halves, exponent, added)
  spec unit = 1 << (exponent - format.min_exponent)

  require format.is_normalized(halves, exponent), 0 <= added <= 2

  claim Int(added == 2) <= own <= format.infinity_bits() - Int(added == 0)
  claim format.start_of(own, added) <= halves * unit
  claim format.is_last(own, added) or (halves + 1) * unit <= format.start_of(own + 1, added)

  hidden_bit = 1 << (format.precision - 1)
  steps = min(exponent, format.max_exponent) - format.min_exponent
  if exponent > format.max_exponent {
    size_of_encoding(format, 2 * hidden_bit, steps)
  } else {
    (units, below) = (halves / 2, steps * hidden_bit + halves / 2)
    size_of_encoding(format, units, steps)
    size_of_encoding(format, units + 1, steps)
    sizes_grow(format, below + 1)
    prove halves * unit == 2 * format.size_of(below) + halves % 2 * unit
  }
}

// Compares count · 2^exponent with a multiple of a smaller power of two.
proof fn comparing_multiples(small: Int, least: Int, count: Int, exponent: Int) {
  spec unit = 1 << (exponent - least)

  require least <= exponent

  claim multiple(small, least).is_at_most(multiple(count, exponent)) == (small <= count * unit)
  claim multiple(count, exponent).is_at_most(multiple(small, least)) == (count * unit <= small)

  (a, b) = (max(least, 0) + max(-exponent, 0), max(exponent, 0) + max(-least, 0))
  arithmetic.shifting_keeps_order(small, count, a, b, 0, exponent - least)
}

proof fn inside_rounds(format: Format, value: Fraction, is_negative: Bool, own: Int, mode: Round) {
  spec added = halves_to_add(mode, is_negative)
  spec size = value.negated_if(is_negative)

  require Int(added == 2) <= own <= format.infinity_bits() - Int(added == 0), size.top > 0
  require multiple(format.start_of(own, added), format.min_exponent - 1).is_less(size)
  require format.is_last(own, added)
    or size.is_less(multiple(format.start_of(own + 1, added), format.min_exponent - 1))

  claim format.rounds(value, u64(own + format.sign_bit * Int(is_negative)), mode)
}

// A number of whole halves of 2^exponent.
pub spec data Halves { count: Int, exponent: Int }

// If an interval's nearest and farthest halves round alike, then so does all of it.
pub proof fn halves_settle_float(
  x: Digits,
  affine: Affine,
  format: Format,
  is_negative: Bool,
  near: Halves,
  far: Halves,
  mode: Round,
) {
  spec added = halves_to_add(mode, is_negative)
  spec own = format.rounded(near.count, near.exponent, added)
  spec bits = own + format.sign_bit * Int(is_negative)

  require format.is_normalized(near.count, near.exponent),
    format.is_normalized(far.count, far.exponent)
  require format.rounded(far.count, far.exponent, added) == own
  require multiple(near.count, near.exponent - 1).is_at_most(affine.near(x, is_negative))
  require affine.far(x, is_negative).is_at_most(multiple(far.count + 1, far.exponent - 1))

  claim 0 <= own <= format.infinity_bits() and surely_rounds_to(x, affine, format, u64(bits), mode)

  halves_are_inside(format, near.count, near.exponent, added)
  halves_are_inside(format, far.count, far.exponent, added)
  least = format.min_exponent - 1
  (start, end) = (format.start_of(own, added), format.start_of(own + 1, added))
  (first, last) =
    (multiple(near.count, near.exponent - 1), multiple(far.count + 1, far.exponent - 1))
  comparing_multiples(start, least, near.count, near.exponent - 1)
  comparing_multiples(end, least, far.count + 1, far.exponent - 1)
  prove every value: Fraction {
    if x.may_be(value) { format.rounds(affine.at(value), u64(bits), mode) }
  } by {
    size = affine.at(value).negated_if(is_negative)
    scale.lies_between(affine, x, value)
    fraction.order_is_transitive(first, affine.near(x, is_negative), size)
    fraction.order_is_transitive(size, affine.far(x, is_negative), last)
    fraction.order_is_transitive(multiple(start, least), first, size)
    if not format.is_last(own, added) {
      fraction.order_is_transitive(size, last, multiple(end, least))
    }

    prove first.top * size.bottom >= 0
    prove size.top > 0
    inside_rounds(format, affine.at(value), is_negative, own, mode)
  }
}

proof fn ends_settle_float(
  x: Digits,
  affine: Affine,
  format: Format,
  low_end: End,
  high_end: End,
  low: Rounded,
  high: Rounded,
  mode: Round,
) {
  spec is_negative = low_end.is_negative
  spec near = if is_negative { high_end } else { low_end }
  spec far = if is_negative { low_end } else { high_end }

  require high_end.is_negative == is_negative,
    low.magnitude == high.magnitude <= format.infinity_bits()
  require near.is_valid() and near.edge() == affine.near(x, is_negative)
  require far.is_valid() and far.edge() == affine.far(x, is_negative)
  require any halves: u64 { format.is_end_rounded(low_end, halves, low, mode) }
  require any halves: u64 { format.is_end_rounded(high_end, halves, high, mode) }

  claim surely_rounds_to(
    x,
    affine,
    format,
    u64(low.magnitude + format.sign_bit * Int(is_negative)),
    mode,
  )

  prove every a: u64 {
    every b: u64 {
      if format.is_end_rounded(low_end, a, low, mode)
          and format.is_end_rounded(high_end, b, high, mode) {
        surely_rounds_to(
          x,
          affine,
          format,
          u64(low.magnitude + format.sign_bit * Int(is_negative)),
          mode,
        )
      }
    }
  } by {
    (first, last) =
      (Halves { count: a, exponent: low.exponent }, Halves { count: b, exponent: high.exponent })
    if is_negative {
      halves_settle_float(x, affine, format, true, last, first, mode)
    } else {
      halves_settle_float(x, affine, format, false, first, last, mode)
    }
  }
}

// A multiple of 2^(exponent + excess) is a multiple of 2^exponent too.
pub proof fn coarser_multiples(count: Int, exponent: Int, fewer: Int, excess: Int) {
  require excess >= 0, is_quotient(fewer, count, 1 << excess)
  claim multiple(fewer, exponent + excess).is_at_most(multiple(count, exponent))
  claim multiple(count + 1, exponent).is_at_most(multiple(fewer + 1, exponent + excess))

  comparing_multiples(count + 1, exponent, fewer + 1, exponent + excess)
}

proof fn coarser_units(end: End, count: Int, exponent: Int, fewer: Int, excess: Int) {
  require end.has_units(count, exponent),
    excess >= 0,
    fewer >= 0,
    is_quotient(fewer, count, 1 << excess)
  claim end.has_units(fewer, exponent + excess)

  coarser_multiples(count, exponent, fewer, excess)
  fraction.order_is_transitive(
    multiple(fewer, exponent + excess),
    multiple(count, exponent),
    end.edge(),
  )
  fraction.order_is_transitive(
    end.edge(),
    multiple(count + 1, exponent),
    multiple(fewer + 1, exponent + excess),
  )
}

pub proof fn dropping_excess(halves: u64, precision: Int, excess: Int) {
  require precision == 24 or precision == 53, excess == max(halves.bit_width() - precision - 1, 0)
  claim halves >> excess < 2 << precision by bits
  claim if halves >= 1 << precision or excess > 0 { halves >> excess >= 1 << precision } by bits
  claim is_quotient(halves >> excess, halves, 1 << excess)
}

// A quotient has at least as many bits as its top has more than its bottom.
proof fn widths_give_units(
  end: End,
  top_width: Int,
  divisor_width: Int,
  precision: Int,
  count: Int,
) {
  spec exponent = top_width - divisor_width - end.shift - precision - 1

  require precision >= 0, end.has_units(count, exponent), end.top.value() > 0
  require has_width(end.top.value(), top_width), has_width(end.divisor.value(), divisor_width)

  claim count >= 1 << precision

  (top, divisor) = (end.top.value(), end.divisor.value())
  dropped = end.shift + exponent
  fraction.comparing_a_multiple(count + 1, exponent, top, divisor, end.shift)
  prove top * (1 << max(-dropped, 0)) <= (count + 1) * divisor * (1 << max(dropped, 0))
  arithmetic.shifting_keeps_order(
    top,
    (count + 1) * divisor,
    max(-dropped, 0),
    max(dropped, 0),
    divisor_width + precision,
    top_width - 1,
  )
  multiplying_keeps_order(1 << (top_width - 1), top, 1 << (divisor_width + precision))
  multiplying_keeps_order(
    1 << (divisor_width + precision),
    (count + 1) * divisor,
    1 << (top_width - 1),
  )
  shift_of_sum(divisor_width, precision)
}

proof fn sizes_keep_order(format: Format, first: Int, second: Int) {
  require 0 <= first <= second
  claim format.size_of(first) <= format.size_of(second)

  if first < second { sizes_keep_order(format, first, second - 1) }
}

pub proof fn later_float_is_wrong(format: Format, value: Fraction, a: u64, b: u64, mode: Round) {
  require a < b, format.rounds(value, a, mode)
  claim not format.rounds(value, b, mode)

  unfold format.rounds(value, a, mode)
  unfold format.rounds(value, b, mode)
  is_negative = a >= format.sign_bit
  if (b >= format.sign_bit) == is_negative {
    sign = if is_negative { format.sign_bit } else { 0 }
    (first, second, added) = (a - sign, b - sign, halves_to_add(mode, is_negative))
    sizes_keep_order(format, first, second - 1)
    sizes_keep_order(format, first + 1, second)
    (end, start) = (format.start_of(first + 1, added), format.start_of(second, added))
    prove end <= start
    size = value.negated_if(is_negative)
    multiplying_keeps_order(end, start, size.bottom)
  }
}
