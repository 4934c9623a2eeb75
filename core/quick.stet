// Fast paths for numbers and scales that fit in machine words. Each gives the same answer as its
// general version, from the same digits, and hands over to that when it meets anything unusual.

part proofs/quick

import ./arithmetic { is_quotient, multiplying_keeps_order }
import ./compare { is_surely_less, overlap }
import ./digits { Digits, Packed }
import ./floats { Format, Halves }
import ./fraction { Fraction, multiple }
import ./pair { Pair }
import ./rounding { halves_to_add }
import ./scale { Affine, unscaled }
import ./tape as tapes { EndOfTape, Tape }
import ./wide { Wide }

pub inline fn unscaled_is_less(edit x: Digits, edit y: Digits, edit tape: Tape) -> Bool
    fails EndOfTape {
  spec start = Pair { x: old x, y: old y, tape: old tape }

  claim Pair { x, y, tape }.drew(start)
  claim if succeeds {
    if result {
      is_surely_less(x, unscaled, y, unscaled)
    } else {
      is_surely_less(y, unscaled, x, unscaled)
    }
  }

  claim if fails { tape.remaining() == 0 and overlap(x, unscaled, y, unscaled) }

  while x is :packed(a) and y is :packed(b) and max(a.count(), b.count()) < 64 {
    invariant Pair { x, y, tape }.drew(start)

    proof signs_settle_order(x, y)
    proof signs_settle_order(y, x)
    if a.is_negative() != b.is_negative() { return a.is_negative() }
    common = min(a.count(), b.count())
    (left, right) = (a.prefix() >> (a.count() - common), b.prefix() >> (b.count() - common))
    proof first_digits_settle_order(x, y, left, right)
    proof first_digits_settle_order(y, x, right, left)
    if left != right { return (left < right) != a.is_negative() }
    x.extend_to(edit tape, common + 1)
    prove if y.count() == common {
      is_quotient(left, x.prefix().value(), 1 << (x.count() - common))
    }

    proof if y.count() == common { first_digits_settle_order(x, y, left, right) }
    y.extend_to(edit tape, common + 1)
  }

  compare.is_less(edit x, unscaled, edit y, unscaled, edit tape)
}

// With no scale, a float's digits are the number's own. Rounding to nearest needs one more.
pub inline fn unscaled_to_float(edit x: Digits, format: Format, mode: Round, edit tape: Tape) -> u64
    fails EndOfTape {
  claim x.drew(old x, tape, old tape)
  claim if succeeds { floats.surely_rounds_to(x, unscaled, format, result, mode) }

  wanted = format.precision + Int(halves_to_add(mode, false) == 1)
  while x is :packed(packed) {
    width = packed.prefix().bit_width()
    exponent = width - packed.count() - format.precision
    if exponent < format.min_exponent { break }
    if width >= wanted {
      halves = (2 * packed.prefix()) >> (width - format.precision)
      proof own_digits_settle_float(x, packed.prefix(), format, halves, exponent, mode)
      return format.round(packed.is_negative(), halves, exponent, mode).bits(format)
    }

    x.extend_to(edit tape, packed.count() + wanted - width)
  }

  floats.to_float(edit x, unscaled, format, mode, edit tape)
}

pub inline fn to_float(
  edit x: Digits,
  affine: Affine,
  format: Format,
  mode: Round,
  edit tape: Tape,
) -> u64 fails EndOfTape {
  claim x.drew(old x, tape, old tape)
  claim if succeeds { floats.surely_rounds_to(x, affine, format, result, mode) }

  width_exponent = affine.width_exponent()
  while span_of(x, affine) is some(span) {
    guess = Wide(span.high).bit_width() - span.divisor.bit_width() - span.shift - format.precision
    if not (format.min_exponent <= guess < format.max_exponent - 1) { break }
    (low, high) = span.units(guess - 1)
    excess = u64(high).bit_width() - format.precision - 1
    (least, most, exponent) = (u64(low) >> excess, u64(high) >> excess, guess + excess)

    // Just under a power of two, floats are closer together than `exponent` says.
    if least == (1 << format.precision) - 1 { break }
    added = halves_to_add(mode, span.is_negative)
    if (least + added) / 2 == (most + added) / 2 and least >= 1 << format.precision {
      proof span_settles_float(x, affine, span, format, u64(low), u64(high), guess, excess, mode)
      return format.round(span.is_negative, most, exponent, mode).bits(format)
    }

    x.extend_to(edit tape, max(width_exponent - exponent, x.count() + 1))
  }

  floats.to_float(edit x, affine, format, mode, edit tape)
}

pub inline fn to_integer(edit x: Digits, affine: Affine, mode: Round, edit tape: Tape) -> Wide
    fails EndOfTape {
  claim x.drew(old x, tape, old tape)
  claim if succeeds { rounding.surely_rounds_to(x, affine, result.value(), mode) }

  x.extend_to(edit tape, affine.width_exponent() - 1)
  while span_of(x, affine) is some(span) {
    (least, most) = span.units(-1)
    added = halves_to_add(mode, span.is_negative)
    rounded = (least + added) >> 1
    if rounded == (most + added) >> 1 {
      proof span_settles_integer(x, affine, span, least, most, mode)
      return Wide(if span.is_negative { -rounded } else { rounded })
    }

    x.extend_to(edit tape, x.count() + 1)
  }

  rounding.to_integer(edit x, affine, mode, edit tape)
}

pub inline fn overflows(edit x: Digits, affine: Affine, mode: Round, edit tape: Tape) -> Bool
    fails EndOfTape {
  claim x.drew(old x, tape, old tape)
  claim if succeeds and result { rounding.surely_overflows(x, affine, mode) }

  // Its magnitude is under 2^62 if both the factor's part and the offset's are under 2^61.
  integer_width = max(x.prefix().bit_width() - x.count(), 0)
  width = max(affine.factor.bit_width() + integer_width, affine.offset.bit_width()) - affine.shift
  width > 61 and rounding.overflows(edit x, affine, mode, edit tape)
}

// An interval on one side of zero. Its magnitudes are strictly between `low` and `high`, each
// divided by divisor · 2^shift.
data Span { is_negative: Bool, low: i128, high: i128, divisor: u64, shift: Size }

spec fn Span.is_valid(self) -> Bool { 0 <= @low < @high and @divisor > 0 }

spec fn Span.edge(self, top: Int) -> Fraction {
  require @is_valid()

  Fraction { top, bottom: @divisor * (1 << @shift) }
}

spec fn Span.is_of(self, x: Digits, affine: Affine) -> Bool {
  @is_valid()
    and @edge(@low) == affine.near(x, @is_negative)
    and @edge(@high) == affine.far(x, @is_negative)
}

// Returns none if the interval has numbers of both signs, or its ends might not fit in 126 bits.
inline fn span_of(x: Digits, affine: Affine) -> Span? {
  claim if result is some(span) { span.is_of(x, affine) }

  (prefix, count) = (try x.prefix().to_int(), x.count())
  (factor, divisor) = (try affine.factor.to_int(), try affine.divisor.to_int())
  :small(offset) = affine.offset else return none
  if not (-(1 << 61) < factor < 1 << 61) or Wide(offset).bit_width() + count > 124 { return none }

  proof shift_fits(offset, Wide(offset).bit_width(), count)
  slope = factor * (1 - 2 * Int(x.is_negative()))
  low = i128(slope) * prefix + (offset <<% count) + min(slope, 0)
  high = low + slope.abs()
  span = Span { is_negative: false, low, high, divisor: u64(divisor), shift: affine.shift + count }
  if low >= 0 { return span }
  if high <= 0 { Span { ..span, is_negative: true, low: -high, high: -low } } else { none }
}

// The fewest and the most whole units of 2^exponent that its magnitudes have.
inline fn Span.units(self, exponent: Int) -> (i128, i128) {
  proved require @is_valid()
  claim 0 <= result.0 <= result.1
  claim multiple(result.0, exponent).is_at_most(@edge(@low))
  claim @edge(@high).is_at_most(multiple(result.1 + 1, exponent))

  dropped = @shift + exponent
  (low, high) = if dropped >= 0 {
    (@low >> min(dropped, 127), (@high - 1) >> min(dropped, 127))
  } else {
    (@low << -dropped, (@high << -dropped) - 1)
  }

  proof quotients_bound_span(self, exponent, low, high)
  if @divisor == 1 { (low, high) } else { (low / @divisor, high / @divisor) }
}
