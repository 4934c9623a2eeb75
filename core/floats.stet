// Rounding to floats. A float's bits are put together from integers, so it's rounded only once.

import ./digits { Digits }
import ./rounding { End, ends, halves_to_add }
import ./scale { Affine }
import ./tape as tapes { OutOfBits, Tape }

// The IEEE 754 formats. The exponents are those of a unit in the last place.
pub table Format | precision: Int | min_exponent: Int | max_exponent: Int | sign_bit: u64 {
  f32            | 24             | -149              | 104               | 1 << 31
  f64            | 53             | -1074             | 971               | 1 << 63
}

// The bits of the float that's `units` times 2^exponent. The top bit of `units` isn't stored, and
// adds 1 to the exponent's field, so subnormals and carries need no cases of their own.
inline fn Format.encode(self, units: u64, exponent: Int) -> u64 {
  (u64(exponent - @min_exponent) << (@precision - 1)) + units
}

inline fn Format.infinity(self) -> u64 { @encode(1 << @precision, @max_exponent) }

// A float's sign, the rest of its bits, and the exponent of the unit that it was rounded to.
pub data Rounded { is_negative: Bool, magnitude: u64, exponent: Int }

pub inline fn Rounded.bits(self, format: Format) -> u64 {
  @magnitude | (format.sign_bit * u64(@is_negative))
}

// Rounds a number that has this many whole halves of 2^exponent, which is its last place.
pub inline fn Format.round(
  self,
  is_negative: Bool,
  halves: u64,
  exponent: Int,
  mode: Round,
) -> Rounded {
  added = halves_to_add(mode, is_negative)
  magnitude = if exponent <= @max_exponent {
    @encode((halves + added) / 2, exponent)
  } else if added == 0 {
    @infinity() - 1
  } else {
    @infinity()
  }

  Rounded { is_negative, magnitude, exponent }
}

inline fn Format.round_end(self, end: End, mode: Round) -> Rounded {
  if end.top.is_zero() { return @round(end.is_negative, 0, @min_exponent, mode) }

  // This is the exponent of the last place, or one less.
  guess = max(end.top.bit_width() - end.divisor.bit_width() - end.shift - @precision, @min_exponent)
  halves = u64(end.units(guess - 1).to_int() else panic("it has at most precision + 2 bits"))
  excess = max(halves.bit_width() - @precision - 1, 0)
  @round(end.is_negative, halves >> excess, guess + excess, mode)
}

// Returns the bits of the float that x rounds to, once it's scaled.
pub fn to_float(edit x: Digits, affine: Affine, format: Format, mode: Round, edit tape: Tape) -> u64
    fails OutOfBits {
  loop {
    (low_end, high_end) = ends(affine.interval(x))
    (low, high) = (format.round_end(low_end, mode), format.round_end(high_end, mode))
    if low.bits(format) == high.bits(format) { return low.bits(format) }

    // Nothing wider than a last place rounds to one float, so the digits that get it there are
    // drawn together. The exception is an overflow, which can be of any width.
    may_overflow = max(low.magnitude, high.magnitude) >= format.infinity() - 1
    needed = if may_overflow {
      0
    } else {
      affine.width_exponent() - max(low.exponent, high.exponent)
    }

    x.extend_to(edit tape, max(needed, x.count() + 1))
  }
}
