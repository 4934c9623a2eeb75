// Rounding to floats. A float's bits are put together from integers, so it's rounded only once.

part proofs/floats

import ./arithmetic { has_width, is_quotient, multiplying_keeps_order }
import ./digits { Digits }
import ./fraction { Fraction, multiple }
import ./rounding { End, ends, halves_to_add }
import ./scale { Affine }
import ./tape as tapes { EndOfTape, Tape }

// The IEEE 754 formats. The exponents are those of a unit in the last place.
pub table Format | precision: Int | min_exponent: Int | max_exponent: Int | sign_bit: u64 {
  f32            | 24             | -149              | 104               | 1 << 31
  f64            | 53             | -1074             | 971               | 1 << 63
}

// The bits of the positive infinity, whose exponent's field is all 1s.
pub spec fn Format.infinity_bits(self) -> Int { @sign_bit - (1 << (@precision - 1)) }

// What a positive float's bits stand for, in units of the least subnormal. Infinity's give the
// power of two that would come next, as IEEE 754 has it when it rounds.
pub spec fn Format.size_of(self, bits: Int) -> Int {
  opaque

  hidden_bit = 1 << (@precision - 1)
  (field, fraction) = (bits / hidden_bit, bits % hidden_bit)
  if field <= 0 { fraction } else { (hidden_bit + fraction) * (1 << (field - 1)) }
}

// The number that a finite float's bits stand for.
pub spec fn Format.value_of(self, bits: u64) -> Fraction {
  multiple(@size_of(bits % @sign_bit), @min_exponent).negated_if(bits >= @sign_bit)
}

// The number that's halfway between two positive floats, which may be the same one.
pub spec fn Format.midpoint(self, first: Int, second: Int) -> Fraction {
  multiple(@size_of(first) + @size_of(second), @min_exponent - 1)
}

// What each mode means, for a number that isn't zero or halfway between two floats. Floats of one
// sign are in the order of their bits, so `own - 1` and `own + 1` are a float's neighbors.
pub spec fn Format.rounds(self, value: Fraction, bits: u64, mode: Round) -> Bool {
  opaque

  is_negative = bits >= @sign_bit
  (size, own) = (value.negated_if(is_negative), bits - if is_negative { @sign_bit } else { 0 })
  infinity = @infinity_bits()
  is_toward_zero = own < infinity
    and @midpoint(own, own).is_at_most(size)
    and (own + 1 == infinity or size.is_less(@midpoint(own + 1, own + 1)))
  is_away = own > 0
    and @midpoint(own - 1, own - 1).is_less(size)
    and (own == infinity or size.is_at_most(@midpoint(own, own)))
  is_nearest = (own == 0 or @midpoint(own - 1, own).is_less(size))
    and (own == infinity or size.is_less(@midpoint(own, own + 1)))
  size.top > 0 and own <= infinity and match mode {
    :floor => if is_negative { is_away } else { is_toward_zero }
    :ceiling => if is_negative { is_toward_zero } else { is_away }
    :down => is_toward_zero
    :up => is_away
    :half_up | :half_down | :half_even => is_nearest
  }
}

// Whether every continuation, once it's scaled, rounds to the float that has these bits.
pub spec fn surely_rounds_to(
  x: Digits,
  affine: Affine,
  format: Format,
  bits: u64,
  mode: Round,
) -> Bool {
  every value: Fraction {
    if x.may_be(value) { format.rounds(affine.at(value), bits, mode) }
  }
}

// The bits of the float that's `units` times 2^exponent. The top bit of `units` isn't stored, and
// adds 1 to the exponent's field, so subnormals and carries need no cases of their own.
inline fn Format.encode(self, units: u64, exponent: Int) -> u64 {
  (u64(exponent - @min_exponent) << (@precision - 1)) + units
}

// Returns a finite float as a signed count of units, and the exponent of a unit.
pub fn Format.decode(self, bits: u64) -> (Int, Int) {
  claim multiple(result.0, result.1).equals(@value_of(bits))

  magnitude = Int(bits % @sign_bit)
  steps = max((magnitude >> (@precision - 1)) - 1, 0)
  units = magnitude - (steps << (@precision - 1))
  proof size_of_encoding(self, units, steps)
  proof comparing_multiples(units * (1 << steps), @min_exponent, units, @min_exponent + steps)
  (if bits >= @sign_bit { -units } else { units }, @min_exponent + steps)
}

inline fn Format.infinity(self) -> u64 { @encode(1 << @precision, @max_exponent) }

// A float's sign, the rest of its bits, and the exponent of the unit that it was rounded to.
pub data Rounded { is_negative: Bool, magnitude: u64, exponent: Int }

pub inline fn Rounded.bits(self, format: Format) -> u64 {
  claim if @magnitude < format.sign_bit {
    result == @magnitude + format.sign_bit * u64(@is_negative)
  }

  @magnitude | (format.sign_bit * u64(@is_negative))
}

// Rounds a number that has this many whole halves of 2^exponent, which is its last place.
pub inline fn Format.round(
  self,
  is_negative: Bool,
  halves: u64,
  exponent: Int,
  mode: Round,
) -> Rounded {
  proved require @is_normalized(halves, exponent)
  claim result.is_negative == is_negative and result.exponent == exponent
  claim result.magnitude == @rounded(halves, exponent, halves_to_add(mode, is_negative))
  claim result.magnitude <= @infinity_bits()

  added = halves_to_add(mode, is_negative)
  magnitude = if exponent <= @max_exponent {
    @encode((halves + added) / 2, exponent)
  } else if added == 0 {
    @infinity() - 1
  } else {
    @infinity()
  }

  Rounded { is_negative, magnitude, exponent }
}

inline fn Format.round_end(self, end: End, mode: Round) -> Rounded {
  proved require end.is_valid()
  claim result.is_negative == end.is_negative and result.magnitude <= @infinity_bits()
  claim any halves: u64 { @is_end_rounded(end, halves, result, mode) }

  if end.top.is_zero() { return @round(end.is_negative, 0, @min_exponent, mode) }

  // This is the exponent of the last place, or one less.
  guess = max(end.top.bit_width() - end.divisor.bit_width() - end.shift - @precision, @min_exponent)
  halves = u64(end.units(guess - 1).to_int() else panic("it has at most precision + 2 bits"))
  excess = max(halves.bit_width() - @precision - 1, 0)
  proof if guess > @min_exponent {
    widths_give_units(end, end.top.bit_width(), end.divisor.bit_width(), @precision, halves)
  }

  proof dropping_excess(halves, @precision, excess)
  proof coarser_units(end, halves, guess - 1, halves >> excess, excess)
  @round(end.is_negative, halves >> excess, guess + excess, mode)
}

// Returns the bits of the float that x rounds to, once it's scaled.
pub fn to_float(edit x: Digits, affine: Affine, format: Format, mode: Round, edit tape: Tape) -> u64
    fails EndOfTape {
  claim x.drew(old x, tape, old tape)
  claim if succeeds { surely_rounds_to(x, affine, format, result, mode) }

  loop {
    (low_end, high_end) = ends(affine.interval(x))
    (low, high) = (format.round_end(low_end, mode), format.round_end(high_end, mode))
    if low.bits(format) == high.bits(format) {
      proof ends_settle_float(x, affine, format, low_end, high_end, low, high, mode)
      return low.bits(format)
    }

    // Nothing wider than a last place rounds to one float, so the digits that get it there are
    // drawn together. The exception is an overflow, which can be of any width.
    may_overflow = max(low.magnitude, high.magnitude) >= format.infinity() - 1
    needed = if may_overflow {
      0
    } else {
      affine.width_exponent() - max(low.exponent, high.exponent)
    }

    x.extend_to(edit tape, max(needed, x.count() + 1))
  }
}
