// Draws exponential and normal random numbers exactly, from the caller's random bits.

pub module

part bits, lists, ranges, scaled, sources

import random
import ./core/binary { bits_in }
import ./core/compare
import ./core/curve as curves
import ./core/digits { Digits }
import ./core/draw as draws { Draw }
import ./core/floats { Format }
import ./core/fraction
import ./core/list_request { ListRequest, Progress, Stage }
import ./core/pair { Pair }
import ./core/quick
import ./core/range { Range, is_between }
import ./core/ratio
import ./core/rounding
import ./core/scale as scales { affine_of, unscaled }
import ./core/tape as tapes { EndOfTape, Tape }
import ./core/unfinished { Unfinished }
import ./core/watch { Watch, ends_stuck }
import ./core/wide { Wide }

// An exact fraction of any size: `Ratio(4)`, `Ratio(1, 3)`, `Ratio.from_float(x)` or
// `Ratio.from_big(numerator, denominator)`.
pub type Ratio = ratio.Ratio

// Why a Ratio or a Scale was refused: `:zero_denominator`, `:not_finite` or `:zero_factor`.
pub type BadNumber = ratio.BadNumber

// An exact number that only claims can use. `ratio.exact()` gives a Ratio's.
pub type Fraction = fraction.Fraction

// One random real number, of which the sign, the integer part and some binary digits have been
// drawn. A call that's given `bits` draws more digits if it needs them, and the sample keeps them.
//
// It can't be copied, since the copies would go on to get different digits.
pub unique type Sample { digits: Digits }

// Whether it has the sign, the integer part and the digits of `earlier`, and then just the bits
// that `bits` has given since it was `start`, in order.
spec fn Sample.drew<S: Source + Owned>(
  self,
  earlier: Sample,
  bits: Bits<S>,
  start: Bits<S>,
) -> Bool {
  @digits.drew(earlier.digits, bits.tape, start.tape)
    and identical(bits.unfinished, start.unfinished)
}

// The same for two samples, each of whose new digits is the next bit that neither has had.
spec fn both_drew<S: Source + Owned>(
  now: (Sample, Sample),
  earlier: (Sample, Sample),
  bits: Bits<S>,
  start: Bits<S>,
) -> Bool {
  Pair { x: now.0.digits, y: now.1.digits, tape: bits.tape }.drew(Pair {
    x: earlier.0.digits,
    y: earlier.1.digits,
    tape: start.tape,
  }) and identical(bits.unfinished, start.unfinished)
}

// Whether this is a possible continuation: a number that has its sign and begins with its digits.
spec fn Sample.may_be(self, value: Fraction) -> Bool { @digits.may_be(value) }

// Shows what has been drawn so far, in binary, as in "-10.011…".
pub Sample is Shown {
  fn text(self) -> Text { @digits.binary() }
}

// Draws from the exponential distribution with mean 1.
pub fn exponential<S: Source + Owned>(edit bits: Bits<S>) -> Sample fails S.Failure | OutOfBits {
  claim never uses Tape.append except [Bits.refill]
  claim if succeeds { bits.gave(result.digits, :plain(:exponential), old bits) }
  claim if fails {
    bits.is_keeping(:plain(:exponential), old bits) and bits.left() == 0
  }

  Sample { digits: bits.sample(:plain(:exponential)) }
}

// Draws from the normal distribution with mean 0 and standard deviation 1.
pub fn normal<S: Source + Owned>(edit bits: Bits<S>) -> Sample fails S.Failure | OutOfBits {
  claim never uses Tape.append except [Bits.refill]
  claim if succeeds { bits.gave(result.digits, :plain(:normal), old bits) }
  claim if fails {
    bits.is_keeping(:plain(:normal), old bits) and bits.left() == 0
  }

  Sample { digits: bits.sample(:plain(:normal)) }
}

pub fn Sample.is_negative(self) -> Bool {
  claim every value: Fraction {
    if @may_be(value) { result == (value.top < 0) }
  }

  @digits.is_negative()
}

// The integer part of the magnitude, which is 2 for -2.7.
pub fn Sample.integer_part(self) -> Size {
  claim every value: Fraction {
    if @may_be(value) { value.negated_if(@is_negative()).rounds_to(result, :floor) }
  } by {
    digits.integer_part_is_floor(@digits, value, result)
  }

  @digits.integer_part()
}

// How many binary digits have been drawn after the point.
pub fn Sample.digit_count(self) -> Size { @digits.count() }

// The two numbers that it's now known to be strictly between, the lower first.
pub fn Sample.bounds(self) -> (Ratio, Ratio) {
  claim every value: Fraction {
    if @may_be(value) {
      result.0.exact().is_less(value) and value.is_less(result.1.exact())
    }
  }

  claim result.0.exact().equals(unscaled.lower(@digits))
    and result.1.exact().equals(unscaled.upper(@digits))

  unscaled.bounds(@digits)
}

// Draws digits until there are at least `count` after the point.
pub fn Sample.refine<S: Source + Owned>(edit self, edit bits: Bits<S>, count: Size)
    fails S.Failure | OutOfBits {
  claim never uses Tape.append except [Bits.refill]
  claim @drew(old self, bits, old bits)
  claim @digit_count()
    == if succeeds { max(count, (old self).digit_count()) } else { (old self).digit_count() }
  claim if fails { bits.left() < count - @digit_count() }

  bits.run((edit tape) => {
    invariant @drew(old self, bits, old bits) and @digit_count() == (old self).digit_count()

    @digits.extend_to(edit tape, count)
  })
}

// Returns a binary digit of the magnitude, which is 0 or 1. Digit 0 is the first after the point.
pub fn Sample.digit<S: Source + Owned>(edit self, edit bits: Bits<S>, index: Size) -> Int
    fails S.Failure | OutOfBits {
  claim never uses Tape.append except [Bits.refill]
  claim @drew(old self, bits, old bits)
  claim if succeeds { index < @digit_count() and result == @digits.digit_at(index) }
  claim if fails { bits.left() <= index - @digit_count() }

  bits.run((edit tape) => {
    invariant @drew(old self, bits, old bits)

    @digits.extend_to(edit tape, index + 1)
  })

  Int(@digits.has_one_at(index))
}

// Whether it's above a threshold. It never equals one, so false means that it's below.
pub fn Sample.is_above<S: Source + Owned>(edit self, edit bits: Bits<S>, threshold: Ratio) -> Bool
    fails S.Failure | OutOfBits {
  claim never uses Tape.append except [Bits.refill]
  claim @drew(old self, bits, old bits)
  claim if succeeds {
    every value: Fraction {
      if @may_be(value) {
        if result { threshold.exact().is_less(value) } else { value.is_less(threshold.exact()) }
      }
    }
  }

  claim if fails {
    bits.left() == 0 and compare.straddles(@digits, unscaled, threshold.exact())
  }

  bits.run((edit tape) => {
    invariant @drew(old self, bits, old bits)

    compare.is_above(edit @digits, unscaled, threshold, edit tape)
  })
}

// Whether it's less than another sample, which may gain digits too. Two samples are never equal.
pub fn Sample.is_less_than<S: Source + Owned>(
  edit self,
  edit bits: Bits<S>,
  edit other: Sample,
) -> Bool fails S.Failure | OutOfBits {
  claim never uses Tape.append except [Bits.refill]
  claim both_drew((self, other), (old self, old other), bits, old bits)
  claim if succeeds {
    every mine: Fraction {
      every theirs: Fraction {
        if @may_be(mine) and other.may_be(theirs) {
          if result { mine.is_less(theirs) } else { theirs.is_less(mine) }
        }
      }
    }
  }

  claim if fails {
    bits.left() == 0 and compare.overlap(@digits, unscaled, other.digits, unscaled)
  }

  bits.run((edit tape) => {
    invariant both_drew((self, other), (old self, old other), bits, old bits)

    quick.unscaled_is_less(edit @digits, edit other.digits, edit tape)
  })
}

// Rounds to an integer. A sample is never halfway, so the three modes that round to nearest agree.
pub fn Sample.to_int<S: Source + Owned>(
  edit self,
  edit bits: Bits<S>,
  mode: Round = :half_even,
) -> Int fails S.Failure | OutOfBits {
  claim never uses Tape.append except [Bits.refill]
  claim @drew(old self, bits, old bits)
  claim if succeeds {
    every value: Fraction {
      if @may_be(value) { value.rounds_to(result, mode) }
    }
  }

  rounded = bits.run((edit tape) => {
    invariant @drew(old self, bits, old bits)

    quick.to_integer(edit @digits, unscaled, mode, edit tape)
  })

  rounded.to_int() else panic("a draw counts its integer part in an Int")
}

// Rounds to any number of decimal places, as in "-0.4172".
pub fn Sample.to_decimal<S: Source + Owned>(
  edit self,
  edit bits: Bits<S>,
  places: Size,
  mode: Round = :half_even,
) -> Text fails S.Failure | OutOfBits {
  claim never uses Tape.append except [Bits.refill]
  claim @drew(old self, bits, old bits)
  claim if succeeds {
    rounding.without_point(result, places) is some(units) and every value: Fraction {
      if @may_be(value) {
        value.times(Fraction { top: Int(10).power(places) }).rounds_to(units, mode)
      }
    }
  }

  bits.run((edit tape) => {
    invariant @drew(old self, bits, old bits)

    rounding.to_decimal(edit @digits, unscaled, places, mode, edit tape)
  })
}

// Rounds to an F64. `:floor` and `:ceiling` give the two floats that it lies between.
pub fn Sample.to_float<S: Source + Owned>(
  edit self,
  edit bits: Bits<S>,
  mode: Round = :half_even,
) -> F64 fails S.Failure | OutOfBits {
  claim never uses Tape.append except [Bits.refill]
  claim @drew(old self, bits, old bits)
  claim if succeeds {
    every value: Fraction {
      if @may_be(value) { Format.f64.rounds(value, result.bits(), mode) }
    }
  }

  encoded = bits.run((edit tape) => {
    invariant @drew(old self, bits, old bits)

    quick.unscaled_to_float(edit @digits, :f64, mode, edit tape)
  })

  F64.from_bits(encoded)
}

// Rounds straight to an F32. Going by way of an F64 would round twice.
pub fn Sample.to_f32<S: Source + Owned>(
  edit self,
  edit bits: Bits<S>,
  mode: Round = :half_even,
) -> F32 fails S.Failure | OutOfBits {
  claim never uses Tape.append except [Bits.refill]
  claim @drew(old self, bits, old bits)
  claim if succeeds {
    every value: Fraction {
      if @may_be(value) { Format.f32.rounds(value, result.bits(), mode) }
    }
  }

  encoded = bits.run((edit tape) => {
    invariant @drew(old self, bits, old bits)

    quick.unscaled_to_float(edit @digits, :f32, mode, edit tape)
  })

  F32.from_bits(u32(encoded))
}
