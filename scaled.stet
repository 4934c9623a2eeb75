// Samples with another mean or spread.

part of exactrandom

// The exact map from x to factor · x + offset: `Scale(Ratio(15), offset: Ratio(100))` or
// `Scale.from_floats(0.1, offset: 2.5)`. Make it once, and use it for many samples.
pub type Scale = scales.Scale

// A sample that's seen through a scale. Scaling rounds nothing and draws nothing. The digits belong
// to `sample`, which can still be used by itself.
pub unique type Scaled { pub sample: Sample, scale: Scale }

spec fn Scaled.drew<S: Source + Owned>(
  self,
  earlier: Scaled,
  bits: Bits<S>,
  start: Bits<S>,
) -> Bool {
  @sample.drew(earlier.sample, bits, start) and identical(@scale, earlier.scale)
}

pub fn Sample.scaled(take self, take scale: Scale) -> Scaled {
  claim identical(result.sample, self) and identical(result.scale, scale)

  Scaled { sample: self, scale }
}

// Applies another scale. For many samples, it's faster to join the two once, with `Scale.then`.
pub fn Scaled.scaled(take self, next: Scale) -> Scaled {
  claim identical(result.sample, @sample) and result.scale.joins(@scale, next)

  Scaled { sample, scale } = take self
  sample.scaled(scale.then(next))
}

// The two numbers that it's now known to be strictly between, the lower first.
pub fn Scaled.bounds(self) -> (Ratio, Ratio) {
  claim every value: Fraction {
    if @sample.may_be(value) {
      result.0.exact().is_less(@scale.at(value)) and @scale.at(value).is_less(result.1.exact())
    }
  }

  claim result.0.exact().equals(affine_of(@scale).lower(@sample.digits))
  claim result.1.exact().equals(affine_of(@scale).upper(@sample.digits))

  affine_of(@scale).bounds(@sample.digits)
}

// Whether it's above a threshold. It never equals one, so false means that it's below.
pub fn Scaled.is_above<S: Source + Owned>(edit self, edit bits: Bits<S>, threshold: Ratio) -> Bool
    fails S.Failure | OutOfBits {
  claim never uses Tape.append except [Bits.refill]
  claim @drew(old self, bits, old bits)
  claim if succeeds {
    every value: Fraction {
      if @sample.may_be(value) {
        scaled = @scale.at(value)
        if result { threshold.exact().is_less(scaled) } else { scaled.is_less(threshold.exact()) }
      }
    }
  }

  claim if fails {
    bits.left() == 0 and compare.straddles(@sample.digits, affine_of(@scale), threshold.exact())
  }

  bits.run((edit tape) => {
    invariant @drew(old self, bits, old bits)

    compare.is_above(edit @sample.digits, affine_of(@scale), threshold, edit tape)
  })
}

// Whether it's less than another, which may have a different scale, and may gain digits too.
pub fn Scaled.is_less_than<S: Source + Owned>(
  edit self,
  edit bits: Bits<S>,
  edit other: Scaled,
) -> Bool fails S.Failure | OutOfBits {
  spec earlier = (old @sample, old other.sample)

  claim never uses Tape.append except [Bits.refill]
  claim both_drew((@sample, other.sample), earlier, bits, old bits)
  claim identical((@scale, other.scale), (old @scale, old other.scale))
  claim if succeeds {
    every a: Fraction {
      every b: Fraction {
        if @sample.may_be(a) and other.sample.may_be(b) {
          (left, right) = (@scale.at(a), other.scale.at(b))
          if result { left.is_less(right) } else { right.is_less(left) }
        }
      }
    }
  }

  claim if fails {
    bits.left() == 0
      and compare.overlap(
        @sample.digits,
        affine_of(@scale),
        other.sample.digits,
        affine_of(other.scale),
      )
  }

  mine = affine_of(@scale)
  theirs = affine_of(other.scale)
  bits.run((edit tape) => {
    invariant both_drew((@sample, other.sample), earlier, bits, old bits)

    compare.is_less(edit @sample.digits, mine, edit other.sample.digits, theirs, edit tape)
  })
}

// A scaled sample was rounded to an integer that doesn't fit in an Int. `to_decimal` can give it.
pub data TooLarge {}

pub TooLarge is Shown {
  fn text(self) -> Text { "the rounded sample doesn't fit in an Int" }
}

// Rounds to an integer.
pub fn Scaled.to_int<S: Source + Owned>(
  edit self,
  edit bits: Bits<S>,
  mode: Round = :half_even,
) -> Int fails S.Failure | OutOfBits | TooLarge {
  claim never uses Tape.append except [Bits.refill]
  claim @drew(old self, bits, old bits)
  claim if succeeds {
    every value: Fraction {
      if @sample.may_be(value) { @scale.at(value).rounds_to(result, mode) }
    }
  }

  claim if fails TooLarge(_) {
    rounding.surely_overflows(@sample.digits, affine_of(@scale), mode)
  }

  rounded = bits.run((edit tape) => {
    invariant @drew(old self, bits, old bits)

    if quick.overflows(edit @sample.digits, affine_of(@scale), mode, edit tape) { return none }
    quick.to_integer(edit @sample.digits, affine_of(@scale), mode, edit tape).to_int()
  })

  rounded else fail TooLarge {}
}

// Rounds to any number of decimal places, as in "-0.4172".
pub fn Scaled.to_decimal<S: Source + Owned>(
  edit self,
  edit bits: Bits<S>,
  places: Size,
  mode: Round = :half_even,
) -> Text fails S.Failure | OutOfBits {
  claim never uses Tape.append except [Bits.refill]
  claim @drew(old self, bits, old bits)
  claim if succeeds {
    rounding.without_point(result, places) is some(units) and every value: Fraction {
      if @sample.may_be(value) {
        @scale.at(value).times(Fraction { top: Int(10).power(places) }).rounds_to(units, mode)
      }
    }
  }

  bits.run((edit tape) => {
    invariant @drew(old self, bits, old bits)

    rounding.to_decimal(edit @sample.digits, affine_of(@scale), places, mode, edit tape)
  })
}

// Rounds to an F64. As in IEEE 754, a number that's too small keeps its sign, and one that's too
// large gives an infinity, or the largest float if it's rounded toward zero.
pub fn Scaled.to_float<S: Source + Owned>(
  edit self,
  edit bits: Bits<S>,
  mode: Round = :half_even,
) -> F64 fails S.Failure | OutOfBits {
  claim never uses Tape.append except [Bits.refill]
  claim @drew(old self, bits, old bits)
  claim if succeeds {
    every value: Fraction {
      if @sample.may_be(value) { Format.f64.rounds(@scale.at(value), result.bits(), mode) }
    }
  }

  encoded = bits.run((edit tape) => {
    invariant @drew(old self, bits, old bits)

    quick.to_float(edit @sample.digits, affine_of(@scale), :f64, mode, edit tape)
  })

  F64.from_bits(encoded)
}

// Rounds straight to an F32. Going by way of an F64 would round twice.
pub fn Scaled.to_f32<S: Source + Owned>(
  edit self,
  edit bits: Bits<S>,
  mode: Round = :half_even,
) -> F32 fails S.Failure | OutOfBits {
  claim never uses Tape.append except [Bits.refill]
  claim @drew(old self, bits, old bits)
  claim if succeeds {
    every value: Fraction {
      if @sample.may_be(value) { Format.f32.rounds(@scale.at(value), result.bits(), mode) }
    }
  }

  encoded = bits.run((edit tape) => {
    invariant @drew(old self, bits, old bits)

    quick.to_float(edit @sample.digits, affine_of(@scale), :f32, mode, edit tape)
  })

  F32.from_bits(u32(encoded))
}
