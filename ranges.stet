// Samples from a tail or an interval.

part of exactrandom

// Why a range was refused: `:out_of_order`, `:no_chance` or `:too_far`. No bit has been taken.
pub type BadRange = range.BadRange

// Draws an exponential number, given that it's between the limits. An end that has none is open.
pub fn exponential_within<S: Source + Owned>(
  edit bits: Bits<S>,
  above: Ratio? = none,
  below: Ratio? = none,
) -> Sample fails S.Failure | OutOfBits | BadRange {
  spec asked = Range { curve: :exponential, affine: unscaled, lower: above, upper: below }

  claim never uses Tape.append except [Bits.refill]
  claim if succeeds {
    every value: Fraction {
      if result.may_be(value) { is_between(value, above, below) }
    }
  }

  claim if succeeds { bits.gave_within(result.digits, asked, old bits) }
  claim if fails BadRange(reason) {
    asked.fault() == reason and identical(bits, old bits)
  } else if fails {
    bits.ran_out_within(asked, old bits)
  }

  bits.sample_within(Range { curve: :exponential, affine: unscaled, lower: above, upper: below })
}

// Draws a normal number, given that it's between the limits. An end that has none is open.
pub fn normal_within<S: Source + Owned>(
  edit bits: Bits<S>,
  above: Ratio? = none,
  below: Ratio? = none,
) -> Sample fails S.Failure | OutOfBits | BadRange {
  spec asked = Range { curve: :normal, affine: unscaled, lower: above, upper: below }

  claim never uses Tape.append except [Bits.refill]
  claim if succeeds {
    every value: Fraction {
      if result.may_be(value) { is_between(value, above, below) }
    }
  }

  claim if succeeds { bits.gave_within(result.digits, asked, old bits) }
  claim if fails BadRange(reason) {
    asked.fault() == reason and identical(bits, old bits)
  } else if fails {
    bits.ran_out_within(asked, old bits)
  }

  bits.sample_within(Range { curve: :normal, affine: unscaled, lower: above, upper: below })
}

// Draws an exponential number and scales it, given that it's then between the limits.
pub fn scaled_exponential_within<S: Source + Owned>(
  edit bits: Bits<S>,
  scale: Scale,
  above: Ratio? = none,
  below: Ratio? = none,
) -> Scaled fails S.Failure | OutOfBits | BadRange {
  spec asked = Range { curve: :exponential, affine: affine_of(scale), lower: above, upper: below }

  claim never uses Tape.append except [Bits.refill]
  claim if succeeds {
    identical(result.scale, scale) and every value: Fraction {
      if result.sample.may_be(value) { is_between(scale.at(value), above, below) }
    }
  }

  claim if succeeds { bits.gave_within(result.sample.digits, asked, old bits) }
  claim if fails BadRange(reason) {
    asked.fault() == reason and identical(bits, old bits)
  } else if fails {
    bits.ran_out_within(asked, old bits)
  }

  bits.sample_within(Range {
    curve: :exponential,
    affine: affine_of(scale),
    lower: above,
    upper: below,
  }).scaled(scale)
}

// Draws a normal number and scales it, given that it's then between the limits.
pub fn scaled_normal_within<S: Source + Owned>(
  edit bits: Bits<S>,
  scale: Scale,
  above: Ratio? = none,
  below: Ratio? = none,
) -> Scaled fails S.Failure | OutOfBits | BadRange {
  spec asked = Range { curve: :normal, affine: affine_of(scale), lower: above, upper: below }

  claim never uses Tape.append except [Bits.refill]
  claim if succeeds {
    identical(result.scale, scale) and every value: Fraction {
      if result.sample.may_be(value) { is_between(scale.at(value), above, below) }
    }
  }

  claim if succeeds { bits.gave_within(result.sample.digits, asked, old bits) }
  claim if fails BadRange(reason) {
    asked.fault() == reason and identical(bits, old bits)
  } else if fails {
    bits.ran_out_within(asked, old bits)
  }

  bits.sample_within(Range { curve: :normal, affine: affine_of(scale), lower: above, upper: below })
    .scaled(scale)
}

// Whether a range that isn't refused gave this sample, whose bounds are within it.
spec fn Bits.gave_within<S: Source + Owned>(
  self,
  digits: Digits,
  asked: Range,
  start: Bits<S>,
) -> Bool {
  asked.fault() is none and asked.encloses(digits) and @gave(digits, :within(asked), start)
}

// Whether a range that isn't refused took every bit that was left, and is keeping them.
spec fn Bits.ran_out_within<S: Source + Owned>(self, asked: Range, start: Bits<S>) -> Bool {
  asked.fault() is none and @is_keeping(:within(asked), start) and @left() == 0
}

fn Bits.sample_within(edit self, take asked: Range) -> Sample {
  claim every value: Fraction {
    if succeeds and result.may_be(value) { asked.has(value) }
  } by {
    scales.lies_between(asked.affine, result.digits, value)
  }

  if asked.refusal() is some(reason) { fail reason }
  Sample { digits: @sample(:within(asked)) }
}
