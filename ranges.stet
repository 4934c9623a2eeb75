// Samples from a tail or an interval.

part of exactrandom

// Why a range was refused: `:out_of_order`, `:no_chance` or `:too_far`. No bit has been taken.
pub type BadRange = range.BadRange

// Draws an exponential number, given that it's between the limits. An end that has none is open.
pub fn exponential_within<S: Source + Owned>(
  edit bits: Bits<S>,
  above: Ratio? = none,
  below: Ratio? = none,
) -> Sample fails S.Failure | OutOfBits | BadRange {
  bits.sample_within(Range { curve: :exponential, affine: unscaled, lower: above, upper: below })
}

// Draws a normal number, given that it's between the limits. An end that has none is open.
pub fn normal_within<S: Source + Owned>(
  edit bits: Bits<S>,
  above: Ratio? = none,
  below: Ratio? = none,
) -> Sample fails S.Failure | OutOfBits | BadRange {
  bits.sample_within(Range { curve: :normal, affine: unscaled, lower: above, upper: below })
}

// Draws an exponential number and scales it, given that it's then between the limits.
pub fn scaled_exponential_within<S: Source + Owned>(
  edit bits: Bits<S>,
  take scale: Scale,
  above: Ratio? = none,
  below: Ratio? = none,
) -> Scaled fails S.Failure | OutOfBits | BadRange {
  asked = Range { curve: :exponential, affine: affine_of(scale), lower: above, upper: below }
  bits.sample_within(asked).scaled(scale)
}

// Draws a normal number and scales it, given that it's then between the limits.
pub fn scaled_normal_within<S: Source + Owned>(
  edit bits: Bits<S>,
  take scale: Scale,
  above: Ratio? = none,
  below: Ratio? = none,
) -> Scaled fails S.Failure | OutOfBits | BadRange {
  asked = Range { curve: :normal, affine: affine_of(scale), lower: above, upper: below }
  bits.sample_within(asked).scaled(scale)
}

fn Bits.sample_within(edit self, take asked: Range) -> Sample {
  if asked.refusal() is some(reason) { fail reason }
  Sample { digits: @sample(:within(asked)) }
}
