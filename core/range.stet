// The part of a curve that a caller asks to draw from.

import ./digits { Digits }
import ./draw { Curve }
import ./limit { Limit }
import ./proposal { Proposal }
import ./ratio { Ratio }
import ./scale { Affine }
import ./tape as tapes { OutOfBits, Tape }

pub type BadRange = out_of_order | no_chance | too_far

pub BadRange is Shown {
  fn text(self) -> Text {
    match self {
      :out_of_order => "a range's lower limit has to be below its upper limit"
      :no_chance => "the curve has no chance of being in the range"
      :too_far => "all of the range is more than 10^12 from zero, in the curve's own units"
    }
  }
}

const max_distance = 1_000_000_000_000

// The limits are on the scaled number, and an end that has none is open. Ratios and scales are kept
// in their lowest terms, so `==` doesn't depend on how they were written.
pub data Range { curve: Curve, affine: Affine, lower: Ratio?, upper: Ratio? }

pub fn Range.refusal(self) -> BadRange? {
  if @lower is some(lower)
      and @upper is some(upper)
      and not Limit.of(lower).is_less(Limit.of(upper)) {
    return :out_of_order
  }

  reach = @reach()
  if reach.far is some(far) and not Limit(0).is_less(far) { return :no_chance }
  if Limit(max_distance).is_less(reach.near) { :too_far } else { none }
}

// Draws from a range that isn't refused. The candidates follow the curve over a little more than
// the range, so those that land inside follow it right up to each limit.
pub fn Range.draw(self, edit tape: Tape) -> Digits fails OutOfBits {
  claim tape.position >= old tape.position

  reach = @reach()
  proposal = Proposal(@curve, reach.near, reach.far)
  loop {
    magnitude = proposal.attempt(edit tape) else continue
    is_negative = match reach.signs {
      :positive => false
      :negative => true
      :both => tape.read(1) == 1
    }

    var x = magnitude.with_sign(is_negative)
    if @lands_inside(edit x, edit tape) { return x }
  }
}

// Draws digits until x's bounds are within the range, or are beyond one of its limits.
fn Range.lands_inside(self, edit x: Digits, edit tape: Tape) -> Bool fails OutOfBits {
  claim tape.position >= old tape.position

  (lower, upper) = (@lower.map(ratio => Limit.of(ratio)), @upper.map(ratio => Limit.of(ratio)))
  loop {
    interval = @affine.interval(x)
    bottom = interval.divisor.shl(interval.shift)
    (low, high) = (Limit { top: interval.low, bottom }, Limit { top: interval.high, bottom })
    if lower is some(limit) and low.is_less(limit) {
      if not limit.is_less(high) { return false }
    } else if upper is some(limit) and limit.is_less(high) {
      if not low.is_less(limit) { return false }
    } else {
      return true
    }

    x.extend_to(edit tape, x.count() + 1)
  }
}

type Signs = positive | negative | both

// The signs and the magnitudes that a range's samples can have, before they're scaled.
data Reach { signs: Signs, near: Limit, far: Limit? }

fn Range.reach(self) -> Reach {
  (first, second) = (unscale(@lower, @affine), unscale(@upper, @affine))
  (low, high) = if @affine.factor.is_negative() { (second, first) } else { (first, second) }
  if low is some(near) and not near.is_less(Limit(0)) {
    return Reach { signs: :positive, near, far: high }
  }

  if @curve is :exponential { return Reach { signs: :positive, near: Limit(0), far: high } }
  depth = low.map(limit => limit.negated())
  if high is some(top) and not Limit(0).is_less(top) {
    return Reach { signs: :negative, near: top.negated(), far: depth }
  }

  far = if depth is some(a) and high is some(b) {
    if a.is_less(b) { high } else { depth }
  } else {
    none
  }

  Reach { signs: :both, near: Limit(0), far }
}

// The number that a scale takes to this limit.
fn unscale(limit: Ratio?, affine: Affine) -> Limit? {
  given = try limit
  top = given.top.mul(affine.denominator()).add(affine.offset.mul(given.bottom).negated())
  Limit {
    top: if affine.factor.is_negative() { top.negated() } else { top },
    bottom: affine.factor.abs().mul(given.bottom),
  }
}
