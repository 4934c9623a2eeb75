// The part of a curve that a caller asks to draw from.

part proofs/range

import ./arithmetic { multiplying_keeps_order }
import ./curve as curves { Curve }
import ./digits { Digits }
import ./fraction { Fraction }
import ./limit { Limit }
import ./proposal { Proposal }
import ./ratio { Ratio }
import ./scale { Affine }
import ./tape as tapes { EndOfTape, Tape }

pub type BadRange = out_of_order | no_chance | too_far

pub BadRange is Shown {
  fn text(self) -> Text {
    match self {
      :out_of_order => "a range's lower limit has to be below its upper limit"
      :no_chance => "the curve has no chance of being in the range"
      :too_far => "all of the range is more than 10^12 from zero, in the curve's own units"
    }
  }
}

const max_distance = 1_000_000_000_000

// The limits are on the scaled number, and an end that has none is open. Ratios and scales are kept
// in their lowest terms, so `==` doesn't depend on how they were written.
pub data Range { curve: Curve, affine: Affine, lower: Ratio?, upper: Ratio? }

// Whether a number is strictly between the limits that there are.
pub spec fn is_between(value: Fraction, lower: Ratio?, upper: Ratio?) -> Bool {
  (if lower is some(limit) { limit.exact().is_less(value) } else { true })
    and (if upper is some(limit) { value.is_less(limit.exact()) } else { true })
}

// Whether a number is in the range once it's scaled.
pub spec fn Range.has(self, value: Fraction) -> Bool {
  is_between(@affine.at(value), @lower, @upper)
}

// Whether x's bounds are within the limits once it's scaled.
pub spec fn Range.encloses(self, x: Digits) -> Bool {
  (if @lower is some(limit) { limit.exact().is_at_most(@affine.lower(x)) } else { true })
    and (if @upper is some(limit) { @affine.upper(x).is_at_most(limit.exact()) } else { true })
}

// The first reason to refuse it, worked out in the caller's units.
pub spec fn Range.fault(self) -> BadRange? {
  if @is_out_of_order() { return :out_of_order }
  if @has_no_chance() { return :no_chance }
  if @is_too_far() { :too_far } else { none }
}

spec fn Range.is_out_of_order(self) -> Bool {
  @lower is some(lower) and @upper is some(upper) and upper.exact().is_at_most(lower.exact())
}

spec fn Range.has_no_chance(self) -> Bool {
  origin = @affine.at(Fraction { top: 0 })
  @curve is :exponential
    and if @affine.factor.value() > 0 {
      @upper is some(upper) and upper.exact().is_at_most(origin)
    } else {
      @lower is some(lower) and origin.is_at_most(lower.exact())
    }
}

spec fn Range.is_too_far(self) -> Bool {
  a = @affine.at(Fraction { top: 1_000_000_000_000 })
  b = @affine.at(Fraction { top: -1_000_000_000_000 })
  (@lower is some(lower) and a.is_less(lower.exact()) and b.is_less(lower.exact()))
    or (@upper is some(upper) and upper.exact().is_less(a) and upper.exact().is_less(b))
}

pub fn Range.refusal(self) -> BadRange? {
  claim result == @fault()

  if @lower is some(lower)
      and @upper is some(upper)
      and not Limit.of(lower).is_less(Limit.of(upper)) {
    return :out_of_order
  }

  reach = @reach()
  if reach.far is some(far) and not Limit(0).is_less(far) { return :no_chance }
  if Limit(max_distance).is_less(reach.near) { :too_far } else { none }
}

// Draws from a range that isn't refused. The candidates follow the curve over a little more than
// the range, so those that land inside follow it right up to each limit.
pub fn Range.draw(self, edit tape: Tape) -> Digits fails EndOfTape {
  claim tape.position >= old tape.position
  claim if succeeds { @encloses(result) }

  reach = @reach()
  proposal = Proposal(@curve, reach.near, reach.far)
  loop {
    magnitude = proposal.attempt(edit tape) else continue
    is_negative = match reach.signs {
      :positive => false
      :negative => true
      :both => tape.read(1) == 1
    }

    var x = magnitude.with_sign(is_negative)
    if @lands_inside(edit x, edit tape) { return x }
  }
}

// Draws digits until x's bounds are within the range, or are beyond one of its limits.
fn Range.lands_inside(self, edit x: Digits, edit tape: Tape) -> Bool fails EndOfTape {
  claim tape.position >= old tape.position
  claim if succeeds and result { @encloses(x) }

  // Nothing that's inside is thrown away, however close to a limit it is.
  claim every value: Fraction {
    if succeeds and not result and x.may_be(value) { not @has(value) }
  } by {
    scale.lies_between(@affine, x, value)
  }

  (lower, upper) = (@lower.map(ratio => Limit.of(ratio)), @upper.map(ratio => Limit.of(ratio)))
  loop {
    interval = @affine.interval(x)
    bottom = interval.divisor.shl(interval.shift)
    (low, high) = (Limit { top: interval.low, bottom }, Limit { top: interval.high, bottom })
    if lower is some(limit) and low.is_less(limit) {
      if not limit.is_less(high) { return false }
    } else if upper is some(limit) and limit.is_less(high) {
      if not low.is_less(limit) { return false }
    } else {
      return true
    }

    x.extend_to(edit tape, x.count() + 1)
  }
}

type Signs = positive | negative | both

// The signs and the magnitudes that a range's samples can have, before they're scaled.
data Reach { signs: Signs, near: Limit, far: Limit? }

spec fn Reach.has(self, value: Fraction) -> Bool {
  magnitude = value.negated_if(value.top < 0)
  @signs != (if value.top < 0 { Signs.positive } else { Signs.negative })
    and @near.exact().is_at_most(magnitude)
    and (if @far is some(far) { magnitude.is_less(far.exact()) } else { true })
}

fn Range.reach(self) -> Reach {
  // It leaves out no part of the range that the curve has a chance of.
  claim every value: Fraction {
    if @has(value) and (@curve is :normal or value.top > 0) { result.has(value) }
  }

  claim if not @is_out_of_order() {
    @has_no_chance() == (result.far is some(far) and far.exact().top <= 0)
  }

  claim if not @is_out_of_order() and not @has_no_chance() {
    @is_too_far() == Fraction { top: max_distance }.is_less(result.near.exact())
  }

  (low, high) = @own_limits()
  if low is some(near) and not near.is_less(Limit(0)) {
    return Reach { signs: :positive, near, far: high }
  }

  if @curve is :exponential { return Reach { signs: :positive, near: Limit(0), far: high } }
  depth = low.map(limit => limit.negated())
  if high is some(top) and not Limit(0).is_less(top) {
    return Reach { signs: :negative, near: top.negated(), far: depth }
  }

  far = if depth is some(a) and high is some(b) { some(a.max(b)) } else { none }
  Reach { signs: :both, near: Limit(0), far }
}

// The lower limit and the upper, in the curve's own units.
fn Range.own_limits(self) -> (Limit?, Limit?) {
  claim every value: Fraction {
    if @has(value) {
      (if result.0 is some(low) { low.exact().is_less(value) } else { true })
        and (if result.1 is some(high) { value.is_less(high.exact()) } else { true })
    }
  } by {
    unscaling_limits(self, value)
  }

  claim if result is (some(low), some(high)) and not @is_out_of_order() {
    low.exact().is_less(high.exact())
  } by {
    if @lower is some(lower) and @upper is some(upper) {
      unscaling_both(@affine, lower.exact(), upper.exact())
    }
  }

  claim @has_no_chance()
      == (@curve is :exponential and result.1 is some(high) and high.exact().top <= 0) by {
    unscaling_limits(self, Fraction { top: 0 })
  }

  claim @is_too_far()
      == ((result.0 is some(low) and Fraction { top: max_distance }.is_less(low.exact()))
        or (result.1 is some(high) and high.exact().is_less(Fraction { top: -max_distance }))) by {
    unscaling_limits(self, Fraction { top: max_distance })
    unscaling_limits(self, Fraction { top: -max_distance })
  }

  (first, second) = (unscale(@lower, @affine), unscale(@upper, @affine))
  if @affine.factor.is_negative() { (second, first) } else { (first, second) }
}

// The number that a scale takes to this limit.
fn unscale(limit: Ratio?, affine: Affine) -> Limit? {
  claim (result is none) == (limit is none)
  claim if result is some(own) and limit is some(given) {
    own.exact() == source_of(given.exact(), affine)
  }

  given = try limit
  top = given.top.mul(affine.denominator()).add(affine.offset.mul(given.bottom).negated())
  Limit {
    top: if affine.factor.is_negative() { top.negated() } else { top },
    bottom: affine.factor.abs().mul(given.bottom),
  }
}
