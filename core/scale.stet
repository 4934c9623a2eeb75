// Exact changes of scale, and the interval that they carry an unfinished number to.

part proofs/scale

import ./arithmetic { multiplying_keeps_order }
import ./digits { Digits }
import ./floats { Format }
import ./fraction { Fraction }
import ./ratio { BadNumber, Ratio }
import ./wide { Wide }

// Takes x to factor · x + offset. It's one word, and copies share what it points to.
pub type Scale { internal shared: Frozen<Affine> }

pub spec fn Scale.factor(self) -> Fraction { @shared.exact_factor() }
pub spec fn Scale.offset(self) -> Fraction { @shared.exact_offset() }

pub spec fn Scale.at(self, value: Fraction) -> Fraction { @shared.at(value) }

// Whether it applies `first`, and then `second`.
pub spec fn Scale.joins(self, first: Scale, second: Scale) -> Bool {
  @factor().equals(second.factor().times(first.factor()))
    and @offset().equals(second.factor().times(first.offset()).plus(second.offset()))
}

// The factor may be negative. Zero is refused, since the result could tie in a comparison.
pub fn Scale.new(factor: Ratio, offset: Ratio = zero) -> Scale fails BadNumber {
  claim fails == (factor.exact().top == 0)
  claim if succeeds {
    result.factor().equals(factor.exact()) and result.offset().equals(offset.exact())
  }

  if factor.top.is_zero() { fail :zero_factor }
  Scale.reduced(
    factor.top.mul(offset.bottom),
    offset.top.mul(factor.bottom),
    factor.bottom.mul(offset.bottom),
    common: factor.bottom.gcd(offset.bottom),
  )
}

// Takes each float at its exact value.
pub fn Scale.from_floats(factor: F64, offset: F64 = 0.0) -> Scale fails BadNumber {
  spec given_factor = Format.f64.value_of(factor.bits())
  spec given_offset = Format.f64.value_of(offset.bits())

  claim fails == (not factor.is_finite() or not offset.is_finite() or given_factor.top == 0)
  claim if succeeds {
    result.factor().equals(given_factor) and result.offset().equals(given_offset)
  }

  (exact_factor, exact_offset) = (Ratio.from_float(factor), Ratio.from_float(offset))
  scale = Scale(exact_factor, exact_offset)
  proof fraction.equality_is_transitive(scale.factor(), exact_factor.exact(), given_factor)
  proof fraction.equality_is_transitive(scale.offset(), exact_offset.exact(), given_offset)
  scale
}

// The scale that applies this one, and then `next`.
pub fn Scale.then(self, next: Scale) -> Scale {
  claim result.joins(self, next)

  (inner, outer) = (@shared, next.shared)
  (inner_bottom, outer_bottom) = (inner.denominator(), outer.denominator())
  offset = outer.factor.mul(inner.offset).add(outer.offset.mul(inner_bottom))

  // Both are in their lowest terms, so only what one's factor shares with the other's denominator
  // can cancel. A gcd is quick if either number is short, and in a chain one scale's always are.
  crossed = outer.factor.gcd(inner_bottom).mul(inner.factor.gcd(outer_bottom))
  Scale.reduced(
    outer.factor.mul(inner.factor),
    offset,
    outer_bottom.mul(inner_bottom),
    common: crossed.gcd(offset),
  )
}

// `common` has to be the gcd of the other three, which callers can find from shorter numbers.
fn Scale.reduced(factor: Wide, offset: Wide, denominator: Wide, common: Wide) -> Scale {
  claim result.factor().top * denominator.value() == factor.value() * result.factor().bottom
  claim result.offset().top * denominator.value() == offset.value() * result.offset().bottom

  (divisor, shift) = denominator.exact_div(common).split_twos()
  affine = Affine {
    factor: factor.exact_div(common),
    offset: offset.exact_div(common),
    divisor,
    shift,
  }

  Scale { shared: Frozen.of(affine) }
}

const zero = Ratio { top: Wide(0), bottom: Wide(1) }

// Takes x to (factor · x + offset) / (divisor · 2^shift). The powers of two are kept apart so that
// the divisor stays small, and is 1 for a scale that's made of floats.
pub data Affine { factor: Wide, offset: Wide, divisor: Wide, shift: Size }
  where not factor.is_zero() and not divisor.is_negative() and not divisor.is_zero()

pub spec fn Affine.exact_factor(self) -> Fraction {
  Fraction { top: @factor.value(), bottom: @divisor.value() * (1 << @shift) }
}

pub spec fn Affine.exact_offset(self) -> Fraction {
  Fraction { top: @offset.value(), bottom: @divisor.value() * (1 << @shift) }
}

pub spec fn Affine.at(self, value: Fraction) -> Fraction {
  @exact_factor().times(value).plus(@exact_offset())
}

pub const unscaled = Affine { factor: Wide(1), offset: Wide(0), divisor: Wide(1), shift: 0 }

pub fn affine_of(scale: Scale) -> read Affine { scale.shared.value }

pub fn Affine.denominator(self) -> Wide { @divisor.shl(@shift) }

// With n digits drawn, a scaled number's interval is at least 2^(result - n) wide.
pub inline fn Affine.width_exponent(self) -> Int {
  @factor.bit_width() - 1 - @divisor.add(Wide(-1)).bit_width() - @shift
}

// The numbers strictly between `low` and `high`, each divided by divisor · 2^shift.
pub data Interval { low: Wide, high: Wide, divisor: Wide, shift: Size }

// Scales the number that has x's sign and count of digits, and this prefix. The result is a
// numerator over `denominator_for(x)`.
pub spec fn Affine.numerator_at(self, x: Digits, prefix: Int) -> Int {
  signed = if x.is_negative() { -prefix } else { prefix }
  @factor.value() * signed + @offset.value() * (1 << x.count())
}

pub spec fn Affine.denominator_for(self, x: Digits) -> Int {
  @divisor.value() * (1 << (@shift + x.count()))
}

// The numerators of what x is scaled to if its other digits are all 0s, or are all 1s.
pub spec fn Affine.least(self, x: Digits) -> Int {
  min(@numerator_at(x, x.prefix().value()), @numerator_at(x, x.prefix().value() + 1))
}

pub spec fn Affine.most(self, x: Digits) -> Int {
  max(@numerator_at(x, x.prefix().value()), @numerator_at(x, x.prefix().value() + 1))
}

pub spec fn Affine.lower(self, x: Digits) -> Fraction {
  Fraction { top: @least(x), bottom: @denominator_for(x) }
}

pub spec fn Affine.upper(self, x: Digits) -> Fraction {
  Fraction { top: @most(x), bottom: @denominator_for(x) }
}

// The least and the greatest magnitude, for an interval whose numbers all have this sign.
pub spec fn Affine.near(self, x: Digits, is_negative: Bool) -> Fraction {
  (if is_negative { @upper(x) } else { @lower(x) }).negated_if(is_negative)
}

pub spec fn Affine.far(self, x: Digits, is_negative: Bool) -> Fraction {
  (if is_negative { @lower(x) } else { @upper(x) }).negated_if(is_negative)
}

// Where x lies once it's scaled, whatever its other digits turn out to be.
pub inline fn Affine.interval(self, x: Digits) -> Interval {
  claim result.low.value() == @least(x) and result.high.value() == @most(x)
  claim result.divisor.value() == @divisor.value() and result.shift == @shift + x.count()

  slope = if x.is_negative() { @factor.negated() } else { @factor }
  start = slope.mul(x.prefix()).add(@offset.shl(x.count()))
  end = start.add(slope)
  (low, high) = if slope.is_negative() { (end, start) } else { (start, end) }
  Interval { low, high, divisor: @divisor, shift: @shift + x.count() }
}

// The same interval, over a denominator that `other` can be put over too.
pub inline fn Interval.aligned_with(self, other: Interval) -> Interval {
  shift = max(@shift, other.shift)
  factor = other.divisor.shl(shift - @shift)
  Interval {
    low: @low.mul(factor),
    high: @high.mul(factor),
    divisor: @divisor.mul(other.divisor),
    shift,
  }
}

// The numerator of its width.
pub inline fn Interval.width(self) -> Wide { @high.add(@low.negated()) }

pub fn Affine.bounds(self, x: Digits) -> (Ratio, Ratio) {
  claim result.0.exact().equals(@lower(x)) and result.1.exact().equals(@upper(x))
  claim every value: Fraction {
    if x.may_be(value) {
      result.0.exact().is_less(@at(value)) and @at(value).is_less(result.1.exact())
    }
  } by {
    lies_between(self, x, value)
    fraction.order_is_transitive(result.0.exact(), @lower(x), @at(value))
    fraction.order_is_transitive(@at(value), @upper(x), result.1.exact())
  }

  interval = @interval(x)
  denominator = interval.divisor.shl(interval.shift)
  (Ratio.reduced(interval.low, denominator), Ratio.reduced(interval.high, denominator))
}
