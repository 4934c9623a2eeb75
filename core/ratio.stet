// Exact fractions, for thresholds, scales and bounds.

import big { Integer }
import ./floats { Format }
import ./fraction { Fraction }
import ./wide { Wide }

pub type BadNumber = zero_denominator | not_finite | zero_factor

pub BadNumber is Shown {
  fn text(self) -> Text {
    match self {
      :zero_denominator => "a ratio's denominator can't be zero"
      :not_finite => "an infinity or a NaN isn't a ratio"
      :zero_factor => "a sample can't be scaled by zero"
    }
  }
}

// It's in its lowest terms, with a positive denominator, so `==` compares values.
pub type Ratio { internal top: Wide, internal bottom: Wide }
  where not bottom.is_negative() and not bottom.is_zero()

pub spec fn Ratio.exact(self) -> Fraction {
  Fraction { top: @top.value(), bottom: @bottom.value() }
}

pub Ratio is Equal

pub Ratio is Shown {
  fn text(self) -> Text {
    if @bottom == Wide(1) { "{@numerator()}" } else { "{@numerator()}/{@denominator()}" }
  }
}

pub fn Ratio.new(numerator: Int, denominator: Int = 1) -> Ratio fails BadNumber {
  claim fails == (denominator == 0)
  claim if succeeds {
    result.exact().top * denominator == numerator * result.exact().bottom
  }

  if denominator == 0 { fail :zero_denominator }
  if min(numerator, denominator) == Int.min_value() {
    return Ratio.from_big(Integer.from_int(numerator), Integer.from_int(denominator))
  }

  common = numerator.gcd(denominator) * denominator.sign()
  prove numerator / common * common == numerator and denominator / common * common == denominator
  Ratio { top: Wide(numerator / common), bottom: Wide(denominator / common) }
}

pub fn Ratio.from_big(numerator: Integer, denominator: Integer) -> Ratio fails BadNumber {
  claim fails == (denominator.value() == 0)
  claim if succeeds {
    result.exact().top * denominator.value() == numerator.value() * result.exact().bottom
  }

  if denominator.is_zero() { fail :zero_denominator }
  top = if denominator.negative { numerator.neg() } else { numerator }
  Ratio.reduced(Wide.from_big(top), Wide.from_big(denominator.abs()))
}

// The float's exact value. So 0.1 gives a little more than `Ratio(1, 10)`.
pub fn Ratio.from_float(x: F64) -> Ratio fails BadNumber {
  claim fails == not x.is_finite()
  claim if succeeds { result.exact().equals(Format.f64.value_of(x.bits())) }

  if not x.is_finite() { fail :not_finite }
  (significand, exponent) = Format.f64.decode(x.bits())
  Ratio.reduced(Wide(significand).shl(max(exponent, 0)), Wide(1).shl(max(-exponent, 0)))
}

pub fn Ratio.numerator(self) -> Integer {
  claim result.value() == @exact().top

  @top.to_big()
}

pub fn Ratio.denominator(self) -> Integer {
  claim result.value() == @exact().bottom

  @bottom.to_big()
}

// `bottom` has to be positive.
internal fn Ratio.reduced(top: Wide, bottom: Wide) -> Ratio {
  claim result.exact().top * bottom.value() == top.value() * result.exact().bottom

  common = top.gcd(bottom)
  Ratio { top: top.exact_div(common), bottom: bottom.exact_div(common) }
}
