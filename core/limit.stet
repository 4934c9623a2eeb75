// Exact fractions for the ends of a range. Unlike a Ratio, one isn't put in its lowest terms, which
// would take longer than the draw that it's for.

import ./arithmetic { is_quotient }
import ./fraction { Fraction }
import ./ratio { Ratio }
import ./wide { Wide }

pub data Limit { top: Wide, bottom: Wide } where not bottom.is_negative() and not bottom.is_zero()

pub spec fn Limit.exact(self) -> Fraction {
  Fraction { top: @top.value(), bottom: @bottom.value() }
}

pub fn Limit.new(integer: Int) -> Limit { Limit { top: Wide(integer), bottom: Wide(1) } }

pub fn Limit.of(ratio: Ratio) -> Limit { Limit { top: ratio.top, bottom: ratio.bottom } }

pub fn Limit.negated(self) -> Limit { Limit { top: @top.negated(), bottom: @bottom } }

pub fn Limit.is_less(self, other: Limit) -> Bool {
  claim result == @exact().is_less(other.exact())

  not other.top.mul(@bottom).is_at_most(@top.mul(other.bottom))
}

pub fn Limit.max(self, other: Limit) -> Limit {
  claim every value: Fraction {
    value.is_less(result.exact()) == (value.is_less(@exact()) or value.is_less(other.exact()))
  }

  if @is_less(other) { other } else { self }
}

pub fn Limit.minus(self, other: Limit) -> Limit {
  Limit {
    top: @top.mul(other.bottom).add(other.top.mul(@bottom).negated()),
    bottom: @bottom.mul(other.bottom),
  }
}

// How many whole units of 2^-count it has.
pub fn Limit.units(self, count: Size) -> Wide {
  claim is_quotient(result.value(), @top.value() * (1 << count), @bottom.value())

  @top.shl(count).floor_div(@bottom)
}
