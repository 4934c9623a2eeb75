// Exact numbers, for claims.

import ./arithmetic { multiplying_keeps_order }

pub spec data Fraction { top: Int, bottom: Int = 1 } where bottom > 0

pub spec fn Fraction.equals(self, other: Fraction) -> Bool {
  @top * other.bottom == other.top * @bottom
}

pub spec fn Fraction.plus(self, other: Fraction) -> Fraction {
  Fraction { top: @top * other.bottom + other.top * @bottom, bottom: @bottom * other.bottom }
}

pub spec fn Fraction.times(self, other: Fraction) -> Fraction {
  Fraction { top: @top * other.top, bottom: @bottom * other.bottom }
}

pub spec fn Fraction.is_less(self, other: Fraction) -> Bool {
  @top * other.bottom < other.top * @bottom
}

pub spec fn Fraction.is_at_most(self, other: Fraction) -> Bool { not other.is_less(self) }

pub spec fn Fraction.negated_if(self, is_negative: Bool) -> Fraction {
  Fraction { top: if is_negative { -@top } else { @top }, bottom: @bottom }
}

pub proof fn order_is_transitive(a: Fraction, b: Fraction, c: Fraction) {
  require a.is_at_most(b), b.is_at_most(c)
  claim a.is_at_most(c)
  claim if a.is_less(b) or b.is_less(c) { a.is_less(c) }

  multiplying_keeps_order(a.top * b.bottom, b.top * a.bottom, c.bottom)
  multiplying_keeps_order(b.top * a.bottom, a.top * b.bottom, c.bottom)
  multiplying_keeps_order(b.top * c.bottom, c.top * b.bottom, a.bottom)
  multiplying_keeps_order(c.top * b.bottom, b.top * c.bottom, a.bottom)
  multiplying_keeps_order(a.top * c.bottom, c.top * a.bottom, b.bottom)
  multiplying_keeps_order(c.top * a.bottom, a.top * c.bottom, b.bottom)
}
