// Exact numbers, for claims.

import ./arithmetic { multiplying_keeps_order }

pub spec data Fraction { top: Int, bottom: Int = 1 } where bottom > 0

pub spec fn Fraction.equals(self, other: Fraction) -> Bool {
  @top * other.bottom == other.top * @bottom
}

pub spec fn Fraction.plus(self, other: Fraction) -> Fraction {
  Fraction { top: @top * other.bottom + other.top * @bottom, bottom: @bottom * other.bottom }
}

pub spec fn Fraction.times(self, other: Fraction) -> Fraction {
  Fraction { top: @top * other.top, bottom: @bottom * other.bottom }
}

pub spec fn Fraction.is_less(self, other: Fraction) -> Bool {
  @top * other.bottom < other.top * @bottom
}

pub spec fn Fraction.is_at_most(self, other: Fraction) -> Bool { not other.is_less(self) }

pub spec fn Fraction.negated_if(self, is_negative: Bool) -> Fraction {
  Fraction { top: if is_negative { -@top } else { @top }, bottom: @bottom }
}

// count · 2^exponent
pub spec fn multiple(count: Int, exponent: Int) -> Fraction {
  Fraction { top: count * (1 << max(exponent, 0)), bottom: 1 << max(-exponent, 0) }
}

// What each mode means, for a number that isn't halfway between two integers.
pub spec fn Fraction.rounds_to(self, integer: Int, mode: Round) -> Bool {
  error = integer * @bottom - @top
  (is_floor, is_ceiling) = (-@bottom < error <= 0, 0 <= error < @bottom)
  match mode {
    :floor => is_floor
    :ceiling => is_ceiling
    :down => if @top >= 0 { is_floor } else { is_ceiling }
    :up => if @top >= 0 { is_ceiling } else { is_floor }
    :half_up | :half_down | :half_even => -@bottom < 2 * error < @bottom
  }
}

pub proof fn order_is_transitive(a: Fraction, b: Fraction, c: Fraction) {
  require a.is_at_most(b), b.is_at_most(c)
  claim a.is_at_most(c)
  claim if a.is_less(b) or b.is_less(c) { a.is_less(c) }
}

pub proof fn equality_is_transitive(a: Fraction, b: Fraction, c: Fraction) {
  require a.equals(b), b.equals(c)
  claim a.equals(c)
}

// Compares a multiple with top / (divisor · 2^shift), in whole numbers.
pub proof fn comparing_a_multiple(count: Int, exponent: Int, top: Int, divisor: Int, shift: Int) {
  spec dropped = shift + exponent
  spec left = count * (divisor * (1 << max(dropped, 0)))
  spec right = top * (1 << max(-dropped, 0))

  require divisor > 0, shift >= 0

  claim multiple(count, exponent).is_less(Fraction { top, bottom: divisor * (1 << shift) })
    == (left < right)
  claim multiple(count, exponent).is_at_most(Fraction { top, bottom: divisor * (1 << shift) })
    == (left <= right)

  (up, down) = (max(exponent, 0), max(-exponent, 0))
  arithmetic.shifting_keeps_order(
    count * divisor,
    top,
    up + shift,
    down,
    max(dropped, 0),
    max(-dropped, 0),
  )
}
