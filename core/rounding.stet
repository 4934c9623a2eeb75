// Rounding to integers and decimals.
//
// Rounding keeps order. So if the numbers just inside an interval's two ends round alike, then so
// does everything between them.

import big { Integer }
import ./digits { Digits }
import ./scale { Affine, Interval }
import ./tape as tapes { OutOfBits, Tape }
import ./wide { Wide }

// To round a number, add this many halves of a unit to its magnitude, and drop the fraction. That
// works because a sample is never a whole number of halves, so it never ties.
pub table halves_to_add(mode: Round, is_negative: Bool) -> u8 {
  :down                                | _     => 0
  :half_up or :half_down or :half_even | _     => 1
  :up                                  | _     => 2
  :floor                               | false => 0
  :floor                               | true  => 2
  :ceiling                             | false => 2
  :ceiling                             | true  => 0
}

// A number just inside one end of an interval. Its magnitude is infinitely close to
// top / (divisor · 2^shift), on one side or the other.
pub data End { is_negative: Bool, is_just_under: Bool, top: Wide, divisor: Wide, shift: Size }

pub inline fn ends(interval: Interval) -> (End, End) {
  Interval { low, high, divisor, shift } = interval
  starts_negative = low.is_negative()
  ends_positive = not high.is_negative() and not high.is_zero()
  (
    End {
      is_negative: starts_negative,
      is_just_under: starts_negative,
      top: low.abs(),
      divisor,
      shift,
    },
    End {
      is_negative: not ends_positive,
      is_just_under: ends_positive,
      top: high.abs(),
      divisor,
      shift,
    },
  )
}

// How many whole units of 2^exponent its magnitude has.
pub inline fn End.units(self, exponent: Int) -> Wide {
  dropped = @shift + exponent
  top = @top.shl(max(-dropped, 0)).add(Wide(-Int(@is_just_under)))
  top.shr(max(dropped, 0)).floor_div(@divisor)
}

inline fn End.to_integer(self, mode: Round) -> Wide {
  magnitude = @units(-1).add(Wide(halves_to_add(mode, @is_negative))).shr(1)
  if @is_negative { magnitude.negated() } else { magnitude }
}

pub fn to_integer(edit x: Digits, affine: Affine, mode: Round, edit tape: Tape) -> Wide
    fails OutOfBits {
  // Nothing wider than 2 rounds to one integer, so the digits that get it there are drawn together.
  x.extend_to(edit tape, affine.width_exponent() - 1)
  loop {
    (low, high) = ends(affine.interval(x))
    rounded = low.to_integer(mode)
    if rounded == high.to_integer(mode) { return rounded }
    x.extend_to(edit tape, x.count() + 1)
  }
}

pub fn to_decimal(
  edit x: Digits,
  affine: Affine,
  places: Size,
  mode: Round,
  edit tape: Tape,
) -> Text fails OutOfBits {
  // Each place takes over 3 bits. They're drawn first, so that a request that's far too large runs
  // out of bits before its power of ten is worked out.
  x.extend_to(edit tape, affine.width_exponent() - 1 + 3 * places)

  unit = power_of_ten(places)
  in_units = Affine { ..affine, factor: affine.factor.mul(unit), offset: affine.offset.mul(unit) }
  rounded = to_integer(edit x, in_units, mode, edit tape)
  sign = if rounded.is_negative() { "-" } else { "" }
  all = rounded.abs().decimal().pad_start(places + 1, '0')
  point = all.size - places
  if places == 0 { "{sign}{all}" } else { "{sign}{all[..point]}.{all[point..]}" }
}

fn power_of_ten(exponent: Size) -> Wide {
  if Int(10).checked_pow(exponent) is some(small) { return Wide(small) }
  Wide.from_big(Integer.from_int(10).pow(exponent))
}
