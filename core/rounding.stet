// Rounding to integers and decimals.
//
// Rounding keeps order. So if the numbers just inside an interval's two ends round alike, then so
// does everything between them.

part proofs/rounding

import big { Integer }
import ./arithmetic { is_quotient, multiplying_keeps_order }
import ./digits { Digits }
import ./fraction { Fraction, multiple }
import ./scale { Affine, Interval }
import ./tape as tapes { EndOfTape, Tape }
import ./wide { Wide }

// To round a number, add this many halves of a unit to its magnitude, and drop the fraction. That
// works because a sample is never a whole number of halves, so it never ties.
pub table halves_to_add(mode: Round, is_negative: Bool) -> u8 {
  :down                                | _     => 0
  :half_up or :half_down or :half_even | _     => 1
  :up                                  | _     => 2
  :floor                               | false => 0
  :floor                               | true  => 2
  :ceiling                             | false => 2
  :ceiling                             | true  => 0
}

// Whether every continuation, once it's scaled, rounds to this integer.
pub spec fn surely_rounds_to(x: Digits, affine: Affine, integer: Int, mode: Round) -> Bool {
  every value: Fraction {
    if x.may_be(value) { affine.at(value).rounds_to(integer, mode) }
  }
}

// Whether every continuation, once it's scaled, rounds to something that isn't an Int.
pub spec fn surely_overflows(x: Digits, affine: Affine, mode: Round) -> Bool {
  every value: Fraction {
    every integer in Int.min_value()..=Int.max_value() {
      if x.may_be(value) { not affine.at(value).rounds_to(integer, mode) }
    }
  }
}

// The digits of a decimal that has this many places, read as an integer. So "-0.50" gives -50.
pub spec fn without_point(text: [u8], places: Int) -> Int? {
  if places == 0 { return parsed_int(text) }
  point = text.size - places - 1
  if not (0 < point < text.size) or text[point] != '.' { return none }
  parsed_int(text[..point] + text[point + 1..])
}

// A number just inside one end of an interval. Its magnitude is infinitely close to
// top / (divisor · 2^shift), on one side or the other.
pub data End { is_negative: Bool, is_just_under: Bool, top: Wide, divisor: Wide, shift: Size }

pub spec fn End.edge(self) -> Fraction {
  require @is_valid()

  Fraction { top: @top.value(), bottom: @divisor.value() * (1 << @shift) }
}

// Whether its magnitude is above this size.
pub spec fn End.exceeds(self, size: Fraction) -> Bool {
  require @is_valid()

  if @is_just_under { size.is_less(@edge()) } else { size.is_at_most(@edge()) }
}

pub spec fn End.is_valid(self) -> Bool {
  @top.value() >= Int(@is_just_under) and @divisor.value() > 0
}

pub spec fn End.has_units(self, count: Int, exponent: Int) -> Bool {
  @is_valid()
    and count >= 0
    and @exceeds(multiple(count, exponent))
    and not @exceeds(multiple(count + 1, exponent))
}

pub inline fn ends(interval: Interval) -> (End, End) {
  Interval { low, high, divisor, shift } = interval
  starts_negative = low.is_negative()
  ends_positive = not high.is_negative() and not high.is_zero()
  (
    End {
      is_negative: starts_negative,
      is_just_under: starts_negative,
      top: low.abs(),
      divisor,
      shift,
    },
    End {
      is_negative: not ends_positive,
      is_just_under: ends_positive,
      top: high.abs(),
      divisor,
      shift,
    },
  )
}

// How many whole units of 2^exponent its magnitude has.
pub inline fn End.units(self, exponent: Int) -> Wide {
  proved require @is_valid()
  claim @has_units(result.value(), exponent)

  dropped = @shift + exponent
  top = @top.shl(max(-dropped, 0)).add(Wide(-Int(@is_just_under)))
  shifted = top.shr(max(dropped, 0))
  units = shifted.floor_div(@divisor)
  proof quotient_counts_units(self, exponent, shifted.value(), units.value())
  units
}

inline fn End.to_integer(self, mode: Round) -> Wide {
  proved require @is_valid()
  claim result.value() == rounded_halves(@is_negative, @units(-1).value(), mode)

  magnitude = @units(-1).add(Wide(halves_to_add(mode, @is_negative))).shr(1)
  if @is_negative { magnitude.negated() } else { magnitude }
}

pub fn to_integer(edit x: Digits, affine: Affine, mode: Round, edit tape: Tape) -> Wide
    fails EndOfTape {
  claim x.drew(old x, tape, old tape)
  claim if succeeds { surely_rounds_to(x, affine, result.value(), mode) }

  // Nothing wider than 2 rounds to one integer, so the digits that get it there are drawn together.
  x.extend_to(edit tape, affine.width_exponent() - 1)
  loop {
    (low, high) = ends(affine.interval(x))
    rounded = low.to_integer(mode)
    if rounded == high.to_integer(mode) {
      spec (first, last) = (low.units(-1).value(), high.units(-1).value())
      proof halves_settle_integer(
        x,
        affine,
        signed_halves(low.is_negative, first),
        signed_halves(high.is_negative, last),
        rounded.value(),
        mode,
      )
      return rounded
    }

    x.extend_to(edit tape, x.count() + 1)
  }
}

// Whether the rounded number is too large for an Int. It only draws the digits that settle that.
pub fn overflows(edit x: Digits, affine: Affine, mode: Round, edit tape: Tape) -> Bool
    fails EndOfTape {
  claim x.drew(old x, tape, old tape)
  claim if succeeds and result { surely_overflows(x, affine, mode) }

  loop {
    (low, high) = ends(affine.interval(x))
    (least, most) = (low.to_integer(mode), high.to_integer(mode))
    if least.to_int() is not none and most.to_int() is not none { return false }
    if not least.is_at_most(Wide(Int.max_value())) or not Wide(Int.min_value()).is_at_most(most) {
      proof halves_settle_overflow(
        x,
        affine,
        signed_halves(low.is_negative, low.units(-1).value()),
        signed_halves(high.is_negative, high.units(-1).value()),
        mode,
      )
      return true
    }

    x.extend_to(edit tape, x.count() + 1)
  }
}

pub fn to_decimal(
  edit x: Digits,
  affine: Affine,
  places: Size,
  mode: Round,
  edit tape: Tape,
) -> Text fails EndOfTape {
  claim x.drew(old x, tape, old tape)
  claim if succeeds {
    without_point(result, places) is some(units) and every value: Fraction {
      if x.may_be(value) {
        affine.at(value).times(Fraction { top: Int(10).power(places) }).rounds_to(units, mode)
      }
    }
  }

  // All but the last few digits are drawn first. Otherwise the power of ten would be worked out
  // again after each refill, and even for a request that's far too large.
  x.extend_to(edit tape, affine.width_exponent() - 1 + bits_for_places(places))

  unit = power_of_ten(places)
  in_units = Affine { ..affine, factor: affine.factor.mul(unit), offset: affine.offset.mul(unit) }
  rounded = to_integer(edit x, in_units, mode, edit tape)
  prove every value: Fraction {
    in_units.at(value) == affine.at(value).times(Fraction { top: unit.value() })
  }

  with_point(rounded, places)
}

fn with_point(rounded: Wide, places: Size) -> Text {
  claim without_point(result, places) == rounded.value()

  sign = if rounded.is_negative() { "-" } else { "" }
  all = rounded.abs().decimal().pad_start(places + 1, '0')
  point = all.size - places
  proof padding_reads_back(rounded.value(), places + 1)
  if places == 0 { "{sign}{all}" } else { "{sign}{all[..point]}.{all[point..]}" }
}

// places · log2(10), rounded down so that no spare digit is drawn.
fn bits_for_places(places: Size) -> Int {
  places.mul_div(3_321_928_094_887_362_347, 1_000_000_000_000_000_000, :floor)
    else panic("it's under four times a Size")
}

fn power_of_ten(exponent: Size) -> Wide {
  claim result.value() == Int(10).power(exponent) by { powers_agree(10, exponent) }

  if Int(10).checked_pow(exponent) is some(small) { return Wide(small) }
  Wide.from_big(Integer.from_int(10).pow(exponent))
}
