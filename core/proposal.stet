// Draws magnitudes that follow a curve over a stretch that covers a range, and little else.
//
// A candidate comes from a simpler density that touches the curve where the stretch starts, and is
// above it from there on. If the curve is e^-g times that density at the candidate, then it's kept
// when a new exponential number is above g. That takes only a comparison.

import ./arithmetic { multiplying_keeps_order }
import ./compare
import ./curve as curves { Curve }
import ./digits { Digits }
import ./fraction { Fraction }
import ./limit { Limit }
import ./scale { Interval, unscaled }
import ./tape as tapes { EndOfTape, Tape, Width }
import ./wide { Wide }

// The stretch starts at `start` units of 2^-count.
pub type Proposal { curve: Curve, shape: Shape, start: Wide, count: Size }

type Shape =
  // Uniform over 2^width units.
  | flat(Width)
  // Exponential, with a mean of two units.
  | falling
  // The normal curve itself, from zero.
  | whole

// The number that's this many units into the stretch.
spec fn Proposal.edge(self, units: Int) -> Fraction {
  Fraction { top: @start.value() + units, bottom: 1 << @count }
}

// Covers the magnitudes from `near`, which isn't negative, to `far`, which is greater. However
// far out or close together they are, a fair share of the candidates is kept and is between them.
pub fn Proposal.new(curve: Curve, near: Limit, far: Limit?) -> Proposal {
  claim if near.exact().top >= 0 { result.edge(0).is_at_most(near.exact()) }
  claim if result.shape is :flat(width) {
    far is some(end) and end.exact().is_less(result.edge(1 << width))
  }

  // The normal curve falls at a rate of x. A candidate's rate is the power of two at or below that.
  integer_width = near.units(0).bit_width()
  rate_exponent = if curve is :normal { max(integer_width - 1, 0) } else { 0 }

  if far is some(end) {
    length = end.minus(near)
    if not length.bottom.is_at_most(length.top.shl(rate_exponent)) {
      // This makes the range from 4 to 16 units long.
      count = length.bottom.bit_width() - length.top.bit_width() + 3
      start = near.units(count)
      last = end.units(count)
      width = last.add(start.negated()).bit_width()
      proof multiplying_keeps_order(
        last.value() + 1,
        start.value() + (1 << width),
        end.bottom.value(),
      )
      return Proposal { curve, shape: :flat(width), start, count }
    }
  }

  if curve is :normal and integer_width == 0 {
    return Proposal { curve, shape: :whole, start: Wide(0), count: 0 }
  }

  count = rate_exponent + 1
  Proposal { curve, shape: :falling, start: near.units(count), count }
}

// Draws one candidate, and returns it if it's kept.
pub fn Proposal.attempt(self, edit tape: Tape) -> Digits? fails EndOfTape {
  claim tape.position >= old tape.position

  var x = match @shape {
    :whole => return Curve.normal.draw(edit tape).with_sign(is_negative: false)
    :flat(width) => Digits(false, @start.add(Wide(tape.read(width))), @count)
    :falling => {
      // An exponential number always has a digit, so its own units are no coarser than ours.
      beyond = Curve.exponential.draw(edit tape)
      more = beyond.count() - 1
      Digits(false, @start.shl(more).add(beyond.prefix()), @count + more)
    }
  }

  is_on_the_curve = @curve is :exponential and @shape is :falling
  if is_on_the_curve or @passes(edit x, edit tape) { x } else { none }
}

// Passes with chance e^-g. Like the other trials, it depends on no digit of x that it hasn't drawn.
fn Proposal.passes(self, edit x: Digits, edit tape: Tape) -> Bool fails EndOfTape {
  claim tape.position >= old tape.position

  var bar = Curve.exponential.draw(edit tape)
  compare.race(
    edit x,
    edit bar,
    edit tape,
    (candidate, height) => (@gap(candidate), unscaled.interval(height)),
  )
}

// Where g lies, whatever x's other digits turn out to be. It grows with x, since the curve falls at
// least as fast as the candidates' density does.
fn Proposal.gap(self, x: Digits) -> Interval {
  Interval {
    low: @gap_at(x.prefix(), x.count()),
    high: @gap_at(x.prefix().add(Wide(1)), x.count()),
    divisor: Wide(1),
    shift: 2 * x.count() + 1,
  }
}

// g at prefix / 2^count, in units of 2^-(2 · count + 1). It's the distance from the start, times
// how much faster the curve has fallen over that distance: at a mean rate of (start + x) / 2 if
// it's the normal one, and of 1 if it's the exponential.
inline fn Proposal.gap_at(self, prefix: Wide, count: Size) -> Wide {
  start = @start.shl(count - @count)
  curve_rate = match @curve {
    :normal => start.add(prefix)
    :exponential => Wide(1).shl(count + 1)
  }

  own_rate = if @shape is :falling { Wide(1).shl(@count + count) } else { Wide(0) }
  prefix.add(start.negated()).mul(curve_rate.add(own_rate.negated()))
}
