// A list of floats, made by the one call or by the loop that a caller would write.

import exactrandom {
  Bits, Curve, Ratio, Sample, Scale, Source, draw_floats, exponential, exponential_within, normal,
  normal_within, scaled_exponential_within, scaled_normal_within,
}
import random
import ./reference { any_limits, any_line }

pub data Request {
  curve: Curve,
  count: Size,
  scale: Scale? = none,
  above: Ratio? = none,
  below: Ratio? = none,
  mode: Round = :half_even,
}

// Its floats may be subnormal, zeros of either sign or infinite, and its range may be refused.
pub fn any_request(edit rng: random.Rng) -> Request {
  (lower, upper) = any_limits(edit rng)
  Request {
    curve: Curve.all[rng.below(2)],
    count: rng.below(4),
    scale: match rng.below(4) {
      0 => none
      1 => Scale(Ratio(1))
      else => any_line(edit rng).scale()
    },
    above: if rng.chance(0.4) { lower } else { none },
    below: if rng.chance(0.4) { upper } else { none },
    mode: Round.all[rng.below(Round.all.size)],
  }
}

// This and `by_loop` give each float's bits, so that the two zeros differ.
pub fn Request.by_call<S: Source + Owned>(self, edit bits: Bits<S>) -> List<u64> {
  draw_floats(edit bits, @curve, @count, @scale, @above, @below, @mode).map(float => float.bits())
}

pub fn Request.by_loop<S: Source + Owned>(self, edit bits: Bits<S>) -> List<u64> {
  List.filled_by(@count, _ => @one_float(edit bits).bits())
}

pub fn Request.one_float<S: Source + Owned>(self, edit bits: Bits<S>) -> F64 {
  has_limit = @above is not none or @below is not none
  if @scale is some(scale) {
    var x = match (@curve, has_limit) {
      (:exponential, false) => exponential(edit bits).scaled(scale)
      (:normal, false) => normal(edit bits).scaled(scale)
      (:exponential, true) => scaled_exponential_within(edit bits, scale, @above, @below)
      (:normal, true) => scaled_normal_within(edit bits, scale, @above, @below)
    }

    return x.to_float(edit bits, @mode)
  }

  var x = match (@curve, has_limit) {
    (:exponential, false) => exponential(edit bits)
    (:normal, false) => normal(edit bits)
    (_, true) => draw_within(edit bits, @curve, @above, @below)
  }

  x.to_float(edit bits, @mode)
}

pub fn draw_within<S: Source + Owned>(
  edit bits: Bits<S>,
  curve: Curve,
  above: Ratio?,
  below: Ratio?,
) -> Sample {
  match curve {
    :exponential => exponential_within(edit bits, above, below)
    :normal => normal_within(edit bits, above, below)
  }
}
