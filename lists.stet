// Many samples in one call, each rounded to a float.

part of exactrandom

// `:exponential`, with mean 1, or `:normal`, with mean 0 and standard deviation 1.
pub type Curve = draws.Curve

// Gives just what drawing a sample and rounding it, `count` times over, would give from these bits.
// With a limit, each is drawn from that range, which is in the scaled units.
pub fn draw_floats<S: Source + Owned>(
  edit bits: Bits<S>,
  curve: Curve,
  count: Size,
  scale: Scale? = none,
  above: Ratio? = none,
  below: Ratio? = none,
  mode: Round = :half_even,
) -> List<F64> fails S.Failure | OutOfBits | BadRange {
  affine = if scale is some(given) { affine_of(given) } else { unscaled }
  draw: Draw = if above is none and below is none {
    :plain(curve)
  } else {
    :within(Range { curve, affine, lower: above, upper: below })
  }

  if draw is :within(asked) and asked.refusal() is some(reason) { fail reason }
  var list = List<F64>()
  for _ in 0..count {
    var x = Sample { digits: bits.sample(draw) }
    list.push(
      if scale is some(given) {
        x.scaled(given).to_float(edit bits, mode)
      } else {
        x.to_float(edit bits, mode)
      }
    )
  }

  list
}
