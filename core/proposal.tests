import random
import ./ratio { Ratio }

fn limit_at(x: F64) -> Limit { Limit.of(Ratio.from_float(x)) }

fn float_of(units: Wide, count: Size) -> F64 {
  (units.to_big().to_float() else panic("it's in a float's range")).ldexp(-count)
}

test "a candidate is kept just when the exponential number that the same bits give is above g" {
  (curve, near, far, x, rate) = each<(Curve, F64, F64?, F64, F64)>(
    (:normal, 10.3, none, 10.4, 8.0),
    (:normal, 1.7, 9.0, 2.9, 1.0),
    (:normal, 2.3, 2.7, 2.6, 0.0),
    (:normal, 0.0, 0.9, 0.8, 0.0),
    (:exponential, 7.1, 7.9, 7.7, 0.0),
  )

  proposal = Proposal(curve, limit_at(near), far.map(end => limit_at(end)))
  start = float_of(proposal.start, proposal.count)
  fall = if curve is :normal { (x * x - start * start) / 2.0 } else { x - start }
  var rng = random.new(1)
  for _ in 0..10_000 {
    var tape = Tape.new(rng.bytes(40)), candidate = Digits(false, limit_at(x).units(70), 70)
    var replay = copy tape
    var bar = Curve.exponential.draw(edit replay)
    bar.extend_to(edit replay, 50)
    is_above = float_of(bar.prefix(), bar.count()) > fall - rate * (x - start)
    expect proposal.passes(edit candidate, edit tape) == is_above
  }
}

// A positive number that's under 2^40, and may be tiny.
fn any_limit(edit rng: random.Rng) -> Limit {
  Limit {
    top: Wide(1 + rng.below(1 << rng.below(40))),
    bottom: Wide(1 + rng.below(12)).shl(if rng.chance(0.5) { 0 } else { rng.below(200) }),
  }
}

test "the stretch covers the range, and the candidates never fall faster than the curve" (
  seed: Int,
) {
  var rng = random.new(seed)
  for _ in 0..100 {
    near = if rng.chance(0.1) { Limit(0) } else { any_limit(edit rng) }
    far = near.minus(any_limit(edit rng).negated())
    proposal = Proposal(Curve.all[rng.below(2)], near, far)
    unit = Wide(1).shl(proposal.count)
    start = Limit { top: proposal.start, bottom: unit }
    expect not start.is_less(Limit(0)) and not near.is_less(start)
    match proposal.shape {
      :flat(width) =>
        expect far.is_less(Limit { top: start.top.add(Wide(1 << width)), bottom: unit })
      :falling if proposal.curve is :normal =>
        expect not start.is_less(Limit(1 << (proposal.count - 1)))
      :falling => expect proposal.count == 1
      :whole => expect proposal.curve is :normal and start.top.is_zero()
    }
  }
}
