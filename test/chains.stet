// Long chains of exact scales, whose numbers grow to hundreds of thousands of bits. Each takes
// under a second if a step's time grows with that length, and minutes if it grows with the square.

import exactrandom { OutOfBits, Ratio, Scale, bits_from, bits_of, normal, scaled_normal_within }
import random
import ../tests/helpers/timer as timers { Timer, timed }

const time_limit = 5s

data WrongAnswer { got: Text }

// Where each step goes: after the steps so far, before the later ones, or straight on the sample.
type Way = behind | in_front | on_the_sample

fn joined(steps: [Scale], is_in_front: Bool, timer: Timer) -> Scale {
  var total = Scale(Ratio(1))
  for i, step in steps {
    total = if is_in_front { steps[steps.size - 1 - i].then(total) } else { total.then(step) }
    timer.check()
  }

  total
}

// The float that the steps take one normal to, and how many bits that uses.
fn outcome(name: Str, steps: [Scale], way: Way) -> (F64, Int) {
  timed("{name}, {way}", time_limit, timer => {
    var bits = bits_from(random.new(2027))
    var x = normal(edit bits).scaled(Scale(Ratio(1)))
    if way is :on_the_sample {
      for step in steps {
        x = x.scaled(step)
        timer.check()
      }
    } else {
      x = x.scaled(joined(steps, way is :in_front, timer))
    }

    float = x.to_float(edit bits)
    (float, bits.used())
  })
}

fn check(name: Str, steps: [Scale], expected: (F64, Int)) {
  for way in Way.all {
    got = outcome(name, steps, way)
    if got != expected { fail WrongAnswer { got: "{got}" } }
  }
}

fn check_undoing() {
  steps = List.filled(3650, Scale(Ratio(7301, 7300))) + List.filled(3650, Scale(Ratio(7300, 7301)))
  check("there and back", steps, (0.6906416352942183, 58))

  // The chain is a factor of 1, so a draw with that factor finishes one that ran out under it.
  chain = timed("there and back, by itself", time_limit, timer => joined(steps, false, timer))
  one = Scale(Ratio(1))
  rest = random.new(1).bytes(100)
  var bits = bits_of([0xff]), whole = bits_of([u8(0xff)] + rest)
  _ = scaled_normal_within(edit bits, chain, above: Ratio(10)) catch OutOfBits(_) {}
  bits.feed(rest)
  x = scaled_normal_within(edit bits, one, above: Ratio(10))
  y = scaled_normal_within(edit whole, one, above: Ratio(10))
  if x.bounds() != y.bounds() or bits.used() != whole.used() {
    fail WrongAnswer { got: "{x.sample}" }
  }
}

type Number = zero | ratio | float

// It's about 1 or -1, so that a long chain still ends in a finite float.
fn Number.any(self, edit rng: random.Rng) -> Ratio {
  sign = if rng.chance(0.5) { 1 } else { -1 }
  match self {
    :zero => Ratio(0)
    :ratio => Ratio(sign * (1_000_000 + rng.below(10_000)), 1_000_000 + rng.below(10_000))
    :float => Ratio.from_float(F64(sign) * (0.995 + rng.float() / 100.0))
  }
}

fn check_generated_chains() {
  var rng = random.new(1)
  for factor in [Number.ratio, :float] {
    for offset in Number.all {
      name = "{factor} factors and {offset} offsets"
      steps = List.filled_by(6000, _ => Scale(factor.any(edit rng), offset.any(edit rng)))
      outcomes = Way.all.map(way => outcome(name, steps, way))
      if outcomes.any(other => other != outcomes[0]) { fail WrongAnswer { got: "{outcomes}" } }
    }
  }
}

fn main() {
  check_generated_chains()
  (daily, cent) = (Ratio(7301, 7300), Ratio(1, 100))
  check("interest", List.filled(18_250, Scale(daily)), (8.412297097374228, 58))
  check("deposits", List.filled(18_250, Scale(daily, cent)), (824.5821019943938, 52))
  rates = List.filled_by(10_950, i => Scale(Ratio(36_500 + i % 11, 36_500), cent))
  check("changing rates", rates, (257.1819439202554, 53))
  check_undoing()
}
