import big { Integer }
import random

// Small primes make common factors likely, and their powers reach past a word and past two.
fn any_integer(edit rng: random.Rng) -> Integer {
  var n = Integer.from_int(if rng.chance(0.5) { 1 } else { -1 })
  for prime in [2, 3, 5] {
    n = n.mul(Integer.from_int(prime).pow([0, 0, 0, 1, 1, 2, 20, 63][rng.below(8)]))
  }

  n
}

// Takes x to (factor · x + offset) / denominator, and cancels nothing until the end.
data Plain { factor: Integer, offset: Integer, denominator: Integer }

fn Plain.any(edit rng: random.Rng) -> Plain {
  offset = if rng.chance(0.2) { Integer.from_int(0) } else { any_integer(edit rng) }
  Plain { factor: any_integer(edit rng), offset, denominator: any_integer(edit rng).abs() }
}

fn Plain.then(self, next: Plain) -> Plain {
  Plain {
    factor: next.factor.mul(@factor),
    offset: next.factor.mul(@offset).add(next.offset.mul(@denominator)),
    denominator: next.denominator.mul(@denominator),
  }
}

fn Plain.scale(self) -> Scale {
  Scale(Ratio.from_big(@factor, @denominator), Ratio.from_big(@offset, @denominator))
}

fn Plain.lowest(self) -> Affine {
  common = @denominator.magnitude.gcd(@factor.magnitude).gcd(@offset.magnitude).to_integer()
  [factor, offset, denominator] = [@factor, @offset, @denominator].map(n => {
    n.div_rounded(common, :floor) else panic("a denominator is never zero")
  }) else panic("there are three")

  shift = denominator.magnitude.trailing_zeros() else panic("a denominator is never zero")
  divisor = Wide.from_big(denominator.shr(shift))
  Affine { factor: Wide.from_big(factor), offset: Wide.from_big(offset), divisor, shift }
}

test "a chain is in its lowest terms, whichever neighbors are joined first" (seed: Int) {
  var rng = random.new(seed)
  steps = List.filled_by(1 + rng.below(8), _ => Plain.any(edit rng))
  var scales = steps.map(step => step.scale()), whole = steps[0]
  for step in steps[1..] { whole = whole.then(step) }
  while scales.size > 1 {
    at = rng.below(scales.size - 1)
    next = scales.remove(at + 1)
    scales[at] = scales[at].then(next)
  }

  expect affine_of(scales[0]) == whole.lowest() and affine_of(whole.scale()) == whole.lowest()
}

test "a scale and the one that undoes it join to no scale at all" (seed: Int) {
  var rng = random.new(seed)
  there = Plain.any(edit rng)
  back = Plain { factor: there.denominator, offset: there.offset.neg(), denominator: there.factor }
  expect affine_of(there.scale().then(back.scale())) == unscaled
  expect affine_of(back.scale().then(there.scale())) == unscaled
}
