import random

// A positive number of any width up to `limit`, which is often a power of two or just under one.
fn any_size(edit rng: random.Rng, limit: Int) -> i128 {
  power = i128(1) << rng.below(limit)
  power + [0, power - 1, i128(rng.next()) % power][rng.below(3)]
}

fn any_digits(edit rng: random.Rng) -> Digits {
  limit = [3, 8, 66][rng.below(3)]
  Digits(rng.chance(0.5), Wide(any_size(edit rng, limit) - 1), rng.below(2 * limit))
}

fn any_affine(edit rng: random.Rng) -> Affine {
  Affine {
    factor: Wide(any_size(edit rng, 65) * (2 * rng.below(2) - 1)),
    offset: Wide(any_size(edit rng, [4, 64, 126][rng.below(3)]) * (rng.below(3) - 1)),
    divisor: Wide(if rng.chance(0.5) { 1 } else { any_size(edit rng, 65) | 1 }),
    shift: rng.below([4, 70, 200, 1200][rng.below(4)]),
  }
}

fn any_tape(edit rng: random.Rng) -> Tape {
  repeated = List.filled(rng.below(2) * rng.below(12), u8(255 * rng.below(2)))
  Tape.new(repeated + rng.bytes(200))
}

data Run { x: Digits, y: Digits, tape: Tape }

fn expect_alike<T: Equal + Owned>(
  start: Run,
  fast: fn(edit Run) -> T fails EndOfTape,
  general: fn(edit Run) -> T fails EndOfTape,
) {
  var one = copy start, other = copy start
  expect fast(edit one) == general(edit other)
  expect one.x == other.x and one.y == other.y and one.tape.position == other.tape.position
}

test "each fast path gives its general version's answer, from the same digits" (seed: Int) {
  var rng = random.new(seed)
  for _ in 0..300 {
    start = Run { x: any_digits(edit rng), y: any_digits(edit rng), tape: any_tape(edit rng) }
    (affine, format, mode) =
      (any_affine(edit rng), Format.all[rng.below(2)], Round.all[rng.below(7)])
    expect_alike(
      start,
      (edit run) => unscaled_is_less(edit run.x, edit run.y, edit run.tape),
      (edit run) => compare.is_less(edit run.x, unscaled, edit run.y, unscaled, edit run.tape),
    )
    expect_alike(
      start,
      (edit run) => unscaled_to_float(edit run.x, format, mode, edit run.tape),
      (edit run) => floats.to_float(edit run.x, unscaled, format, mode, edit run.tape),
    )
    expect_alike(
      start,
      (edit run) => to_float(edit run.x, affine, format, mode, edit run.tape),
      (edit run) => floats.to_float(edit run.x, affine, format, mode, edit run.tape),
    )
    expect_alike(
      start,
      (edit run) => to_integer(edit run.x, affine, mode, edit run.tape),
      (edit run) => rounding.to_integer(edit run.x, affine, mode, edit run.tape),
    )
    expect_alike(
      start,
      (edit run) => overflows(edit run.x, affine, mode, edit run.tape),
      (edit run) => rounding.overflows(edit run.x, affine, mode, edit run.tape),
    )
  }
}
