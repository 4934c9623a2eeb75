// Times a list of floats beside the loop that a caller would write, for each kind of draw.

import exactrandom {
  Bits, Ratio, Scale, bits_from, draw_floats, exponential, exponential_within, normal,
  normal_within, scaled_normal_within,
}
import random

const count = 10_000_000

// The fewest nanoseconds that a float took, in three tries.
fn time<E>(make: fn(edit Bits<random.Rng>) -> List<F64> fails E) -> F64 fails E {
  var best = F64.infinity()
  for _ in 0..3 {
    var bits = bits_from(random.new(1))
    start = Clock.monotonic()
    size = make(edit bits).size
    best = min(best, (Clock.monotonic() - start).float_seconds() * 1e9 / F64(size))
  }

  best
}

fn compare<E>(
  name: Str,
  one_float: fn(edit Bits<random.Rng>) -> F64 fails E,
  call: fn(edit Bits<random.Rng>) -> List<F64> fails E,
) fails E {
  looped = time((edit bits) => List.filled_by(count, _ => one_float(edit bits)))
  called = time(call)
  columns = [looped.to_fixed(1), called.to_fixed(1), (called / looped).to_fixed(2)]
  Console.print(name.pad_end(32) + columns.map(column => column.pad_start(10)).join(""))
}

fn main() {
  Console.print("{"".pad_end(32)}   loop ns   call ns     ratio")
  compare(
    "exponential",
    (edit bits) => exponential(edit bits).to_float(edit bits),
    (edit bits) => draw_floats(edit bits, :exponential, count),
  )
  compare(
    "exponential, to the floor",
    (edit bits) => exponential(edit bits).to_float(edit bits, :floor),
    (edit bits) => draw_floats(edit bits, :exponential, count, mode: :floor),
  )
  compare(
    "normal",
    (edit bits) => normal(edit bits).to_float(edit bits),
    (edit bits) => draw_floats(edit bits, :normal, count),
  )

  seconds = Scale(Ratio(90), offset: Ratio(5))
  compare(
    "scaled exponential",
    (edit bits) => exponential(edit bits).scaled(seconds).to_float(edit bits),
    (edit bits) => draw_floats(edit bits, :exponential, count, seconds),
  )

  millimeters = Scale(Ratio(-1, 10), offset: Ratio(100))
  compare(
    "scaled normal",
    (edit bits) => normal(edit bits).scaled(millimeters).to_float(edit bits),
    (edit bits) => draw_floats(edit bits, :normal, count, millimeters),
  )

  (ten, low, high) = (Ratio(10), Ratio(98), Ratio(99))
  compare(
    "exponential above 10",
    (edit bits) => exponential_within(edit bits, ten).to_float(edit bits),
    (edit bits) => draw_floats(edit bits, :exponential, count, above: ten),
  )
  compare(
    "normal above 10",
    (edit bits) => normal_within(edit bits, ten).to_float(edit bits),
    (edit bits) => draw_floats(edit bits, :normal, count, above: ten),
  )
  compare(
    "scaled normal from 98 to 99",
    (edit bits) => scaled_normal_within(edit bits, millimeters, low, high).to_float(edit bits),
    (edit bits) => draw_floats(edit bits, :normal, count, millimeters, low, high),
  )
}
