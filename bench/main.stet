// Times each kind of call, with the generator's own time included, and counts the bits that it
// uses.

import exactrandom {
  Bits, Ratio, Scale, bits_from, exponential, exponential_within, normal, normal_within,
}
import random

const calls = 5_000_000

fn measure<E>(name: Str, call: fn(edit Bits<random.Rng>) -> F64 fails E) fails E {
  var bits = bits_from(random.new(1)), total = 0.0
  start = Clock.monotonic()
  for _ in 0..calls { total += call(edit bits) }
  nanoseconds = (Clock.monotonic() - start).float_seconds() * 1e9
  Console.print(
    name.pad_end(32) + average(nanoseconds, 1) + average(F64(bits.used()), 2) + average(total, 4)
  )
}

fn average(total: F64, places: Int) -> Text { (total / F64(calls)).to_fixed(places).pad_start(10) }

fn main() {
  Console.print("{"".pad_end(32)}        ns      bits      mean")
  measure("exponential", (edit bits) => F64(exponential(edit bits).integer_part()))
  measure("normal", (edit bits) => F64(normal(edit bits).integer_part()))
  measure("exponential, to a float", (edit bits) => exponential(edit bits).to_float(edit bits))
  measure("normal, to a float", (edit bits) => normal(edit bits).to_float(edit bits))

  threshold = Ratio(5, 2)
  measure("normal, against a threshold", (edit bits) => {
    F64(Int(normal(edit bits).is_above(edit bits, threshold)))
  })

  measure("two exponentials, compared", (edit bits) => {
    var x = exponential(edit bits), y = exponential(edit bits)
    F64(Int(x.is_less_than(edit bits, edit y)))
  })

  floats = Scale.from_floats(0.1, offset: 2.5)
  measure(
    "scaled normal, to a float",
    (edit bits) => normal(edit bits).scaled(floats).to_float(edit bits),
  )

  thirds = Scale(Ratio(100, 3))
  measure(
    "scaled exponential, to a float",
    (edit bits) => exponential(edit bits).scaled(thirds).to_float(edit bits),
  )
  measure(
    "scaled exponential, to an Int",
    (edit bits) => F64(exponential(edit bits).scaled(thirds).to_int(edit bits)),
  )

  (ten, far, third) = (Ratio(10), Ratio(1_000_000_000_000), Ratio(1, 3))
  measure("normal above 10", (edit bits) => F64(normal_within(edit bits, ten).integer_part()))
  measure(
    "normal above 10^12",
    (edit bits) => F64(normal_within(edit bits, far).integer_part() % 2),
  )
  measure(
    "exponential above 10",
    (edit bits) => F64(exponential_within(edit bits, ten).integer_part()),
  )
  measure(
    "normal from 1/3 to 5/2",
    (edit bits) => F64(normal_within(edit bits, third, threshold).integer_part()),
  )

  var limits = random.new(2)
  measure("normal above a new float", (edit bits) => {
    F64(normal_within(edit bits, Ratio.from_float(20.0 * limits.float() - 5.0)).integer_part())
  })
}
