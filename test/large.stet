// Makes each kind of call at a size where it takes a moment if its time grows with its input, and
// most of a minute if it grows with the square.

import exactrandom { Ratio, Sample, Scale, Source, bits_from, bits_of, normal }
import random

const time_limit = 10s

data TooSlow {}

fn is_quick<E>(name: Str, call: fn() fails E) -> Bool fails E {
  start = Clock.monotonic()
  call()
  elapsed = Clock.monotonic() - start
  Console.print("{name}: {elapsed}")
  elapsed < time_limit
}

// Gives one byte at a time, so a call that runs out is repeated as often as it can be.
data Trickle { rng: random.Rng = random.new(1) }

Trickle is Source {
  fn next_bytes(edit self, _wanted: Size) -> List<u8> { @rng.bytes(1) }
}

fn long_sample() -> Sample {
  var bits = bits_from(Trickle {})
  var x = normal(edit bits)
  x.refine(edit bits, 3_000_000)
  x
}

fn top_up_a_large_supply() {
  var rng = random.new(1)
  var bits = bits_of(rng.bytes(8_000_000))
  for _ in 0..400_000 {
    _ = normal(edit bits)
    bits.feed(rng.bytes(4))
  }
}

fn read_a_long_sample() {
  var x = long_sample(), bits = bits_of([])
  _ = "{x}"
  for i in 0..x.digit_count() { _ = x.digit(edit bits, i) }
}

fn bound_a_long_sample() {
  _ = long_sample().bounds()
  _ = long_sample().scaled(thirds()).bounds()
}

fn compare_and_round_a_long_sample() {
  var x = long_sample().scaled(thirds()), bits = bits_from(Trickle { rng: random.new(2) })
  var y = normal(edit bits).scaled(thirds())
  _ = (x.is_above(edit bits, Ratio(1, 3)), x.is_less_than(edit bits, edit y))
  _ = (x.to_int(edit bits), x.to_float(edit bits), x.to_decimal(edit bits, 10))
}

fn round_to_many_places() {
  var bits = bits_from(Trickle {})
  _ = normal(edit bits).to_decimal(edit bits, 200_000)
}

fn join_many_scales() {
  step = Scale.from_floats(0.9, offset: 0.1)
  var scale = step
  for _ in 0..2500 { scale = scale.then(step) }
}

fn thirds() -> Scale { Scale(Ratio(1, 3), offset: Ratio(1, 7)) }

fn main() {
  verdicts = [
    is_quick("topping up a large supply", top_up_a_large_supply),
    is_quick("reading a long sample", read_a_long_sample),
    is_quick("a long sample's bounds", bound_a_long_sample),
    is_quick("comparing and rounding a long sample", compare_and_round_a_long_sample),
    is_quick("rounding to many places", round_to_many_places),
    is_quick("joining many scales", join_many_scales),
  ]

  if verdicts.has(false) { fail TooSlow {} }
}
