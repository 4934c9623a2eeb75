// Makes each kind of call at a size where it takes a moment if its time grows with its input, and
// most of a minute if it grows with the square.

import big { Integer }
import exactrandom {
  Bits, OutOfBits, Ratio, Sample, Scale, Source, bits_from, bits_of, draw_floats, exponential,
  normal, normal_within,
}
import random
import ../tests/helpers/rigged { below_a_half }
import ../tests/helpers/sources { Broken, Trickle }

data TooSlow {}

fn is_quick<E>(name: Str, call: fn() fails E, time_limit: Duration = 10s) -> Bool fails E {
  start = Clock.monotonic()
  call()
  elapsed = Clock.monotonic() - start
  Console.print("{name}: {elapsed}")
  elapsed < time_limit
}

fn trickle(seed: Int) -> Bits<Trickle<random.Rng>> {
  bits_from(Trickle { source: random.new(seed) })
}

fn long_sample() -> Sample {
  var bits = trickle(1)
  var x = normal(edit bits)
  x.refine(edit bits, 3_000_000)
  x
}

fn top_up_a_large_supply() {
  var rng = random.new(1)
  var bits = bits_of(rng.bytes(8_000_000))
  for _ in 0..400_000 {
    _ = normal(edit bits)
    bits.feed(rng.bytes(4))
  }
}

fn read_a_long_sample() {
  var x = long_sample(), bits = bits_of([])
  _ = "{x}"
  for i in 0..x.digit_count() { _ = x.digit(edit bits, i) }
}

fn bound_a_long_sample() {
  _ = long_sample().bounds()
  _ = long_sample().scaled(thirds()).bounds()
}

fn compare_and_round_a_long_sample() {
  var x = long_sample().scaled(thirds()), bits = trickle(2)
  var y = normal(edit bits).scaled(thirds())
  _ = (x.is_above(edit bits, Ratio(1, 3)), x.is_less_than(edit bits, edit y))
  _ = (x.to_int(edit bits), x.to_float(edit bits), x.to_decimal(edit bits, 10))
}

fn round_to_many_places() {
  var bits = trickle(1)
  _ = normal(edit bits).to_decimal(edit bits, 200_000)
}

fn join_many_scales() {
  step = Scale.from_floats(0.9, offset: 0.1)
  var scale = step
  for _ in 0..2500 { scale = scale.then(step) }
}

fn draw_from_a_tail() {
  var bits = bits_from(random.new(1))
  for _ in 0..1_000_000 { _ = normal_within(edit bits, above: Ratio(10)) }
}

fn draw_with_new_limits() {
  var bits = bits_from(random.new(1)), rng = random.new(2)
  for _ in 0..1_000_000 {
    _ = normal_within(edit bits, above: Ratio.from_float(20.0 * rng.float() - 5.0))
  }
}

fn draw_between_long_limits() {
  var bits = trickle(1)
  (huge, one) = (Integer.from_int(10).pow(100_000), Integer.from_int(1))
  _ = normal_within(edit bits, Ratio(1, 3), Ratio.from_big(huge.add_int(3), huge.mul_int(3)))
  _ = normal_within(edit bits, Ratio.from_big(one, huge), Ratio.from_big(huge, one))
}

fn finish_many_ranges() {
  var rng = random.new(1), bits = bits_of([])
  ranges = 200_000
  for limit in 0..ranges {
    bits.feed(rng.bytes(1))
    _ = normal_within(edit bits, above: Ratio(limit)) catch OutOfBits(_) {}
    _ = bits.used()
  }

  bits.feed(rng.bytes(8_000_000))
  for limit in 0..ranges { _ = normal_within(edit bits, above: Ratio(limit)) }
}

fn draw_a_long_list() {
  var bits = bits_from(random.new(1))
  _ = draw_floats(edit bits, :normal, 10_000_000)
}

fn keep_repeating_a_long_list() {
  var rng = random.new(1), bits = bits_of([])
  loop {
    _ = draw_floats(edit bits, :normal, 1_000_000) catch OutOfBits(_) {
      bits.feed(rng.bytes(8))
      continue
    }

    return
  }
}

fn finish_many_lists() {
  var rng = random.new(1), bits = bits_of([])
  lists = 100_000
  for limit in 0..lists {
    bits.feed(rng.bytes(8))
    _ = draw_floats(edit bits, :normal, 5, above: Ratio(limit)) catch OutOfBits(_) {}
  }

  bits.feed(rng.bytes(8_000_000))
  for limit in 0..lists { _ = draw_floats(edit bits, :normal, 5, above: Ratio(limit)) }
}

type StuckCall = normal | list | comparison | exponential

fn find_it_stuck<S: Source + Owned>(call: StuckCall, take source: S) {
  var bits = bits_from(source)
  var x = below_a_half(), y = below_a_half()
  match call {
    :normal => _ = normal(edit bits)
    :list => _ = draw_floats(edit bits, :normal, 10)
    :comparison => _ = x.is_less_than(edit bits, edit y)
    :exponential => _ = exponential(edit bits)
  } catch OutOfBits { is_stuck: true } {
    return
  }

  panic("a stuck source gave an answer")
}

fn thirds() -> Scale { Scale(Ratio(1, 3), offset: Ratio(1, 7)) }

fn main() {
  var verdicts: List<Bool> = [
    is_quick("topping up a large supply", top_up_a_large_supply),
    is_quick("reading a long sample", read_a_long_sample),
    is_quick("a long sample's bounds", bound_a_long_sample),
    is_quick("comparing and rounding a long sample", compare_and_round_a_long_sample),
    is_quick("rounding to many places", round_to_many_places),
    is_quick("joining many scales", join_many_scales),
    is_quick("a million draws from a tail", draw_from_a_tail),
    is_quick("a million draws with new limits", draw_with_new_limits),
    is_quick("drawing between long limits", draw_between_long_limits),
    is_quick("finishing many ranges from a large supply", finish_many_ranges),
    is_quick("a list of ten million", draw_a_long_list),
    is_quick("a long list that keeps running out", keep_repeating_a_long_list),
    is_quick("finishing many lists", finish_many_lists),
  ]

  for call in StuckCall.all {
    source = Broken { byte: if call is :exponential { 255 } else { 0 } }
    verdicts.push(is_quick("a stuck {call}", () => find_it_stuck(call, source), 1s))
    verdicts.push(is_quick("a byte at a time", () => find_it_stuck(call, Trickle { source }), 5s))
  }

  if verdicts.has(false) { fail TooSlow {} }
}
