// Makes each kind of call at a size where it takes a moment if its time grows with its input, and
// most of a minute if it grows with the square. Chains of scales are in chains.stet.

import big { Integer }
import exactrandom {
  Bits, OutOfBits, Ratio, Sample, Scale, Source, bits_from, bits_of, draw_floats, exponential,
  normal, normal_within,
}
import random
import ../tests/helpers/rigged { below_a_half }
import ../tests/helpers/sources { Broken, Trickle }
import ../tests/helpers/timer { timed }

const time_limit = 10s

fn trickle(seed: Int) -> Bits<Trickle<random.Rng>> {
  bits_from(Trickle { source: random.new(seed) })
}

fn long_sample() -> Sample {
  var bits = trickle(1)
  var x = normal(edit bits)
  x.refine(edit bits, 3_000_000)
  x
}

fn top_up_a_large_supply() {
  var rng = random.new(1)
  var bits = bits_of(rng.bytes(8_000_000))
  for _ in 0..400_000 {
    _ = normal(edit bits)
    bits.feed(rng.bytes(4))
  }
}

fn read_a_long_sample() {
  var x = long_sample(), bits = bits_of([])
  _ = "{x}"
  for i in 0..x.digit_count() { _ = x.digit(edit bits, i) }
}

fn bound_a_long_sample() {
  _ = long_sample().bounds()
  _ = long_sample().scaled(thirds()).bounds()
}

fn compare_and_round_a_long_sample() {
  var x = long_sample().scaled(thirds()), bits = trickle(2)
  var y = normal(edit bits).scaled(thirds())
  _ = (x.is_above(edit bits, Ratio(1, 3)), x.is_less_than(edit bits, edit y))
  _ = (x.to_int(edit bits), x.to_float(edit bits), x.to_decimal(edit bits, 10))
}

fn round_to_many_places() {
  var bits = trickle(1)
  _ = normal(edit bits).to_decimal(edit bits, 200_000)
}

fn draw_from_a_tail() {
  var bits = bits_from(random.new(1))
  for _ in 0..1_000_000 { _ = normal_within(edit bits, above: Ratio(10)) }
}

fn draw_with_new_limits() {
  var bits = bits_from(random.new(1)), rng = random.new(2)
  for _ in 0..1_000_000 {
    _ = normal_within(edit bits, above: Ratio.from_float(20.0 * rng.float() - 5.0))
  }
}

fn draw_between_long_limits() {
  var bits = trickle(1)
  (huge, one) = (Integer.from_int(10).pow(100_000), Integer.from_int(1))
  _ = normal_within(edit bits, Ratio(1, 3), Ratio.from_big(huge.add_int(3), huge.mul_int(3)))
  _ = normal_within(edit bits, Ratio.from_big(one, huge), Ratio.from_big(huge, one))
}

fn finish_many_ranges() {
  var rng = random.new(1), bits = bits_of([])
  ranges = 200_000
  for limit in 0..ranges {
    bits.feed(rng.bytes(1))
    _ = normal_within(edit bits, above: Ratio(limit)) catch OutOfBits(_) {}
    _ = bits.used()
  }

  bits.feed(rng.bytes(8_000_000))
  for limit in 0..ranges { _ = normal_within(edit bits, above: Ratio(limit)) }
}

fn draw_a_long_list() {
  var bits = bits_from(random.new(1))
  _ = draw_floats(edit bits, :normal, 10_000_000)
}

fn keep_repeating_a_long_list() {
  var rng = random.new(1), bits = bits_of([])
  loop {
    _ = draw_floats(edit bits, :normal, 1_000_000) catch OutOfBits(_) {
      bits.feed(rng.bytes(8))
      continue
    }

    return
  }
}

fn finish_many_lists() {
  var rng = random.new(1), bits = bits_of([])
  lists = 100_000
  for limit in 0..lists {
    bits.feed(rng.bytes(8))
    _ = draw_floats(edit bits, :normal, 5, above: Ratio(limit)) catch OutOfBits(_) {}
  }

  bits.feed(rng.bytes(8_000_000))
  for limit in 0..lists { _ = draw_floats(edit bits, :normal, 5, above: Ratio(limit)) }
}

type StuckCall = normal | list | comparison | exponential

fn find_it_stuck<S: Source + Owned>(call: StuckCall, take source: S) {
  var bits = bits_from(source)
  var x = below_a_half(), y = below_a_half()
  match call {
    :normal => _ = normal(edit bits)
    :list => _ = draw_floats(edit bits, :normal, 10)
    :comparison => _ = x.is_less_than(edit bits, edit y)
    :exponential => _ = exponential(edit bits)
  } catch OutOfBits { is_stuck: true } {
    return
  }

  panic("a stuck source gave an answer")
}

fn thirds() -> Scale { Scale(Ratio(1, 3), offset: Ratio(1, 7)) }

fn main() {
  timed("topping up a large supply", time_limit, _ => top_up_a_large_supply())
  timed("reading a long sample", time_limit, _ => read_a_long_sample())
  timed("a long sample's bounds", time_limit, _ => bound_a_long_sample())
  timed("comparing and rounding a long sample", time_limit, _ => compare_and_round_a_long_sample())
  timed("rounding to many places", time_limit, _ => round_to_many_places())
  timed("a million draws from a tail", time_limit, _ => draw_from_a_tail())
  timed("a million draws with new limits", time_limit, _ => draw_with_new_limits())
  timed("drawing between long limits", time_limit, _ => draw_between_long_limits())
  timed("finishing many ranges from a large supply", time_limit, _ => finish_many_ranges())
  timed("a list of ten million", time_limit, _ => draw_a_long_list())
  timed("a long list that keeps running out", time_limit, _ => keep_repeating_a_long_list())
  timed("finishing many lists", time_limit, _ => finish_many_lists())

  for call in StuckCall.all {
    source = Broken { byte: if call is :exponential { 255 } else { 0 } }
    timed("a stuck {call}", 1s, _ => find_it_stuck(call, source))
    timed("a stuck {call}, a byte at a time", 5s, _ => find_it_stuck(call, Trickle { source }))
  }
}
