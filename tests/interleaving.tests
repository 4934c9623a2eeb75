// Other calls may come between a draw that ran out of bits and its repeat.

import random
import ../exactrandom {
  Bits, NoSource, OutOfBits, Ratio, Sample, Scale, bits_of, exponential, exponential_within, normal,
  normal_within, scaled_normal_within,
}
import ./helpers/rigged { below_a_half, pack, unpack }

// No two of these share their bits, though some cover the same numbers.
type Draw =
  | exponential
  | normal
  | normal_with_no_limit
  | height
  | noise
  | normal_above_10
  | normal_above_11
  | normal_from_10_to_11
  | normal_below_10
  | rod_above_101
  | doubled_normal_above_10
  | exponential_above_10
  | exponential_above_0
  | exponential_above_minus_5

fn draw(kind: Draw, edit bits: Bits<NoSource>) -> Sample? {
  sample = match kind {
    :exponential => exponential(edit bits)
    :normal => normal(edit bits)
    :normal_with_no_limit => normal_within(edit bits)
    :height => scaled_normal_within(edit bits, Scale(Ratio(10), Ratio(170))).sample
    :noise => scaled_normal_within(edit bits, Scale(Ratio(1, 100))).sample
    :normal_above_10 => normal_within(edit bits, above: Ratio(10))
    :normal_above_11 => normal_within(edit bits, above: Ratio(11))
    :normal_from_10_to_11 => normal_within(edit bits, Ratio(10), Ratio(11))
    :normal_below_10 => normal_within(edit bits, below: Ratio(10))
    :rod_above_101 =>
      scaled_normal_within(edit bits, Scale(Ratio(1, 10), Ratio(100)), Ratio(101)).sample
    :doubled_normal_above_10 => scaled_normal_within(edit bits, Scale(Ratio(2)), Ratio(10)).sample
    :exponential_above_10 => exponential_within(edit bits, above: Ratio(10))
    :exponential_above_0 => exponential_within(edit bits, above: Ratio(0))
    :exponential_above_minus_5 => exponential_within(edit bits, above: Ratio(-5))
  } catch OutOfBits(_) {
    return none
  }

  sample
}

test "a draw that may have run out doesn't bias another sample's next digit" {
  kind = each(Draw.exponential, Draw.normal, Draw.normal_above_10)
  var ones = 0
  for pair in 0..1 << 16 {
    var x = below_a_half(), bits = bits_of([u8(pair / 256)])
    _ = draw(kind, edit bits)
    bits.feed([u8(pair % 256)])
    ones += x.digit(edit bits, 1)
  }

  expect ones == 1 << 15
}

test "nor does it bias a draw of another curve, scale or range" {
  (first, second) = (each(Draw.all), each(Draw.all))
  if first == second { return }
  rest = random.new(1).bytes(100)
  for byte in 0..256 {
    var bits = bits_of([u8(byte)]), fresh = bits_of(rest)
    if draw(first, edit bits) is not none { continue }
    bits.feed(rest)
    expect shown(draw(second, edit bits)) == shown(draw(second, edit fresh))
  }
}

fn shown(sample: Sample?) -> Text? {
  if sample is some(x) { "{x}" } else { none }
}

// Keeps each bit in just one list: that of the unused bits, or that of an unfinished draw.
data Model { unused: List<Int> = [], unfinished: Map<Draw, List<Int>> = Map(), used: Int = 0 }

// Gives the draw one more bit at a time, until it has enough.
fn Model.sample(edit self, kind: Draw) -> Text? {
  edit taken = @unfinished.get_or_insert(kind, [])
  while not @unused.is_empty() {
    taken.push(@unused.remove(0))
    var bits = bits_of(pack(taken))
    if draw(kind, edit bits) is some(x) and bits.used() <= taken.size {
      @used += taken.size
      taken.clear()
      return "{x}"
    }
  }

  none
}

test "however calls are mixed, each bit goes to one of them, and no draw is given up" (seed: Int) {
  var rng = random.new(seed), model = Model {}
  var bits = bits_of([]), x = below_a_half()
  kinds = each(2, Draw.all.size)
  for _ in 0..200 {
    match rng.below(4) {
      0 => {
        bytes = rng.bytes(rng.below(4))
        bits.feed(bytes)
        model.unused += unpack(bytes)
      }
      1 if model.unused.is_empty() => expect x.digit(edit bits, x.digit_count()) fails OutOfBits {
        is_stuck: false,
      }
      1 => {
        expect x.digit(edit bits, x.digit_count()) == model.unused.remove(0)
        model.used += 1
      }
      else => {
        kind = Draw.all[rng.below(kinds)]
        expect shown(draw(kind, edit bits)) == model.sample(kind)
      }
    }

    expect bits.used() == model.used
  }
}

test "a range that's fed a byte at a time gives the same sample, however its ratios are written" (
  seed: Int,
) {
  bytes = random.new(seed).bytes(1000)
  var whole = bits_of(bytes), starved = bits_of([])
  expected = normal_within(edit whole, above: Ratio(10))
  for fed, byte in bytes {
    starved.feed([byte])
    x = match fed % 4 {
      0 => normal_within(edit starved, above: Ratio(10))
      1 => normal_within(edit starved, above: Ratio(20, 2))
      2 => normal_within(edit starved, above: Ratio.from_float(10.0))
      else => scaled_normal_within(
        edit starved,
        Scale(Ratio(3)).then(Scale(Ratio(-2, -6))),
        Ratio(10),
      ).sample
    } catch OutOfBits(_) {
      continue
    }

    expect "{x}" == "{expected}"
    break
  }

  expect starved.used() == whole.used()
}
