// Other calls may come between a draw that ran out of bits and its repeat.

import random
import ../exactrandom { Bits, NoSource, OutOfBits, Sample, bits_of, exponential, normal }

type Curve = exponential | normal

fn draw(curve: Curve, edit bits: Bits<NoSource>) -> Sample? {
  sample = match curve {
    :exponential => exponential(edit bits)
    :normal => normal(edit bits)
  } catch OutOfBits(_) {
    return none
  }

  sample
}

// It has one digit, and comes from bits of its own.
fn earlier_sample() -> Sample {
  var bits = bits_of([0b01_000000])
  exponential(edit bits)
}

test "a draw that may have run out doesn't bias another sample's next digit" {
  curve = each(Curve.all)
  var ones = 0
  for pair in 0..1 << 16 {
    var x = earlier_sample(), bits = bits_of([u8(pair / 256)])
    _ = draw(curve, edit bits)
    bits.feed([u8(pair % 256)])
    ones += x.digit(edit bits, 1)
  }

  expect ones == 1 << 15
}

test "nor does it bias a draw of the other curve" {
  (first, second) = each((Curve.normal, Curve.exponential), (Curve.exponential, Curve.normal))
  rest = random.new(1).bytes(100)
  for byte in 0..256 {
    var bits = bits_of([u8(byte)]), fresh = bits_of(rest)
    if draw(first, edit bits) is not none { continue }
    bits.feed(rest)
    expect shown(draw(second, edit bits)) == shown(draw(second, edit fresh))
  }
}

fn shown(sample: Sample?) -> Text? {
  if sample is some(x) { "{x}" } else { none }
}

// Keeps each bit in just one list: that of the unused bits, or that of a curve's unfinished draw.
data Model { unused: List<Int> = [], unfinished: [List<Int>; 2] = [[], []], used: Int = 0 }

// Gives the draw one more bit at a time, until it has enough.
fn Model.sample(edit self, curve: Curve) -> Text? {
  edit taken = @unfinished[Int(curve)]
  while not @unused.is_empty() {
    taken.push(@unused.remove(0))
    var bytes = List.filled(taken.size.ceil_div(8), u8(0))
    for i, bit in taken { bytes[i / 8] |= u8(bit) << (7 - i % 8) }
    var bits = bits_of(bytes)
    if draw(curve, edit bits) is some(x) and bits.used() <= taken.size {
      @used += taken.size
      taken.clear()
      return "{x}"
    }
  }

  none
}

test "however calls are mixed, each bit goes to one of them, and no draw is given up" (seed: Int) {
  var rng = random.new(seed), model = Model {}
  var bits = bits_of([]), x = earlier_sample()
  for _ in 0..200 {
    match rng.below(4) {
      0 => {
        bytes = rng.bytes(rng.below(4))
        bits.feed(bytes)
        for i in 0..8 * bytes.size { model.unused.push((bytes[i / 8] >> (7 - i % 8)) & 1) }
      }
      1 if model.unused.is_empty() => expect x.digit(edit bits, x.digit_count()) fails OutOfBits {}
      1 => {
        expect x.digit(edit bits, x.digit_count()) == model.unused.remove(0)
        model.used += 1
      }
      else => {
        curve = Curve.all[rng.below(2)]
        expect shown(draw(curve, edit bits)) == model.sample(curve)
      }
    }

    expect bits.used() == model.used
  }
}
