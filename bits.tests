import ./tests/helpers/rigged { below_a_half }
import ./tests/helpers/sources { Broken, Flaky, Recording, SystemRandom, Unplugged }

test "bytes that are fed follow those that are left" {
  var bits = bits_of([0xab, 0xcd])
  expect bits.run((edit tape) => tape.read(12)) == 0xabc
  expect bits.run((edit tape) => tape.read(12)) fails OutOfBits { is_stuck: false }
  bits.feed([0xef])
  expect bits.run((edit tape) => tape.read(12)) == 0xdef
  expect bits.used() == 24
}

test "a generator's bytes are all used, in order, and then dropped" {
  var bits = bits_from(random.new(1)), twin = random.new(1)
  for chunk in twin.bytes(3 * min_refill_bytes).chunks(3) {
    expected = (u64(chunk[0]) << 16) | (u64(chunk[1]) << 8) | u64(chunk[2])
    expect bits.run((edit tape) => tape.read(24)) == expected
    expect bits.tape.bytes.size < min_refill_bytes + 3
  }
}

test "a supply that's topped up gives its bytes in order, and holds at most twice what's unused" {
  bytes = random.new(1).bytes(1100)
  var bits = bits_of(bytes[..100])
  for i in 0..1000 {
    expect bits.run((edit tape) => tape.read(8)) == bytes[i]
    bits.feed([bytes[100 + i]])
    expect bits.tape.bytes.size <= 200 and bits.used() == 8 * (i + 1)
  }
}

// It gives 1, fails once, and then gives 3, 4, 5 and so on.
fn device() -> Flaky { Flaky { bytes: [1, 3, 4, 5, 6, 7, 8, 9, 10], outages: 1 } }

test "a source's failure reaches the caller, and loses no bits" {
  var bits = bits_from(device())
  expect bits.run((edit tape) => tape.read(24)) fails Unplugged {}
  expect bits.run((edit tape) => tape.read(24)) == 0x01_03_04
}

test "a draw that a source's failure stops keeps its bits from other calls, and then goes on" {
  var bits = bits_from(device()), whole = bits_of([1, 4, 5, 6, 7, 8, 9, 10])
  expect exponential(edit bits) fails Unplugged {}
  expect bits.run((edit tape) => tape.read(8)) == 3
  expect "{exponential(edit bits)}" == "{exponential(edit whole)}"
  expect bits.used() == whole.used() + 8
}

test "a long draw that a source has to refill for keeps nothing once it's finished" {
  var bits = bits_from(random.new(1))
  bits.feed(List.filled(10_000, u8(0xff)))
  expect exponential(edit bits).integer_part() >= 40_000
  expect bits.unfinished.plain.all(tape => tape.bytes.is_empty())
}

test "a long draw that's repeated goes on through all the bytes that are held, and takes no more" {
  bytes = [u8(0b0111_1111)] + List.filled(5 * min_refill_bytes, u8(0xff)) + [0b0100_0000, 0xab]
  var bits = bits_of(bytes[..2]), whole = bits_of(bytes)
  expect "{exponential(edit bits)}" == "{exponential(edit whole)}"
  expect exponential(edit bits) fails OutOfBits { is_stuck: false }
  bits.feed(bytes[2..])
  expect "{exponential(edit bits)}" == "{exponential(edit whole)}"
  expect bits.used() == whole.used() and bits.tape.remaining() == 14
}

test "draws from a generator are those from its bytes, across refills" {
  var bits = bits_from(random.new(1)), whole = bits_of(random.new(1).bytes(5 * min_refill_bytes))
  while bits.used() < 8 * 4 * min_refill_bytes {
    expect "{normal(edit bits)}" == "{normal(edit whole)}"
    expect "{exponential(edit bits)}" == "{exponential(edit whole)}"
    expect bits.used() == whole.used()
  }
}

test "the system's generator can be asked for what's wanted, however many digits are" {
  set_time_limit(120s)
  var bits = bits_from(SystemRandom {})
  var x = normal(edit bits)
  x.refine(edit bits, 17_000_000)
  expect x.digit_count() == 17_000_000
}

type ManyDigits = Int where 0 <= it <= 200_000

test "however many digits a call needs, it reads under one refill ahead" (
  seed: Int,
  count: ManyDigits,
) {
  var bits = bits_from(random.new(seed))
  var x = normal(edit bits).scaled(Scale(Ratio(1, 3)))
  match each(0..4) {
    0 => x.sample.refine(edit bits, count)
    1 => _ = x.sample.digit(edit bits, count)
    2 => _ = x.sample.to_decimal(edit bits, count / 3)
    else => _ = x.to_decimal(edit bits, count / 3)
  }

  expect bits.tape.remaining() < 8 * min_refill_bytes
}

fn is_called_stuck<E>(call: fn() fails OutOfBits | E) -> Bool fails E {
  call() catch OutOfBits(e) {
    expect e.is_stuck == "{e}".contains("is stuck")
    return e.is_stuck
  }

  false
}

test "a source of endless zeros or ones is reported as stuck" {
  var zeros = bits_from(Broken { byte: 0 }), ones = bits_from(Broken { byte: 255 })
  var x = below_a_half(), y = below_a_half()
  expect is_called_stuck(() => { _ = normal(edit zeros) })
  expect is_called_stuck(() => { _ = draw_floats(edit zeros, :normal, 10) })
  expect is_called_stuck(() => { _ = x.is_less_than(edit zeros, edit y) })
  expect is_called_stuck(() => { _ = exponential(edit ones) })
}

fn ones(count: Size) -> List<u8> { List.filled(count, u8(255)) }

fn half_above(integer: Int) -> (Ratio, Ratio) { (Ratio(integer), Ratio(2 * integer + 1, 2)) }

test "a source that only has no more bytes isn't called stuck" {
  var bits = bits_from(Recording { lists: [ones(each(0, 1, 4095))] })
  for _ in 0..3 {
    _ = exponential(edit bits) catch e {
      expect not e.is_stuck and "{e}" == "the random bits have run out"
      continue
    }

    panic("ones alone never make an exponential")
  }
}

test "4,095 bytes that are the same aren't too many" {
  var bits = bits_from(Recording { lists: [ones(4095), [64]] })
  expect exponential(edit bits).bounds() == half_above(16_380) and bits.used() == 32_762
}

test "after 4,096 the source isn't asked again, and the repeat reads on" {
  var bits = bits_from(Recording { lists: [ones(4096), [64]] })
  expect is_called_stuck(() => { _ = exponential(edit bits) }) and bits.reader.source.asked() == 1
  expect exponential(edit bits).bounds() == half_above(16_384) and bits.used() == 32_770
}

test "the count starts again after each report, so no tail is cut off" {
  var bits = bits_from(Recording { lists: List.filled(10, ones(1024)) + [[64]] })
  expect is_called_stuck(() => { _ = exponential(edit bits) }) and bits.reader.source.asked() == 4
  expect is_called_stuck(() => { _ = exponential(edit bits) }) and bits.reader.source.asked() == 8
  expect exponential(edit bits).bounds() == half_above(40_960) and bits.used() == 81_922

  var whole = bits_of(ones(10_240) + [64])
  expect exponential(edit whole).bounds() == half_above(40_960) and whole.used() == 81_922
}

// Runs of two bytes, with lengths that often add up to about 4,096. A few lists are empty.
fn any_runs(edit rng: random.Rng) -> List<u8> {
  lengths = [1, 1, 1023, 1024, 2047, 2048, 4094, 4095, 4096, 5000]
  var bytes = List<u8>()
  for _ in 0..rng.below(3) {
    bytes.grow_by(lengths[rng.below(lengths.size)], u8(rng.chance(0.2)))
  }

  bytes
}

test "a source is stuck just when its own last 4,096 bytes since any report are the same" (
  seed: Int,
) {
  var rng = random.new(seed)
  lists = List.filled_by(12, _ => any_runs(edit rng))
  var bits = bits_from(Recording { lists }), x = below_a_half()
  var asked = 0, counted = List<u8>(), held = List<u8>()
  while asked < lists.size {
    fed = any_runs(edit rng)
    bits.feed(fed)
    held += fed

    var is_stuck = false
    loop {
      is_stuck =
        counted.size >= 4096 and counted.last_items(4096).all(byte => byte == counted.last())
      if is_stuck { break }
      next = lists.get(asked) else []
      asked += 1
      if next.is_empty() { break }
      counted += next
      held += next
    }

    if is_stuck { counted.clear() }

    // No supply is enough for this, so it reads on until it fails.
    expect is_called_stuck(() => x.refine(edit bits, 1 << 56)) == is_stuck
    expect bits.reader.source.asked() == asked and bits.tape.bytes == held
  }
}

test "repeating a draw from a stuck source holds just one more refill each time" {
  var bits = bits_from(Broken { byte: each(u8(0), u8(255)) })
  for reports in 1..=20 {
    expect is_called_stuck(() => { _ = normal(edit bits) })
    expect bits.reader.source.given == 4096 * reports
  }
}

test "a source that gives nothing for a while is still counted, and bytes that are fed aren't" {
  var bits = bits_from(Recording { lists: [ones(2048), [], ones(2048), [64]] })
  expect exponential(edit bits) fails OutOfBits { is_stuck: false }
  bits.feed([255])
  expect exponential(edit bits) fails OutOfBits { is_stuck: true }
  expect exponential(edit bits).bounds() == half_above(16_388) and bits.used() == 32_778
}

test "a long run that's over by the end of what the source gave isn't reported" {
  var bits = bits_from(Recording { lists: [ones(5000) + [64]] })
  expect exponential(edit bits).bounds() == half_above(20_000) and bits.used() == 40_002
}

test "a list that meets a stuck source keeps its floats, and its draw reads on" {
  // These are just the bits that draw and round a third.
  third: List<u8> = [106, 170, 170, 170, 170, 170, 170]
  var bits = bits_from(Recording { lists: [third + ones(4096), third] })
  expect draw_floats(edit bits, :exponential, 2) fails OutOfBits { is_stuck: true }
  expect bits.used() == 56
  expect draw_floats(edit bits, :exponential, 2) == [0.3333333333333333, 16384.333333333332]
  expect bits.used() == 32_864
}

test "a long draw asks for as many bytes as it has, until its source has been stuck" {
  // Each 0x3f rejects four candidates, so the draw goes on, and the run of 255s ends.
  varied = ones(4095) + [0x3f]
  var bits = bits_from(Recording { lists: [varied, varied, varied, ones(4096), varied, [64]] })
  expect is_called_stuck(() => { _ = exponential(edit bits) })
  _ = exponential(edit bits)
  expect bits.reader.source.wanted == [4096, 4096, 8192, 12_288, 4096, 4096]
}
