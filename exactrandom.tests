import bytes as memory
import ./tests/helpers/rigged { pack }

test "an exponential number, worked by hand" {
  // Three 1s reject three candidates. The next starts with a 0, and a 1 then ends its run at once.
  var bits = bits_of([0b111_0_1_011])
  var x = exponential(edit bits)
  expect "{x}" == "1.1…" and bits.used() == 5
  expect x.integer_part() == 1 and x.digit_count() == 1 and not x.is_negative()
  expect x.digit(edit bits, 2) == 1 and x.digit(edit bits, 1) == 0
  expect x.refine(edit bits, 5) fails OutOfBits { is_stuck: false }
  expect "{x}" == "1.101…"
}

test "the exponential tail goes beyond any logarithm of a float" {
  var bits = bits_of(List.filled(1000, u8(0xff)))
  expect exponential(edit bits) fails OutOfBits { is_stuck: false }
  expect bits.used() == 0
  bits.feed([0b0100_0000])
  expect exponential(edit bits).integer_part() == 4000
}

test "a normal number can be 40 deviations out, where the density is too small for a float" {
  // The bits choose k = 40, pass its 40 × 39 trials and the fraction's 41, and then choose the
  // sign.
  script = "1".repeat(40) + "01" + "1".repeat(40 * 39) + "10" + "1".repeat(39) + "0" + "1"
  var bits = bits_of(pack(script.bytes.map(digit => Int(digit - '0'))))
  x = normal(edit bits)
  expect x.is_negative() and x.integer_part() == 40 and bits.used() == script.size
}

test "fixed bytes of all zeros or all ones run out, and give no sample" {
  var bits = bits_of(List.filled(each(0, 1, 5000), each(u8(0), u8(0xff))))
  expect exponential(edit bits) fails OutOfBits { is_stuck: false }
  expect normal(edit bits) fails OutOfBits { is_stuck: false }
}

test "samples take two words each" {
  var bits = bits_from(random.new(1))
  samples =
    List.filled_by(1000, i => if i % 2 == 0 { exponential(edit bits) } else { normal(edit bits) })
  expect memory.memory_size(samples) is some(size)
    and size == memory.memory_size(List.filled(2000, u64(0)))
}

test "so do samples that have been compared and rounded to floats" {
  var bits = bits_from(random.new(2))
  var samples = List.filled_by(1000, _ => normal(edit bits))
  for edit x in samples {
    _ = x.is_above(edit bits, Ratio(1, 3))
    _ = x.to_float(edit bits)
  }

  expect memory.memory_size(samples) is some(size)
    and size == memory.memory_size(List.filled(2000, u64(0)))
}

fn message_of<E: Shown>(call: fn() fails E) -> Text {
  call() catch e { return "{e}" }
  panic("it wasn't refused")
}

test "each refusal says why" {
  var bits = bits_from(random.new(2027))
  expect message_of(() => { _ = Ratio(1, 0) }) == "a ratio's denominator can't be zero"
  expect message_of(() => { _ = Ratio.from_float(F64.nan()) })
    == "an infinity or a NaN isn't a ratio"
  expect message_of(() => { _ = Scale(Ratio(0)) }) == "a sample can't be scaled by zero"
  expect message_of(() => {
    _ = normal_within(edit bits, above: Ratio(3), below: Ratio(2))
  }) == "a range's lower limit has to be below its upper limit"

  expect message_of(() => { _ = exponential_within(edit bits, below: Ratio(0)) })
    == "the curve has no chance of being in the range"
  expect message_of(() => {
    _ = normal_within(edit bits, above: Ratio(1_000_000_000_001))
  }) == "all of the range is more than 10^12 from zero, in the curve's own units"

  var far = normal(edit bits).scaled(Scale.from_floats(1.0, offset: 1e300))
  expect message_of(() => { _ = far.to_int(edit bits) })
    == "the rounded sample doesn't fit in an Int"
}
