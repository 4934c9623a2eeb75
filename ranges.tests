import bytes as memory

test "a range is refused before any bit is taken, even from an empty supply" {
  var bits = bits_of(List.filled(each(0, 100), u8(0x5a)))
  expect normal_within(edit bits, Ratio(2), Ratio(2)) fails :out_of_order
  expect exponential_within(edit bits, Ratio(3), Ratio(2)) fails :out_of_order
  expect exponential_within(edit bits, below: Ratio(0)) fails :no_chance
  expect normal_within(edit bits, above: Ratio(1_000_000_000_001)) fails :too_far
  expect scaled_exponential_within(edit bits, Scale(Ratio(-1)), above: Ratio(0)) fails :no_chance
  expect scaled_normal_within(
    edit bits,
    Scale(Ratio(1, 10_000_000_000_000)),
    above: Ratio(1),
  ) fails :too_far
  expect bits.tape.position == 0 and bits.unfinished.total == 0
}

test "samples from everyday ranges take two words each, even once they're rounded to floats" {
  var bits = bits_from(random.new(1)), samples = List<Sample>()
  samples.reserve(1000)
  for _ in 0..250 {
    samples.push(normal_within(edit bits, above: Ratio(10)))
    samples.push(normal_within(edit bits, Ratio(-1), Ratio(2)))
    samples.push(normal_within(edit bits, Ratio.from_float(0.1), Ratio.from_float(0.2)))
    samples.push(exponential_within(edit bits, Ratio(1000), Ratio(1002)))
  }

  for edit x in samples { _ = x.to_float(edit bits) }
  expect memory.memory_size(samples) is some(size)
    and size == memory.memory_size(List.filled(2000, u64(0)))
}

test "fixed bytes of all zeros or all ones run out, and give no sample from a tail" {
  var bits = bits_of(List.filled(each(0, 1, 5000), each(u8(0), u8(0xff))))
  expect normal_within(edit bits, above: Ratio(10)) fails OutOfBits { is_stuck: false }
  expect bits.used() == 0
}

test "an open end cuts nothing off" {
  // Each 1 adds a half to the exponential number that's put after the limit.
  var bits = bits_of(List.filled(1000, u8(0xff)) + [0b0100_0000])
  expect exponential_within(edit bits, above: Ratio(1_000_000_000_000)).integer_part()
    == 1_000_000_004_000
}

test "a range with neither limit isn't a plain draw" {
  var bits = bits_from(random.new(2027)), plain = bits_from(random.new(2027))
  expect normal_within(edit bits).to_float(edit bits) == -0.3812832705884366 and bits.used() == 60
  expect normal(edit plain).to_float(edit plain) == 0.6906416352942183
}
