import bytes as memory

test "an exponential number, worked by hand" {
  // Three 1s reject three candidates. The next starts with a 0, and a 1 then ends its run at once.
  var bits = bits_of([0b111_0_1_011])
  var x = exponential(edit bits)
  expect "{x}" == "1.1…" and bits.used() == 5
  expect x.integer_part() == 1 and x.digit_count() == 1 and not x.is_negative()
  expect x.digit(edit bits, 2) == 1 and x.digit(edit bits, 1) == 0
  expect x.refine(edit bits, 5) fails OutOfBits {}
  expect "{x}" == "1.101…"
}

test "the exponential tail goes beyond any logarithm of a float" {
  var bits = bits_of(List.filled(1000, u8(0xff)))
  expect exponential(edit bits) fails OutOfBits {}
  expect bits.used() == 0
  bits.feed([0b0100_0000])
  expect exponential(edit bits).integer_part() == 4000
}

test "samples take two words each" {
  var bits = bits_from(random.new(1))
  samples = List.filled_by(1000, _ => exponential(edit bits))
  expect memory.memory_size(samples) is some(size)
    and size == memory.memory_size(List.filled(2000, u64(0)))
}
