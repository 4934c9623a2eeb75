import random

test "digits are the tape's bits, and stay as they were drawn" (
  seed: Int,
  is_negative: Bool,
  integer: u32,
  counts: List<u8>,
) {
  bytes = random.new(seed).bytes(25)
  var tape = Tape.new(bytes), digits = Digits(is_negative, Wide(integer), 0), drawn = 0
  all_bits = bytes.map(byte => u64(byte).to_radix(2, 8)).join("")
  sign = if is_negative { "-" } else { "" }
  for count in counts {
    if count > 200 {
      expect digits.extend_to(edit tape, count) fails EndOfTape {}
    } else {
      digits.extend_to(edit tape, count)
      drawn = max(drawn, count)
    }

    expect digits.count() == drawn and tape.position == drawn
    expect digits.binary() == "{sign}{u64(integer).to_radix(2)}.{all_bits[..drawn]}…"
  }

  for i in 0..drawn { expect digits.has_one_at(i) == (all_bits[i] == '1') }
}

test "a number leaves its word only when its prefix or its count outgrows it" {
  (byte, limit) = each((u8(0xff), 56), (u8(0), 127))
  var tape = Tape.new(List.filled(20, byte)), digits = Digits.above(0)
  for count in 1..=160 {
    digits.extend_to(edit tape, count)
    expect (digits is :packed(_)) == (count <= limit)
    expect digits.binary() == "0.{"{byte % 2}".repeat(count)}…"
    expect digits.has_one_at(0) == (byte != 0)
  }
}

test "a request for more digits than memory could hold just runs out of bits" {
  var tape = Tape.new([1]), digits = Digits.above(1)
  expect digits.extend_to(edit tape, 1 << 56) fails EndOfTape {}
}
