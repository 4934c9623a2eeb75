test "bits are read once each, in order, and never past the end" (
  bytes: List<u8>,
  widths: List<Width>,
) {
  var tape = Tape.new(bytes), at = 0
  for width in widths {
    if at + width > 8 * bytes.size {
      expect tape.read(width) fails EndOfTape {}
    } else {
      var expected = u64(0)
      for i in at..at + width {
        expected = 2 * expected + u64((bytes[i / 8] >> (7 - i % 8)) & 1)
      }

      expect tape.read(width) == expected
      at += width
    }

    if width % 3 == 0 { _ = tape.drop_used() }
    expect tape.remaining() == 8 * bytes.size - at
  }
}

test "a run of zeros can be of any length" {
  for zeros in 0..200 {
    var bytes = List.filled(25, u8(0))
    bytes[zeros / 8] = u8(0xff) >> (zeros % 8)
    var tape = Tape.new(bytes)
    expect tape.read_zeros() == zeros
    expect tape.position == zeros + 1
  }
}

test "the end of the tape doesn't end a run of zeros" {
  var tape = Tape.new(List.filled(each(0, 1, 7, 8, 30), u8(0)))
  expect tape.all_or_nothing((edit rest) => rest.read_zeros()) fails EndOfTape {}
  expect tape.position == 0
}

fn unread_bits(tape: Tape) -> Text {
  copy tape.bytes.map(byte => u64(byte).to_radix(2, 8)).join("")[tape.position..]
}

test "joined tapes have the unread bits of both" (a: List<u8>, b: List<u8>, skipped: (u8, u8)) {
  var first = Tape.new(a), second = Tape.new(b)
  first.skip(skipped.0 % (first.remaining() + 1))
  second.skip(skipped.1 % (second.remaining() + 1))
  expect unread_bits(first.followed_by(second)) == unread_bits(first) + unread_bits(second)
}
