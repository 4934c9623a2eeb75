part of tape

// Byte 0 is the highest.
spec fn byte_of(word: u64, index: Int) -> u8 {
  require 0 <= index < 8

  u8.wrap(word >> (56 - 8 * index))
}

proof fn bit_of_field(word: u64, skipped: Int, width: Int, index: Int) {
  require 0 <= skipped < 8, 0 <= index < width <= max_width
  claim ((((word <<% skipped) >> 1) >> (63 - width)) >> (width - 1 - index)) % 2
    == (byte_of(word, (skipped + index) / 8) >> (7 - (skipped + index) % 8)) % 2 by bits
}

pub proof fn takings_join(first: Tape, second: Tape, third: Tape) {
  require second.follows(first), third.follows(second)
  claim third.follows(first)
  claim third.taken_since(first) == second.taken_since(first) + third.taken_since(second)
}

// `head` has the first tape's bits, moved along, and then the rest of the second's current byte.
proof fn moved_bits_join(first: Tape, next: Tape, head: [u8]) {
  spec (at, offset) = (next.position / 8, next.position % 8)
  spec seam = 8 * first.bytes.size + offset
  spec whole = at + Int(offset > 0)

  require head.size == first.bytes.size + Int(offset > 0)
  require every i in offset..seam { bit_at(head, i) == bit_at(first.bytes, i - offset) }
  require offset == 0 or every i in offset..8 {
    bit_at(head, seam - offset + i) == bit_at(next.bytes, 8 * at + i)
  }

  claim bits_in(head + next.bytes[whole..])[first.position + offset..]
    == first.unread() + next.unread()
}
