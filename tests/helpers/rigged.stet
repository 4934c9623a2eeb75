// Bits that a test chooses one by one.

import exactrandom { Bits, Sample, Source, bits_of, exponential }

// A sample between 0 and 1/2, which has one digit and comes from bits of its own. The 0 picks a
// candidate that's below a half, and the 1 ends von Neumann's run at once, so it's kept.
pub fn below_a_half() -> Sample {
  var bits = bits_of(pack([0, 1]))
  exponential(edit bits)
}

// Uses up just this many bits, or fails and takes none.
pub fn discard<S: Source + Owned>(edit bits: Bits<S>, count: Size) {
  var spare = below_a_half()
  spare.refine(edit bits, spare.digit_count() + count)
}

// Fills each byte from its highest bit down, and pads the last with 0s.
pub fn pack(bits: [Int]) -> List<u8> {
  var bytes = List.filled(bits.size.ceil_div(8), u8(0))
  for i, bit in bits { bytes[i / 8] |= u8(bit) << (7 - i % 8) }
  bytes
}

pub fn unpack(bytes: [u8]) -> List<Int> {
  List.filled_by(8 * bytes.size, i => Int((bytes[i / 8] >> (7 - i % 8)) & 1))
}
