// What claims mean by the bits of some bytes, and by the number that some bits spell.

// Each byte's bits are counted from its highest to its lowest.
pub spec fn bit_at(bytes: [u8], index: Int) -> u8 {
  require 0 <= index < 8 * bytes.size

  (bytes[index / 8] >> (7 - index % 8)) % 2
}

pub spec fn bits_in(bytes: [u8]) -> [u8] {
  opaque

  claim result.size == 8 * bytes.size
  claim every i in 0..result.size { result[i] == bit_at(bytes, i) }

  range_list(0, 8 * bytes.size).map(i => bit_at(bytes, i))
}

// The first bit is the highest.
pub spec fn number_of(bits: [u8]) -> Int {
  claim 0 <= result < 1 << bits.size

  last = bits.last() else return 0
  2 * number_of(bits[..bits.size - 1]) + last % 2
}

pub proof fn number_of_joined(first: [u8], second: [u8]) {
  claim number_of(first + second) == number_of(first) * (1 << second.size) + number_of(second)

  if second.size > 0 { number_of_joined(first, second[..second.size - 1]) }
}

pub proof fn word_is_its_bits(word: u64, bits: [u8]) {
  require bits.size < 64, word < 1 << bits.size
  require every i in 0..bits.size { bits[i] == (word >> (bits.size - 1 - i)) % 2 }
  claim number_of(bits) == word

  if bits.size > 0 { word_is_its_bits(word / 2, bits[..bits.size - 1]) }
}
