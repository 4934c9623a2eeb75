// The random bits that the caller has supplied, and how many of them have been used.

part proofs/tape

import ./binary { bit_at, bits_in, number_of }

// A step needed more bits than the tape had left.
pub data EndOfTape {}

// One load of eight bytes has this many bits, wherever in its first byte they start.
pub const max_width = 56

pub type Width = Int where 0 <= it <= max_width

// Each byte is read from its highest bit to its lowest. The position counts bits.
pub type Tape {
  pub readonly bytes: List<u8>,
  pub readonly position: Size,
  // The bits that came before `bytes`, which were used and then dropped.
  pub readonly dropped: ProofOnly<List<u8>> = proof_only([]),
} where position <= 8 * bytes.size

// Every bit that it has ever been given, in order.
pub spec fn Tape.supplied(self) -> [u8] { @dropped + bits_in(@bytes) }

// How many of those have been taken.
pub spec fn Tape.taken(self) -> Int { @dropped.size + @position }

pub spec fn Tape.unread(self) -> [u8] { bits_in(@bytes)[@position..] }

// Whether it has come from `earlier` by adding bits at the end, and taking them in order.
pub spec fn Tape.follows(self, earlier: Tape) -> Bool {
  earlier.supplied().is_prefix_of(@supplied()) and earlier.taken() <= @taken()
}

pub spec fn Tape.taken_since(self, earlier: Tape) -> [u8] {
  require @follows(earlier)

  @supplied()[earlier.taken()..@taken()]
}

pub fn Tape.new(take bytes: List<u8>) -> Tape { Tape { bytes, position: 0 } }

pub fn Tape.remaining(self) -> Size { 8 * @bytes.size - @position }

// Adds bytes after those that are unread.
pub fn Tape.append(edit self, bytes: [u8]) {
  claim @supplied() == (old self).supplied() + bits_in(bytes) and @taken() == (old self).taken()

  @bytes.extend(bytes)
}

// Drops the bytes that are used up, and returns how many bits they had.
pub fn Tape.drop_used(edit self) -> Size {
  claim @supplied() == (old self).supplied() and @taken() == (old self).taken()
  claim result == @dropped.size - old @dropped.size

  count = @position / 8
  @dropped = proof_only(@dropped + bits_in(@bytes[..count]))
  @position %= 8
  @bytes.remove_range(0, count)
  8 * count
}

// Uses up bits without reading them.
pub fn Tape.skip(edit self, count: Size) {
  require count <= @remaining()

  @position += count
}

// A tape that has this one's next bits, from no more than `count` of its bytes.
pub fn Tape.front(self, count: Size) -> Tape {
  require count > 0
  claim result.unread().is_prefix_of(@unread())

  rest = @bytes[@position / 8..]
  Tape { bytes: rest[..min(count, rest.size)], position: @position % 8 }
}

// A tape that has this one's unread bits, and then those of `next`.
pub fn Tape.followed_by(self, next: Tape) -> Tape {
  claim result.unread() == @unread() + next.unread()

  // These bits move along, to end where the first unread bit of `next` is in its byte.
  (at, offset) = (next.position / 8, next.position % 8)
  var bytes = List<u8>(), previous = u8(0)
  for done, byte in @bytes {
    invariant bytes.size == done and (done == 0 or previous == @bytes[done - 1])
    invariant every i in offset..8 * done { bit_at(bytes, i) == bit_at(@bytes, i - offset) }

    bytes.push(straddle(previous, byte, offset))
    previous = byte
  }

  if offset > 0 {
    bytes.push(straddle(previous, next.bytes[at] <<% offset, offset))
  }

  proof moved_bits_join(self, next, bytes)
  bytes.extend(next.bytes[at + Int(offset > 0)..])
  Tape { bytes, position: @position + offset }
}

// The last `count` bits of one byte, and then the first bits of the next.
fn straddle(first: u8, second: u8, count: Size) -> u8 {
  require count < 8
  claim every i in 0..8 {
    (result >> (7 - i)) % 2
      == if i < count { (first >> (count - 1 - i)) % 2 } else { (second >> (7 - i + count)) % 2 }
  } by bits

  u8.wrap((256 * u16(first) + second) >> count)
}

// Returns the next bits as a number, without using them up, or none if there are too few.
pub inline fn Tape.peek(self, width: Width) -> u64? {
  claim (result is none) == (width > @remaining())
  claim if result is some(bits) { bits < 1 << width }
  claim if result is some(bits) { bits == number_of(@unread()[..width]) }

  if width > @remaining() { return none }
  at = @position / 8
  word = @bytes.be64(at) else last_word(@bytes[at..])

  prove every i in 0..min(8, @bytes.size - at) { byte_of(word, i) == @bytes[at + i] }

  // The shift is in two parts, since a width of 0 would need one of 64.
  bits = ((word <<% (@position % 8)) >> 1) >> (63 - width)
  prove every i in 0..width { @unread()[..width][i] == (bits >> (width - 1 - i)) % 2 } by {
    bit_of_field(word, @position % 8, width, i)
    prove (@position + i) / 8 == at + (@position % 8 + i) / 8
    prove (@position + i) % 8 == (@position % 8 + i) % 8
  }

  proof binary.word_is_its_bits(bits, @unread()[..width])
  bits
}

// Puts the last few bytes of a tape at the top of a word.
fn last_word(bytes: [u8]) -> u64 {
  require bytes.size < 8
  claim every i in 0..bytes.size { byte_of(result, i) == bytes[i] }

  var word = u64(0)
  for i, byte in bytes {
    invariant every j in 0..8 {
      byte_of(word, j) == if j < i { bytes[j] } else { 0 }
    }

    word |= u64(byte) <<% (56 - 8 * i)
  }

  word
}

pub inline fn Tape.read(edit self, width: Width) -> u64 fails EndOfTape {
  // It never reads past the end, and never reads a bit twice.
  claim fails == (old @position + width > 8 * @bytes.size)
  claim @position == old @position + if succeeds { width } else { 0 }
  claim @bytes == old @bytes
  claim if succeeds {
    result < 1 << width and result == number_of((old self).unread()[..width])
  }

  bits = @peek(width) else fail EndOfTape {}
  @position += width
  bits
}

// Reads up to and including the next 1, and returns how many 0s came before it.
pub inline fn Tape.read_zeros(edit self) -> Size fails EndOfTape {
  claim @position >= old @position
  claim if succeeds { @position == old @position + result + 1 }

  start = @position
  while @remaining() > 0 {
    width = min(@remaining(), max_width)
    bits = @read(width)
    if bits != 0 {
      @position -= bits.bit_width() - 1
      return @position - start - 1
    }
  }

  fail EndOfTape {}
}

// Runs a step, and puts back the bits that it read if there weren't enough for it to finish.
pub inline fn Tape.all_or_nothing<R>(edit self, step: fn(edit Tape) -> R fails EndOfTape) -> R
    fails EndOfTape {
  claim if fails { @position == old @position }

  start = @position
  step(edit self) catch e {
    @position = start
    fail e
  }
}
