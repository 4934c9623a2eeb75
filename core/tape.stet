// The random bits that the caller has supplied, and how many of them have been used.

pub data OutOfBits {}

OutOfBits is Shown {
  fn text(self) -> Text { "the random bits have run out" }
}

// One load of eight bytes has this many bits, wherever in its first byte they start.
pub const max_width = 56

pub type Width = Int where 0 <= it <= max_width

// Each byte is read from its highest bit to its lowest. The position counts bits.
pub type Tape { pub readonly bytes: List<u8>, pub readonly position: Size }
  where position <= 8 * bytes.size

pub fn Tape.new(take bytes: List<u8>) -> Tape { Tape { bytes, position: 0 } }

pub fn Tape.remaining(self) -> Size { 8 * @bytes.size - @position }

// Adds bytes after those that are unread.
pub fn Tape.append(edit self, bytes: [u8]) { @bytes.extend(bytes) }

// Drops the bytes that are used up, and returns how many bits they had.
pub fn Tape.drop_used(edit self) -> Size {
  count = @position / 8
  @position %= 8
  @bytes.remove_range(0, count)
  8 * count
}

// Uses up bits without reading them.
pub fn Tape.skip(edit self, count: Size) {
  require count <= @remaining()

  @position += count
}

// A tape that has this one's unread bits, and then those of `next`.
pub fn Tape.followed_by(self, next: Tape) -> Tape {
  // These bits move along, to end where the first unread bit of `next` is in its byte.
  (at, offset) = (next.position / 8, next.position % 8)
  var bytes = List<u8>(), carry = u8(0)
  for byte in @bytes {
    bytes.push(carry | (byte >> offset))
    carry = u8.wrap(u16(byte) << (8 - offset))
  }

  bytes.extend(next.bytes[at..])
  if offset > 0 {
    bytes[@bytes.size] = carry | (next.bytes[at] & (u8(0xff) >> offset))
  }

  Tape { bytes, position: @position + offset }
}

// Returns the next bits as a number, without using them up, or none if there are too few.
pub inline fn Tape.peek(self, width: Width) -> u64? {
  claim (result is none) == (width > @remaining())
  claim if result is some(bits) { bits < 1 << width }

  if width > @remaining() { return none }
  at = @position / 8
  word = @bytes.be64(at) else last_word(@bytes[at..])

  // The shift is in two parts, since a width of 0 would need one of 64.
  ((word <<% (@position % 8)) >> 1) >> (63 - width)
}

// Puts the last few bytes of a tape at the top of a word.
fn last_word(bytes: [u8]) -> u64 {
  require bytes.size < 8

  var word = u64(0)
  for i, byte in bytes { word |= u64(byte) <<% (56 - 8 * i) }
  word
}

pub inline fn Tape.read(edit self, width: Width) -> u64 fails OutOfBits {
  // It never reads past the end, and never reads a bit twice.
  claim fails == (old @position + width > 8 * @bytes.size)
  claim @position == old @position + if succeeds { width } else { 0 }
  claim @bytes == old @bytes
  claim if succeeds { result < 1 << width }

  bits = @peek(width) else fail OutOfBits {}
  @position += width
  bits
}

// Reads up to and including the next 1, and returns how many 0s came before it.
pub inline fn Tape.read_zeros(edit self) -> Size fails OutOfBits {
  start = @position
  while @remaining() > 0 {
    width = min(@remaining(), max_width)
    bits = @read(width)
    if bits != 0 {
      @position -= bits.bit_width() - 1
      return @position - start - 1
    }
  }

  fail OutOfBits {}
}

// Runs a step, and puts back the bits that it read if there weren't enough for it to finish.
pub inline fn Tape.all_or_nothing<R>(edit self, step: fn(edit Tape) -> R fails OutOfBits) -> R
    fails OutOfBits {
  start = @position
  step(edit self) catch e {
    @position = start
    fail e
  }
}
