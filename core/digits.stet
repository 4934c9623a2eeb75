// A number that's known so far by its sign, its integer part and its first few fraction digits.
//
// Its *prefix* is the integer part and those digits, read as one whole number. With `count` digits,
// the magnitude is strictly between prefix / 2^count and (prefix + 1) / 2^count, and is equally
// likely to be anywhere there. So each further digit is just the next random bit.

part proofs/digits

import big { Nat }
import ./arithmetic
import ./binary { number_of }
import ./fraction { Fraction }
import ./tape as tapes { EndOfTape, Tape, max_width }
import ./wide { Wide }

// This takes two words: one for the case, and one for what it holds.
pub type Digits = packed(Packed) | long(Box<Long>)

// From the top: 56 bits of prefix, 1 for the sign and 7 for the count.
pub data Packed { word: u64 }

pub type Long { is_negative: Bool, prefix: Wide, count: Size } where not prefix.is_negative()

const prefix_width = 56
const max_packed_count = 127

pub inline fn Packed.prefix(self) -> u64 { @word / 256 }
pub inline fn Packed.is_negative(self) -> Bool { @word % 256 >= 128 }
pub inline fn Packed.count(self) -> Size { Int(@word % 128) }

inline fn Packed.new(is_negative: Bool, prefix: u64, count: Size) -> Packed {
  require prefix < 1 << prefix_width, count <= max_packed_count

  Packed { word: 256 * prefix + 128 * u64(is_negative) + u64(count) }
}

pub inline fn Digits.new(is_negative: Bool, take prefix: Wide, count: Size) -> Digits {
  claim result.is_negative() == is_negative and result.count() == count
  claim result.prefix().value() == prefix.value()

  if prefix.to_int() is some(n) and 0 <= n < 1 << prefix_width and count <= max_packed_count {
    return :packed(Packed(is_negative, u64(n), count))
  }

  :long(Box.of(Long { is_negative, prefix, count }))
}

// A number between `integer` and `integer + 1`, with no digits yet.
pub inline fn Digits.above(integer: Size) -> Digits { Digits(false, Wide(integer), 0) }

pub inline fn Digits.is_negative(self) -> Bool {
  match self {
    :packed(packed) => packed.is_negative()
    :long(long) => long.is_negative
  }
}

pub inline fn Digits.prefix(self) -> Wide {
  claim result.value() >= 0

  match self {
    :packed(packed) => Wide(packed.prefix())
    :long(long) => long.prefix
  }
}

pub inline fn Digits.count(self) -> Size {
  match self {
    :packed(packed) => packed.count()
    :long(long) => long.count
  }
}

pub inline fn Digits.integer_part(self) -> Size {
  claim arithmetic.is_quotient(result, @prefix().value(), 1 << @count())

  @prefix().shr(@count()).to_int() else panic("a draw counts its integer part in an Int")
}

// Whether a digit that has been drawn is 1. Digit 0 is the first after the point.
pub inline fn Digits.has_one_at(self, index: Size) -> Bool {
  require index < @count()
  claim result == (@digit_at(index) == 1)

  later = @count() - 1 - index
  match self {
    :packed(packed) => later < prefix_width and (packed.prefix() >> later) % 2 == 1
    :long(long) => long.prefix.has_bit(later)
  }
}

// Whether this is a possible continuation: a number that has its sign and begins with its digits.
pub spec fn Digits.may_be(self, value: Fraction) -> Bool {
  magnitude = value.negated_if(@is_negative())
  Fraction { top: @prefix().value(), bottom: 1 << @count() }.is_less(magnitude)
    and magnitude.is_less(Fraction { top: @prefix().value() + 1, bottom: 1 << @count() })
}

pub spec fn Digits.digit_at(self, index: Int) -> Int {
  require index < @count()

  @prefix().value() / (1 << (@count() - 1 - index)) % 2
}

// Whether it has the sign, the integer part and the digits of `earlier`, and then just these
// digits.
pub spec fn Digits.extends(self, earlier: Digits, added: [u8]) -> Bool {
  @is_negative() == earlier.is_negative()
    and @count() == earlier.count() + added.size
    and @prefix().value() == earlier.prefix().value() * (1 << added.size) + number_of(added)
}

// Whether it extends `earlier` by just the bits that a tape has given since it was `start`.
pub spec fn Digits.drew(self, earlier: Digits, tape: Tape, start: Tape) -> Bool {
  opaque

  tape.follows(start) and @extends(earlier, tape.taken_since(start))
}

// Draws digits until there are at least `count`. If there are too few bits, it changes nothing.
pub inline fn Digits.extend_to(edit self, edit tape: Tape, count: Int) fails EndOfTape {
  claim @drew(old self, tape, old tape)
  claim fails == (count - (old self).count() > (old tape).remaining())
  claim if succeeds {
    @count() == max(count, (old self).count())
  } else {
    identical(self, old self)
  }

  // Each new digit uses up one bit.
  claim tape.position - old tape.position == @count() - (old self).count()

  if count <= @count() { return }
  more = count - @count()
  if more > tape.remaining() { fail EndOfTape {} }
  if self is :packed(packed)
      and packed.prefix().bit_width() + more <= prefix_width
      and count <= max_packed_count {
    prefix = (packed.prefix() << more) + tape.read(more)
    self = :packed(Packed(packed.is_negative(), prefix, count))
  } else {
    @extend_long(edit tape, more)
  }
}

fn Digits.extend_long(edit self, edit tape: Tape, more: Size) fails EndOfTape {
  proved require more <= tape.remaining()
  claim succeeds and tape.position == old tape.position + more
  claim @extends(old self, tape.taken_since(old tape))

  prefix = @prefix().shl(more).add(read_number(edit tape, more))
  if edit self is :long(long) {
    long.prefix = prefix
    long.count += more
  } else {
    self = Digits(@is_negative(), prefix, @count() + more)
  }
}

// Reads any number of bits.
fn read_number(edit tape: Tape, width: Size) -> Wide fails EndOfTape {
  proved require width <= tape.remaining()
  claim tape.position == old tape.position + width
  claim succeeds and result.value() == number_of(tape.taken_since(old tape))

  spec unread = tape.unread()
  if width <= max_width {
    bits = tape.read(width)
    return Wide(bits)
  }

  var bytes: List<u8> = [u8(tape.read(width % 8))]
  for done in 0..width / 8 {
    invariant tape.position == old tape.position + width % 8 + 8 * done
    invariant big_endian(bytes) == number_of(unread[..width % 8 + 8 * done])

    bytes.push(u8(tape.read(8)))
  }

  prove tape.taken_since(old tape) == unread[..width]
  Wide.from_big(Nat.from_bytes(bytes).to_integer())
}

// The number that has the same digits before `index`, and then a 0.
pub inline fn Digits.with_zero_at(self, index: Size) -> Digits {
  require index < @count()

  dropped = @count() - index
  if self is :packed(packed) and dropped < 64 {
    return :packed(Packed(packed.is_negative(), 2 * (packed.prefix() >> dropped), index + 1))
  }

  Digits(@is_negative(), @prefix().shr(dropped).shl(1), index + 1)
}

// Adds amount / 2^places to the magnitude.
pub inline fn Digits.plus(self, amount: Size, places: Size = 0) -> Digits {
  require places <= @count()

  Digits(@is_negative(), @prefix().add(Wide(amount).shl(@count() - places)), @count())
}

pub inline fn Digits.with_sign(self, is_negative: Bool) -> Digits {
  Digits(is_negative, @prefix(), @count())
}

// The number in binary, such as "-10.011…".
pub fn Digits.binary(self) -> Text {
  all = @prefix().to_big().to_radix(2).pad_start(@count() + 1, '0')
  point = all.size - @count()
  sign = if @is_negative() { "-" } else { "" }
  "{sign}{all[..point]}.{all[point..]}…"
}
