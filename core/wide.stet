// Integers of any size, which only use the heap if they don't fit in 128 bits.

import big { Integer }
import ./arithmetic { has_width, is_quotient, power_is_shift }

// A number is `large` only if it can't be `small`, so `==` compares values.
pub type Wide = small(i128) | large(Large)

type Large = Integer where it.to_i128() is none

pub spec fn Wide.value(self) -> Int {
  match self {
    :small(n) => n
    :large(n) => n.value()
  }
}

pub fn Wide.new(n: i128) -> Wide { :small(n) }

pub fn Wide.from_big(take n: Integer) -> Wide {
  claim result.value() == n.value()

  if n.to_i128() is some(small) { :small(small) } else { :large(n) }
}

pub fn Wide.to_big(self) -> Integer {
  claim result.value() == @value()

  match self {
    :small(n) => Integer.from_i128(n)
    :large(n) => n
  }
}

pub inline fn Wide.to_int(self) -> Int? {
  claim (result is not none) == (Int.min_value() <= @value() <= Int.max_value())
  claim if result is some(n) { n == @value() }

  if self is :small(n) { Int.of(n) } else { none }
}

pub fn Wide.decimal(self) -> Text {
  claim result == signed_decimal(@value())

  match self {
    :small(n) => n.text()
    :large(n) => n.decimal()
  }
}

pub inline fn Wide.is_zero(self) -> Bool {
  claim result == (@value() == 0)

  self is :small(0)
}

pub inline fn Wide.is_negative(self) -> Bool {
  claim result == (@value() < 0)

  match self {
    :small(n) => n < 0
    :large(n) => n.negative
  }
}

// How many bits its magnitude has.
pub inline fn Wide.bit_width(self) -> Int {
  claim has_width(max(@value(), -@value()), result)

  match self {
    :small(n) => {
      magnitude = if n < 0 { 0 -% n } else { n }
      top = u64.wrap(magnitude >> 64)
      proof if top > 0 { shift_of_sum(64, top.bit_width()) }

      if top == 0 { u64.wrap(magnitude).bit_width() } else { 64 + top.bit_width() }
    }
    :large(n) => {
      width = n.magnitude.bit_length()
      proof power_is_shift(width)
      width
    }
  }
}

// Whether the bit that's worth 2^index is set, in a number that isn't negative.
pub fn Wide.has_bit(self, index: Size) -> Bool {
  claim if @value() >= 0 { result == (@value() / (1 << index) % 2 == 1) } by {
    power_is_shift(index)
  }

  match self {
    :small(n) => {
      proof if index >= 127 { arithmetic.powers_grow(127, index) }
      index < 127 and (n >> index) % 2 == 1
    }
    :large(n) => n.magnitude.has_bit(index)
  }
}

pub inline fn Wide.is_at_most(self, other: Wide) -> Bool {
  claim result == (@value() <= other.value())

  if self is :small(a) and other is :small(b) { return a <= b }
  large_is_at_most(self, other)
}

pub inline fn Wide.add(self, other: Wide) -> Wide {
  claim result.value() == @value() + other.value()

  if self is :small(a) and other is :small(b) and a.checked_add(b) is some(sum) {
    return :small(sum)
  }

  large_add(self, other)
}

pub inline fn Wide.negated(self) -> Wide {
  claim result.value() == -@value()

  if self is :small(n) and n != i128.min_value() { return :small(-n) }
  large_mul(self, Wide(-1))
}

pub inline fn Wide.abs(self) -> Wide {
  claim result.value() == max(@value(), -@value())

  if @is_negative() { @negated() } else { self }
}

pub inline fn Wide.mul(self, other: Wide) -> Wide {
  claim result.value() == @value() * other.value()

  if @to_int() is some(a) and other.to_int() is some(b) { return :small(i128(a) * b) }
  large_mul(self, other)
}

// Multiplies by 2^count.
pub inline fn Wide.shl(self, count: Size) -> Wide {
  claim result.value() == @value() * (1 << count)

  if self is :small(n) and count < 127 and (n <<% count) >> count == n { return :small(n << count) }

  large_shl(self, count)
}

// Divides by 2^count, rounding toward minus infinity.
pub inline fn Wide.shr(self, count: Size) -> Wide {
  claim is_quotient(result.value(), @value(), 1 << count) by { power_is_shift(count) }

  match self {
    :small(n) => :small(n >> min(count, 127))
    :large(n) => Wide.from_big(n.shr(count))
  }
}

// Divides by a positive number, rounding toward minus infinity.
pub inline fn Wide.floor_div(self, divisor: Wide) -> Wide {
  claim if divisor.value() > 0 { is_quotient(result.value(), @value(), divisor.value()) }

  if self is :small(a) and divisor is :small(b) and b > 0 {
    return :small(if b == 1 { a } else { a.floor_div(b) })
  }

  large_floor_div(self, divisor)
}

// Divides by a positive factor of this number. big's gcd isn't proved, so this checks that it's
// one.
pub fn Wide.exact_div(self, factor: Wide) -> Wide {
  claim result.value() * factor.value() == @value()

  if factor is :small(1) { return self }
  quotient = @floor_div(factor)
  if quotient.mul(factor) != self { panic("a common factor divides exactly") }
  quotient
}

// Its odd part, and how many times 2 divides it. big's count of those isn't proved, so this checks.
pub fn Wide.split_twos(self) -> (Wide, Size) {
  claim result.0.value() * (1 << result.1) == @value()

  twos = @to_big().magnitude.trailing_zeros() else panic("zero has no odd part")
  odd = @shr(twos)
  if odd.shl(twos) != self { panic("a number is its odd part times its twos") }
  (odd, twos)
}

// The greatest common divisor, which is never negative. Unlike the others, it always uses the heap.
pub fn Wide.gcd(self, other: Wide) -> Wide {
  (a, b) = (@to_big().magnitude, other.to_big().magnitude)
  a_twos = a.trailing_zeros() else return other.abs()
  b_twos = b.trailing_zeros() else return @abs()

  // big's gcd takes quadratic time if both are long. A long denominator is mostly a power of two.
  odd = a.shr(a_twos).gcd(b.shr(b_twos))
  Wide.from_big(odd.shl(min(a_twos, b_twos)).to_integer())
}

// The rare cases have their own functions, so that the usual ones are short enough to inline.

fn large_is_at_most(a: Wide, b: Wide) -> Bool { a.to_big().compare(b.to_big()) <= 0 }

fn large_add(a: Wide, b: Wide) -> Wide { Wide.from_big(a.to_big().add(b.to_big())) }

fn large_mul(a: Wide, b: Wide) -> Wide {
  if a is :small(m) and b is :small(n) and m.checked_mul(n) is some(product) {
    return :small(product)
  }

  Wide.from_big(a.to_big().mul(b.to_big()))
}

fn large_shl(n: Wide, count: Size) -> Wide {
  claim result.value() == n.value() * (1 << count) by { power_is_shift(count) }

  Wide.from_big(n.to_big().shl(count))
}

fn large_floor_div(n: Wide, divisor: Wide) -> Wide {
  division = n.to_big().div_rem_floor(divisor.to_big()) else panic("a divisor is never zero")
  Wide.from_big(division.quotient)
}
