// Says what a sample could still turn out to be, from its printed digits and big integers alone.

import big { Integer }
import exactrandom { Bits, NoSource, Ratio, Sample, Scale }
import random

// Its bottom is positive.
pub data Fraction { top: Integer, bottom: Integer }

pub fn Fraction.is_less(self, other: Fraction) -> Bool {
  @top.mul(other.bottom).compare(other.top.mul(@bottom)) < 0
}

pub fn Fraction.plus(self, other: Fraction) -> Fraction {
  Fraction {
    top: @top.mul(other.bottom).add(other.top.mul(@bottom)),
    bottom: @bottom.mul(other.bottom),
  }
}

pub fn Fraction.halfway_to(self, other: Fraction) -> Fraction {
  Fraction {
    top: @top.mul(other.bottom).add(other.top.mul(@bottom)),
    bottom: @bottom.mul(other.bottom).shl(1),
  }
}

pub fn Fraction.ratio(self) -> Ratio { Ratio.from_big(@top, @bottom) }

// top / bottom · 2^exponent
pub fn fraction(top: Int, bottom: Int = 1, exponent: Int = 0) -> Fraction {
  Fraction {
    top: Integer.from_int(top).shl(max(exponent, 0)),
    bottom: Integer.from_int(bottom).shl(max(-exponent, 0)),
  }
}

pub data Line { factor: Fraction = fraction(1), offset: Fraction = fraction(0) }

pub fn Line.scale(self) -> Scale { Scale(@factor.ratio(), @offset.ratio()) }

pub fn is_binary(digits: Str) -> Bool { digits.bytes.all(digit => digit is '0' | '1') }

// Whether it's written as a sample prints itself.
pub fn is_printed(digits: Str) -> Bool {
  (integer, some(rest)) = digits.trim_prefix("-").cut('.') else return false
  places = rest.strip_suffix("…") else return false
  not integer.is_empty() and is_binary(integer) and is_binary(places)
}

// Scales the number that begins with these digits, such as "-1.01…", and ends with `rest`.
pub fn Line.at(self, digits: Str, rest: Str) -> Fraction {
  require is_printed(digits), is_binary(rest)

  all = digits.trim_suffix("…") + rest
  point = all.find('.') else panic("a sample is printed with a point")
  top = Integer.parse_radix(all.replace(".", ""), 2, all.size) else panic("it's printed in binary")
  bottom = @factor.bottom.shl(all.size - point - 1)
  Fraction {
    top: top.mul(@factor.top).mul(@offset.bottom).add(@offset.top.mul(bottom)),
    bottom: bottom.mul(@offset.bottom),
  }
}

// Two continuations that are nearer to the ends than any boundary in these tests is. Comparing and
// rounding keep order, so if these two agree, then all do.
pub fn Line.extremes(self, digits: Str) -> List<Fraction> {
  require is_printed(digits)

  [@at(digits, "0".repeat(3000) + "1"), @at(digits, "1".repeat(3000))]
}

pub fn without_last_digit(digits: Str) -> Text {
  require is_printed(digits)

  digits[..digits.size - "0…".size] + "…"
}

// A fraction that isn't zero. It may be simple, like a float, or beyond the range of floats.
pub fn any_fraction(edit rng: random.Rng) -> Fraction {
  top = (1 + rng.below(1 << rng.below(62))) * if rng.chance(0.5) { 1 } else { -1 }
  match rng.below(4) {
    0 => fraction(top.sign() * (1 + rng.below(12)), 1 + rng.below(12))
    1 => fraction(top, exponent: -rng.below(70))
    2 => fraction(top, 1 + rng.below(1 << rng.below(62)))
    else => fraction(top, 1 + rng.below(5), rng.below(2400) - 1200)
  }
}

pub fn any_line(edit rng: random.Rng) -> Line {
  factor = any_fraction(edit rng)
  Line { factor, offset: if rng.chance(0.4) { fraction(0) } else { any_fraction(edit rng) } }
}

// Limits around zero, a binary fraction or some other number, which may be far out. They may be
// closer together than any two floats.
pub fn any_limits(edit rng: random.Rng) -> (Ratio, Ratio) {
  top = rng.below(1 << rng.below(40)) * if rng.chance(0.5) { 1 } else { -1 }
  middle = fraction(if rng.chance(0.2) { 0 } else { top }, 1 + rng.below(8))
  exponent = 4 - rng.below(1 << rng.below(12)) % 1200
  lower = middle.plus(fraction(-rng.below(20), 7, exponent))
  (lower.ratio(), middle.plus(fraction(1 + rng.below(20), 7, exponent)).ratio())
}

pub fn any_sample(edit rng: random.Rng) -> Sample {
  var bits = exactrandom.bits_of(rng.bytes(1000))
  if rng.chance(0.3) {
    (lower, upper) = any_limits(edit rng)
    return exactrandom.normal_within(edit bits, lower, upper)
  }

  if rng.chance(0.3) { exactrandom.exponential(edit bits) } else { exactrandom.normal(edit bits) }
}

// Bits that may begin with a long run, which keeps a sample close to a boundary.
pub fn any_bits(edit rng: random.Rng) -> Bits<NoSource> {
  repeated = List.filled(
    if rng.chance(0.5) { 0 } else { rng.below(1 << rng.below(9)) },
    [u8(0), 0xff, 0x55][rng.below(3)],
  )
  exactrandom.bits_of(repeated + rng.bytes(1000))
}
