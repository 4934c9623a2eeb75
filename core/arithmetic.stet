// Words and lemmas for claims about exact division and powers of two.

import big

// Whether n / divisor, rounded toward minus infinity, is this quotient. The divisor is positive.
pub spec fn is_quotient(quotient: Int, n: Int, divisor: Int) -> Bool {
  quotient * divisor <= n < (quotient + 1) * divisor
}

// Whether n takes just this many bits.
pub spec fn has_width(n: Int, width: Int) -> Bool {
  if width > 0 { 1 << (width - 1) <= n < 1 << width } else { width == 0 and n == 0 }
}

pub proof fn power_is_shift(n: Int) {
  require n >= 0
  claim big.power(2, n) == 1 << n

  if n > 0 { power_is_shift(n - 1) }
}

pub proof fn powers_grow(m: Int, n: Int) {
  require 0 <= m <= n
  claim 1 << m <= 1 << n

  if m < n { powers_grow(m, n - 1) }
}

pub proof fn multiplying_keeps_order(a: Int, b: Int, factor: Int) {
  require factor > 0
  claim (a <= b) == (a * factor <= b * factor)
}

pub proof fn quotient_is_division(quotient: Int, n: Int, divisor: Int) {
  require n >= 0, divisor > 0
  claim is_quotient(quotient, n, divisor) == (quotient == n / divisor)
}

pub proof fn quotient_of_quotient(outer: Int, inner: Int, n: Int, first: Int, second: Int) {
  require first > 0, is_quotient(inner, n, first), is_quotient(outer, inner, second)
  claim is_quotient(outer, n, first * second)
}

pub proof fn dividing_twice(n: Int, first: Int, second: Int) {
  require n >= 0, first >= 0, second >= 0
  claim n / (1 << first) / (1 << second) == n / (1 << (first + second))
}

// Only the difference between two shifts matters to how their results compare.
pub proof fn shifting_keeps_order(left: Int, right: Int, a: Int, b: Int, c: Int, d: Int) {
  require min(a, b) >= 0, min(c, d) >= 0, a - b == c - d
  claim (left * (1 << a) <= right * (1 << b)) == (left * (1 << c) <= right * (1 << d))
  claim (left * (1 << a) < right * (1 << b)) == (left * (1 << c) < right * (1 << d))

  (low_left, low_right) = (left * (1 << min(a, c)), right * (1 << min(b, d)))
  more = max(a - c, c - a)
  shift_of_sum(min(a, c), more)
  shift_of_sum(min(b, d), more)
  multiplying_keeps_order(low_left, low_right, 1 << more)
}
