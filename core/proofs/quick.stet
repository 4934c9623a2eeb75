part of quick

proof fn signs_settle_order(x: Digits, y: Digits) {
  claim if x.is_negative() and not y.is_negative() { is_surely_less(x, unscaled, y, unscaled) } by {
    prove unscaled.most(x) * unscaled.denominator_for(y) <= 0
    prove unscaled.least(y) * unscaled.denominator_for(x) >= 0
    compare.intervals_settle_order(x, unscaled, y, unscaled)
  }
}

// `left` and `right` are the two prefixes, cut to the shorter one's count of digits.
proof fn first_digits_settle_order(x: Digits, y: Digits, left: Int, right: Int) {
  spec common = min(x.count(), y.count())

  require x.is_negative() == y.is_negative()
  require is_quotient(left, x.prefix().value(), 1 << (x.count() - common))
  require is_quotient(right, y.prefix().value(), 1 << (y.count() - common))

  claim if left == right { overlap(x, unscaled, y, unscaled) }
  claim if left != right and (left < right) != x.is_negative() {
    is_surely_less(x, unscaled, y, unscaled)
  }

  (a, b) = (x.prefix().value(), y.prefix().value())
  (x_more, y_more) = (1 << (x.count() - common), 1 << (y.count() - common))
  shift_of_sum(common, x.count() - common)
  shift_of_sum(common, y.count() - common)
  prove x_more == 1 or y_more == 1
  prove (left < right) == ((a + 1) * y_more <= b * x_more)
  prove (right < left) == ((b + 1) * x_more <= a * y_more)
  multiplying_keeps_order((a + 1) * y_more, b * x_more, 1 << common)
  multiplying_keeps_order((b + 1) * x_more, a * y_more, 1 << common)
  prove (left < right) == ((a + 1) * (1 << y.count()) <= b * (1 << x.count()))
  prove (right < left) == ((b + 1) * (1 << x.count()) <= a * (1 << y.count()))
  if left != right and (left < right) != x.is_negative() {
    compare.intervals_settle_order(x, unscaled, y, unscaled)
  }
}
