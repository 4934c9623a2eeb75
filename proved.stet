// What the words in the package's claims mean for a caller.

import ./core/arithmetic
import ./core/binary
import ./core/digits { Digits }

// Each call on a sample claims that it `drew`, which is to extend the sample by the caller's next
// bits. That keeps what had been drawn, and each new digit is one of those bits, in order.
pub proof fn extending_keeps_digits(earlier: Digits, later: Digits, added: [u8], index: Int) {
  require later.extends(earlier, added), 0 <= index < later.count()
  claim later.digit_at(index)
    == if index < earlier.count() {
      earlier.digit_at(index)
    } else {
      added[index - earlier.count()] % 2
    }

  if index < earlier.count() {
    arithmetic.dividing_twice(later.prefix().value(), added.size, earlier.count() - 1 - index)
    arithmetic.quotient_is_division(
      earlier.prefix().value(),
      later.prefix().value(),
      1 << added.size,
    )
  } else {
    at = index - earlier.count()
    (head, tail) = (added[..at + 1], added[at + 1..])
    prove head + tail == added
    binary.number_of_joined(head, tail)
    shift_of_sum(head.size, tail.size)
    upper = earlier.prefix().value() * (1 << head.size) + binary.number_of(head)
    prove later.prefix().value() == upper * (1 << tail.size) + binary.number_of(tail)
    arithmetic.quotient_is_division(upper, later.prefix().value(), 1 << tail.size)
    prove upper
      == 2 * (earlier.prefix().value() * (1 << at) + binary.number_of(added[..at])) + added[at] % 2
  }
}

pub proof fn extending_keeps_the_integer_part(earlier: Digits, later: Digits, added: [u8]) {
  require later.extends(earlier, added)
  claim later.integer_part() == earlier.integer_part()

  arithmetic.dividing_twice(later.prefix().value(), added.size, earlier.count())
  arithmetic.quotient_is_division(earlier.prefix().value(), later.prefix().value(), 1 << added.size)
  arithmetic.quotient_is_division(later.integer_part(), later.prefix().value(), 1 << later.count())
  arithmetic.quotient_is_division(
    earlier.integer_part(),
    earlier.prefix().value(),
    1 << earlier.count(),
  )
}
