part of digits

pub proof fn drawing_nothing(x: Digits, tape: Tape) {
  about x.drew(x, tape, tape)
  claim x.drew(x, tape, tape)
}

pub proof fn extending_twice(x: Digits, y: Digits, z: Digits, first: [u8], second: [u8]) {
  require y.extends(x, first), z.extends(y, second)
  claim z.extends(x, first + second)

  binary.number_of_joined(first, second)
  shift_of_sum(first.size, second.size)
}

pub proof fn drawing_twice(x: Digits, y: Digits, z: Digits, start: Tape, middle: Tape, end: Tape) {
  require y.drew(x, middle, start), z.drew(y, end, middle)

  about y.drew(x, middle, start), z.drew(y, end, middle)
  claim z.drew(x, end, start)

  tapes.takings_join(start, middle, end)
  extending_twice(x, y, z, middle.taken_since(start), end.taken_since(middle))
}

pub proof fn integer_part_is_floor(x: Digits, value: Fraction, whole: Int) {
  require x.may_be(value), arithmetic.is_quotient(whole, x.prefix().value(), 1 << x.count())
  claim value.negated_if(x.is_negative()).rounds_to(whole, :floor)

  unit = 1 << x.count()
  magnitude = value.negated_if(x.is_negative())
  fraction.order_is_transitive(
    Fraction { top: whole },
    Fraction { top: x.prefix().value(), bottom: unit },
    magnitude,
  )
}
