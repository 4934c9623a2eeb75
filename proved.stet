// What the words in the package's claims mean for a caller, and that they aren't empty or loose.

import ./core/arithmetic
import ./core/binary
import ./core/digits { Digits }
import ./core/floats { Format }
import ./core/fraction { Fraction }
import ./core/list_request { ListRequest }
import ./core/scale { Scale }

// Each call on a sample claims that it `drew`, which is to extend the sample by the caller's next
// bits. That keeps what had been drawn, and each new digit is one of those bits, in order.
pub proof fn extending_keeps_digits(earlier: Digits, later: Digits, added: [u8], index: Int) {
  require later.extends(earlier, added), 0 <= index < later.count()
  claim later.digit_at(index)
    == if index < earlier.count() {
      earlier.digit_at(index)
    } else {
      added[index - earlier.count()] % 2
    }

  if index < earlier.count() {
    arithmetic.dividing_twice(later.prefix().value(), added.size, earlier.count() - 1 - index)
  } else {
    at = index - earlier.count()
    (head, tail) = (added[..at + 1], added[at + 1..])
    prove head + tail == added
    binary.number_of_joined(head, tail)
    shift_of_sum(head.size, tail.size)
    upper = earlier.prefix().value() * (1 << head.size) + binary.number_of(head)
    prove later.prefix().value() == upper * (1 << tail.size) + binary.number_of(tail)
    arithmetic.quotient_is_division(upper, later.prefix().value(), 1 << tail.size)
  }
}

pub proof fn extending_keeps_the_integer_part(earlier: Digits, later: Digits, added: [u8]) {
  require later.extends(earlier, added)
  claim later.integer_part() == earlier.integer_part()

  arithmetic.dividing_twice(later.prefix().value(), added.size, earlier.count())
  arithmetic.quotient_is_division(earlier.prefix().value(), later.prefix().value(), 1 << added.size)
  arithmetic.quotient_is_division(later.integer_part(), later.prefix().value(), 1 << later.count())
  arithmetic.quotient_is_division(
    earlier.integer_part(),
    earlier.prefix().value(),
    1 << earlier.count(),
  )
}

// An answer can't be contradicted later: more digits only ever rule continuations out.
pub proof fn extending_narrows(earlier: Digits, later: Digits, added: [u8], value: Fraction) {
  require later.extends(earlier, added), later.may_be(value)
  claim earlier.may_be(value)

  (prefix, unit) = (earlier.prefix().value(), 1 << added.size)
  scaled = value.negated_if(earlier.is_negative()).top * (1 << earlier.count())
  shift_of_sum(earlier.count(), added.size)
  arithmetic.multiplying_keeps_order(later.prefix().value() + 1, (prefix + 1) * unit, value.bottom)
  prove prefix * value.bottom * unit < scaled * unit < (prefix + 1) * value.bottom * unit
}

// A claim about every continuation is always about something.
pub proof fn the_middle_is_a_continuation(x: Digits) {
  spec middle = Fraction { top: 2 * x.prefix().value() + 1, bottom: 2 * (1 << x.count()) }

  claim x.may_be(middle.negated_if(x.is_negative()))
}

// No wrong integer can meet a rounding's claim.
pub proof fn one_integer_is_right(value: Fraction, a: Int, b: Int, mode: Round) {
  require value.rounds_to(a, mode), value.rounds_to(b, mode)
  claim a == b
}

// Nor can a wrong float.
pub proof fn one_float_is_right(format: Format, value: Fraction, a: u64, b: u64, mode: Round) {
  require format.rounds(value, a, mode), format.rounds(value, b, mode)
  claim a == b

  if a < b { floats.later_float_is_wrong(format, value, a, b, mode) }
  if b < a { floats.later_float_is_wrong(format, value, b, a, mode) }
}

// The claims share the table of formats with the code, so this ties it to the language's floats.
pub proof fn the_formats_are_ieee() {
  claim Format.f64.value_of(F64(1).bits()).equals(Fraction { top: 1 })
  claim Format.f32.value_of(F32(1).bits()).equals(Fraction { top: 1 })
  claim Format.f64.infinity_bits() == F64.infinity().bits()
  claim Format.f32.infinity_bits() == F32.infinity().bits()
}

// A scale takes x to factor · x + offset, however the two fractions are written.
pub proof fn scaling_is_exact(given: Scale, factor: Fraction, offset: Fraction, x: Fraction) {
  require given.factor().equals(factor), given.offset().equals(offset)
  claim given.at(x).equals(factor.times(x).plus(offset))

  (f, o) = (given.factor(), given.offset())
  prove f.top * factor.bottom * (x.top * o.bottom * x.bottom * offset.bottom)
    == factor.top * f.bottom * (x.top * o.bottom * x.bottom * offset.bottom)
  prove o.top * offset.bottom * (f.bottom * x.bottom * factor.bottom * x.bottom)
    == offset.top * o.bottom * (f.bottom * x.bottom * factor.bottom * x.bottom)
}

// No float in a list is a stray: each is the rounding of a number that's strictly within its
// limits.
pub proof fn listed_floats_come_from_their_range(
  request: ListRequest,
  list: [F64],
  bits: [u8],
  index: Int,
) {
  require request.gives(list, bits), 0 <= index < list.size
  decreases list.size
  claim rounds_from_range(request, list[index])

  prove every cut in 0..=bits.size {
    if request.gives(list[..list.size - 1], bits[..cut])
        and request.gives_one(list[list.size - 1], bits[cut..]) {
      rounds_from_range(request, list[index])
    }
  } by {
    if index < list.size - 1 {
      listed_floats_come_from_their_range(request, list[..list.size - 1], bits[..cut], index)
    } else {
      one_float_comes_from_its_range(request, list[index], bits[cut..])
    }
  }
}

spec fn rounds_from_range(request: ListRequest, float: F64) -> Bool {
  any value: Fraction {
    Format.f64.rounds(request.affine().at(value), float.bits(), request.mode)
      and if request.draw is :within(range) { range.has(value) } else { true }
  }
}

proof fn one_float_comes_from_its_range(request: ListRequest, float: F64, bits: [u8]) {
  require request.gives_one(float, bits)
  claim rounds_from_range(request, float)

  prove every x: Digits {
    if request.samples(x, bits)
        and floats.surely_rounds_to(x, request.affine(), :f64, float.bits(), request.mode) {
      rounds_from_range(request, float)
    }
  } by {
    spec middle = Fraction {
      top: 2 * x.prefix().value() + 1,
      bottom: 2 * (1 << x.count()),
    }.negated_if(x.is_negative())

    // The middle of the sample is the number that's wanted.
    the_middle_is_a_continuation(x)
    prove every cut in 0..=bits.size {
      every drawn: Digits {
        if request.allows(drawn) and x.extends(drawn, bits[cut..]) {
          rounds_from_range(request, float)
        }
      }
    } by {
      extending_narrows(drawn, x, bits[cut..], middle)
      a_continuation_is_in_range(request, float, drawn, middle)
    }
  }
}

proof fn a_continuation_is_in_range(
  request: ListRequest,
  float: F64,
  drawn: Digits,
  value: Fraction,
) {
  require request.allows(drawn), drawn.may_be(value)
  require Format.f64.rounds(request.affine().at(value), float.bits(), request.mode)
  claim rounds_from_range(request, float)

  if request.draw is :within(range) { scale.lies_between(range.affine, drawn, value) }
}
