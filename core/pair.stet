// What claims mean by two numbers sharing out the bits that a tape gives.

part proofs/pair

import ./digits { Digits }
import ./tape as tapes { Tape }

// Whether each item of `all` went to just one of the two lists, in order, and they have no others.
pub spec fn is_dealt(all: [u8], first: [u8], second: [u8]) -> Bool {
  claim if result { all.size == first.size + second.size }

  last = all.last() else return first.size == 0 and second.size == 0
  rest = all[..all.size - 1]
  (first.last() == last and is_dealt(rest, first[..first.size - 1], second))
    or (second.last() == last and is_dealt(rest, first, second[..second.size - 1]))
}

pub spec data Deal { first: List<u8>, second: List<u8> }

// Two numbers and a tape, at one moment.
pub spec data Pair { x: Digits, y: Digits, tape: Tape }

// Whether both numbers have kept their digits, and each bit that was taken has become the next
// digit of one of them.
pub spec fn Pair.drew(self, earlier: Pair) -> Bool {
  opaque

  any deal: Deal { @drew_by(earlier, deal) }
}

spec fn Pair.drew_by(self, earlier: Pair, deal: Deal) -> Bool {
  @tape.follows(earlier.tape)
    and is_dealt(@tape.taken_since(earlier.tape), deal.first, deal.second)
    and @x.extends(earlier.x, deal.first)
    and @y.extends(earlier.y, deal.second)
}
