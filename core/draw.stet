// One draw that a caller asks for, from a whole curve or from a range.

import ./curve as curves { Curve }
import ./digits { Digits }
import ./range { Range }
import ./tape as tapes { EndOfTape, Tape }

pub type Draw = plain(Curve) | within(Range)

pub inline fn Draw.run(self, edit tape: Tape) -> Digits fails EndOfTape {
  claim tape.position >= old tape.position
  claim if succeeds and self is :within(range) { range.encloses(result) }

  match self {
    :plain(curve) => curve.draw(edit tape)
    :within(range) => range.draw(edit tape)
  }
}

// Whether a draw that's given these bits uses them all and no others, and returns these digits.
pub spec fn Draw.gives(self, digits: Digits, bits: [u8]) -> Bool {
  opaque

  any tape: Tape {
    @outcome(tape) is some((drawn, rest))
      and identical(drawn, digits)
      and tape.unread() == bits + rest.unread()
  }
}

// Only claims use this, since they can't make a call that edits.
pub fn Draw.outcome(self, tape: Tape) -> (Digits, Tape)? {
  var rest = copy tape
  digits = @run(edit rest) catch _ { return none }
  (digits, rest)
}
