// The draws that a caller can ask for, and the bits that each is keeping because it ran out.

import ./digits { Digits }
import ./draw { Curve }
import ./range { Range }
import ./tape as tapes { OutOfBits, Tape }

pub type Draw = plain(Curve) | within(Range)

pub inline fn Draw.run(self, edit tape: Tape) -> Digits fails OutOfBits {
  claim tape.position >= old tape.position
  claim if succeeds and self is :within(range) { range.encloses(result) }

  match self {
    :plain(curve) => curve.draw(edit tape)
    :within(range) => range.draw(edit tape)
  }
}

// Whether a draw that's given these bits uses them all and no others, and returns these digits.
pub spec fn Draw.gives(self, digits: Digits, bits: [u8]) -> Bool {
  opaque

  any tape: Tape {
    @outcome(tape) is some((drawn, rest))
      and identical(drawn, digits)
      and tape.unread() == bits + rest.unread()
  }
}

// Only claims use this, since they can't make a call that edits.
pub fn Draw.outcome(self, tape: Tape) -> (Digits, Tape)? {
  var rest = copy tape
  digits = @run(edit rest) catch _ { return none }
  (digits, rest)
}

pub type Unfinished {
  // These are kept apart, so that a plain draw never has to look in the map.
  pub readonly plain: [Tape; 2],
  // A range is only here while it has some bits.
  ranges: Map<Range, Tape>,
  // How many bits they have between them.
  pub readonly total: Int,
}

pub fn Unfinished.new() -> Unfinished {
  claim every draw: Draw { result.kept_by(draw) == [] }

  Unfinished { plain: [Tape.new([]), Tape.new([])], ranges: Map(), total: 0 }
}

pub spec fn Unfinished.kept_by(self, draw: Draw) -> [u8] {
  match draw {
    :plain(curve) => @plain[Int(curve)].unread()
    :within(range) => if @ranges.get(range) is some(tape) { tape.unread() } else { [] }
  }
}

// Whether every draw but this one has the bits that it had earlier.
pub spec fn Unfinished.differs_only_in(self, draw: Draw, earlier: Unfinished) -> Bool {
  every other: Draw { other == draw or @kept_by(other) == earlier.kept_by(other) }
}

// How many bits a draw is keeping.
pub inline fn Unfinished.count(self, draw: Draw) -> Size {
  claim result == @kept_by(draw).size

  match draw {
    :plain(curve) => @plain[Int(curve)].remaining()
    :within(range) => if @ranges.get(range) is some(tape) { tape.remaining() } else { 0 }
  }
}

// A tape that has the bits that a draw is keeping, and then the unread bits of `next`.
pub fn Unfinished.followed_by(self, draw: Draw, next: Tape) -> Tape {
  claim result.unread() == @kept_by(draw) + next.unread()

  match draw {
    :plain(curve) => @plain[Int(curve)].followed_by(next)
    :within(range) => if @ranges.get(range) is some(tape) { tape.followed_by(next) } else { next }
  }
}

// Has a draw keep this tape's unread bits, in place of those that it had.
pub fn Unfinished.keep(edit self, draw: Draw, take tape: Tape) {
  claim @kept_by(draw) == tape.unread() and @differs_only_in(draw, old self)

  @total += tape.remaining() - @count(draw)
  match draw {
    :plain(curve) => @plain[Int(curve)] = tape
    :within(range) if tape.remaining() == 0 => @ranges.swap_remove(range)
    :within(range) => @ranges[range] = tape
  }
}
