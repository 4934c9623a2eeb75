// The draws and the lists that a caller can ask for, and what each is keeping because it ran out.

import ./digits { Digits }
import ./draw { Curve }
import ./range { Range }
import ./scale { Affine }
import ./tape as tapes { OutOfBits, Tape }

pub type Draw = plain(Curve) | within(Range)

pub inline fn Draw.run(self, edit tape: Tape) -> Digits fails OutOfBits {
  claim tape.position >= old tape.position
  claim if succeeds and self is :within(range) { range.encloses(result) }

  match self {
    :plain(curve) => curve.draw(edit tape)
    :within(range) => range.draw(edit tape)
  }
}

// Whether a draw that's given these bits uses them all and no others, and returns these digits.
pub spec fn Draw.gives(self, digits: Digits, bits: [u8]) -> Bool {
  opaque

  any tape: Tape {
    @outcome(tape) is some((drawn, rest))
      and identical(drawn, digits)
      and tape.unread() == bits + rest.unread()
  }
}

// Only claims use this, since they can't make a call that edits.
pub fn Draw.outcome(self, tape: Tape) -> (Digits, Tape)? {
  var rest = copy tape
  digits = @run(edit rest) catch _ { return none }
  (digits, rest)
}

// A list of floats, each of which is drawn, scaled and rounded in the same way.
pub data Batch { draw: Draw, affine: Affine, mode: Round, count: Size }

// How far a list has got. Its next float is either still being drawn, and has `kept` some bits, or
// is a `sample` that's still being rounded.
pub data Progress { floats: List<F64> = [], kept: Tape = Tape.new([]), sample: Digits? = none }

pub type Unfinished {
  // These are kept apart, so that a plain draw never has to look in the map.
  pub readonly plain: [Tape; 2],
  // A range is only here while it has some bits.
  ranges: Map<Range, Tape>,
  // So is a list.
  lists: Map<Batch, Progress>,
  // How many bits the draws have between them, including those that are part of a list.
  pub readonly total: Int,
}

pub fn Unfinished.new() -> Unfinished {
  claim every draw: Draw { result.kept_by(draw) == [] }

  Unfinished { plain: [Tape.new([]), Tape.new([])], ranges: Map(), lists: Map(), total: 0 }
}

pub spec fn Unfinished.kept_by(self, draw: Draw) -> [u8] {
  match draw {
    :plain(curve) => @plain[Int(curve)].unread()
    :within(range) => if @ranges.get(range) is some(tape) { tape.unread() } else { [] }
  }
}

// Whether every draw but this one has the bits that it had earlier.
pub spec fn Unfinished.differs_only_in(self, draw: Draw, earlier: Unfinished) -> Bool {
  every other: Draw { other == draw or @kept_by(other) == earlier.kept_by(other) }
}

// How many bits a draw is keeping.
pub inline fn Unfinished.count(self, draw: Draw) -> Size {
  claim result == @kept_by(draw).size

  match draw {
    :plain(curve) => @plain[Int(curve)].remaining()
    :within(range) => if @ranges.get(range) is some(tape) { tape.remaining() } else { 0 }
  }
}

// A tape that has the bits that a draw is keeping, and then the unread bits of `next`.
pub fn Unfinished.followed_by(self, draw: Draw, next: Tape) -> Tape {
  claim result.unread() == @kept_by(draw) + next.unread()

  match draw {
    :plain(curve) => @plain[Int(curve)].followed_by(next)
    :within(range) => if @ranges.get(range) is some(tape) { tape.followed_by(next) } else { next }
  }
}

// Has a draw keep this tape's unread bits, in place of those that it had.
pub fn Unfinished.keep(edit self, draw: Draw, take tape: Tape) {
  claim @kept_by(draw) == tape.unread() and @differs_only_in(draw, old self)

  @total += tape.remaining() - @count(draw)
  _ = @exchange(draw, tape)
}

// The same, but it returns the bits that the draw had. They're still unfinished, and in the total.
pub fn Unfinished.exchange(edit self, draw: Draw, take tape: Tape) -> Tape {
  match draw {
    :plain(curve) => replace(edit @plain[Int(curve)], tape)
    :within(range) if tape.remaining() == 0 => @ranges.swap_remove(range) else Tape.new([])
    :within(range) => @ranges.put(range, tape) else Tape.new([])
  }
}

// Hands over what a list was keeping, which is nothing unless it ran out.
pub fn Unfinished.resume(edit self, batch: Batch) -> Progress {
  @lists.swap_remove(batch) else Progress {}
}

pub fn Unfinished.suspend(edit self, batch: Batch, take progress: Progress) {
  if progress.floats.size > 0 or progress.kept.remaining() > 0 or progress.sample is not none {
    @lists[batch] = progress
  }
}
