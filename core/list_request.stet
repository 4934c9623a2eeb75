// A list of floats that a caller asks for, and how far it has got.

part proofs/list_request

import ./digits { Digits }
import ./draw { Draw }
import ./floats { surely_rounds_to }
import ./scale { Affine, unscaled }
import ./tape as tapes { Tape }

// Each of its floats is drawn, scaled and rounded in the same way. A scale that changes nothing is
// always none, so that it's the same list as one with no scale, and is as quick.
pub data ListRequest { draw: Draw, scale: Affine?, mode: Round, count: Size }

pub spec fn ListRequest.affine(self) -> Affine { @scale else unscaled }

// The next float is either still being drawn, and has `kept` some bits, or is a `sample` that's
// still being rounded.
pub data Progress {
  floats: List<F64> = [],
  kept: Tape = Tape.new([]),
  sample: Digits? = none,
  // Every bit that the list has taken.
  dealt: ProofOnly<List<u8>> = proof_only([]),
}

const min_room = 256

// Makes room for more of a list's floats, and returns how many it then has room for.
//
// It's made in steps, since the count may be far more than there are bits for. They end at powers
// of two, so that a list which keeps running out isn't moved each time.
pub inline fn Progress.make_room(edit self, count: Size) -> Size {
  room = min(max(1 << @floats.size.bit_width(), min_room), count)
  @floats.reserve_exact(room - @floats.size)
  room
}

// Whether the first of these bits make one draw, and x is that sample with the rest as its digits.
pub spec fn ListRequest.samples(self, x: Digits, bits: [u8]) -> Bool {
  opaque

  any cut in 0..=bits.size {
    any drawn: Digits {
      @draw.gives(drawn, bits[..cut]) and @allows(drawn) and x.extends(drawn, bits[cut..])
    }
  }
}

pub spec fn ListRequest.allows(self, x: Digits) -> Bool {
  if @draw is :within(range) { range.encloses(x) } else { true }
}

// Whether these bits can be cut into a run for each float, in order, so that each run makes a
// sample whose every continuation rounds to that float.
pub spec fn ListRequest.gives(self, list: [F64], bits: [u8]) -> Bool {
  last = list.last() else return bits == []
  any cut in 0..=bits.size {
    @gives(list[..list.size - 1], bits[..cut]) and @gives_one(last, bits[cut..])
  }
}

pub spec fn ListRequest.gives_one(self, float: F64, bits: [u8]) -> Bool {
  opaque

  any x: Digits {
    @samples(x, bits) and surely_rounds_to(x, @affine(), :f64, float.bits(), @mode)
  }
}

// A list's progress, as a proof sees it.
pub spec data Stage { floats: List<F64>, kept: List<u8>, sample: Digits? }

pub spec fn Progress.stage(self) -> Stage {
  Stage { floats: @floats, kept: @kept.unread(), sample: @sample }
}

// The stage once its next float's sample has been drawn.
pub spec fn Progress.stage_with(self, x: Digits) -> Stage { Stage { ..@stage(), sample: x } }

pub spec fn Progress.is_between_floats(self) -> Bool { @kept.remaining() == 0 and @sample is none }

// Whether the first of these bits give a stage's floats, and the rest have gone to its next one.
pub spec fn ListRequest.reaches(self, stage: Stage, bits: [u8]) -> Bool {
  @has_room(stage) and any cut in 0..=bits.size { @reaches_by(stage, bits[..cut], bits[cut..]) }
}

spec fn ListRequest.reaches_by(self, stage: Stage, done: [u8], rest: [u8]) -> Bool {
  @gives(stage.floats, done)
    and if stage.sample is some(x) { @samples(x, rest) } else { stage.kept == rest }
}

pub spec fn ListRequest.has_room(self, stage: Stage) -> Bool {
  stage.floats.size + Int(stage.kept.size > 0 or stage.sample is not none) <= @count
    and (stage.kept == [] or stage.sample is none)
}

// Bits that a proof can range over, however many there are.
spec data History { bits: List<u8> }

// Whether the bits that a tape has given since it was `start` take a list from one stage to
// another, however it came to the first.
pub spec fn ListRequest.advanced(self, from: Stage, to: Stage, tape: Tape, start: Tape) -> Bool {
  opaque

  tape.follows(start) and every earlier: History {
    if @reaches(from, earlier.bits) { @reaches(to, earlier.bits + tape.taken_since(start)) }
  }
}
