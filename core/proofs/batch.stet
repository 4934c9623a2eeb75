part of batch

proof fn reaching(batch: Batch, stage: Stage, done: [u8], rest: [u8]) {
  require batch.has_room(stage), batch.reaches_by(stage, done, rest)
  claim batch.reaches(stage, done + rest)

  prove (done + rest)[..done.size] == done and (done + rest)[done.size..] == rest
}

pub proof fn advancing(
  batch: Batch,
  from: Stage,
  to: Stage,
  earlier: [u8],
  tape: Tape,
  start: Tape,
) {
  require batch.reaches(from, earlier), batch.advanced(from, to, tape, start)
  claim tape.follows(start) and batch.reaches(to, earlier + tape.taken_since(start))
}

pub proof fn advancing_twice(
  batch: Batch,
  a: Stage,
  b: Stage,
  c: Stage,
  start: Tape,
  middle: Tape,
  end: Tape,
) {
  require batch.advanced(a, b, middle, start), batch.advanced(b, c, end, middle)

  about batch.advanced(a, b, middle, start), batch.advanced(b, c, end, middle)
  claim batch.advanced(a, c, end, start)
}

// Whether these bits take it one step: its draw runs out, or is finished, or its sample gains
// digits or is rounded.
pub spec fn Batch.steps(self, from: Stage, to: Stage, bits: [u8]) -> Bool {
  match (from.sample, to.sample) {
    (none, none) => identical(to.floats, from.floats) and to.kept == from.kept + bits
    (none, some(x)) =>
      identical(to.floats, from.floats) and @draw.gives(x, from.kept + bits) and @allows(x)
    (some(x), some(y)) => identical(to.floats, from.floats) and y.extends(x, bits)
    (some(x), none) => to.floats.last() is some(last)
      and identical(to.floats[..to.floats.size - 1], from.floats)
      and bits == []
      and to.kept == []
      and surely_rounds_to(x, @affine, :f64, last.bits(), @mode)
  }
}

pub proof fn stepping(batch: Batch, from: Stage, to: Stage, tape: Tape, start: Tape) {
  require tape.follows(start), batch.has_room(to), batch.steps(from, to, tape.taken_since(start))

  about batch.advanced(from, to, tape, start)
  claim batch.advanced(from, to, tape, start)

  bits = tape.taken_since(start)
  prove every earlier: History {
    if batch.reaches(from, earlier.bits) { batch.reaches(to, earlier.bits + bits) }
  } by {
    prove every cut in 0..=earlier.bits.size {
      if batch.reaches_by(from, earlier.bits[..cut], earlier.bits[cut..]) {
        batch.reaches(to, earlier.bits + bits)
      }
    } by {
      stepping_from(batch, from, to, earlier.bits[..cut], earlier.bits[cut..], bits)
    }
  }
}

proof fn stepping_from(batch: Batch, from: Stage, to: Stage, done: [u8], rest: [u8], bits: [u8]) {
  require batch.has_room(to), batch.steps(from, to, bits), batch.reaches_by(from, done, rest)
  claim batch.reaches(to, done + rest + bits)

  // The new bits join those of the next float. Once that's rounded, all of its bits are done.
  match (from.sample, to.sample) {
    (none, none) => reaching(batch, to, done, rest + bits)
    (none, some(x)) => {
      sampling(batch, x, x, rest + bits, [])
      reaching(batch, to, done, rest + bits)
    }
    (some(x), some(y)) => {
      extending(batch, x, y, rest, bits)
      reaching(batch, to, done, rest + bits)
    }
    (some(_), none) => {
      prove (done + rest)[..done.size] == done and (done + rest)[done.size..] == rest
      reaching(batch, to, done + rest, [])
    }
  }
}

proof fn sampling(batch: Batch, drawn: Digits, x: Digits, first: [u8], added: [u8]) {
  require batch.draw.gives(drawn, first), batch.allows(drawn), x.extends(drawn, added)
  claim batch.samples(x, first + added)

  prove (first + added)[..first.size] == first and (first + added)[first.size..] == added
}

proof fn extending(batch: Batch, x: Digits, y: Digits, bits: [u8], added: [u8]) {
  require batch.samples(x, bits), y.extends(x, added)
  claim batch.samples(y, bits + added)

  prove every cut in 0..=bits.size {
    every drawn: Digits {
      if batch.draw.gives(drawn, bits[..cut])
          and batch.allows(drawn)
          and x.extends(drawn, bits[cut..]) {
        batch.samples(y, bits + added)
      }
    }
  } by {
    digits.extending_twice(drawn, x, y, bits[cut..], added)
    sampling(batch, drawn, y, bits[..cut], bits[cut..] + added)
  }
}
