part of list_request

proof fn reaching(request: ListRequest, stage: Stage, done: [u8], rest: [u8]) {
  require request.has_room(stage), request.reaches_by(stage, done, rest)
  claim request.reaches(stage, done + rest)

  prove (done + rest)[..done.size] == done and (done + rest)[done.size..] == rest
}

pub proof fn advancing(
  request: ListRequest,
  from: Stage,
  to: Stage,
  earlier: [u8],
  tape: Tape,
  start: Tape,
) {
  require request.reaches(from, earlier), request.advanced(from, to, tape, start)
  claim tape.follows(start) and request.reaches(to, earlier + tape.taken_since(start))
}

pub proof fn advancing_twice(
  request: ListRequest,
  a: Stage,
  b: Stage,
  c: Stage,
  start: Tape,
  middle: Tape,
  end: Tape,
) {
  require request.advanced(a, b, middle, start), request.advanced(b, c, end, middle)

  about request.advanced(a, b, middle, start), request.advanced(b, c, end, middle)
  claim request.advanced(a, c, end, start)
}

// Whether these bits take it one step: its draw runs out, or is finished, or its sample gains
// digits or is rounded.
pub spec fn ListRequest.steps(self, from: Stage, to: Stage, bits: [u8]) -> Bool {
  match (from.sample, to.sample) {
    (none, none) => identical(to.floats, from.floats) and to.kept == from.kept + bits
    (none, some(x)) =>
      identical(to.floats, from.floats) and @draw.gives(x, from.kept + bits) and @allows(x)
    (some(x), some(y)) => identical(to.floats, from.floats) and y.extends(x, bits)
    (some(x), none) => to.floats.last() is some(last)
      and identical(to.floats[..to.floats.size - 1], from.floats)
      and bits == []
      and to.kept == []
      and surely_rounds_to(x, @affine(), :f64, last.bits(), @mode)
  }
}

pub proof fn stepping(request: ListRequest, from: Stage, to: Stage, tape: Tape, start: Tape) {
  require tape.follows(start),
    request.has_room(to),
    request.steps(from, to, tape.taken_since(start))

  about request.advanced(from, to, tape, start)
  claim request.advanced(from, to, tape, start)

  bits = tape.taken_since(start)
  prove every earlier: History {
    if request.reaches(from, earlier.bits) { request.reaches(to, earlier.bits + bits) }
  } by {
    prove every cut in 0..=earlier.bits.size {
      if request.reaches_by(from, earlier.bits[..cut], earlier.bits[cut..]) {
        request.reaches(to, earlier.bits + bits)
      }
    } by {
      stepping_from(request, from, to, earlier.bits[..cut], earlier.bits[cut..], bits)
    }
  }
}

proof fn stepping_from(
  request: ListRequest,
  from: Stage,
  to: Stage,
  done: [u8],
  rest: [u8],
  bits: [u8],
) {
  require request.has_room(to), request.steps(from, to, bits), request.reaches_by(from, done, rest)
  claim request.reaches(to, done + rest + bits)

  // The new bits join those of the next float. Once that's rounded, all of its bits are done.
  match (from.sample, to.sample) {
    (none, none) => reaching(request, to, done, rest + bits)
    (none, some(x)) => {
      sampling(request, x, x, rest + bits, [])
      reaching(request, to, done, rest + bits)
    }
    (some(x), some(y)) => {
      extending(request, x, y, rest, bits)
      reaching(request, to, done, rest + bits)
    }
    (some(_), none) => {
      prove (done + rest)[..done.size] == done and (done + rest)[done.size..] == rest
      reaching(request, to, done + rest, [])
    }
  }
}

proof fn sampling(request: ListRequest, drawn: Digits, x: Digits, first: [u8], added: [u8]) {
  require request.draw.gives(drawn, first), request.allows(drawn), x.extends(drawn, added)
  claim request.samples(x, first + added)

  prove (first + added)[..first.size] == first and (first + added)[first.size..] == added
}

proof fn extending(request: ListRequest, x: Digits, y: Digits, bits: [u8], added: [u8]) {
  require request.samples(x, bits), y.extends(x, added)
  claim request.samples(y, bits + added)

  prove every cut in 0..=bits.size {
    every drawn: Digits {
      if request.draw.gives(drawn, bits[..cut])
          and request.allows(drawn)
          and x.extends(drawn, bits[cut..]) {
        request.samples(y, bits + added)
      }
    }
  } by {
    digits.extending_twice(drawn, x, y, bits[cut..], added)
    sampling(request, drawn, y, bits[..cut], bits[cut..] + added)
  }
}
