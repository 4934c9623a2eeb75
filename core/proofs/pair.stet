part of pair

proof fn dealing_to_one(all: [u8]) {
  claim is_dealt(all, all, []) and is_dealt(all, [], all)

  if all.size > 0 { dealing_to_one(all[..all.size - 1]) }
}

proof fn dealing_twice(all: [u8], deal: Deal, more: [u8], first: [u8], second: [u8]) {
  require is_dealt(all, deal.first, deal.second), is_dealt(more, first, second)
  claim is_dealt(all + more, deal.first + first, deal.second + second)

  if more.size > 0 {
    rest = more[..more.size - 1]
    if first.last() == more.last() and is_dealt(rest, first[..first.size - 1], second) {
      dealing_twice(all, deal, rest, first[..first.size - 1], second)
    } else {
      dealing_twice(all, deal, rest, first, second[..second.size - 1])
    }
  }
}

pub proof fn one_draws(earlier: Pair, later: Pair) {
  require (later.x.drew(earlier.x, later.tape, earlier.tape) and identical(later.y, earlier.y))
    or (later.y.drew(earlier.y, later.tape, earlier.tape) and identical(later.x, earlier.x))
  claim later.drew(earlier)

  taken = later.tape.taken_since(earlier.tape)
  dealing_to_one(taken)
}

pub proof fn drawing_twice(start: Pair, middle: Pair, end: Pair) {
  require middle.drew(start), end.drew(middle)

  about middle.drew(start), end.drew(middle)
  claim end.drew(start)

  prove every a: Deal {
    every b: Deal {
      if middle.drew_by(start, a) and end.drew_by(middle, b) { end.drew(start) }
    }
  } by {
    joining_deals(start, middle, end, a, b)
  }
}

proof fn joining_deals(start: Pair, middle: Pair, end: Pair, a: Deal, b: Deal) {
  require middle.drew_by(start, a), end.drew_by(middle, b)
  claim end.drew(start)

  tapes.takings_join(start.tape, middle.tape, end.tape)
  dealing_twice(
    middle.tape.taken_since(start.tape),
    a,
    end.tape.taken_since(middle.tape),
    b.first,
    b.second,
  )
  digits.extending_twice(start.x, middle.x, end.x, a.first, b.first)
}

pub proof fn drawing_nothing(pair: Pair) {
  about pair.drew(pair)
  claim pair.drew(pair)
}

pub proof fn first_draws(start: Pair, x: Digits, y: Digits, tape: Tape, later: Digits, rest: Tape) {
  require Pair { x, y, tape }.drew(start), later.drew(x, rest, tape)

  about Pair { x, y, tape }.drew(start), later.drew(x, rest, tape)
  claim Pair { x: later, y, tape: rest }.drew(start)

  one_draws(Pair { x, y, tape }, Pair { x: later, y, tape: rest })
}

pub proof fn second_draws(
  start: Pair,
  x: Digits,
  y: Digits,
  tape: Tape,
  later: Digits,
  rest: Tape,
) {
  require Pair { x, y, tape }.drew(start), later.drew(y, rest, tape)

  about Pair { x, y, tape }.drew(start), later.drew(y, rest, tape)
  claim Pair { x, y: later, tape: rest }.drew(start)

  one_draws(Pair { x, y, tape }, Pair { x, y: later, tape: rest })
}
