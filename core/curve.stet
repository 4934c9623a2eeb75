// The two curves and their samplers, after Karney, "Sampling exactly from the normal distribution"
// (2016).

import ./digits { Digits }
import ./shortcut { Shortcut }
import ./tape as tapes { EndOfTape, Tape }
import ./trials
import ./wide { Wide }

const quick_exponential = Shortcut((edit tape) => exponential_by_halves(edit tape))
const quick_below_half = Shortcut(exponential_below_half)
const quick_integer = Shortcut(normal_integer)

// Nearly all of a normal number's candidates have an integer part of 0, 1 or 2.
const quick_fractions = List.filled_by(3, k => Shortcut((edit tape) => normal_above(edit tape, k)))

pub type Curve = exponential | normal

internal inline fn Curve.draw(self, edit tape: Tape) -> Digits fails EndOfTape {
  claim tape.position >= old tape.position

  match self {
    :exponential => exponential(edit tape)
    :normal => normal(edit tape)
  }
}

inline fn exponential(edit tape: Tape) -> Digits fails EndOfTape {
  quick_exponential.run(edit tape, (edit rest) => exponential_by_halves(edit rest))
    else panic("this step always gives a number")
}

// Von Neumann's method, in steps of one half (Karney's Algorithm E). An exponential number that has
// passed one half starts afresh from there, so each rejected candidate adds a half to the result.
fn exponential_by_halves(edit tape: Tape) -> Digits fails EndOfTape {
  claim tape.position >= old tape.position

  var halves = 0
  loop {
    candidate = quick_below_half.run(edit tape, exponential_below_half)
    if candidate is some(x) { return x.plus(halves, places: 1) }
    halves += 1
  }
}

// Draws an exponential number, and returns it if it's below one half. So the result is none with
// chance e^-½.
fn exponential_below_half(edit tape: Tape) -> Digits? fails EndOfTape {
  claim tape.position >= old tape.position

  if tape.read(1) == 1 { return none }
  var x = Digits(false, Wide(0), count: 1)
  if trials.passes_exp(edit x, edit tape) { x } else { none }
}

// Karney's Algorithm N. With an integer part k and a fraction x, the density e^(-(k + x)²/2) is
// e^(-k²/2) · e^(-kx) · e^(-x²/2). A candidate has to pass trials for each of those factors.
fn normal(edit tape: Tape) -> Digits fails EndOfTape {
  claim tape.position >= old tape.position

  loop {
    k = (quick_integer.run(edit tape, normal_integer) else continue).integer_part()
    candidate = if k < quick_fractions.size {
      quick_fractions[k].run(edit tape, (edit rest) => normal_above(edit rest, k))
    } else {
      normal_above(edit tape, k)
    }

    if candidate is some(magnitude) { return magnitude.with_sign(is_negative: tape.read(1) == 1) }
  }
}

// Returns a number with no digits, or else none. Its integer part is k with a chance in proportion
// to e^(-k²/2).
fn normal_integer(edit tape: Tape) -> Digits? fails EndOfTape {
  claim tape.position >= old tape.position

  var k: Size = 0
  while passes_half(edit tape) { k += 1 }

  // That gave k the weight e^(-k/2). Another k(k - 1) trials supply the rest.
  for _ in 0..k {
    for _ in 1..k {
      if not passes_half(edit tape) { return none }
    }
  }

  Digits.above(k)
}

// Passes with chance e^-½.
inline fn passes_half(edit tape: Tape) -> Bool fails EndOfTape {
  quick_below_half.run(edit tape, exponential_below_half) is none
}

// Draws a uniform x, and returns k + x with chance e^(-kx) · e^(-x²/2).
//
// Karney splits that into k + 1 equal factors. Splitting it this way, as Du, Fan and Wei do, needs
// no choice among 2k + 2 cases.
fn normal_above(edit tape: Tape, k: Size) -> Digits? fails EndOfTape {
  claim tape.position >= old tape.position

  var x = Digits.above(0)
  for _ in 0..k {
    if not trials.passes_exp(edit x, edit tape) { return none }
  }

  if trials.passes_exp_half_square(edit x, edit tape) { x.plus(k) } else { none }
}
