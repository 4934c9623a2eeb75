// The samplers, after Karney, "Sampling exactly from the normal distribution" (2016).

import ./digits { Digits }
import ./tape as tapes { OutOfBits, Tape }
import ./trials
import ./wide { Wide }

// Von Neumann's method, in steps of one half (Karney's Algorithm E). An exponential number that has
// passed one half starts afresh from there, so each rejected candidate adds a half to the result.
pub fn exponential(edit tape: Tape) -> Digits fails OutOfBits {
  var halves = 0
  loop {
    if exponential_below_half(edit tape) is some(x) { return x.plus(halves, places: 1) }
    halves += 1
  }
}

// Draws an exponential number, and returns it if it's below one half. So the result is none with
// chance e^-½.
fn exponential_below_half(edit tape: Tape) -> Digits? fails OutOfBits {
  if tape.read(1) == 1 { return none }
  var x = Digits(false, Wide(0), count: 1)
  if trials.passes_exp(edit x, edit tape) { x } else { none }
}

// Karney's Algorithm N. With an integer part k and a fraction x, the density e^(-(k + x)²/2) is
// e^(-k²/2) · e^(-kx) · e^(-x²/2). A candidate has to pass trials for each of those factors.
pub fn normal(edit tape: Tape) -> Digits fails OutOfBits {
  loop {
    k = normal_integer(edit tape) else continue
    x = normal_fraction(edit tape, k) else continue
    return x.plus(k).with_sign(is_negative: tape.read(1) == 1)
  }
}

// Returns each k with a chance in proportion to e^(-k²/2), or else none.
fn normal_integer(edit tape: Tape) -> Size? fails OutOfBits {
  var k: Size = 0
  while passes_half(edit tape) { k += 1 }

  // That gave k the weight e^(-k/2). Another k(k - 1) trials supply the rest.
  for _ in 0..k {
    for _ in 1..k {
      if not passes_half(edit tape) { return none }
    }
  }

  k
}

// Passes with chance e^-½.
fn passes_half(edit tape: Tape) -> Bool fails OutOfBits {
  exponential_below_half(edit tape) is none
}

// Draws a uniform x, and returns it with chance e^(-kx) · e^(-x²/2).
//
// Karney splits that into k + 1 equal factors. Splitting it this way, as Du, Fan and Wei do, needs
// no choice among 2k + 2 cases.
fn normal_fraction(edit tape: Tape, k: Size) -> Digits? fails OutOfBits {
  var x = Digits.above(0)
  for _ in 0..k {
    if not trials.passes_exp(edit x, edit tape) { return none }
  }

  if trials.passes_exp_half_square(edit x, edit tape) { x } else { none }
}
