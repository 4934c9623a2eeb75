// The samplers, after Karney, "Sampling exactly from the normal distribution" (2016).

import ./digits { Digits }
import ./tape as tapes { OutOfBits, Tape }
import ./trials
import ./wide { Wide }

// Von Neumann's method, in steps of one half (Karney's Algorithm E). An exponential number that has
// passed one half starts afresh from there, so each rejected candidate adds a half to the result.
pub fn exponential(edit tape: Tape) -> Digits fails OutOfBits {
  var halves = 0
  loop {
    if exponential_below_half(edit tape) is some(x) { return x.plus(halves, places: 1) }
    halves += 1
  }
}

// Draws an exponential number, and returns it if it's below one half. So the result is none with
// chance e^-½.
fn exponential_below_half(edit tape: Tape) -> Digits? fails OutOfBits {
  if tape.read(1) == 1 { return none }
  var x = Digits(false, Wide(0), count: 1)
  if trials.passes_exp(edit x, edit tape) { x } else { none }
}
