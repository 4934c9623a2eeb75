// Trials whose chances are powers of e, made only by comparing uniform numbers.
//
// Each x here is between 0 and 1. A trial draws more of its digits if it needs them, and its
// outcome depends on no others, so those that are still undrawn stay uniform.

import ./digits { Digits }
import ./tape as tapes { EndOfTape, Tape }

// Draws a uniform number, and returns it if it's below x.
//
// The tape's bits say where the new number's digits differ from x's, which leaves it just as
// uniform and independent. So one count of zeros finds the digit that settles the comparison.
inline fn uniform_below(edit x: Digits, edit tape: Tape) -> Digits? fails EndOfTape {
  index = tape.read_zeros()
  x.extend_to(edit tape, index + 1)
  if x.has_one_at(index) { x.with_zero_at(index) } else { none }
}

// Von Neumann's trial, which passes with chance e^-x.
//
// A run x > u1 > u2 > … of uniform numbers has n or more steps with chance x^n / n!. So its length
// is even with chance 1 - x + x²/2! - …
pub fn passes_exp(edit x: Digits, edit tape: Tape) -> Bool fails EndOfTape {
  claim tape.position >= old tape.position

  var last = uniform_below(edit x, edit tape) else return true
  var is_even = false
  loop {
    last = uniform_below(edit last, edit tape) else return is_even
    is_even = not is_even
  }
}

// Karney's trial, which passes with chance e^(-x²/2). This is his Algorithm B, with k = 0.
//
// It's von Neumann's run, but each step also has to win a coin toss and draw another number below
// x. So there are n or more steps with chance (x²/2)^n / n!.
pub fn passes_exp_half_square(edit x: Digits, edit tape: Tape) -> Bool fails EndOfTape {
  claim tape.position >= old tape.position

  if tape.read(1) == 0 { return true }
  var last = uniform_below(edit x, edit tape) else return true
  var is_even = true
  while uniform_below(edit x, edit tape) is not none {
    is_even = not is_even
    if tape.read(1) == 0 { break }
    last = uniform_below(edit last, edit tape) else break
  }

  is_even
}
