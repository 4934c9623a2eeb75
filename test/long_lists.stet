// Compares lists of 100,000 with the loop's, for each curve and mode, with and without a scale and
// limits. That's too many draws for a test, which isn't optimized.

import exactrandom { Curve, Ratio, Scale, bits_from }
import random
import ../tests/helpers/request { Request }

data ListsDiffer {}

fn compare(request: Request) {
  var bits = bits_from(random.new(2027)), looped = bits_from(random.new(2027))
  if request.by_call(edit bits) != request.by_loop(edit looped) or bits.used() != looped.used() {
    fail ListsDiffer {}
  }
}

fn main() {
  scales: List<Scale?> = [none, Scale(Ratio(-7, 3), offset: Ratio(5))]
  limits: List<(Ratio?, Ratio?)> = [
    (none, none),
    (Ratio(4), none),
    (none, Ratio(1, 3)),
    (Ratio(-1), Ratio(5, 2)),
  ]
  for curve in Curve.all {
    for mode in [Round.half_even, :half_up, :half_down, :floor, :ceiling, :down, :up] {
      Console.print("{curve}, {mode}")
      for scale in scales {
        for (above, below) in limits {
          compare(Request { curve, count: 100_000, scale, above, below, mode })
        }
      }
    }
  }
}
