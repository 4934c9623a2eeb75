// Makes calls at sizes where they take a moment if their time grows with their input, and minutes
// if it grows with its square.

import exactrandom { bits_of, normal }
import random

const time_limit = 10s

data TooSlow { name: Text }

fn expect_quick<E>(name: Str, call: fn() fails E) fails E | TooSlow {
  start = Clock.monotonic()
  call()
  elapsed = Clock.monotonic() - start
  Console.print("{name}: {elapsed}")
  if elapsed > time_limit { fail TooSlow { name } }
}

fn top_up_a_large_supply() {
  var rng = random.new(1)
  var bits = bits_of(rng.bytes(8_000_000))
  for _ in 0..400_000 {
    _ = normal(edit bits)
    bits.feed(rng.bytes(4))
  }
}

fn main() {
  expect_quick("topping up a large supply", top_up_a_large_supply)
}
