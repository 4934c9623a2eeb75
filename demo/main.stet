// A tour of the package: one sample digit by digit, a rare event that's counted and one that's
// drawn, and running out of bits.

import exactrandom {
  OutOfBits, Ratio, Scale, bits_from, bits_of, exponential, normal, scaled_normal_within,
}
import random

fn show_one_sample() {
  var bits = bits_from(random.new(2027))
  var x = normal(edit bits)
  Console.print("A normal sample starts as {x}")
  Console.print("To 2 places it's {x.to_decimal(edit bits, 2)}, which took {x}")
  Console.print("As a float it's {x.to_float(edit bits)}")
  Console.print("To 40 places it's {x.to_decimal(edit bits, 40)}")
}

// Rods are cut to 100 mm, with a standard deviation of 0.1 mm. How many are over 100.35 mm?
fn count_rare_events() {
  var bits = bits_from(random.new(1)), too_long = 0
  millimeters = Scale(Ratio(1, 10), offset: Ratio(100))
  limit = Ratio(10_035, 100)
  rods = 100_000
  for _ in 0..rods {
    var length = normal(edit bits).scaled(millimeters)
    if length.is_above(edit bits, limit) { too_long += 1 }
  }

  Console.print("{too_long} of {rods} rods are too long, at {bits.used() / rods} random bits each")
}

// Only one rod in 10^23 is over 101 mm, so we draw just those. How many of them are over 101.01 mm?
fn draw_rare_events() {
  var bits = bits_from(random.new(1)), longer = 0
  millimeters = Scale(Ratio(1, 10), offset: Ratio(100))
  limit = Ratio(10_101, 100)
  rods = 100_000
  for _ in 0..rods {
    var length = scaled_normal_within(edit bits, millimeters, above: Ratio(101))
    if length.is_above(edit bits, limit) { longer += 1 }
  }

  cost = bits.used() / rods
  Console.print("{longer} of {rods} rods over 101 mm are over 101.01, at {cost} random bits each")
}

// These bits are rigged to reach a tail that no logarithm of a float could.
fn run_out_of_bits() {
  var bits = bits_of(List.filled(250, u8(0xff)))
  loop {
    x = exponential(edit bits) catch OutOfBits(e) {
      Console.print("No sample yet: {e}")
      bits.feed([0b0100_0000])
      continue
    }

    (low, high) = x.bounds()
    Console.print("With one more byte, it's between {low} and {high}")
    return
  }
}

fn main() {
  show_one_sample()
  count_rare_events()
  draw_rare_events()
  run_out_of_bits()
}
