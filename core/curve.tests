import random
import ./chances { chance_of }
import ./plain { Coins }

// Random bytes with long runs of 0s or 1s, which give long ties and far tails.
fn rough_bytes(seed: Int) -> List<u8> {
  var rng = random.new(seed), bytes = List<u8>()
  for _ in 0..4 {
    bytes.grow_by(rng.below(24), if rng.chance(0.5) { 0 } else { 0xff })
    bytes.append(rng.bytes(rng.below(100)))
  }

  bytes
}

test "exponential numbers match the plain version's, until the bits run out" (seed: Int) {
  var tape = Tape.new(rough_bytes(seed)), coins = Coins { bytes: rough_bytes(seed) }
  loop {
    expected = coins.exponential() catch _ { break }
    expect exponential(edit tape).binary() == expected and tape.position == coins.used
  }

  expect exponential(edit tape) fails EndOfTape {}
}

test "normal numbers match the plain version's, until the bits run out" (seed: Int) {
  var tape = Tape.new(rough_bytes(seed)), coins = Coins { bytes: rough_bytes(seed) }
  loop {
    expected = coins.normal() catch _ { break }
    expect normal(edit tape).binary() == expected and tape.position == coins.used
  }

  expect normal(edit tape) fails EndOfTape {}
}

test "an exponential number passes one half with chance e^-½" {
  chance = chance_of((edit tape) => exponential_below_half(edit tape) is none)
  chance.expect_near((-0.5).exp(), within: 0.0001)
}

fn expect_same_as(shortcut: Shortcut, step: fn(edit Tape) -> Digits? fails EndOfTape) {
  rest = random.new(1).bytes(100)
  for start in 0..1 << 16 {
    var quick = Tape.new(concat([u16(start).be_bytes(), rest]))
    var slow = copy quick
    expect shortcut.run(edit quick, step) == step(edit slow) and quick.position == slow.position
  }
}

test "each table agrees with its step, however the first 16 bits fall" {
  expect_same_as(quick_exponential, (edit tape) => exponential_by_halves(edit tape))
  expect_same_as(quick_below_half, exponential_below_half)
  expect_same_as(quick_integer, normal_integer)
  for k, shortcut in quick_fractions {
    expect_same_as(shortcut, (edit tape) => normal_above(edit tape, k))
  }
}
