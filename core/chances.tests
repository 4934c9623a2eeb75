// Works out the chance of an event with no sampling, by trying it on every string of 32 bits.

import ./tape as tapes { EndOfTape, Tape }

const depth = 32

// The strings that were too short could go either way, so the chance is only known to a range.
pub data Chance { low: F64, high: F64 }

pub fn Chance.expect_near(self, expected: F64, within: F64) {
  expect @low <= expected <= @high
  expect @high - @low < within
}

pub fn chance_of(event: fn(edit Tape) -> Bool fails EndOfTape) -> Chance {
  var string = 0, passed = 0, unfinished = 0
  while string < 1 << depth {
    var tape = Tape.new(copy u32(string).be_bytes()[..])
    happened = event(edit tape) catch _ {
      unfinished += 1
      string += 1
      continue
    }

    // Strings that differ only in bits that weren't read have the same outcome.
    alike = 1 << tape.remaining()
    if happened { passed += alike }
    string += alike
  }

  Chance { low: F64(passed).ldexp(-depth), high: F64(passed + unfinished).ldexp(-depth) }
}
