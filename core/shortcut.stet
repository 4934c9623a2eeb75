// Tables that do a whole step of a draw in one lookup.
//
// A step branches on random bits, so most of its time goes in mispredicted branches. But it depends
// on nothing except the bits that it reads, and seldom reads many. So it's run on every short
// string when the program is built, and only a longer one needs the step itself.

import ./digits { Digits, Packed }
import ./tape as tapes { EndOfTape, Tape }

const key_width = 14

// An entry's low four bits are how many bits the step reads, or 0 if it needs more than the key.
// The next is set if it returns a number, and the rest are that number's packed word.
pub type Shortcut { entries: [u32; 1 << key_width] }

pub fn Shortcut.new(step: fn(edit Tape) -> Digits? fails EndOfTape) -> Shortcut {
  var entries = [u32(0); 1 << key_width], key = 0
  while key < entries.size {
    entry = entry_for(key, step)
    used = Int(entry % 16)

    // Keys that differ only in bits that weren't read share an entry.
    alike = if used == 0 { 1 } else { 1 << (key_width - used) }
    entries[key..key + alike].fill(entry)
    key += alike
  }

  Shortcut { entries }
}

fn entry_for(key: Int, step: fn(edit Tape) -> Digits? fails EndOfTape) -> u32 {
  var tape = Tape.new(copy u16(key << (16 - key_width)).be_bytes()[..])
  outcome = step(edit tape) catch _ { return 0 }

  // The zeros that pad the key to two bytes aren't random, so nothing may depend on them.
  if tape.position > key_width { return 0 }
  match outcome {
    none => u32(tape.position)
    some(:packed(packed)) => 32 * u32(packed.word) + 16 + u32(tape.position)
    some(:long(_)) => panic("a few bits can't make a long number")
  }
}

// Does what `step` does. It has to be the step that the table was made from.
pub inline fn Shortcut.run(
  self,
  edit tape: Tape,
  step: fn(edit Tape) -> Digits? fails EndOfTape,
) -> Digits? fails EndOfTape {
  if tape.peek(key_width) is some(key) and @entries[key] != 0 {
    entry = @entries[key]
    _ = tape.read(entry % 16)
    return if entry & 16 == 0 { none } else { :packed(Packed { word: entry / 32 }) }
  }

  step(edit tape)
}
