// Where the random bits come from.

part of exactrandom

// A call needed more random bits than there were. Nothing is lost: supply more and repeat the call,
// and it gives the answer that it would have given had they been there from the start.
pub type OutOfBits = tapes.OutOfBits

// A supply of bits that are independent, and as likely to be 0 as 1.
pub trait Source {
  type Failure

  // Returns the next bytes, which may be more or fewer than are wanted. An empty list means that
  // there are none for now.
  next_bytes(edit self, wanted: Size) -> List<u8> fails Self.Failure
}

pub random.Rng is Source {
  fn next_bytes(edit self, wanted: Size) -> List<u8> { @bytes(wanted) }
}

// The source of a `Bits` that has only the bytes that it's fed.
pub data NoSource {}

pub NoSource is Source {
  fn next_bytes(edit self, _wanted: Size) -> List<u8> { [] }
}

const min_refill_bytes = 4096

// The random bits that samples are made from. It can't be copied, since a copy would use the same
// bits again.
pub unique type Bits<S: Source + Owned> { source: S, tape: Tape, dropped: Int = 0 }

// Takes bits from a source, which is read a few thousand bytes ahead.
pub fn bits_from<S: Source + Owned>(take source: S) -> Bits<S> {
  Bits { source, tape: Tape.new([]) }
}

// Takes bits from these bytes and no others, starting at the highest bit of the first.
pub fn bits_of(take bytes: List<u8>) -> Bits<NoSource> {
  Bits { source: NoSource {}, tape: Tape.new(bytes) }
}

// Adds bytes, to be used after those that are already held.
pub fn Bits.feed(edit self, bytes: [u8]) {
  @dropped += @tape.drop_used()
  @tape.append(bytes)
}

// How many bits have been used so far.
pub fn Bits.used(self) -> Int { @dropped + @tape.position }

// Runs a step, and repeats it with more bits each time that it runs out, while the source has any.
inline fn Bits.run<S: Source + Owned, R>(edit self, step: fn(edit Tape) -> R fails OutOfBits) -> R {
  loop {
    return step(edit @tape) catch _ {
      @refill()
      continue
    }
  }
}

fn Bits.refill(edit self) {
  // Doubling what's held keeps a very long draw from being repeated many times.
  bytes = @source.next_bytes(max(min_refill_bytes, @tape.remaining() / 8))
  if bytes.is_empty() { fail OutOfBits {} }
  @feed(bytes)
}
