// Where the random bits come from, and how a source is asked for them.

part of exactrandom

// A supply of bits that are independent, and as likely to be 0 as 1.
pub trait Source {
  type Failure

  // Returns the next bytes, which may be more or fewer than are wanted. An empty list means that
  // there are none for now.
  next_bytes(edit self, wanted: Size) -> List<u8> fails Self.Failure
}

pub random.Rng is Source {
  fn next_bytes(edit self, wanted: Size) -> List<u8> { @bytes(wanted) }
}

// The source of a `Bits` that has only the bytes that it's fed.
pub data NoSource {}

pub NoSource is Source {
  fn next_bytes(edit self, _wanted: Size) -> List<u8> { [] }
}

const min_refill_bytes = 4096

// Asks a source for bytes, unless it's stuck.
type Reader<S: Source + Owned> { source: S, watch: Watch = Watch() }

// Returns at least one byte. `kept` is how many bits the call would have to go through again.
fn Reader.next_bytes(edit self, kept: Size) -> List<u8> {
  // A stuck source is reported without being asked, and the count starts again.
  claim if ends_stuck(old @watch.counted) {
    fails OutOfBits { is_stuck: true } and identical(@source, old @source) and @watch.counted == []
  } else if succeeds {
    @watch.counted == old @watch.counted + result
  } else {
    @watch.counted == old @watch.counted
  }

  if @watch.take_report() { fail OutOfBits { is_stuck: true } }
  bytes = @source.next_bytes(@bytes_to_ask_for(kept))
  if bytes.is_empty() { fail OutOfBits {} }
  @watch.count(bytes)
  bytes
}

// A draw starts over each time that it runs out, so doubling its bits keeps that from happening
// often. But a caller who keeps retrying a stuck source would soon have no memory left.
fn Reader.bytes_to_ask_for(self, kept: Size) -> Size {
  if @watch.has_reported { min_refill_bytes } else { max(min_refill_bytes, kept / 8) }
}
