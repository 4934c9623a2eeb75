// Notices a source that's stuck on one byte.

const stuck_length = 4096

// Whether the last 4,096 of these bytes are all the same.
pub spec fn ends_stuck(bytes: [u8]) -> Bool {
  bytes.size >= 4096
    and every i in bytes.size - 4096..bytes.size { bytes[i] == bytes[bytes.size - 1] }
}

// It counts the bytes that a source has given since it was last reported as stuck.
pub type Watch {
  // The run of one byte that ends them.
  byte: u8 = 0,
  length: Size = 0,
  // This outlasts the count, since a source that has been stuck is likely to be so still.
  pub readonly has_reported: Bool = false,
  pub readonly counted: ProofOnly<List<u8>> = proof_only([]),
}
  claim @length <= @counted.size
  claim every i in @counted.size - @length..@counted.size { @counted[i] == @byte }
  claim @length == @counted.size or (@length > 0 and @counted[@counted.size - @length - 1] != @byte)

pub fn Watch.new() -> Watch {
  claim result.counted == []

  Watch {}
}

pub fn Watch.count(edit self, bytes: [u8]) {
  claim @counted == old @counted + bytes

  last = bytes.last() else return
  @length = match bytes.find_last_where(byte => byte != last) {
    some(at) => bytes.size - 1 - at
    none if last == @byte => @length + bytes.size
    none => bytes.size
  }

  @byte = last
  @counted = proof_only(@counted + bytes)
}

// Whether to report the source as stuck. If so, the count starts again, so that a repeat reads on.
pub fn Watch.take_report(edit self) -> Bool {
  claim result == ends_stuck(old @counted)
  claim @counted == if result { [] } else { old @counted }

  if @length < stuck_length { return false }
  self = Watch { has_reported: true }
  true
}
