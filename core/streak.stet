// Notices a source that's stuck on one byte.

const stuck_length = 4096

// Whether the last 4,096 of these bytes are all the same.
pub spec fn ends_stuck(bytes: [u8]) -> Bool {
  bytes.size >= 4096
    and every i in bytes.size - 4096..bytes.size { bytes[i] == bytes[bytes.size - 1] }
}

// The run of one byte that ends all those that it has counted.
pub type Streak {
  byte: u8 = 0,
  length: Size = 0,
  pub readonly counted: ProofOnly<List<u8>> = proof_only([]),
}
  claim @length <= @counted.size
  claim every i in @counted.size - @length..@counted.size { @counted[i] == @byte }
  claim @length == @counted.size or (@length > 0 and @counted[@counted.size - @length - 1] != @byte)

pub fn Streak.new() -> Streak {
  claim result.counted == []

  Streak {}
}

pub fn Streak.count(edit self, bytes: [u8]) {
  claim @counted == old @counted + bytes

  last = bytes.last() else return
  @length = match bytes.find_last_where(byte => byte != last) {
    some(at) => bytes.size - 1 - at
    none if last == @byte => @length + bytes.size
    none => bytes.size
  }

  @byte = last
  @counted = proof_only(@counted + bytes)
}

pub fn Streak.is_stuck(self) -> Bool {
  claim result == ends_stuck(@counted)

  @length >= stuck_length
}
