// The sources that tests and scripts draw from, other than a seeded generator.

import exactrandom { OutOfBits, Source }

// Gives these lists, one each time that it's asked, and then has no more.
pub data Recording { lists: List<List<u8>>, wanted: List<Size> = [] }

pub Recording is Source {
  fn next_bytes(edit self, wanted: Size) -> List<u8> {
    @wanted.push(wanted)
    @lists.get(@asked() - 1) else []
  }
}

pub fn Recording.asked(self) -> Size { @wanted.size }

pub data Unplugged {}

// Gives one byte at a time, but fails on every second call until it has had all its outages.
pub data Flaky { bytes: List<u8>, outages: Size, calls: Size = 0 }

pub Flaky is Source {
  fn next_bytes(edit self, _wanted: Size) -> List<u8> fails Unplugged {
    @calls += 1
    if @calls % 2 == 0 and @calls / 2 <= @outages { fail Unplugged {} }
    [@bytes.remove(0)]
  }
}

// Asks another source for one byte at a time, so a call is repeated as often as it can be.
pub data Trickle<S: Source + Owned> { source: S }

pub Trickle<S: Source + Owned> is Source {
  fn next_bytes(edit self, _wanted: Size) -> List<u8> fails S.Failure { @source.next_bytes(1) }
}

pub data NeverNoticed {}

// It stands for an endless run of one byte, but gives up before a call that goes on asking fills
// memory.
pub data Broken { byte: u8, given: Size = 0 }

pub Broken is Source {
  fn next_bytes(edit self, wanted: Size) -> List<u8> fails NeverNoticed {
    if @given >= 100_000 { fail NeverNoticed {} }
    @given += wanted
    List.filled(wanted, @byte)
  }
}

// Says that it has run out by failing, and not with an empty list.
pub data Spent {}

pub Spent is Source {
  fn next_bytes(edit self, _wanted: Size) -> List<u8> fails OutOfBits { fail OutOfBits {} }
}

// `Random.bytes` panics if it's asked for over a megabyte.
pub data SystemRandom {}

pub SystemRandom is Source {
  fn next_bytes(edit self, wanted: Size) -> List<u8> { Random.bytes(wanted) }
}
