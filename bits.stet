// The caller's random bits, and how they're shared out among calls.

part of exactrandom

// A call needed more random bits than there were. Nothing is lost: supply more and repeat just that
// call, on the same sample, and it gives the answer that it would have given had they been there
// from the start. Dropping a sample whose rounding or comparison ran out biases the results.
//
// Other calls may come in between. They take some of the new bits, and bias nothing unless they're
// the same draw or list, which is taken for the repeat. Every `normal` is the same draw, and so is
// every `exponential`. To keep two purposes apart, give each its own scale as you draw, as
// `scaled_normal_within` lets you.
//
// If `is_stuck` is true, the source wasn't asked for more, because its last 4,096 bytes were all
// the same. The count then starts again, so repeating the call reads on.
pub data OutOfBits { is_stuck: Bool = false }

pub OutOfBits is Shown {
  fn text(self) -> Text {
    if @is_stuck {
      "the source of random bits is stuck, and keeps giving the same byte"
    } else {
      "the random bits have run out"
    }
  }
}

// The random bits that samples are made from. It can't be copied, since a copy would use the same
// bits again.
pub unique type Bits<S: Source + Owned> {
  reader: Reader<S>,
  tape: Tape,
  dropped: Int = 0,
  unfinished: Unfinished = Unfinished(),
  // The bits of the bytes that `bits_of` and `feed` were given.
  given: ProofOnly<List<u8>> = proof_only([]),
}
  claim @dropped == @tape.dropped.size

  // No other code adds a bit to the tape, so none is made up.
  claim @tape.supplied() == @given

// Every bit that it has ever been given, in order.
spec fn Bits.supplied(self) -> [u8] { @tape.supplied() }

// How many of those have gone to a call, including those that unfinished draws have.
spec fn Bits.taken(self) -> Int { @tape.taken() }

spec fn Bits.left(self) -> Int { @supplied().size - @taken() }

// Whether no call has taken a bit, and no draw or list has any to start with.
spec fn Bits.is_unused(self) -> Bool {
  @taken() == 0
    and (every draw: Draw { @unfinished.kept_by(draw) == [] })
    and every request: ListRequest { @unfinished.dealt_to_list(request) == [] }
}

// Takes bits from a source, which is read a few thousand bytes ahead. A generator that the caller
// goes on using is copied, and would give the same bits again.
pub fn bits_from<S: Source + Owned>(take source: S) -> Bits<S> {
  claim result.supplied() == [] and result.is_unused() and result.reader.watch.counted == []

  Bits { reader: Reader { source }, tape: Tape.new([]) }
}

// Takes bits from these bytes and no others, starting at the highest bit of the first.
pub fn bits_of(take bytes: List<u8>) -> Bits<NoSource> {
  claim result.supplied() == bits_in(bytes)
    and result.is_unused()
    and result.reader.watch.counted == []

  Bits {
    reader: Reader { source: NoSource {} },
    given: proof_only(bits_in(bytes)),
    tape: Tape.new(bytes),
  }
}

// Adds bytes, to be used after those that are already held.
pub fn Bits.feed(edit self, bytes: [u8]) {
  claim @supplied() == (old self).supplied() + bits_in(bytes) and @taken() == (old self).taken()
  claim identical(@unfinished, old @unfinished) and identical(@reader, old @reader)

  // Dropping moves the unused bytes, so it waits until that costs no more than it frees.
  if @tape.position >= @tape.remaining() { @dropped += @tape.drop_used() }
  @tape.append(bytes)
  @given = proof_only(@given + bits_in(bytes))
}

// How many bits have been used so far. Those of a draw that ran out count once it's finished.
pub fn Bits.used(self) -> Int { @dropped + @tape.position - @unfinished.total }

// Runs a step, and repeats it with more bits each time that it runs out, while the source has any.
inline fn Bits.run<S: Source + Owned, R>(edit self, step: fn(edit Tape) -> R fails EndOfTape) -> R {
  loop {
    return step(edit @tape) catch _ {
      @refill(kept: 0)
      continue
    }
  }
}

// The bits that a draw has had since the supply was `start`: those that it was keeping, and then
// those that were taken.
spec fn Bits.dealt_to<S: Source + Owned>(self, draw: Draw, start: Bits<S>) -> [u8] {
  require @tape.follows(start.tape)

  start.unfinished.kept_by(draw) + @tape.taken_since(start.tape)
}

// Whether a draw has all the bits that it was dealt, and has left every other draw's alone.
spec fn Bits.is_keeping<S: Source + Owned>(self, draw: Draw, start: Bits<S>) -> Bool {
  @tape.follows(start.tape)
    and @unfinished.kept_by(draw) == @dealt_to(draw, start)
    and @unfinished.differs_only_in(draw, start.unfinished)
}

// Whether a draw made this sample from just the bits that it was dealt, and keeps none of them.
spec fn Bits.gave<S: Source + Owned>(self, digits: Digits, draw: Draw, start: Bits<S>) -> Bool {
  @tape.follows(start.tape)
    and draw.gives(digits, @dealt_to(draw, start))
    and @unfinished.kept_by(draw) == []
    and @unfinished.differs_only_in(draw, start.unfinished)
}

inline fn Bits.sample(edit self, draw: Draw) -> Digits {
  claim if succeeds { @gave(result, draw, old self) }
  claim if succeeds and draw is :within(asked) { asked.encloses(result) }
  claim if fails { @is_keeping(draw, old self) and @tape.remaining() == 0 }

  if @unfinished.count(draw) > 0 { return @finish_sample(draw) }
  @tape.all_or_nothing((edit tape) => draw.run(edit tape)) catch _ { @finish_sample(draw) }
}

// A draw that runs out keeps its bits, and starts with them when it's next asked for.
// - Starting again on new bits would thin the tail, since large numbers take more bits.
// - No other call can have them, since bits that are known to leave a draw unfinished aren't fair.
fn Bits.finish_sample(edit self, draw: Draw) -> Digits {
  claim if succeeds { @gave(result, draw, old self) }
  claim if succeeds and draw is :within(asked) { asked.encloses(result) }
  claim if fails { @is_keeping(draw, old self) and @tape.remaining() == 0 }

  var kept = @unfinished.exchange(draw, Tape.new([]))
  @draw_after(edit kept, draw) catch e {
    _ = @unfinished.exchange(draw, kept)
    fail e
  }
}

// Draws from the bits that were kept, and then from new ones. If it runs out, it keeps those too.
fn Bits.draw_after(edit self, edit kept: Tape, draw: Draw) -> Digits {
  claim @tape.follows(old @tape) and identical(@unfinished, old @unfinished)
  claim if succeeds {
    draw.gives(result, (old kept).unread() + @tape.taken_since(old @tape)) and kept.unread() == []
  } else {
    kept.unread() == (old kept).unread() + @tape.taken_since(old @tape) and @tape.remaining() == 0
  }

  claim if succeeds and draw is :within(asked) { asked.encloses(result) }

  loop {
    invariant @tape.follows(old @tape) and identical(@unfinished, old @unfinished)
    invariant kept.unread() == (old kept).unread() + @tape.taken_since(old @tape)

    next = @tape.front(bytes_to_join(kept.remaining()))
    var joined = kept.followed_by(next)
    digits = joined.all_or_nothing((edit tape) => draw.run(edit tape)) catch _ {
      kept = joined
      @tape.skip(next.remaining())
      if @tape.remaining() == 0 { @refill(kept.remaining()) }
      continue
    }

    kept = Tape.new([])
    @tape.skip(next.remaining() - joined.remaining())
    return digits
  }
}

const min_join_bytes = 4096

// Joining copies the bits, and there may be many draws to finish from one large supply, so it takes
// only some. A draw then starts over, so it takes enough to double those that the draw has kept.
fn bytes_to_join(kept: Size) -> Size { max(min_join_bytes, kept / 8) }

// Adds the source's next bytes. `kept` is how many bits the call would have to go through again.
fn Bits.refill(edit self, kept: Size) {
  spec before = old @reader.watch.counted

  claim @taken() == (old self).taken()
  claim if succeeds {
    (old self).supplied().is_prefix_of(@supplied())
  } else {
    @supplied() == (old self).supplied()
  }

  // It adds just the bytes that were counted, and so none if the source is stuck.
  claim if ends_stuck(before) {
    fails OutOfBits { is_stuck: true }
      and identical(@reader.source, old @reader.source)
      and @reader.watch.counted == []
  } else if succeeds {
    before.is_prefix_of(@reader.watch.counted)
      and @supplied() == (old self).supplied() + bits_in(@reader.watch.counted[before.size..])
  } else {
    @reader.watch.counted == before
  }

  bytes = @reader.next_bytes(kept)
  @feed(bytes)

  // It adds just what the source gave. This is a step, since a claim can't name a trait's member.
  prove @supplied() == (old self).supplied() + bits_in(bytes)
}

// This is only here for its claim: once fixed bytes have run out, nothing takes their place.
fn refill_without_a_source(edit bits: Bits<NoSource>, kept: Size) {
  claim fails and bits.supplied() == (old bits).supplied()

  bits.refill(kept)
}
