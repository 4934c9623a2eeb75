// Many samples in one call, each rounded to a float.

part of exactrandom

// `:exponential`, with mean 1, or `:normal`, with mean 0 and standard deviation 1.
pub type Curve = curves.Curve

// Gives just what drawing a sample and rounding it, `count` times over, would give from these bits.
// With a limit, each is drawn from that range, which is in the scaled units.
//
// If it runs out, `bits` keeps what it has drawn, and the next call for the same list goes on.
pub fn draw_floats<S: Source + Owned>(
  edit bits: Bits<S>,
  curve: Curve,
  count: Size,
  scale: Scale? = none,
  above: Ratio? = none,
  below: Ratio? = none,
  mode: Round = :half_even,
) -> List<F64> fails S.Failure | OutOfBits | BadRange {
  spec range_asked = Range {
    curve,
    affine: if scale is some(given) { affine_of(given) } else { unscaled },
    lower: above,
    upper: below,
  }

  spec asked = ListRequest {
    draw: if above is none and below is none { :plain(curve) } else { :within(range_asked) },
    scale: if range_asked.affine == unscaled { none } else { range_asked.affine },
    mode,
    count,
  }

  claim never uses Tape.append except [Bits.refill]
  claim if succeeds {
    range_asked.fault() is none and bits.gave_list(result, asked, old bits)
  }

  claim if fails BadRange(reason) {
    range_asked.fault() == reason and identical(bits, old bits)
  } else if fails {
    range_asked.fault() is none and count > 0 and bits.is_keeping_list(asked, old bits)
  }

  affine = if scale is some(given) { affine_of(given) } else { unscaled }
  draw: Draw = if above is none and below is none {
    :plain(curve)
  } else {
    :within(Range { curve, affine, lower: above, upper: below })
  }

  if draw is :within(limits) and limits.refusal() is some(reason) { fail reason }
  bits.finish_list(ListRequest {
    draw,
    scale: if affine == unscaled { none } else { affine },
    mode,
    count,
  })
}

// The bits that a list has had since the supply was `start`: those that it had taken before it ran
// out, and then those that were taken.
spec fn Bits.dealt_to_list<S: Source + Owned>(self, request: ListRequest, start: Bits<S>) -> [u8] {
  require @tape.follows(start.tape)

  start.unfinished.dealt_to_list(request) + @tape.taken_since(start.tape)
}

// Whether a list has all the bits that it was dealt, and has left every other call's alone.
spec fn Bits.is_keeping_list<S: Source + Owned>(
  self,
  request: ListRequest,
  start: Bits<S>,
) -> Bool {
  @tape.follows(start.tape)
    and @unfinished.dealt_to_list(request) == @dealt_to_list(request, start)
    and @unfinished.differs_only_in_list(request, start.unfinished)
}

// Whether a whole list was made from just the bits that it was dealt, and keeps none of them.
spec fn Bits.gave_list<S: Source + Owned>(
  self,
  list: [F64],
  request: ListRequest,
  start: Bits<S>,
) -> Bool {
  @tape.follows(start.tape)
    and list.size == request.count
    and request.gives(list, @dealt_to_list(request, start))
    and @unfinished.dealt_to_list(request) == []
    and @unfinished.differs_only_in_list(request, start.unfinished)
}

// A list that runs out keeps all that it has drawn, for the same reasons as a single draw does.
fn Bits.finish_list(edit self, request: ListRequest) -> List<F64> {
  claim if succeeds { @gave_list(result, request, old self) }
  claim if fails { request.count > 0 and @is_keeping_list(request, old self) }

  var progress = @unfinished.resume(request)
  spec (first, dealt) = (progress.stage(), progress.dealt)
  @fill(request, edit progress) catch e {
    // The bits that it had, and then those that were taken, lead to what it's keeping.
    proof list_request.advancing(request, first, progress.stage(), dealt, @tape, old @tape)
    progress.dealt = proof_only(dealt + @tape.taken_since(old @tape))
    @unfinished.suspend(request, progress)
    fail e
  }

  // Here they lead to the whole list.
  proof list_request.advancing(request, first, progress.stage(), dealt, @tape, old @tape)
  progress.floats
}

// Whether just the bits that were taken since `start` brought a list from one stage to another.
spec fn Bits.advanced<S: Source + Owned>(
  self,
  request: ListRequest,
  from: Stage,
  to: Stage,
  start: Bits<S>,
) -> Bool {
  request.advanced(from, to, @tape, start.tape)
    and request.has_room(to)
    and identical(@unfinished, start.unfinished)
}

fn Bits.fill(edit self, request: ListRequest, edit progress: Progress) {
  proved require request.has_room(progress.stage())
  claim @advanced(request, (old progress).stage(), progress.stage(), old self)
  claim succeeds == (progress.floats.size == request.count)

  @finish_float(request, edit progress)

  // Choosing how to draw and round each float would add a twentieth to the quickest lists. So
  // they get their own copy of the loop, in which those choices are constants.
  if request.draw is :plain(curve) and request.scale is none {
    plain = ListRequest { ..request, draw: :plain(curve), scale: none }
    prove @advanced(plain, (old progress).stage(), progress.stage(), old self)
    @add_floats(plain, edit progress)
  } else {
    @add_floats(request, edit progress)
  }
}

// Finishes the draw or the rounding that the list was in, if it ran out in one.
fn Bits.finish_float(edit self, request: ListRequest, edit progress: Progress) {
  spec first = (old progress).stage()

  proved require request.has_room(progress.stage())
  claim @advanced(request, first, progress.stage(), old self)
  claim if succeeds { progress.is_between_floats() } else { progress.floats.size < request.count }

  if progress.kept.remaining() > 0 {
    progress.sample = @draw_after(edit progress.kept, request.draw)
  }

  prove @advanced(request, first, progress.stage(), old self)
  if progress.sample.take() is some(x) { @add_rounded(x, request, edit progress) }
}

inline fn Bits.add_floats(edit self, request: ListRequest, edit progress: Progress) {
  spec first = (old progress).stage()

  proved require request.has_room(progress.stage()), progress.is_between_floats()
  claim @advanced(request, first, progress.stage(), old self)
  claim succeeds == (progress.floats.size == request.count)

  while progress.floats.size < request.count {
    room = progress.make_room(request.count)
    while progress.floats.size < room {
      // Only a failure leaves a float half made.
      invariant progress.is_between_floats()
        and @advanced(request, first, progress.stage(), old self)

      @add_float(request, edit progress)
    }
  }
}

inline fn Bits.add_float(edit self, request: ListRequest, edit progress: Progress) {
  spec first = (old progress).stage()

  proved require progress.floats.size < request.count, progress.is_between_floats()
  claim @advanced(request, first, progress.stage(), old self)
  claim progress.floats.size == old progress.floats.size + Int(succeeds)
  claim fails or progress.is_between_floats()

  x = @tape.all_or_nothing((edit tape) => request.draw.run(edit tape)) catch _ {
    @draw_after(edit progress.kept, request.draw)
  }

  prove @advanced(request, first, progress.stage_with(x), old self)
  @add_rounded(x, request, edit progress)
}

// If the bits run out, it leaves the sample in `progress`.
inline fn Bits.add_rounded(
  edit self,
  take x: Digits,
  request: ListRequest,
  edit progress: Progress,
) {
  spec first = (old progress).stage_with(old x)

  proved require progress.floats.size < request.count, progress.is_between_floats()
  claim @advanced(request, first, progress.stage(), old self)
  claim progress.floats.size == old progress.floats.size + Int(succeeds)
  claim succeeds == progress.is_between_floats()

  encoded = @run((edit tape) => {
    invariant x.drew(old x, @tape, old @tape) and identical(@unfinished, old @unfinished)

    match request.scale {
      some(affine) => quick.to_float(edit x, affine, :f64, request.mode, edit tape)
      none => quick.unscaled_to_float(edit x, :f64, request.mode, edit tape)
    }
  }) catch e {
    progress.sample = x
    fail e
  }

  spec settled = progress.stage_with(x)
  prove @advanced(request, first, settled, old self)
  progress.floats.push(F64.from_bits(encoded))
  proof list_request.stepping(request, settled, progress.stage(), @tape, @tape)
}
