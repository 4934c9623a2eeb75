// Many samples in one call, each rounded to a float.

part of exactrandom

// `:exponential`, with mean 1, or `:normal`, with mean 0 and standard deviation 1.
pub type Curve = curves.Curve

const min_list_room = 256

// Gives just what drawing a sample and rounding it, `count` times over, would give from these bits.
// With a limit, each is drawn from that range, which is in the scaled units.
//
// If it runs out, `bits` keeps what it has drawn, and the next call for the same list goes on.
pub fn draw_floats<S: Source + Owned>(
  edit bits: Bits<S>,
  curve: Curve,
  count: Size,
  scale: Scale? = none,
  above: Ratio? = none,
  below: Ratio? = none,
  mode: Round = :half_even,
) -> List<F64> fails S.Failure | OutOfBits | BadRange {
  spec range_asked = Range {
    curve,
    affine: if scale is some(given) { affine_of(given) } else { unscaled },
    lower: above,
    upper: below,
  }

  spec asked = ListRequest {
    draw: if above is none and below is none { :plain(curve) } else { :within(range_asked) },
    affine: range_asked.affine,
    mode,
    count,
  }

  claim never uses Tape.append except [Bits.refill]
  claim if succeeds {
    range_asked.fault() is none and bits.gave_list(result, asked, old bits)
  }

  claim if fails BadRange(reason) {
    range_asked.fault() == reason and identical(bits, old bits)
  } else if fails {
    range_asked.fault() is none and count > 0 and bits.is_keeping_list(asked, old bits)
  }

  affine = if scale is some(given) { affine_of(given) } else { unscaled }
  draw: Draw = if above is none and below is none {
    :plain(curve)
  } else {
    :within(Range { curve, affine, lower: above, upper: below })
  }

  if draw is :within(limits) and limits.refusal() is some(reason) { fail reason }
  bits.finish_list(ListRequest { draw, affine, mode, count })
}

// The bits that a list has had since the supply was `start`: those that it had taken before it ran
// out, and then those that were taken.
spec fn Bits.dealt_to_list<S: Source + Owned>(self, request: ListRequest, start: Bits<S>) -> [u8] {
  require @tape.follows(start.tape)

  start.unfinished.dealt_to_list(request) + @tape.taken_since(start.tape)
}

// Whether a list has all the bits that it was dealt, and has left every other call's alone.
spec fn Bits.is_keeping_list<S: Source + Owned>(
  self,
  request: ListRequest,
  start: Bits<S>,
) -> Bool {
  @tape.follows(start.tape)
    and @unfinished.dealt_to_list(request) == @dealt_to_list(request, start)
    and @unfinished.differs_only_in_list(request, start.unfinished)
}

// Whether a whole list was made from just the bits that it was dealt, and keeps none of them.
spec fn Bits.gave_list<S: Source + Owned>(
  self,
  list: [F64],
  request: ListRequest,
  start: Bits<S>,
) -> Bool {
  @tape.follows(start.tape)
    and list.size == request.count
    and request.gives(list, @dealt_to_list(request, start))
    and @unfinished.dealt_to_list(request) == []
    and @unfinished.differs_only_in_list(request, start.unfinished)
}

// A list that runs out keeps all that it has drawn, for the same reasons as a single draw does.
fn Bits.finish_list(edit self, request: ListRequest) -> List<F64> {
  claim if succeeds { @gave_list(result, request, old self) }
  claim if fails { request.count > 0 and @is_keeping_list(request, old self) }

  Progress { floats: drawn, kept, sample, dealt } = @unfinished.resume(request)
  var list = drawn, unrounded = sample

  // A single draw may be unfinished too. Either would be biased if it finished the other's draw.
  set_aside = @unfinished.exchange(request.draw, kept)
  spec first = @stage(request, list, unrounded)
  @fill(request, edit list, edit unrounded) catch e {
    proof list_request.advancing(
      request,
      first,
      @stage(request, list, unrounded),
      dealt,
      @tape,
      old @tape,
    )
    own = @unfinished.exchange(request.draw, set_aside)
    spec all = dealt + @tape.taken_since(old @tape)
    @unfinished.suspend(request, Progress {
      floats: list,
      kept: own,
      sample: unrounded,
      dealt: proof_only(all),
    })

    fail e
  }

  proof list_request.advancing(
    request,
    first,
    @stage(request, list, unrounded),
    dealt,
    @tape,
    old @tape,
  )
  _ = @unfinished.exchange(request.draw, set_aside)
  list
}

// How far a list has got, while its draw's bits are where a single draw's would be.
spec fn Bits.stage(self, request: ListRequest, list: [F64], sample: Digits?) -> Stage {
  Stage { floats: list, kept: @unfinished.kept_by(request.draw), sample }
}

// Whether just the bits that were taken since `start` brought a list from one stage to another.
spec fn Bits.advanced<S: Source + Owned>(
  self,
  request: ListRequest,
  from: Stage,
  to: Stage,
  start: Bits<S>,
) -> Bool {
  request.advanced(from, to, @tape, start.tape)
    and request.has_room(to)
    and @unfinished.differs_only_in(request.draw, start.unfinished)
}

// Finishes rounding any sample that was left, and then draws and rounds the rest.
fn Bits.fill(edit self, request: ListRequest, edit list: List<F64>, edit unrounded: Digits?) {
  spec first = (old self).stage(request, old list, old unrounded)

  proved require request.has_room(@stage(request, list, unrounded))
  claim @advanced(request, first, @stage(request, list, unrounded), old self)
  claim succeeds == (list.size == request.count)

  is_scaled = request.affine != unscaled
  if unrounded.take() is some(x) {
    @add_rounded(x, request, is_scaled, edit list, edit unrounded)
  }

  while list.size < request.count {
    // Room is made in steps, since the count may be far more than there are bits for. They end at
    // powers of two, so that a list which keeps running out isn't moved each time.
    goal = min(max(1 << list.size.bit_width(), min_list_room), request.count)
    list.reserve_exact(goal - list.size)

    // The quickest draw has a loop of its own, since choosing each time would add a tenth to it.
    if request.draw is :plain(:exponential) and not is_scaled {
      while list.size < goal {
        invariant unrounded is none
          and @advanced(request, first, @stage(request, list, none), old self)

        @add_float(:plain(:exponential), request, false, edit list, edit unrounded)
      }
    } else {
      while list.size < goal {
        invariant unrounded is none
          and @advanced(request, first, @stage(request, list, none), old self)

        @add_float(request.draw, request, is_scaled, edit list, edit unrounded)
      }
    }
  }
}

// `draw` and `is_scaled` repeat what `request` says, so that a loop can give them as constants.
inline fn Bits.add_float(
  edit self,
  draw: Draw,
  request: ListRequest,
  is_scaled: Bool,
  edit list: List<F64>,
  edit unrounded: Digits?,
) {
  spec first = (old self).stage(request, old list, none)

  proved require list.size < request.count, unrounded is none
  proved require identical(draw, request.draw), is_scaled == (request.affine != unscaled)
  claim @advanced(request, first, @stage(request, list, unrounded), old self)
  claim list.size == old list.size + Int(succeeds) and (fails or unrounded is none)

  x = @sample(draw)
  prove @advanced(request, first, @stage(request, list, x), old self)
  @add_rounded(x, request, is_scaled, edit list, edit unrounded)
}

// If the bits run out, it leaves the sample in `unrounded`.
inline fn Bits.add_rounded(
  edit self,
  take x: Digits,
  request: ListRequest,
  is_scaled: Bool,
  edit list: List<F64>,
  edit unrounded: Digits?,
) {
  spec first = (old self).stage(request, old list, old x)

  proved require request.has_room(@stage(request, list, x)),
    unrounded is none,
    is_scaled == (request.affine != unscaled)
  claim @advanced(request, first, @stage(request, list, unrounded), old self)
  claim list.size == old list.size + Int(succeeds) and succeeds == (unrounded is none)

  encoded = @run((edit tape) => {
    invariant x.drew(old x, @tape, old @tape) and identical(@unfinished, old @unfinished)

    if is_scaled {
      quick.to_float(edit x, request.affine, :f64, request.mode, edit tape)
    } else {
      quick.unscaled_to_float(edit x, :f64, request.mode, edit tape)
    }
  }) catch e {
    unrounded = x
    fail e
  }

  prove @advanced(request, first, @stage(request, list, x), old self)
  spec settled = @stage(request, list, x)
  list.push(F64.from_bits(encoded))
  proof list_request.stepping(request, settled, @stage(request, list, none), @tape, @tape)
}
