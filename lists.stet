// Many samples in one call, each rounded to a float.

part of exactrandom

// `:exponential`, with mean 1, or `:normal`, with mean 0 and standard deviation 1.
pub type Curve = draws.Curve

const min_list_room = 256

// Gives just what drawing a sample and rounding it, `count` times over, would give from these bits.
// With a limit, each is drawn from that range, which is in the scaled units.
//
// If it runs out, `bits` keeps what it has drawn, and the next call for the same list goes on.
pub fn draw_floats<S: Source + Owned>(
  edit bits: Bits<S>,
  curve: Curve,
  count: Size,
  scale: Scale? = none,
  above: Ratio? = none,
  below: Ratio? = none,
  mode: Round = :half_even,
) -> List<F64> fails S.Failure | OutOfBits | BadRange {
  affine = if scale is some(given) { affine_of(given) } else { unscaled }
  draw: Draw = if above is none and below is none {
    :plain(curve)
  } else {
    :within(Range { curve, affine, lower: above, upper: below })
  }

  if draw is :within(asked) and asked.refusal() is some(reason) { fail reason }
  bits.finish_list(Batch { draw, affine, mode, count })
}

// A list that runs out keeps all that it has drawn, for the same reasons as a single draw does.
fn Bits.finish_list(edit self, batch: Batch) -> List<F64> {
  Progress { floats: drawn, kept, sample } = @unfinished.resume(batch)
  var list = drawn, unrounded = sample

  // A single draw may be unfinished too. Either would be biased if it finished the other's draw.
  set_aside = @unfinished.exchange(batch.draw, kept)
  @fill(batch, edit list, edit unrounded) catch e {
    own = @unfinished.exchange(batch.draw, set_aside)
    @unfinished.suspend(batch, Progress { floats: list, kept: own, sample: unrounded })
    fail e
  }

  _ = @unfinished.exchange(batch.draw, set_aside)
  list
}

fn Bits.fill(edit self, batch: Batch, edit list: List<F64>, edit unrounded: Digits?) {
  is_scaled = batch.affine != unscaled
  if unrounded.take() is some(x) { list.push(@rounded(x, batch, is_scaled, edit unrounded)) }
  while list.size < batch.count {
    // Room is made in steps, since the count may be far more than there are bits for. They end at
    // powers of two, so that a list which keeps running out isn't moved each time.
    goal = min(max(1 << list.size.bit_width(), min_list_room), batch.count)
    list.reserve_exact(goal - list.size)

    // The quickest draw has a loop of its own, since choosing each time would add a tenth to it.
    if batch.draw is :plain(:exponential) and not is_scaled {
      while list.size < goal {
        list.push(@rounded(@sample(:plain(:exponential)), batch, false, edit unrounded))
      }
    } else {
      while list.size < goal {
        list.push(@rounded(@sample(batch.draw), batch, is_scaled, edit unrounded))
      }
    }
  }
}

// If the bits run out, it leaves the sample in `unrounded`.
inline fn Bits.rounded(
  edit self,
  take x: Digits,
  batch: Batch,
  is_scaled: Bool,
  edit unrounded: Digits?,
) -> F64 {
  encoded = @run((edit tape) => {
    if is_scaled {
      quick.to_float(edit x, batch.affine, :f64, batch.mode, edit tape)
    } else {
      quick.unscaled_to_float(edit x, :f64, batch.mode, edit tape)
    }
  }) catch e {
    unrounded = x
    fail e
  }

  F64.from_bits(encoded)
}
