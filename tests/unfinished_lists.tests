// A list may run out of bits, and other calls may come before its repeat.

import random
import ../exactrandom {
  BadRange, Bits, NoSource, OutOfBits, Ratio, Scale, bits_from, bits_of, draw_floats, exponential,
  normal, normal_within,
}
import ./helpers/request { Request, any_request }
import ./helpers/rigged { discard, pack, unpack }
import ./helpers/sources { Flaky, Unplugged }

test "a list that's fed a byte at a time is the one that it would have been" (seed: Int) {
  var rng = random.new(seed)
  (request, bytes) = (any_request(edit rng), rng.bytes(5000))
  var whole = bits_of(bytes), starved = bits_of([]), fed = 0
  expected = request.by_call(edit whole) catch BadRange(_) { return }
  loop {
    list = request.by_call(edit starved) catch OutOfBits(_) {
      starved.feed([bytes[fed]])
      fed += 1
      continue
    }

    expect list == expected and starved.used() == whole.used() and fed == whole.used().ceil_div(8)
    return
  }
}

test "a source's failure reaches the caller, and the list then goes on" {
  request = Request { curve: each(exactrandom.Curve.all), count: 300 }
  bytes = random.new(1).bytes(5000)
  var whole = bits_of(bytes), flaky = bits_from(Flaky { bytes, outages: bytes.size }), failures = 0
  loop {
    list = request.by_call(edit flaky) catch Unplugged(_) {
      failures += 1
      continue
    }

    expect list == request.by_loop(edit whole) and flaky.used() == whole.used()
    expect failures == whole.used().ceil_div(8) - 1
    return
  }
}

test "the largest count runs out of bits, and not of memory" {
  var bits = bits_of(random.new(1).bytes(10_000))
  expect draw_floats(edit bits, :normal, 1 << 56) fails OutOfBits { is_stuck: false }
}

fn exponential_float(edit bits: Bits<NoSource>, is_listed: Bool) -> F64 {
  if is_listed { return draw_floats(edit bits, :exponential, 1)[0] }
  exponential(edit bits).to_float(edit bits)
}

test "a list doesn't finish a single draw that ran out, and nor does one finish a list's" {
  // These are just the bits that draw and round a third. Each 1 before them adds a half.
  third = [u8(0b01_101010)] + List.filled(6, u8(0xaa))
  is_listed = each(true, false)
  var bits = bits_of([0xff])
  expect exponential_float(edit bits, is_listed) fails OutOfBits { is_stuck: false }
  bits.feed(third + third)
  expect exponential_float(edit bits, not is_listed) == 1.0 / 3.0
  expect exponential_float(edit bits, is_listed) == 13.0 / 3.0
}

// No two of these share their bits.
type Call =
  | one_normal
  | normals
  | more_normals
  | one_above_10
  | normals_above_10
  | normals_above_11
  | normals_below_10
  | normals_to_the_floor
  | doubled_normals
  | no_normals
  | one_exponential
  | exponentials

// Each list can be written in two ways, and is the same list either way.
fn Call.request(self, is_reworded: Bool) -> Request? {
  n = 1 + Int(is_reworded)
  two = Request { curve: :normal, count: 2, scale: if n == 2 { Scale(Ratio(2, 2)) } else { none } }
  match self {
    :one_normal | :one_above_10 | :one_exponential => none
    :normals => two
    :more_normals => Request { ..two, count: 3 }
    :normals_above_10 => Request { ..two, above: Ratio(10 * n, n) }
    :normals_above_11 => Request { ..two, above: Ratio(11 * n, n) }
    :normals_below_10 => Request { ..two, below: Ratio(10 * n, n) }
    :normals_to_the_floor => Request { ..two, mode: :floor }
    :doubled_normals => Request { ..two, scale: Scale(Ratio(2 * n, n)) }
    :no_normals => Request { ..two, count: 0 }
    :exponentials => Request { ..two, curve: :exponential }
  }
}

type Way = by_loop | by_call | by_reworded_call

fn Call.answer(self, edit bits: Bits<NoSource>, way: Way) -> Text? {
  match @request(way is :by_reworded_call) {
    some(request) if way is :by_loop => "{request.by_loop(edit bits)}"
    some(request) => "{request.by_call(edit bits)}"
    none if self is :one_normal => "{normal(edit bits)}"
    none if self is :one_exponential => "{exponential(edit bits)}"
    none => "{normal_within(edit bits, above: Ratio(10))}"
  } catch OutOfBits(_) {
    none
  }
}

// Takes all the bits that are left, and says how many there were.
fn drain(edit bits: Bits<NoSource>) -> Size {
  var count: Size = 0
  loop {
    discard(edit bits, 1) catch OutOfBits(_) { return count }
    count += 1
  }
}

// Keeps each bit in just one list: that of the unused bits, or that of an unfinished call.
data Model { unused: List<Int> = [], unfinished: Map<Call, Begun> = Map(), used: Int = 0 }
data Begun { taken: List<Int> = [], used: Int = 0 }

// Runs the caller's loop from the start, on a new supply that has the call's own bits and then the
// unused ones.
fn Model.answer(edit self, call: Call) -> Text? {
  earlier = @unfinished.swap_remove(call) else Begun {}
  offered = earlier.taken + @unused
  padding = (-offered.size).floor_mod(8)
  var bits = bits_of(pack(List.filled(padding, 0) + offered))
  discard(edit bits, padding)

  answer = call.answer(edit bits, :by_loop)
  used = bits.used() - padding
  taken = offered.size - drain(edit bits)
  if answer is none { @unfinished[call] = Begun { taken: offered[..taken], used } }
  @unused = offered[taken..]
  @used += used - earlier.used
  answer
}

test "however lists and single draws are mixed, each gets bits of its own, and none is given up" (
  seed: Int,
) {
  var rng = random.new(seed), model = Model {}, bits = bits_of([])
  kinds = each(3, Call.all.size)
  for _ in 0..100 {
    bytes = rng.bytes(rng.below(1 << rng.below(5)))
    bits.feed(bytes)
    model.unused += unpack(bytes)
    call = Call.all[rng.below(kinds)]
    way: Way = if rng.chance(0.5) { :by_call } else { :by_reworded_call }
    expect call.answer(edit bits, way) == model.answer(call)
    expect bits.used() == model.used
  }
}
