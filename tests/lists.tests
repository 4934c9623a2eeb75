// A list of floats is what a caller's own loop gives.

import random
import ../exactrandom { Bits, Curve, Ratio, Scale, bits_from, bits_of, draw_floats, normal }
import ./helpers/reference { any_bits }
import ./helpers/request { any_request }

fn seeded() -> Bits<random.Rng> { bits_from(random.new(2027)) }

test "three normals, and the one that's drawn next" {
  var bits = seeded()
  expect draw_floats(edit bits, :normal, 3)
    == [0.6906416352942183, -0.5711702202277067, -0.8666801560618145]
  expect bits.used() == 182
  expect normal(edit bits).to_float(edit bits) == -0.7219546657262391
  expect bits.used() == 357
}

test "two lists of two give the same four numbers" {
  var bits = seeded()
  expect draw_floats(edit bits, :normal, 2) == [0.6906416352942183, -0.5711702202277067]
  expect draw_floats(edit bits, :normal, 2) == [-0.8666801560618145, -0.7219546657262391]
  expect bits.used() == 357
}

test "three scaled exponentials" {
  var bits = seeded()
  expect draw_floats(edit bits, :exponential, 3, Scale(Ratio(90), offset: Ratio(5)))
    == [12.769718397059956, 31.918916244390424, 190.25003793892387]
  expect bits.used() == 180
}

test "three normals above 10" {
  var bits = seeded()
  expect draw_floats(edit bits, :normal, 3, above: Ratio(10))
    == [10.034391635294218, 10.220917555056927, 10.179382496989032]
  expect bits.used() == 182
}

test "three normals with a negative factor, between two limits" {
  var bits = seeded()
  scale = Scale(Ratio(-1, 10), offset: Ratio(100))
  expect draw_floats(edit bits, :normal, 3, scale, above: Ratio(98), below: Ratio(99))
    == [98.99656083647058, 98.9912950465309, 98.99414346377038]
  expect bits.used() == 149
}

test "floats may land on a limit" {
  var bits = seeded()
  (mode, float) = each((Round.half_even, 1e12), (:floor, 1e12), (:ceiling, 1e12 + 1.0 / 8192.0))
  expect draw_floats(edit bits, :normal, 3, above: Ratio(1_000_000_000_000), mode: mode)
    == [float, float, float]
  expect bits.used() == 55
}

test "floats that overflow are infinite, or the largest float if they're rounded toward zero" {
  var bits = seeded()
  scale = Scale.from_floats(1e308).then(Scale(Ratio(1_000_000)))
  (mode, most) = each((Round.half_even, F64.infinity()), (Round.down, F64.max_value()))
  expect draw_floats(edit bits, :normal, 3, scale, mode: mode) == [most, -most, most]
  expect bits.used() == 44
}

test "floats that underflow are zeros that keep their signs" {
  var bits = seeded()
  scale = Scale.from_floats(5e-324).then(Scale(Ratio(1, 1000)))
  expect draw_floats(edit bits, :normal, 3, scale).map(zero => zero.bits()) == [0, 0, 1 << 63]
  expect bits.used() == 31
}

test "a count of 0 gives an empty list, and takes no bits" {
  var bits = bits_of(List.filled(each(0, 100), u8(0x5a)))
  expect draw_floats(edit bits, each(Curve.all), 0).is_empty()
  expect draw_floats(edit bits, :normal, 0, above: Ratio(10)).is_empty()
  expect bits.used() == 0
}

test "a bad range is refused before any bit is taken, whatever the count" {
  var bits = bits_of(List.filled(each(0, 100), u8(0x5a)))
  count = each(0, 5)
  expect draw_floats(
    edit bits,
    each(Curve.all),
    count,
    above: Ratio(3),
    below: Ratio(2),
  ) fails :out_of_order
  expect draw_floats(edit bits, :exponential, count, below: Ratio(0)) fails :no_chance
  expect draw_floats(edit bits, :normal, count, above: Ratio(1_000_000_000_001)) fails :too_far
  expect draw_floats(
    edit bits,
    :exponential,
    count,
    Scale(Ratio(-1)),
    above: Ratio(0),
  ) fails :no_chance
  expect bits.used() == 0
}

test "any list is the loop's, or is refused as the loop's first draw is" (seed: Int) {
  var rng = random.new(seed)
  for _ in 0..10 {
    request = any_request(edit rng)
    var twin = copy rng
    var bits = any_bits(edit rng), looped = any_bits(edit twin)
    more = rng.bytes(5000)
    bits.feed(more)
    looped.feed(more)
    list = request.by_call(edit bits) catch exactrandom.BadRange(reason) {
      _ = request.one_float(edit looped) catch exactrandom.BadRange(expected) {
        expect reason == expected and bits.used() == 0
        continue
      }

      panic("only the list was refused")
    }

    expect list == request.by_loop(edit looped)
    expect bits.used() == looped.used()
  }
}
