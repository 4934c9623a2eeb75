import ./ratio { Ratio }
import ./scale { unscaled }

fn above(limit: Ratio) -> Draw {
  :within(Range { curve: :normal, affine: unscaled, lower: limit, upper: none })
}

test "each draw keeps its own bits, and one that has none takes no room" {
  var unfinished = Unfinished()
  _ = unfinished.exchange(:plain(:normal), Tape.new([1]))
  _ = unfinished.exchange(above(Ratio(10)), Tape.new([2, 3]))
  _ = unfinished.exchange(above(Ratio(11)), Tape.new([]))
  expect unfinished.total == 24 and unfinished.ranges.size == 1
  expect unfinished.count(:plain(:exponential)) == 0 and unfinished.count(above(Ratio(11))) == 0
  expect unfinished.exchange(above(Ratio(20, 2)), Tape.new([])).bytes == [2, 3]
  expect unfinished.total == 8 and unfinished.ranges.is_empty()
}

test "a list that has drawn nothing takes no room, and nor does one that's resumed" {
  var unfinished = Unfinished()
  request = ListRequest { draw: :plain(:normal), scale: none, mode: :half_even, count: 5 }
  unfinished.suspend(request, Progress {})
  expect unfinished.lists.is_empty()
  unfinished.suspend(request, Progress { floats: [0.5] })
  expect unfinished.resume(request).floats == [0.5] and unfinished.lists.is_empty()
}

test "the bits that a list's draw has kept are in the total until the list is resumed" {
  var unfinished = Unfinished()
  request = ListRequest { draw: :plain(:normal), scale: none, mode: :half_even, count: 5 }
  unfinished.suspend(request, Progress { kept: Tape.new([1, 2]) })
  expect unfinished.total == 16 and unfinished.count(request.draw) == 0
  expect unfinished.resume(request).kept.bytes == [1, 2] and unfinished.total == 0
}
