import ./ratio { Ratio }
import ./scale { unscaled }

fn above(limit: Ratio) -> Draw {
  :within(Range { curve: :normal, affine: unscaled, lower: limit, upper: none })
}

test "each draw keeps its own bits, and one that has none takes no room" {
  var unfinished = Unfinished()
  unfinished.keep(:plain(:normal), Tape.new([1]))
  unfinished.keep(above(Ratio(10)), Tape.new([2, 3]))
  unfinished.keep(above(Ratio(11)), Tape.new([]))
  expect unfinished.total == 24 and unfinished.ranges.size == 1
  expect unfinished.count(:plain(:exponential)) == 0 and unfinished.count(above(Ratio(11))) == 0
  expect unfinished.followed_by(above(Ratio(20, 2)), Tape.new([4])).bytes == [2, 3, 4]

  unfinished.keep(above(Ratio(10)), Tape.new([]))
  expect unfinished.total == 8 and unfinished.ranges.is_empty()
}

test "a list that has drawn nothing takes no room, and nor does one that's resumed" {
  var unfinished = Unfinished()
  request = ListRequest { draw: :plain(:normal), affine: unscaled, mode: :half_even, count: 5 }
  unfinished.suspend(request, Progress {})
  expect unfinished.lists.is_empty()
  unfinished.suspend(request, Progress { floats: [0.5] })
  expect unfinished.resume(request).floats == [0.5] and unfinished.lists.is_empty()
}
