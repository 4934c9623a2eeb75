// What each draw and each list is keeping because it ran out.

import ./draw { Draw }
import ./list_request { ListRequest, Progress }
import ./range { Range }
import ./tape as tapes { Tape }

pub type Unfinished {
  // These are kept apart, so that a plain draw never has to look in the map.
  pub readonly plain: [Tape; 2],
  // A range is only here while it has some bits.
  ranges: Map<Range, Tape>,
  // So is a list.
  lists: Map<ListRequest, Progress>,
  // How many bits the draws have between them, including those that are part of a list.
  pub readonly total: Int,
}
  // What a list is keeping is what its own bits have led to.
  claim every request, progress in @lists { request.reaches(progress.stage(), progress.dealt) }

pub fn Unfinished.new() -> Unfinished {
  claim every draw: Draw { result.kept_by(draw) == [] }
  claim every request: ListRequest { result.dealt_to_list(request) == [] }

  Unfinished { plain: [Tape.new([]), Tape.new([])], ranges: Map(), lists: Map(), total: 0 }
}

pub spec fn Unfinished.kept_by(self, draw: Draw) -> [u8] {
  match draw {
    :plain(curve) => @plain[Int(curve)].unread()
    :within(range) => if @ranges.get(range) is some(tape) { tape.unread() } else { [] }
  }
}

// Every bit that a list has taken, if it's unfinished.
pub spec fn Unfinished.dealt_to_list(self, request: ListRequest) -> [u8] {
  if @lists.get(request) is some(progress) { progress.dealt } else { [] }
}

// Whether every draw but this one, and every list, has what it had earlier.
pub spec fn Unfinished.differs_only_in(self, draw: Draw, earlier: Unfinished) -> Bool {
  identical(@lists, earlier.lists)
    and every other: Draw { other == draw or @kept_by(other) == earlier.kept_by(other) }
}

// Whether every list but this one, and every draw, has what it had earlier.
pub spec fn Unfinished.differs_only_in_list(
  self,
  request: ListRequest,
  earlier: Unfinished,
) -> Bool {
  (every draw: Draw { @kept_by(draw) == earlier.kept_by(draw) }) and every other: ListRequest {
    other == request or identical(@lists.get(other), earlier.lists.get(other))
  }
}

// How many bits a draw is keeping.
pub inline fn Unfinished.count(self, draw: Draw) -> Size {
  claim result == @kept_by(draw).size

  match draw {
    :plain(curve) => @plain[Int(curve)].remaining()
    :within(range) => if @ranges.get(range) is some(tape) { tape.remaining() } else { 0 }
  }
}

// Has a draw keep this tape's unread bits, and returns those that it had.
pub fn Unfinished.exchange(edit self, draw: Draw, take tape: Tape) -> Tape {
  claim @kept_by(draw) == tape.unread() and @differs_only_in(draw, old self)
  claim result.unread() == (old self).kept_by(draw)

  added = tape.remaining()
  earlier = match draw {
    :plain(curve) => replace(edit @plain[Int(curve)], tape)
    :within(range) if added == 0 => @ranges.swap_remove(range) else Tape.new([])
    :within(range) => @ranges.put(range, tape) else Tape.new([])
  }

  @total += added - earlier.remaining()
  earlier
}

// Hands over what a list was keeping, which is nothing unless it ran out.
pub fn Unfinished.resume(edit self, request: ListRequest) -> Progress {
  claim result.dealt == (old self).dealt_to_list(request)
    and request.reaches(result.stage(), result.dealt)
  claim @dealt_to_list(request) == [] and @differs_only_in_list(request, old self)

  progress = @lists.swap_remove(request) else return Progress {}
  @total -= progress.kept.remaining()
  progress
}

pub fn Unfinished.suspend(edit self, request: ListRequest, take progress: Progress) {
  proved require request.reaches(progress.stage(), progress.dealt), @dealt_to_list(request) == []
  claim @dealt_to_list(request) == progress.dealt and @differs_only_in_list(request, old self)

  if progress.floats.size > 0 or progress.kept.remaining() > 0 or progress.sample is not none {
    @total += progress.kept.remaining()
    @lists[request] = progress
  }
}
