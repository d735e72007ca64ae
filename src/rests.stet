// Finds the rests on either side of a passage, and decides which of them give or take frames.
import ./sheet { Frame }

// No rest falls below this many frames, so action on ones and twos has none to give.
const shortest_rest = 2

// A whole run of three or more frames of one side, on which no layer changes.
data Rest { start: Size, end: Size }

// A rest's frame that isn't one of its first two. It's the last when the rest has `rest_length`.
data SpareFrame { at: Size, rest_length: Size }

// The silent frames in `start..end`, which are directly before or after a passage.
pub type Side {
  pub readonly start: Size,
  pub readonly end: Size,
  rests: List<Rest>,
  spare: List<SpareFrame>,  // in the order that they're given up
}

// The rest that was at `start..end` now lasts for `length` frames.
pub data Change { start: Size, end: Size, length: Int }

pub fn side_before(frames: [Frame], edge: Size) -> Side {
  var start = edge
  while start > 0 and not frames[start - 1].is_spoken() { start -= 1 }
  side(frames, start, edge, edge)
}

pub fn side_after(frames: [Frame], edge: Size) -> Side {
  var end = edge
  while end < frames.size and not frames[end].is_spoken() { end += 1 }
  side(frames, edge, end, edge)
}

// `edge` is whichever of `start` and `end` touches the passage.
fn side(frames: [Frame], start: Size, end: Size, edge: Size) -> Side {
  rests = rests_in(frames, start, end)

  // Cutting the end off whichever rest is then longest, and on a tie nearest, gives this order.
  var spare = spare_frames(rests)
  spare.sort_by(frame => (-frame.rest_length, (frame.at - edge).abs()))
  Side { start, end, rests, spare }
}

fn rests_in(frames: [Frame], start: Size, end: Size) -> List<Rest> {
  var rests = List<Rest>(), run_start = start
  for at in start..end {
    if at + 1 < end and frames[at + 1].stack == frames[at].stack { continue }
    if at + 1 - run_start > shortest_rest { rests.push(Rest { start: run_start, end: at + 1 }) }
    run_start = at + 1
  }

  rests
}

fn spare_frames(rests: [Rest]) -> List<SpareFrame> {
  var spare = List<SpareFrame>()
  for rest in rests {
    for at in rest.start + shortest_rest..rest.end {
      spare.push(SpareFrame { at, rest_length: at + 1 - rest.start })
    }
  }

  spare
}

// How many frames it can give.
pub fn Side.spare_count(self) -> Size { @spare.size }

// Every rest has a frame to spare. A side that has one can take any number of frames.
pub fn Side.has_a_rest(self) -> Bool { not @spare.is_empty() }

// Makes the side longer by `change` frames, or shorter if that's negative. `copies` has the number
// of copies of each of the sheet's frames.
pub fn Side.resize(self, change: Int, edit copies: [Int]) {
  require change >= -@spare_count(), change <= 0 or @has_a_rest()

  if change > 0 {
    // The first frame that it would give is the last of its longest rest.
    copies[@spare[0].at] += change
  } else {
    for frame in @spare[..-change] { copies[frame.at] = 0 }
  }
}

// Returns the rests whose lengths `copies` changes, in the sheet's order.
pub fn Side.changes(self, copies: [Int]) -> List<Change> {
  var changes = List<Change>()
  for rest in @rests {
    length = copies[rest.start..rest.end].sum()
    if length != rest.end - rest.start {
      changes.push(Change { start: rest.start, end: rest.end, length })
    }
  }

  changes
}
