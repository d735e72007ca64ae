// Finds the rests on either side of a passage, and decides which of them give or take frames.
import ./holds { LongHold, SpareFrame, long_holds, spare_frames }
import ./proofs/trades { is_resized, later_frames_move }
import ./sheet { Frame }

// The silent frames in `start..end`, which are directly before or after a passage.
pub type Side {
  pub readonly start: Size,
  pub readonly end: Size,
  rests: List<LongHold>,    // Its rests are its long holds.
  spare: List<SpareFrame>,  // in the order that they're given up
}
  claim @start <= @end and @spare.all_distinct(frame => frame.at)
  claim every frame in @spare { @start + 2 <= frame.at < @end }

// Whether frame `at` shows the same as the two above it.
pub spec fn is_third_or_later(frames: [Frame], at: Int) -> Bool {
  2 <= at < frames.size
    and frames[at].stack == frames[at - 1].stack
    and frames[at].stack == frames[at - 2].stack
}

// Whether the side was found in these frames.
pub spec fn Side.is_in(self, frames: [Frame]) -> Bool {
  @end <= frames.size
    and every at in @start..@end { frames[at].sound is none }
    and every frame in @spare { is_third_or_later(frames, frame.at) }
}

pub spec fn Side.can_spare(self, at: Int) -> Bool {
  any frame in @spare { frame.at == at }
}

// The rest that was at `start..end` now lasts for `length` frames.
pub data Change { start: Size, end: Size, length: Int }

pub fn side_before(frames: [Frame], edge: Size) -> Side {
  proved require edge <= frames.size

  claim result.end == edge and result.is_in(frames)

  var start = edge
  while start > 0 and not frames[start - 1].is_spoken() { start -= 1 }
  side(frames, start, edge, edge)
}

pub fn side_after(frames: [Frame], edge: Size) -> Side {
  proved require edge <= frames.size

  claim result.start == edge and result.is_in(frames)

  var end = edge
  while end < frames.size and not frames[end].is_spoken() { end += 1 }
  side(frames, edge, end, edge)
}

// `edge` is whichever of `start` and `end` touches the passage.
fn side(frames: [Frame], start: Size, end: Size, edge: Size) -> Side {
  proved require start <= end <= frames.size, every at in start..end { frames[at].sound is none }

  claim result.start == start and result.end == end and result.is_in(frames)

  rests = long_holds(frames, start, end)
  Side { start, end, rests, spare: spare_frames(rests, edge) }
}

// How many frames it can give.
pub fn Side.spare_count(self) -> Size { @spare.size }

// Every rest has a frame to spare. A side that has one can take any number of frames.
pub fn Side.has_a_rest(self) -> Bool { not @spare.is_empty() }

// Makes the side longer by `change` frames, or shorter if that's negative. `copies` has the number
// of copies of each of the sheet's frames.
pub fn Side.resize(self, change: Int, edit copies: [Int]) {
  proved require change >= -@spare_count(), change <= 0 or @has_a_rest()
  proved require @end <= copies.size, every at in @start..@end { copies[at] == 1 }

  claim is_resized(old copies, copies, @start, @end, change)
  claim every at in @start..@end { copies[at] == 1 or (copies[at] >= 0 and @can_spare(at)) }

  if change > 0 {
    // The first frame that it would give is the last of its longest rest.
    copies[@spare[0].at] += change
  } else {
    for given in 0..-change {
      invariant copies.size == (old copies).size and copies.sum() == (old copies).sum() - given
      invariant every at in 0..copies.size {
        copies[at] == (old copies)[at]
          or (copies[at] == 0 and any i in 0..given { @spare[i].at == at })
      }

      copies[@spare[given].at] = 0
    }
  }

  proof later_frames_move(old copies, copies, @start, @end, change)
}

// Returns the rests whose lengths `copies` changes, in the sheet's order.
pub fn Side.changes(self, copies: [Int]) -> List<Change> {
  var changes = List<Change>()
  for rest in @rests {
    length = copies[rest.start..rest.end].sum()
    if length != rest.end - rest.start {
      changes.push(Change { start: rest.start, end: rest.end, length })
    }
  }

  changes
}
