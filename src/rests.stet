// Finds the rests on either side of a passage. A side is the silent frames directly before or after
// it, and its rests are its long holds.
import ./holds { LongHolds }
import ./sheet { Frame }

// The rest that was at `start..end` now lasts for `length` frames.
pub data Change { start: Size, end: Size, length: Int }

// Whether they were found in these frames, in a run that has no speech.
pub spec fn are_rests(rests: LongHolds, frames: [Frame]) -> Bool {
  rests.are_in(frames) and every at in rests.start..rests.end { frames[at].sound is none }
}

// `edge` is where the passage starts.
pub fn before(frames: [Frame], edge: Size) -> LongHolds {
  proved require edge <= frames.size

  claim result.end == edge and are_rests(result, frames)

  var start = edge
  while start > 0 and not frames[start - 1].is_spoken() { start -= 1 }
  LongHolds(frames, start, edge, edge)
}

// `edge` is where the passage ends.
pub fn after(frames: [Frame], edge: Size) -> LongHolds {
  proved require edge <= frames.size

  claim result.start == edge and are_rests(result, frames)

  var end = edge
  while end < frames.size and not frames[end].is_spoken() { end += 1 }
  LongHolds(frames, edge, end, edge)
}

// Returns the rests whose lengths `copies` changes, in the sheet's order.
pub fn changed(rests: LongHolds, copies: [Int]) -> List<Change> {
  var changes = List<Change>()
  for rest in rests.all {
    length = copies[rest.start..rest.end].sum()
    if length != rest.end - rest.start {
      changes.push(Change { start: rest.start, end: rest.end, length })
    }
  }

  changes
}
