// Finds long holds, and decides which of a passage's give or take frames with --holds-first.
import ./sheet { Frame }

// No long hold is cut below this many frames, so action on ones and twos has none to give.
const shortest_hold = 2

// A whole run of three or more silent frames on which no layer changes, among those searched.
pub data LongHold { start: Size, end: Size }

fn LongHold.size(self) -> Int { @end - @start }

// Whether frame `at` is in a long hold of `start..end`, and isn't one of its first two.
pub spec fn is_late_in_a_hold(frames: [Frame], start: Int, end: Int, at: Int) -> Bool {
  0 <= start <= at - 2
    and at < end <= frames.size
    and frames[at].stack == frames[at - 1].stack
    and frames[at].stack == frames[at - 2].stack
    and frames[at].sound is none
    and frames[at - 1].sound is none
    and frames[at - 2].sound is none
}

pub spec fn is_in_a_long_hold(frames: [Frame], start: Int, end: Int, at: Int) -> Bool {
  is_late_in_a_hold(frames, start, end, at)
    or is_late_in_a_hold(frames, start, end, at + 1)
    or is_late_in_a_hold(frames, start, end, at + 2)
}

// Whether the long holds of `start..end` can make it longer by `change`, or shorter if that's
// negative.
pub spec fn can_make(frames: [Frame], start: Int, end: Int, change: Int) -> Bool {
  if not (0 <= start <= end <= frames.size) { return false }
  if change >= 0 {
    return any at in start..end { is_in_a_long_hold(frames, start, end, at) }
  }

  -change <= range_list(start, end).count(at => is_late_in_a_hold(frames, start, end, at))
}

pub fn long_holds(frames: [Frame], start: Size, end: Size) -> List<LongHold> {
  proved require start <= end <= frames.size

  claim are_in_order(result) and every hold in result {
    start <= hold.start
      and hold.end <= end
      and hold.end - hold.start >= 3
      and is_still(frames, hold.start, hold.end)
  }

  // None is missed, and each is found whole.
  claim every at in start..end {
    is_in_a_long_hold(frames, start, end, at) == any hold in result { hold.start <= at < hold.end }
  }

  claim result.sum(hold => hold.end - hold.start - 2)
    == range_list(start, end).count(at => is_late_in_a_hold(frames, start, end, at))

  var holds = List<LongHold>(), run_start = start
  for at in start..end {
    invariant start <= run_start <= at and (at < end or run_start == end)
    invariant run_start == start
      or run_start == end
      or not is_held_in_silence(frames[run_start - 1], frames[run_start])
    invariant at == run_start or at == end or is_still(frames, run_start, at + 1)
    invariant every hold in holds { hold.end <= run_start }
    invariant every i in start..run_start {
      is_in_a_long_hold(frames, start, end, i) == any hold in holds { hold.start <= i < hold.end }
    }

    invariant holds.sum(hold => hold.end - hold.start - 2) + max(at - run_start - 2, 0)
      == range_list(start, at).count(i => is_late_in_a_hold(frames, start, end, i))

    if at + 1 < end and is_held_in_silence(frames[at], frames[at + 1]) { continue }
    if at + 1 - run_start > shortest_hold { holds.push(LongHold { start: run_start, end: at + 1 }) }
    run_start = at + 1
  }

  holds
}

fn is_held_in_silence(frame: Frame, next: Frame) -> Bool {
  not frame.is_spoken() and not next.is_spoken() and frame.stack == next.stack
}

spec fn is_still(frames: [Frame], start: Int, end: Int) -> Bool {
  0 <= start < end <= frames.size and every at in start..end {
    frames[at].sound is none and frames[at].stack == frames[start].stack
  }
}

spec fn are_in_order(holds: [LongHold]) -> Bool {
  every later in 0..holds.size {
    every earlier in 0..later { holds[earlier].end <= holds[later].start }
  }
}

// The frame whose repeats lengthen the passage `start..end`: the last of its longest long hold, or
// on a tie of the later one.
pub fn frame_to_repeat(frames: [Frame], start: Size, end: Size) -> Size? {
  proved require start <= end <= frames.size

  claim if result is some(at) {
    start <= at < end and is_in_a_long_hold(frames, start, end, at)
  }

  claim if can_make(frames, start, end, 1) { result is not none }

  longest = try long_holds(frames, start, end).max_by(hold => (hold.size(), hold.start))
  longest.end - 1
}

// Whether a plan only drops frames, and only those that are late in a long hold of `start..end`.
pub spec fn is_a_cut(frames: [Frame], start: Int, end: Int, copies: [Int]) -> Bool {
  0 <= start <= end <= frames.size == copies.size and every at, count in copies {
    count == 1 or (count == 0 and is_late_in_a_hold(frames, start, end, at))
  }
}

// Drops as many as `surplus` frames from the long holds of the passage `start..end`, or else all
// that they can spare. Returns the number of copies of each frame.
pub fn cut(frames: [Frame], start: Size, end: Size, surplus: Size) -> List<Int> {
  proved require start < end <= frames.size

  claim is_a_cut(frames, start, end, result)
  claim frames.size - result.sum() <= surplus
  claim if can_make(frames, start, end, -surplus) { frames.size - result.sum() == surplus }

  spare = spare_frames(long_holds(frames, start, end), end)
  var copies = List.filled(frames.size, 1)
  for given in 0..min(surplus, spare.size) {
    invariant copies.size == frames.size and copies.sum() == frames.size - given
    invariant every at, count in copies {
      count == 1 or (count == 0 and any i in 0..given { spare[i].at == at })
    }

    copies[spare[given].at] = 0
  }

  copies
}

// A long hold's frame that isn't one of its first two. It's the last when the hold has that length.
pub data SpareFrame { at: Size, hold_length: Size }

// The frames that the holds can give, in the order that they're given: each is the last of
// whichever hold is then longest, or on a tie of the one that's nearest to `edge`.
pub fn spare_frames(holds: [LongHold], edge: Size) -> List<SpareFrame> {
  proved require are_in_order(holds), every hold in holds { hold.end - hold.start >= 3 }

  claim result.size == holds.sum(hold => hold.end - hold.start - 2)
  claim result.all_distinct(frame => frame.at)
  claim every frame in result {
    any hold in holds { hold.start + 2 <= frame.at < hold.end }
  }

  var spare = List<SpareFrame>()
  for hold in holds {
    for at in hold.start + shortest_hold..hold.end {
      invariant spare.all_distinct(frame => frame.at) and every frame in spare { frame.at < at }

      spare.push(SpareFrame { at, hold_length: at + 1 - hold.start })
    }
  }

  spare.sort_by(frame => (-frame.hold_length, (frame.at - edge).abs()))
  spare
}
