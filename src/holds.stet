// Finds long holds, and decides which of them give or take frames. They're a passage's own with
// --holds-first, and the rests beside it with --keep-sync.
import ./proofs/trades { is_resized, later_frames_move }
import ./sheet { Frame }

// No long hold is cut below this many frames, so action on ones and twos has none to give.
const shortest_hold = 2

// A whole run of three or more silent frames on which no layer changes, among those searched.
pub data LongHold { start: Size, end: Size }

fn LongHold.size(self) -> Int { @end - @start }

// The long holds of `start..end`. The longest gives or takes first, or on a tie the one that's
// nearest to `edge`.
pub type LongHolds {
  pub readonly start: Size,
  pub readonly end: Size,
  pub readonly all: List<LongHold>,
  pub readonly can_give: Size,  // Each can give all but its first two frames.
  edge: Size,
}
  claim @start <= @end and are_in_order(@all)
  claim every hold in @all { @start <= hold.start and hold.start + 3 <= hold.end <= @end }
  claim @can_give == @all.sum(hold => hold.end - hold.start - 2)

// Whether frame `at` is in a long hold of `start..end`, and isn't one of its first two.
pub spec fn is_late_in_a_hold(frames: [Frame], start: Int, end: Int, at: Int) -> Bool {
  0 <= start <= at - 2
    and at < end <= frames.size
    and frames[at].stack == frames[at - 1].stack
    and frames[at].stack == frames[at - 2].stack
    and frames[at].sound is none
    and frames[at - 1].sound is none
    and frames[at - 2].sound is none
}

pub spec fn is_in_a_long_hold(frames: [Frame], start: Int, end: Int, at: Int) -> Bool {
  is_late_in_a_hold(frames, start, end, at)
    or is_late_in_a_hold(frames, start, end, at + 1)
    or is_late_in_a_hold(frames, start, end, at + 2)
}

// Whether the long holds of `start..end` can make it longer by `change`, or shorter if that's
// negative.
pub spec fn can_make(frames: [Frame], start: Int, end: Int, change: Int) -> Bool {
  if not (0 <= start <= end <= frames.size) { return false }
  if change >= 0 {
    return any at in start..end { is_in_a_long_hold(frames, start, end, at) }
  }

  -change <= range_list(start, end).count(at => is_late_in_a_hold(frames, start, end, at))
}

// Whether a plan only drops frames, and only those that are late in a long hold of `start..end`.
pub spec fn is_a_cut(frames: [Frame], start: Int, end: Int, copies: [Int]) -> Bool {
  0 <= start <= end <= frames.size == copies.size and every at, count in copies {
    count == 1 or (count == 0 and is_late_in_a_hold(frames, start, end, at))
  }
}

pub fn LongHolds.new(frames: [Frame], start: Size, end: Size, edge: Size) -> LongHolds {
  proved require start <= end <= frames.size

  claim result.start == start and result.end == end and result.are_in(frames)
  claim result.can_give
    == range_list(start, end).count(at => is_late_in_a_hold(frames, start, end, at))
  claim if can_make(frames, start, end, 1) { result.can_take() }

  all = long_holds(frames, start, end)
  LongHolds {
    start,
    end,
    all,
    can_give: all.sum(hold => hold.end - hold.start - shortest_hold),
    edge,
  }
}

// Whether they were found in these frames.
pub spec fn LongHolds.are_in(self, frames: [Frame]) -> Bool {
  @end <= frames.size and every at in @start..@end {
    if @has_late_frame(at) { is_late_in_a_hold(frames, @start, @end, at) }
  }
}

pub spec fn LongHolds.has_late_frame(self, at: Int) -> Bool {
  any hold in @all { hold.start + 2 <= at < hold.end }
}

// One long hold can take any number of frames.
pub fn LongHolds.can_take(self) -> Bool { not @all.is_empty() }

fn long_holds(frames: [Frame], start: Size, end: Size) -> List<LongHold> {
  proved require start <= end <= frames.size

  claim are_in_order(result) and every hold in result {
    start <= hold.start
      and hold.end <= end
      and hold.end - hold.start >= 3
      and is_still(frames, hold.start, hold.end)
  }

  // None is missed, and each is found whole.
  claim every at in start..end {
    is_in_a_long_hold(frames, start, end, at) == any hold in result { hold.start <= at < hold.end }
  }

  claim result.sum(hold => hold.end - hold.start - 2)
    == range_list(start, end).count(at => is_late_in_a_hold(frames, start, end, at))

  var holds = List<LongHold>(), run_start = start
  for at in start..end {
    invariant start <= run_start <= at and (at < end or run_start == end)
    invariant run_start == start
      or run_start == end
      or not is_held_in_silence(frames[run_start - 1], frames[run_start])
    invariant at == run_start or at == end or is_still(frames, run_start, at + 1)
    invariant every hold in holds { hold.end <= run_start }
    invariant every i in start..run_start {
      is_in_a_long_hold(frames, start, end, i) == any hold in holds { hold.start <= i < hold.end }
    }

    invariant holds.sum(hold => hold.end - hold.start - 2) + max(at - run_start - 2, 0)
      == range_list(start, at).count(i => is_late_in_a_hold(frames, start, end, i))

    if at + 1 < end and is_held_in_silence(frames[at], frames[at + 1]) { continue }
    if at + 1 - run_start > shortest_hold { holds.push(LongHold { start: run_start, end: at + 1 }) }
    run_start = at + 1
  }

  holds
}

fn is_held_in_silence(frame: Frame, next: Frame) -> Bool {
  not frame.is_spoken() and not next.is_spoken() and frame.stack == next.stack
}

spec fn is_still(frames: [Frame], start: Int, end: Int) -> Bool {
  0 <= start < end <= frames.size and every at in start..end {
    frames[at].sound is none and frames[at].stack == frames[start].stack
  }
}

spec fn are_in_order(holds: [LongHold]) -> Bool {
  every later in 0..holds.size {
    every earlier in 0..later { holds[earlier].end <= holds[later].start }
  }
}

// Makes them longer by `change` frames in all, or shorter if that's negative. `copies` has the
// number of copies of each of the sheet's frames.
pub fn LongHolds.resize(self, change: Int, edit copies: [Int]) {
  proved require change >= -@can_give, change <= 0 or @can_take()
  proved require @end <= copies.size, every at in @start..@end { copies[at] == 1 }

  claim is_resized(old copies, copies, @start, @end, change)
  claim every at in @start..@end {
    copies[at] == 1
      or (@has_late_frame(at) and copies[at] == if change > 0 { 1 + change } else { 0 })
  }

  if change > 0 {
    // They all go to the frame that would be given first.
    longest = @all.min_by(hold => @rank(hold.last_frame())) else panic("there's a long hold")
    copies[longest.end - 1] += change
  } else if change < 0 {
    late = @late_frames()
    for given in 0..-change {
      invariant copies.size == (old copies).size and copies.sum() == (old copies).sum() - given
      invariant every at in 0..copies.size {
        copies[at] == (old copies)[at]
          or (copies[at] == 0 and any i in 0..given { late[i].at == at })
      }

      copies[late[given].at] = 0
    }
  }

  proof later_frames_move(old copies, copies, @start, @end, change)
}

// A long hold's frame that isn't one of its first two. It's the last when the hold has that length.
data LateFrame { at: Size, hold_length: Size }

fn LongHold.last_frame(self) -> LateFrame { LateFrame { at: @end - 1, hold_length: @size() } }

// The lowest is given first.
fn LongHolds.rank(self, frame: LateFrame) -> (Int, Int) {
  (-frame.hold_length, (frame.at - @edge).abs())
}

// In the order that they're given, so each is the last of whichever hold is then longest.
fn LongHolds.late_frames(self) -> List<LateFrame> {
  claim result.size == @can_give
  claim result.all_distinct(frame => frame.at)
  claim every frame in result { @has_late_frame(frame.at) }

  var late = List<LateFrame>()
  for index, hold in @all {
    invariant late.size == @all[..index].sum(each => each.end - each.start - 2)

    for at in hold.start + shortest_hold..hold.end {
      invariant late.all_distinct(frame => frame.at) and every frame in late { frame.at < at }

      late.push(LateFrame { at, hold_length: at + 1 - hold.start })
    }
  }

  late.sort_by(frame => @rank(frame))
  late
}
