// Finds long holds, and decides which of a passage's give or take frames with --holds-first.
import ./sheet { Frame }

// No long hold is cut below this many frames, so action on ones and twos has none to give.
pub const shortest_hold = 2

// A whole run of three or more of the frames that were searched, on which no layer changes.
pub data LongHold { start: Size, end: Size }

fn LongHold.size(self) -> Int { @end - @start }

pub fn long_holds(frames: [Frame], start: Size, end: Size) -> List<LongHold> {
  proved require start <= end <= frames.size

  claim are_in_order(result) and every hold in result {
    start <= hold.start and hold.end <= end and is_still(frames, hold.start, hold.end)
  }

  var holds = List<LongHold>(), run_start = start
  for at in start..end {
    if at + 1 < end and frames[at + 1].stack == frames[at].stack { continue }
    if at + 1 - run_start > shortest_hold { holds.push(LongHold { start: run_start, end: at + 1 }) }
    run_start = at + 1
  }

  holds
}

spec fn is_still(frames: [Frame], start: Int, end: Int) -> Bool {
  0 <= start < end <= frames.size
    and every at in start..end { frames[at].stack == frames[start].stack }
}

pub spec fn are_in_order(holds: [LongHold]) -> Bool {
  every later in 0..holds.size {
    every earlier in 0..later { holds[earlier].end <= holds[later].start }
  }
}

// The frame whose repeats lengthen the passage `start..end`: the last of its longest long hold, or
// on a tie of the later one. Speech is never stretched, so only a silent frame will do.
pub fn frame_to_repeat(frames: [Frame], start: Size, end: Size) -> Size? {
  proved require start <= end <= frames.size

  var chosen: Size? = none, longest = 0
  for hold in long_holds(frames, start, end) {
    if hold.size() < longest { continue }
    last =
      frames[hold.start..hold.end].find_last_where(frame => not frame.is_spoken()) else continue
    chosen = hold.start + last
    longest = hold.size()
  }

  chosen
}
