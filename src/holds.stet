// Finds long holds, and decides which of a passage's give or take frames with --holds-first.
import ./proofs/chains { is_gentle_cut }
import ./proofs/cuts { has_layers, one_can_go }
import ./proofs/order { keeps_every_exposure }
import ./sheet { Frame }

// No long hold is cut below this many frames, so action on ones and twos has none to give.
pub const shortest_hold = 2

// A whole run of three or more of the frames that were searched, on which no layer changes.
pub data LongHold { start: Size, end: Size }

fn LongHold.size(self) -> Int { @end - @start }

// Whether frame `at` is in a long hold of `start..end`, and isn't one of its first two.
pub spec fn is_late_in_a_hold(frames: [Frame], start: Int, end: Int, at: Int) -> Bool {
  0 <= start <= at - 2
    and at < end <= frames.size
    and frames[at].stack == frames[at - 1].stack
    and frames[at].stack == frames[at - 2].stack
    and frames[at].sound is none
    and frames[at - 1].sound is none
    and frames[at - 2].sound is none
}

pub spec fn is_in_a_long_hold(frames: [Frame], start: Int, end: Int, at: Int) -> Bool {
  is_late_in_a_hold(frames, start, end, at)
    or is_late_in_a_hold(frames, start, end, at + 1)
    or is_late_in_a_hold(frames, start, end, at + 2)
}

// Whether the long holds of `start..end` can make it longer by `change`, or shorter if that's
// negative.
pub spec fn can_make(frames: [Frame], start: Int, end: Int, change: Int) -> Bool {
  if not (0 <= start <= end <= frames.size) { return false }
  if change >= 0 {
    return any at in start..end { is_in_a_long_hold(frames, start, end, at) }
  }

  -change <= range_list(start, end).count(at => is_late_in_a_hold(frames, start, end, at))
}

pub fn long_holds(frames: [Frame], start: Size, end: Size) -> List<LongHold> {
  proved require start <= end <= frames.size

  claim are_in_order(result) and every hold in result {
    start <= hold.start
      and hold.end <= end
      and hold.end - hold.start >= 3
      and is_still(frames, hold.start, hold.end)
  }

  // None is missed, and each is found whole.
  claim every at in start..end {
    is_in_a_long_hold(frames, start, end, at) == any hold in result { hold.start <= at < hold.end }
  }

  claim result.sum(hold => hold.end - hold.start - 2)
    == range_list(start, end).count(at => is_late_in_a_hold(frames, start, end, at))

  var holds = List<LongHold>(), run_start = start
  for at in start..end {
    invariant start <= run_start <= at and (at < end or run_start == end)
    invariant run_start == start
      or run_start == end
      or frames[run_start - 1].stack != frames[run_start].stack
    invariant every i in run_start..min(at + 1, end) { frames[i].stack == frames[run_start].stack }
    invariant every hold in holds { hold.end <= run_start }
    invariant every i in start..run_start {
      is_in_a_long_hold(frames, start, end, i) == any hold in holds { hold.start <= i < hold.end }
    }

    invariant holds.sum(hold => hold.end - hold.start - 2) + max(at - run_start - 2, 0)
      == range_list(start, at).count(i => is_late_in_a_hold(frames, start, end, i))

    if at + 1 < end and frames[at + 1].stack == frames[at].stack { continue }
    if at + 1 - run_start > shortest_hold { holds.push(LongHold { start: run_start, end: at + 1 }) }
    run_start = at + 1
  }

  holds
}

spec fn is_still(frames: [Frame], start: Int, end: Int) -> Bool {
  0 <= start < end <= frames.size
    and every at in start..end { frames[at].stack == frames[start].stack }
}

pub spec fn are_in_order(holds: [LongHold]) -> Bool {
  every later in 0..holds.size {
    every earlier in 0..later { holds[earlier].end <= holds[later].start }
  }
}

// The frame whose repeats lengthen the passage `start..end`: the last of its longest long hold, or
// on a tie of the later one. Speech is never stretched, so only a silent frame will do.
pub fn frame_to_repeat(frames: [Frame], start: Size, end: Size) -> Size? {
  proved require start <= end <= frames.size

  claim if result is some(at) {
    start <= at < end and frames[at].sound is none and is_in_a_long_hold(frames, start, end, at)
  }

  claim if can_make(frames, start, end, 1) { result is not none }

  var chosen: Size? = none, longest = 0
  holds = long_holds(frames, start, end)
  for index, hold in holds {
    invariant chosen is not none
      or (longest == 0 and every earlier in holds[..index] {
        every at in earlier.start..earlier.end { frames[at].sound is not none }
      })

    if hold.size() < longest { continue }
    last =
      frames[hold.start..hold.end].find_last_where(frame => not frame.is_spoken()) else continue
    chosen = hold.start + last
    longest = hold.size()
  }

  chosen
}

// Drops as many as `surplus` frames from the long holds of the passage `start..end`, or else all
// that they can spare. Returns the number of copies of each frame.
pub fn cut(frames: [Frame], start: Size, end: Size, surplus: Size) -> List<Int> {
  proved require start < end <= frames.size, has_layers(frames, frames[0].stack.size)

  claim is_gentle_cut(frames, frames[0].stack.size, start, end, result)
  claim frames.size - result.sum() <= surplus
  claim if can_make(frames, start, end, -surplus) { frames.size - result.sum() == surplus }
  claim every at, count in result { count == 1 or is_in_a_long_hold(frames, start, end, at) }

  holds = long_holds(frames, start, end)
  spare = spare_counts(frames, holds)
  shares = shares_of(surplus, holds, spare)
  spec has_no_speech = every at in start..end { frames[at].sound is none }
  prove if has_no_speech { spare == holds.map(hold => hold.end - hold.start - 2) }

  // Going backward leaves the earlier holds every frame that `spare_counts` promised them.
  var copies = List.filled(frames.size, 1)
  for index, hold in reverse holds {
    // No hold's share costs a picture or a pause.
    invariant is_gentle_cut(frames, frames[0].stack.size, start, end, copies)
    invariant 0 <= index <= holds.size and frames.size - copies.sum() <= shares[index..].sum()
    invariant if has_no_speech { frames.size - copies.sum() == shares[index..].sum() }

    hold.give(frames, shares[index], edit copies)
  }

  copies
}

// How many frames each hold can give. It keeps its speech, and a frame of each pause that ends in
// it without having kept one. Waiting that long lets the holds give the most between them.
fn spare_counts(frames: [Frame], holds: [LongHold]) -> List<Int> {
  proved require every hold in holds { hold.end - hold.start >= 3 and hold.end <= frames.size }

  claim result.size == holds.size
  claim every index, count in result { 0 <= count <= holds[index].end - holds[index].start - 2 }
  claim every index, hold in holds {
    if every at in hold.start..hold.end { frames[at].sound is none } {
      result[index] == hold.end - hold.start - 2
    }
  }

  // The pause that runs on to frame `bare_until` has kept no frame so far.
  var counts = List<Int>(), bare_until = -1
  for hold in holds {
    var kept = 0
    for at in hold.start..hold.end {
      if frames[at].is_spoken() {
        kept += 1
      } else if bare_until == at or not is_silent(frames, at - 1) {
        if is_silent(frames, at + 1) { bare_until = at + 1 } else { kept += 1 }
      }
    }

    // A hold that needs another frame anyway can keep its last, and so serve that frame's pause.
    if kept < shortest_hold { bare_until = -1 }
    counts.push(hold.size() - max(kept, shortest_hold))
  }

  counts
}

// How many frames each hold gives, if each comes from whichever is then longest, or on a tie later.
fn shares_of(surplus: Size, holds: [LongHold], spare_counts: [Int]) -> List<Int> {
  proved require spare_counts.size == holds.size, every count in spare_counts { count >= 0 }

  claim result.size == holds.size and result.sum() == min(surplus, spare_counts.sum())
  claim every index, share in result { 0 <= share <= spare_counts[index] }

  // There's a turn for each spare frame, with the length that its hold has by then.
  var turns = List<Turn>()
  for index, hold in holds {
    invariant turns.size == spare_counts[..index].sum()
      and every turn in turns { turn.index < index }

    for given in 0..spare_counts[index] {
      invariant every i in 0..holds.size {
        turns.count(turn => turn.index == i)
          == if i < index { spare_counts[i] } else if i == index { given } else { 0 }
      }

      turns.push(Turn { length: hold.size() - given, index })
    }
  }

  turns.sort_by(turn => (-turn.length, -turn.index))
  var shares = List.filled(holds.size, 0)
  for taken, turn in turns.first_items(surplus) {
    invariant shares.size == holds.size and shares.sum() == taken
    invariant every i, share in shares { share == turns[..taken].count(each => each.index == i) }

    shares[turn.index] += 1
  }

  shares
}

data Turn { length: Int, index: Size }

// Drops the hold's last `amount` frames, passing over speech and all that's left of a pause.
fn LongHold.give(self, frames: [Frame], amount: Int, edit copies: [Int]) {
  proved require is_still(frames, @start, @end), 0 <= amount < @end - @start
  proved require has_layers(frames, frames[0].stack.size), copies.size == frames.size
  proved require every at, count in copies {
    count == 1 or (count == 0 and at >= @end and frames[at].sound is none)
  }

  proved require every column in 0..=frames[0].stack.size + 1 {
    keeps_every_exposure(frames, copies, column)
  }

  claim copies.size == frames.size and (old copies).sum() - copies.sum() <= amount
  claim if every at in @start..@end { frames[at].sound is none } {
    (old copies).sum() - copies.sum() == amount
  }

  claim every at, count in copies {
    count == (old copies)[at] or (count == 0 and @start <= at < @end and frames[at].sound is none)
  }

  claim every column in 0..=frames[0].stack.size + 1 {
    keeps_every_exposure(frames, copies, column)
  }

  var next_kept = @end, given = 0
  while next_kept < frames.size and copies[next_kept] == 0 { next_kept += 1 }
  for at in reverse @start..@end {
    invariant copies.size == frames.size and (old copies).sum() - copies.sum() == given <= amount
    invariant at <= next_kept <= frames.size
      and (next_kept == frames.size or copies[next_kept] == 1)
    invariant every i in at..next_kept { frames[i].sound is none }
    invariant if every i in @start..@end { frames[i].sound is none } {
      given == min(amount, @end - at)
    }

    invariant next_kept < @end or given == @end - at
    invariant every i, count in copies {
      count == (old copies)[i] or (count == 0 and at <= i < @end and frames[i].sound is none)
    }

    invariant every column in 0..=frames[0].stack.size + 1 {
      keeps_every_exposure(frames, copies, column)
    }

    is_in_a_longer_pause = is_silent(frames, at - 1) or is_silent(frames, next_kept)
    if given < amount and is_silent(frames, at) and is_in_a_longer_pause {
      spec was = copies
      copies[at] = 0
      given += 1
      prove every column in 0..=frames[0].stack.size + 1 {
        keeps_every_exposure(frames, copies, column)
      } by {
        spec looks_back = if column == frames[0].stack.size {
          at > 0 and frames[at - 1].sound is none
        } else {
          at > @start
        }

        one_can_go(frames, column, was, copies, at, if looks_back { at - 1 } else { next_kept })
      }
    } else {
      next_kept = at
    }
  }
}

// Whether there's a frame `at`, and it has no speech.
fn is_silent(frames: [Frame], at: Int) -> Bool {
  0 <= at < frames.size and not frames[at].is_spoken()
}
