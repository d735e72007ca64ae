// Why a plan for the frames that a cut leaves is as good as a plan for the frames before the cut.
import ../holds { is_a_cut }
import ../sheet { Frame }
import ../timing { Request, is_valid_plan, passage_length }
import ./copies { copied, size_is_the_sum }
import ./order {
  changes_after, keeps_every_exposure, order_is_kept, order_needs_every_exposure, order_of,
}
import ./trades { repeats_can_go }

// Whether a plan changes only silent frames in `start..end`.
pub spec fn stays_inside(frames: [Frame], start: Int, end: Int, copies: [Int]) -> Bool {
  copies.size <= frames.size and every at, count in copies {
    count == 1 or (count >= 0 and start <= at < end and frames[at].sound is none)
  }
}

// The counts in `copies` of those of the first `n` frames that `cut` leaves.
pub spec fn left_by(cut: [Int], copies: [Int], n: Int) -> [Int] {
  if n <= 0 or n > cut.size or n > copies.size { return [] }
  if cut[n - 1] == 0 {
    left_by(cut, copies, n - 1)
  } else {
    left_by(cut, copies, n - 1) + [copies[n - 1]]
  }
}

proof fn later_items_are_ignored(
  frames: [Frame],
  more_frames: [Frame],
  copies: [Int],
  more_copies: [Int],
  n: Int,
) {
  require 0 <= n <= frames.size, n <= copies.size
  require frames.is_prefix_of(more_frames), copies.is_prefix_of(more_copies)
  claim copied(more_frames, more_copies, n) == copied(frames, copies, n)

  if n > 0 {
    later_items_are_ignored(frames, more_frames, copies, more_copies, n - 1)
  }
}

// A plan that drops all that `cut` does makes the same frames as its other counts do after the cut.
proof fn both_make_the_same(frames: [Frame], cut: [Int], copies: [Int], n: Int) {
  require 0 <= n <= frames.size, cut.size == frames.size, copies.size == frames.size
  require every at, count in cut { count == 1 or (count == 0 and copies[at] == 0) }

  spec left = copied(frames, cut, n)
  spec second = left_by(cut, copies, n)
  claim left.size == cut[..n].sum() and second.size == left.size
  claim second.sum() == copies[..n].sum()
  claim copied(left, second, left.size) == copied(frames, copies, n)

  if n == 0 { return }
  both_make_the_same(frames, cut, copies, n - 1)
  later_items_are_ignored(
    copied(frames, cut, n - 1),
    left,
    left_by(cut, copies, n - 1),
    second,
    cut[..n - 1].sum(),
  )
}

// And one of the two stays inside the passage just if the other does.
proof fn both_stay_inside(
  frames: [Frame],
  start: Int,
  end: Int,
  cut: [Int],
  copies: [Int],
  n: Int,
) {
  require 0 <= n <= frames.size, 0 <= start <= end <= frames.size
  require cut.size == frames.size, copies.size == frames.size, stays_inside(frames, start, end, cut)
  require every at, count in cut { count == 1 or (count == 0 and copies[at] == 0) }
  claim stays_inside(frames, start, end, copies[..n]) == stays_inside(
    copied(frames, cut, n),
    start,
    end - cut.size + cut.sum(),
    left_by(cut, copies, n),
  )

  if n == 0 { return }
  both_stay_inside(frames, start, end, cut, copies, n - 1)
  both_make_the_same(frames, cut, copies, n - 1)
  if cut[n - 1] == 1 {
    prove cut[..start].sum() == start
    prove cut[end..].sum() == cut.size - end
    prove (start <= n - 1 < end) == (start <= cut[..n - 1].sum() < end - cut.size + cut.sum())
  }
}

// Whether `copies` does what `cut` does, and then what `second` does to the frames that are left.
pub spec fn is_chain(cut: [Int], second: [Int], copies: [Int]) -> Bool {
  copies.size == cut.size
    and every at, count in cut { count == 1 or (count == 0 and copies[at] == 0) }
    and second == left_by(cut, copies, cut.size)
}

// The chain keeps the rules just if its second part does.
pub proof fn chains_agree(
  frames: [Frame],
  last_column: Int,
  start: Int,
  end: Int,
  cut: [Int],
  second: [Int],
  copies: [Int],
) {
  require is_a_cut(frames, start, end, cut), is_chain(cut, second, copies)

  spec left = copied(frames, cut, cut.size)
  claim second.size == left.size == cut.sum() and second.sum() == copies.sum()
  claim stays_inside(frames, start, end, copies)
    == stays_inside(left, start, end - cut.size + cut.sum(), second)
  claim every column in 0..=last_column {
    keeps_every_exposure(frames, copies, column) == keeps_every_exposure(left, second, column)
  }

  both_make_the_same(frames, cut, copies, cut.size)
  both_stay_inside(frames, start, end, cut, copies, cut.size)
  prove every column in 0..=last_column {
    keeps_every_exposure(frames, copies, column) == keeps_every_exposure(left, second, column)
  } by {
    repeats_can_go(frames, column, cut.map(_ => 1), cut, frames.size)
    order_is_kept(frames, cut, column)
    if keeps_every_exposure(frames, copies, column) {
      order_is_kept(frames, copies, column)
      order_needs_every_exposure(left, second, column)
    } else if keeps_every_exposure(left, second, column) {
      order_is_kept(left, second, column)
    }
  }
}

// Whether some valid plan gives the passage the requested length, or less.
pub spec fn is_within_reach(frames: [Frame], last_column: Int, request: Request) -> Bool {
  any copies: [Int] {
    is_valid_plan(frames, last_column, request, copies)
      and passage_length(request, copies) <= request.length
  }
}

// Whether `cut` is a cut of the passage, and `remainder` asks for the same length from what it
// leaves.
pub spec fn leaves(frames: [Frame], request: Request, cut: [Int], remainder: Request) -> Bool {
  is_a_cut(frames, request.start, request.end, cut)
    and remainder.start == request.start
    and remainder.end == request.end - cut.size + cut.sum()
    and remainder.length == request.length
}

// A length that was within reach before a cut still is after it.
pub proof fn cutting_costs_nothing(
  frames: [Frame],
  last_column: Int,
  request: Request,
  cut: [Int],
  remainder: Request,
) {
  require leaves(frames, request, cut, remainder)
  claim if is_within_reach(frames, last_column, request) {
    is_within_reach(copied(frames, cut, cut.size), last_column, remainder)
  }

  prove every copies: [Int] {
    if is_valid_plan(frames, last_column, request, copies)
        and passage_length(request, copies) <= request.length {
      is_within_reach(copied(frames, cut, cut.size), last_column, remainder)
    }
  } by {
    prove every column in 0..=last_column { keeps_every_exposure(frames, copies, column) } by {
      order_needs_every_exposure(frames, copies, column)
    }

    kept_frames_move_up(frames, last_column, request, cut, remainder, copies, frames.size)
  }
}

// Going up through the first `n` frames, each that `copies` keeps and `cut` drops gives its place
// to the frame above, which shows the same. That ends in a plan that drops all that `cut` does.
proof fn kept_frames_move_up(
  frames: [Frame],
  last_column: Int,
  request: Request,
  cut: [Int],
  remainder: Request,
  copies: [Int],
  n: Int,
) {
  require leaves(frames, request, cut, remainder)
  require copies.size == frames.size, stays_inside(frames, request.start, request.end, copies)
  require every column in 0..=last_column { keeps_every_exposure(frames, copies, column) }
  require passage_length(request, copies) <= request.length
  require 0 <= n <= frames.size, every at in n..frames.size { cut[at] == 1 or copies[at] == 0 }
  decreases n

  spec left = copied(frames, cut, cut.size)
  claim is_within_reach(left, last_column, remainder)

  if n == 0 {
    spec second = left_by(cut, copies, cut.size)
    chains_agree(frames, last_column, request.start, request.end, cut, second, copies)
    prove every column in 0..=last_column {
      order_of(copied(left, second, left.size), column) == order_of(left, column)
    } by {
      order_is_kept(left, second, column)
    }
  } else if cut[n - 1] == 1 or copies[n - 1] == 0 {
    kept_frames_move_up(frames, last_column, request, cut, remainder, copies, n - 1)
  } else {
    spec moved = copies.with_item_at(n - 1, 0).with_item_at(n - 2, 1)
    prove every column in 0..=last_column { keeps_every_exposure(frames, moved, column) } by {
      one_can_go(frames, column, copies, moved, n - 1)
    }

    kept_frames_move_up(frames, last_column, request, cut, remainder, moved, n - 1)
  }
}

// A frame can go if the one above it stays, and shows the same.
proof fn one_can_go(frames: [Frame], column: Int, was: [Int], now: [Int], at: Int) {
  require was.size == frames.size,
    now.size == frames.size,
    keeps_every_exposure(frames, was, column)
  require not changes_after(frames, column, at - 1), now[at - 1] > 0
  require every i, count in was { i == at or count <= 0 or now[i] > 0 }
  claim keeps_every_exposure(frames, now, column)
}
