// What it means for a column to keep its order, and why a plan that loses no exposure keeps it.
import ../columns { picture_column }
import ../sheet { Frame, has_layers }
import ./copies { copied, run_of }

// The layers are the first columns, then the speech, and then the whole picture.
pub spec fn shown_in(frame: Frame, column: Int) -> [Text?] {
  if 0 <= column < frame.stack.size { return [frame.stack[column]] }
  if column <= frame.stack.size { [frame.sound] } else { frame.stack }
}

// What a column shows in turn, however long each is held: "a a b b a" has the order "a b a".
pub spec fn order_of(frames: [Frame], column: Int) -> [[Text?]] {
  frames.map(frame => shown_in(frame, column)).deduped()
}

// The pictures that are shown in turn. A picture is what all the layers show together.
pub spec fn pictures_of(frames: [Frame]) -> [[Text?]] { frames.map(frame => frame.stack).deduped() }

pub proof fn pictures_are_a_column(frames: [Frame], layer_count: Size) {
  require has_layers(frames, layer_count)
  claim order_of(frames, picture_column(layer_count)) == pictures_of(frames)
}

pub spec fn changes_after(frames: [Frame], column: Int, at: Int) -> Bool {
  at < 0
    or at + 1 >= frames.size
    or shown_in(frames[at], column) != shown_in(frames[at + 1], column)
}

pub spec fn exposure_start(frames: [Frame], column: Int, at: Int) -> Int {
  decreases at
  claim result <= at and (result >= 0 or at < 0)

  if changes_after(frames, column, at - 1) { at } else { exposure_start(frames, column, at - 1) }
}

// Whether the exposure that frame `at` belongs to has kept a frame by then.
pub spec fn has_kept_a_frame(frames: [Frame], copies: [Int], column: Int, at: Int) -> Bool {
  any i in exposure_start(frames, column, at)..at + 1 { 0 <= i < copies.size and copies[i] > 0 }
}

pub spec fn keeps_every_exposure(frames: [Frame], copies: [Int], column: Int) -> Bool {
  every at in 0..frames.size {
    if changes_after(frames, column, at) { has_kept_a_frame(frames, copies, column, at) }
  }
}

pub proof fn order_is_kept(frames: [Frame], copies: [Int], column: Int) {
  require copies.size == frames.size, keeps_every_exposure(frames, copies, column)
  claim order_of(copied(frames, copies, frames.size), column) == order_of(frames, column)

  if frames.size > 0 {
    order_is_kept_so_far(frames, copies, column, frames.size - 1)
  }
}

// Partway through, the new order lacks at most the exposure that's still going on.
proof fn order_is_kept_so_far(frames: [Frame], copies: [Int], column: Int, at: Int) {
  require 0 <= at < frames.size, copies.size == frames.size
  require keeps_every_exposure(frames, copies, column)
  claim order_of(frames[..at + 1], column)
    == if has_kept_a_frame(frames, copies, column, at) {
      order_of(copied(frames, copies, at + 1), column)
    } else {
      order_of(copied(frames, copies, at + 1), column) + [shown_in(frames[at], column)]
    }

  order_after_run(copied(frames, copies, at), frames[at], copies[at], column)
  order_after_frame(frames[..at], frames[at], column)
  if at > 0 { order_is_kept_so_far(frames, copies, column, at - 1) }
}

spec fn followed_by(order: [[Text?]], next: [Text?]) -> [[Text?]] {
  if order.size > 0 and order[order.size - 1] == next { order } else { order + [next] }
}

proof fn order_after_frame(frames: [Frame], frame: Frame, column: Int) {
  claim order_of(frames + [frame], column)
    == followed_by(order_of(frames, column), shown_in(frame, column))
}

proof fn order_after_run(frames: [Frame], frame: Frame, count: Int, column: Int) {
  claim order_of(frames + run_of(frame, count), column)
    == if count > 0 {
      followed_by(order_of(frames, column), shown_in(frame, column))
    } else {
      order_of(frames, column)
    }

  if count > 0 { order_after_run(frames, frame, count - 1, column) }
}

// The converse of `order_is_kept`: a plan that loses an exposure leaves a shorter order.
pub proof fn order_needs_every_exposure(frames: [Frame], copies: [Int], column: Int) {
  require copies.size == frames.size
  require order_of(copied(frames, copies, frames.size), column) == order_of(frames, column)
  claim keeps_every_exposure(frames, copies, column)

  if frames.size > 0 { lost_exposures_show(frames, copies, column, frames.size - 1) }
}

spec fn has_lost_an_exposure(frames: [Frame], copies: [Int], column: Int, n: Int) -> Bool {
  any at in 0..n {
    changes_after(frames, column, at) and not has_kept_a_frame(frames, copies, column, at)
  }
}

// Partway through, the new order falls short by one for the exposure that's going on, if that has
// no frame yet, and by at least one more if an earlier one was lost.
proof fn lost_exposures_show(frames: [Frame], copies: [Int], column: Int, at: Int) {
  require 0 <= at < frames.size, copies.size == frames.size

  spec order = order_of(copied(frames, copies, at + 1), column)
  spec has_a_frame = has_kept_a_frame(frames, copies, column, at)
  claim if has_a_frame {
    order.size > 0 and order[order.size - 1] == shown_in(frames[at], column)
  }

  claim order.size + Int(not has_a_frame) + Int(has_lost_an_exposure(frames, copies, column, at))
    <= order_of(frames[..at + 1], column).size

  order_after_run(copied(frames, copies, at), frames[at], copies[at], column)
  order_after_frame(frames[..at], frames[at], column)
  if at > 0 { lost_exposures_show(frames, copies, column, at - 1) }
}
