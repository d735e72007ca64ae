// Why cutting long holds first loses no drawing, and leaves every length within reach that was.
import ../sheet { Frame }
import ./order { changes_after, exposure_start, keeps_every_exposure, shown_in }

// Whether a column shows the same from frame `at` to frame `other`, whichever comes first.
pub spec fn share_an_exposure(frames: [Frame], column: Int, at: Int, other: Int) -> Bool {
  0 <= at < frames.size
    and 0 <= other < frames.size
    and every i in min(at, other)..max(at, other) { not changes_after(frames, column, i) }
}

// A frame can go if another frame of its exposure stays.
proof fn one_can_go(frames: [Frame], column: Int, was: [Int], now: [Int], at: Int, heir: Int) {
  require was.size == frames.size,
    now.size == frames.size,
    keeps_every_exposure(frames, was, column)
  require share_an_exposure(frames, column, at, heir), now[heir] > 0
  require every i, count in was { i == at or count <= 0 or now[i] > 0 }
  claim keeps_every_exposure(frames, now, column)
}

// Each frame's exposure has a frame that's kept.
proof fn some_frame_stays(frames: [Frame], column: Int, copies: [Int], at: Int) {
  require copies.size == frames.size, keeps_every_exposure(frames, copies, column)
  require 0 <= at < frames.size
  decreases frames.size - at
  claim any kept in 0..frames.size {
    copies[kept] > 0 and share_an_exposure(frames, column, at, kept)
  }

  if not changes_after(frames, column, at) { some_frame_stays(frames, column, copies, at + 1) }
}

pub spec fn has_layers(frames: [Frame], layer_count: Int) -> Bool {
  every frame in frames { frame.stack.size == layer_count }
}

// Whether, in every column, `heir` or else a spoken frame is in the same exposure as frame `at`.
pub spec fn can_stand_in(frames: [Frame], layer_count: Int, at: Int, heir: Int) -> Bool {
  share_an_exposure(frames, layer_count, at, heir) and any other in 0..frames.size {
    (other == heir or frames[other].sound is not none)
      and share_an_exposure(frames, layer_count + 1, at, other)
  }
}

// A cut that keeps every picture and every pause leaves a stand-in for each silent frame.
pub proof fn a_stand_in_stays(frames: [Frame], layer_count: Int, cut: [Int], at: Int) {
  require has_layers(frames, layer_count), cut.size == frames.size
  require 0 <= at < frames.size, frames[at].sound is none
  require keeps_every_exposure(frames, cut, layer_count)
  require keeps_every_exposure(frames, cut, layer_count + 1)
  claim any heir in 0..frames.size {
    cut[heir] > 0 and can_stand_in(frames, layer_count, at, heir)
  }

  some_frame_stays(frames, layer_count, cut, at)
  some_frame_stays(frames, layer_count + 1, cut, at)
  prove every in_pause in 0..frames.size {
    every in_picture in 0..frames.size {
      if share_an_exposure(frames, layer_count, at, in_pause)
          and share_an_exposure(frames, layer_count + 1, at, in_picture) {
        can_stand_in(frames, layer_count, at, in_pause)
          or can_stand_in(frames, layer_count, at, in_picture)
      }
    }
  }
}

// So any plan that keeps the speech can keep the stand-in in that frame's place.
pub proof fn a_stand_in_serves(
  frames: [Frame],
  layer_count: Int,
  column: Int,
  was: [Int],
  now: [Int],
  at: Int,
  heir: Int,
) {
  require has_layers(frames, layer_count), was.size == frames.size, now.size == frames.size
  require column >= 0, keeps_every_exposure(frames, was, column)
  require can_stand_in(frames, layer_count, at, heir), now[heir] > 0
  require every i, count in was { i == at or count <= 0 or now[i] > 0 }
  require every i, frame in frames { frame.sound is none or now[i] > 0 }
  claim keeps_every_exposure(frames, now, column)

  if column == layer_count {
    one_can_go(frames, column, was, now, at, heir)
    return
  }

  prove every other in 0..frames.size {
    if now[other] > 0 and share_an_exposure(frames, layer_count + 1, at, other) {
      keeps_every_exposure(frames, now, column)
    }
  } by {
    one_can_go(frames, column, was, now, at, other)
  }
}
