// Why a plan that's put together from a passage and its sides keeps its drawings and its sync.
import ../sheet { Frame }
import ./copies { copied, size_is_the_sum }
import ./order { changes_after, exposure_start, has_kept_a_frame, keeps_every_exposure }

// Whether a plan has changed only in `start..end`, so that every later frame has moved by `change`.
pub spec fn is_resized(was: [Int], now: [Int], start: Int, end: Int, change: Int) -> Bool {
  now.size == was.size
    and every at in 0..now.size { start <= at < end or now[at] == was[at] }
    and every at in 0..=now.size {
      (at > start or now[..at].sum() == was[..at].sum())
        and (at < end or now[..at].sum() == was[..at].sum() + change)
    }
}

pub proof fn later_frames_move(was: [Int], now: [Int], start: Int, end: Int, change: Int) {
  require now.size == was.size, 0 <= start <= end <= now.size, now.sum() == was.sum() + change
  require every at in 0..now.size { start <= at < end or now[at] == was[at] }
  claim is_resized(was, now, start, end, change)
}

// `now` is `was` with `start..end` taken from `alone`. An exposure that crosses either edge keeps
// the frame just outside it, and any other keeps what one of the two plans gave it.
pub proof fn splicing_loses_no_exposure(
  frames: [Frame],
  column: Int,
  was: [Int],
  alone: [Int],
  now: [Int],
  start: Int,
  end: Int,
) {
  require was.size == frames.size, alone.size == frames.size, now.size == frames.size
  require keeps_every_exposure(frames, was, column), keeps_every_exposure(frames, alone, column)
  require 0 <= start < end <= frames.size
  require start == 0 or was[start - 1] > 0, end == frames.size or was[end] > 0
  require every at, count in now {
    count == if start <= at < end { alone[at] } else { was[at] }
  }

  claim keeps_every_exposure(frames, now, column)
}

// Dropping frames that only repeat the one above leaves each of the first `n` frames' exposures
// with a frame, if it had one.
pub proof fn repeats_can_go(frames: [Frame], column: Int, was: [Int], now: [Int], n: Int) {
  require was.size == frames.size, now.size == frames.size, 0 <= n <= frames.size
  require every at in 0..frames.size {
    if was[at] > 0 and now[at] <= 0 {
      not changes_after(frames, column, at - 1) and was[at - 1] > 0
    }
  }

  decreases n
  claim every at in 0..n {
    if has_kept_a_frame(frames, was, column, at) { has_kept_a_frame(frames, now, column, at) }
  }

  if n == 0 { return }
  repeats_can_go(frames, column, was, now, n - 1)
}

// If each spoken frame has one copy, and as many frames above it as before, no sound has moved.
pub proof fn no_sound_moves(frames: [Frame], copies: [Int], n: Int) {
  require 0 <= n <= frames.size, copies.size == frames.size, every count in copies { count >= 0 }
  require every at, frame in frames {
    if frame.sound is not none { copies[at] == 1 and copies[..at].sum() == at }
  }

  spec made = copied(frames, copies, n)
  claim every at in 0..n {
    if frames[at].sound is not none { at < made.size and made[at] == frames[at] }
  }

  claim every at, frame in made {
    if frame.sound is not none { at < n and frame == frames[at] }
  }

  if n == 0 { return }
  no_sound_moves(frames, copies, n - 1)
  size_is_the_sum(frames, copies, n - 1)
}
