// Why no plan can be shorter than one that keeps a frame only when it has to.
import ../sheet { Frame }
import ./order { changes_after, exposure_start, keeps_every_exposure }

// Whether frame `at` ends an exposure whose other frames are all spare.
pub spec fn is_last_chance(frames: [Frame], is_spare: [Bool], column: Int, at: Int) -> Bool {
  changes_after(frames, column, at)
    and every i in exposure_start(frames, column, at)..at { 0 <= i < is_spare.size and is_spare[i] }
}

// Whether each free frame that isn't spare is some exposure's last chance.
pub spec fn keeps_only_last_chances(
  frames: [Frame],
  last_column: Int,
  is_free: [Bool],
  is_spare: [Bool],
) -> Bool {
  every at, spare in is_spare {
    if at < is_free.size and is_free[at] and not spare {
      any column in 0..=last_column { is_last_chance(frames, is_spare, column, at) }
    }
  }
}

// The exposures that were down to their last chance don't overlap, and any other plan needs a frame
// in each. So among the first `n` frames, it can't drop more than those that are spare.
pub proof fn no_plan_drops_more(
  frames: [Frame],
  last_column: Int,
  is_free: [Bool],
  is_spare: [Bool],
  copies: [Int],
  n: Int,
) {
  require is_free.size == frames.size, is_spare.size == frames.size, copies.size == frames.size
  require 0 <= n <= frames.size, keeps_only_last_chances(frames, last_column, is_free, is_spare)
  require every at, count in copies { count == 1 or (count >= 0 and is_free[at]) }
  require every column in 0..=last_column { keeps_every_exposure(frames, copies, column) }
  decreases n
  claim copies[..n].sum() >= n - is_spare[..n].count(spare => spare)

  if n == 0 { return }
  no_plan_drops_more(frames, last_column, is_free, is_spare, copies, n - 1)
  prove every column in 0..=last_column {
    if not is_spare[n - 1] and is_last_chance(frames, is_spare, column, n - 1) {
      copies[..n].sum() >= n - is_spare[..n].count(spare => spare)
    }
  } by {
    spec start = exposure_start(frames, column, n - 1)
    no_plan_drops_more(frames, last_column, is_free, is_spare, copies, start)
    prove copies[start..n].sum() >= 1
  }
}
