// Lemmas that lead from a plan's numbers of copies to the frames that it makes.
import ../sheet { Frame }

pub spec fn run_of(frame: Frame, count: Int) -> [Frame] {
  claim result.size == max(count, 0)
  claim every each in result { each == frame }

  if count <= 0 { [] } else { run_of(frame, count - 1) + [frame] }
}

// The frames that a plan makes from the first `n` old ones.
pub spec fn copied(frames: [Frame], copies: [Int], n: Int) -> [Frame] {
  if n <= 0 or n > frames.size or n > copies.size { return [] }
  copied(frames, copies, n - 1) + run_of(frames[n - 1], copies[n - 1])
}

pub proof fn size_is_the_sum(frames: [Frame], copies: [Int], n: Int) {
  require 0 <= n <= frames.size, copies.size == frames.size, every count in copies { count >= 0 }
  claim copied(frames, copies, n).size == copies[..n].sum()

  if n > 0 { size_is_the_sum(frames, copies, n - 1) }
}

pub proof fn single_copies_change_nothing(frames: [Frame], copies: [Int], start: Int, end: Int) {
  require 0 <= start <= end <= frames.size, copies.size == frames.size
  require every at in start..end { copies[at] == 1 }
  claim copied(frames, copies, end) == copied(frames, copies, start) + frames[start..end]

  if end > start { single_copies_change_nothing(frames, copies, start, end - 1) }
}

pub proof fn earlier_frames_come_first(frames: [Frame], copies: [Int], start: Int, end: Int) {
  require 0 <= start <= end <= frames.size, copies.size == frames.size
  claim copied(frames, copies, start).is_prefix_of(copied(frames, copies, end))

  if end > start { earlier_frames_come_first(frames, copies, start, end - 1) }
}

pub proof fn speech_is_kept(frames: [Frame], copies: [Int], n: Int) {
  require 0 <= n <= frames.size, copies.size == frames.size
  require every at in 0..frames.size {
    if frames[at].sound is not none { copies[at] == 1 }
  }

  claim copied(frames, copies, n).filter(frame => frame.sound is not none)
    == frames[..n].filter(frame => frame.sound is not none)

  if n > 0 { speech_is_kept(frames, copies, n - 1) }
}

pub proof fn no_frame_is_invented(frames: [Frame], copies: [Int], n: Int) {
  claim every frame in copied(frames, copies, n) { frames.has(frame) }

  if n > 0 { no_frame_is_invented(frames, copies, n - 1) }
}
