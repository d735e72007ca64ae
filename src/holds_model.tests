// A slow, plain version of --holds-first, written from its description. It moves one frame at a
// time, and finds the holds afresh for each. It shares no code with holds, and calls `timing` only
// for what a passage would do without the option.
import ./sheet { Frame }
import ./timing { Request }

// The silent frames of `start..end` that are in the same run as frame `at`, with no layer changing.
// A spoken frame is in no run.
pub fn run_around(frames: [Frame], start: Int, end: Int, at: Int) -> List<Int> {
  List.filled_by(end - start, offset => start + offset).filter(other => {
    frames[min(at, other)..=max(at, other)].all(frame => {
      frame.sound is none and frame.stack == frames[at].stack
    })
  })
}

// The frames of the long holds, in the order that they're asked: the longest hold first, or on a
// tie the later, and each from its end. A hold's length is what `copies` has left of it.
fn candidates(frames: [Frame], start: Int, end: Int, copies: [Int]) -> List<Int> {
  var found = List<(Int, Int)>()
  for at in start..end {
    length = run_around(frames, start, end, at).sum(other => copies[other])
    if length >= 3 and copies[at] == 1 { found.push((length, at)) }
  }

  found.sorted().reversed().map(each => each.1)
}

// Returns the number of copies of each frame, or none if the request is refused.
pub fn retimed(frames: [Frame], start: Int, end: Int, length: Int) -> List<Int>? {
  var copies = List.filled(frames.size, 1), size = end - start
  if length > size and candidates(frames, start, end, copies).first() is some(last) {
    copies[last] += length - size
    return copies
  }

  while size > length {
    dropped = candidates(frames, start, end, copies).first() else break
    copies[dropped] = 0
    size -= 1
  }

  left = List.filled_by(frames.size, at => at).filter(at => copies[at] == 1)
  request = Request { start, end: start + size, length }
  usual = timing.plan(left.map(at => frames[at]), frames[0].stack.size, request) catch _ {
    return none
  }

  for position, at in left { copies[at] = usual[position] }
  copies
}
