// Decides how many times each frame appears in a retimed sheet. Only whole frames are repeated or
// dropped, so the layers and the speech can't slip against each other.
import ./sheet { Frame }
import ./spread { spread }

// Asks for the frames in `start..end` to last for `length` frames.
pub data Request { start: Size, end: Size, length: Size } where start < end and length >= 1

pub type Refusal = past_the_end | all_spoken | too_short(shortest: Int)

// Returns the number of copies of each frame.
pub fn plan(frames: [Frame], request: Request) -> List<Int> {
  if request.end > frames.size { fail Refusal.past_the_end }
  is_free = List.filled_by(
    frames.size,
    at => request.start <= at < request.end and not frames[at].is_spoken(),
  )
  size = request.end - request.start
  if request.length < size { fail Refusal.too_short(size) }
  lengthen(is_free, request.length - size)
}

// Every free frame gets an equal share, so holds keep their proportions.
fn lengthen(is_free: [Bool], extra: Size) -> List<Int> {
  if extra > 0 and not is_free.has(true) { fail Refusal.all_spoken }
  spread(extra, is_free).map(share => 1 + share)
}

pub fn apply(frames: [Frame], copies: [Int]) -> List<Frame> {
  require copies.size == frames.size

  var retimed = List<Frame>()
  retimed.reserve(copies.sum())
  for at, frame in frames { retimed.grow_by(copies[at], frame) }
  retimed
}
