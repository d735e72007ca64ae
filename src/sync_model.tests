// A slow, plain version of --keep-sync, written from its description. It moves one frame at a time,
// tries every split, and counts the pictures that are really left. It shares no code with rests or
// sync, and calls `timing` only for what a passage would do without the option.
import ./holds_model
import ./sheet { Frame }
import ./timing { Request }

// Whether `start..end` is a whole run of three or more of the side's frames, with no layer
// changing.
fn is_rest(frames: [Frame], side: [Int], start: Int, end: Int) -> Bool {
  is_still =
    List.filled_by(frames.size, at => side.has(at) and frames[at].stack == frames[start].stack)
  end - start >= 3
    and is_still[start..end].all(still => still)
    and (start == 0 or not is_still[start - 1])
    and (end == frames.size or not is_still[end])
}

// The old frames `start..end`, and how long they last now.
pub data Rest { start: Int, end: Int, length: Int }

// The rests that are met by walking away from the passage, so the nearest is first.
fn rests_from(frames: [Frame], first: Int, step: Int) -> List<Rest> {
  var side = List<Int>(), at = first
  while 0 <= at < frames.size and frames[at].sound is none {
    side.push(at)
    at += step
  }

  var rests = List<Rest>()
  for start in side {
    for last in side {
      if is_rest(frames, side, start, last + 1) {
        rests.push(Rest { start, end: last + 1, length: last + 1 - start })
      }
    }
  }

  rests
}

fn longest(rests: [Rest]) -> Int? {
  rests.find_where(rest => rests.all(other => other.length <= rest.length))
}

// Returns the side's rests once it has given `amount` frames, or taken them if that's negative.
fn traded(take rests: List<Rest>, amount: Int) -> List<Rest>? {
  if amount < 0 { rests[try longest(rests)].length -= amount }
  for _ in 0..amount {
    at = try longest(rests)
    if rests[at].length == 2 { return none }
    rests[at].length -= 1
  }

  rests
}

// Retimes `start..end` as a passage of its own, and returns the copies of its frames.
fn alone(frames: [Frame], start: Int, end: Int, change: Int, holds_first: Bool) -> List<Int>? {
  if change == 0 { return List.filled(end - start, 1) }
  if start == end or end - start + change < 1 { return none }
  length = end - start + change
  copies = if holds_first {
    try holds_model.retimed(frames, start, end, length)
  } else {
    timing.plan(frames, frames[0].stack.size, Request { start, end, length }) catch _ {
      return none
    }
  }

  copy copies[start..end]
}

// The number of copies of each frame, and the rests that changed, in the sheet's order.
pub data Outcome { copies: List<Int>, changed: List<Rest> }

fn outcome(size: Size, start: Int, passage: [Int], rests: [Rest]) -> Outcome {
  var copies = List.filled(size, 1)
  for at, count in passage { copies[start + at] = count }
  for rest in rests {
    for at in rest.start + rest.length..rest.end { copies[at] = 0 }
    if rest.start + rest.length > rest.end {
      copies[rest.end - 1] += rest.start + rest.length - rest.end
    }
  }

  changed = rests.filter(rest => rest.length != rest.end - rest.start)
  Outcome { copies, changed: changed.sorted_by(rest => rest.start) }
}

fn picture_count(frames: [Frame], copies: [Int]) -> Int {
  var pictures = timing.apply(frames, copies).map(frame => frame.stack)
  pictures.dedup()
  pictures.size
}

// Returns none if the request is refused.
pub fn retimed(
  frames: [Frame],
  start: Int,
  end: Int,
  length: Int,
  holds_first: Bool = false,
) -> Outcome? {
  before = rests_from(frames, start - 1, -1)
  after = rests_from(frames, end, 1)
  change = length - (end - start)
  spoken = List.filled_by(end - start, at => start + at).filter(at => frames[at].sound is not none)

  // The side after comes first, so the ways are listed with the largest `late` first.
  var ways = List<(Int, Int, Outcome)>()
  for step in 0..=change.abs() {
    early = step * change.sign()
    late = change - early
    rests = (traded(before, early) else continue) + (traded(after, late) else continue)
    if spoken.is_empty() {
      return outcome(frames.size, start, try alone(frames, start, end, change, holds_first), rests)
    }

    lead_in = alone(frames, start, spoken[0], early, holds_first) else continue
    tail = alone(frames, spoken[spoken.size - 1] + 1, end, late, holds_first) else continue
    speech = List.filled(end - start - lead_in.size - tail.size, 1)
    way = outcome(frames.size, start, lead_in + speech + tail, rests)

    // How far the tail is from its exact share, times the two old lengths together.
    distance = (late * (lead_in.size + tail.size) - change * tail.size).abs()
    ways.push((-picture_count(frames, way.copies), distance, way))
  }

  (try ways.sorted_by(way => (way.0, way.1)).first()).2
}

// Whether `after` is as long as `before`, with every sound and its drawings on the same frames.
pub fn is_in_sync(before: [Frame], after: [Frame]) -> Bool {
  after.map(frame => if frame.sound is none { none } else { some(frame) })
    == before.map(frame => if frame.sound is none { none } else { some(frame) })
}
