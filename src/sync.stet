// Plans a retiming that moves no sound, by trading frames between the passage and its rests.
import ./rests { Change, Side }
import ./sheet { Frame }
import ./timing { Request }

pub type Refusal = past_the_end | out_of_range(least: Int, greatest: Int)

// The number of copies of each frame, and the rests that this changes, in the sheet's order.
pub data Plan { copies: List<Int>, changes: List<Change> }

// Silent frames that are retimed as a passage of their own.
data Stretch {
  start: Size,
  end: Size,
  spare: Size,  // how many of them can be dropped
}

data Passage { before: Side, whole: Stretch, after: Side }

// How many frames a stretch can lose or gain, by trading with one side.
data Leeway { shrink: Size, grow: Size }

pub fn plan(frames: [Frame], layer_count: Size, request: Request) -> Plan {
  if request.end > frames.size { fail Refusal.past_the_end }
  passage = Passage(frames, layer_count, request.start, request.end)
  (least, greatest) = passage.lengths()
  if not (least <= request.length <= greatest) { fail Refusal.out_of_range(least, greatest) }

  // The passage gains `early` frames from the side before it, and `late` from the side after.
  change = request.length - (request.end - request.start)
  late = leeway(passage.whole, passage.after).nearest_to(change)
  early = change - late

  var copies = List.filled(frames.size, 1)
  passage.whole.resize(frames, layer_count, change, edit copies)
  passage.before.resize(-early, edit copies)
  passage.after.resize(-late, edit copies)
  changes = passage.before.changes(copies) + passage.after.changes(copies)
  Plan { copies, changes }
}

fn Passage.new(frames: [Frame], layer_count: Size, start: Size, end: Size) -> Passage {
  require every at in start..end { not frames[at].is_spoken() }

  Passage {
    before: rests.side_before(frames, start),
    whole: Stretch(frames, layer_count, start, end),
    after: rests.side_after(frames, end),
  }
}

// The least and greatest lengths that it can be given.
fn Passage.lengths(self) -> (Int, Int) {
  size = @after.start - @before.end
  early = leeway(@whole, @before)
  late = leeway(@whole, @after)
  (size - max(early.shrink, late.shrink), size + early.grow + late.grow)
}

fn Stretch.new(frames: [Frame], layer_count: Size, start: Size, end: Size) -> Stretch {
  // It keeps a frame, even if all that it shows is also shown outside it.
  spare = min(timing.spare_count(frames, layer_count, start, end), end - start - 1)
  Stretch { start, end, spare }
}

fn Stretch.size(self) -> Size { @end - @start }

// Makes the stretch longer by `change` frames, or shorter if that's negative.
fn Stretch.resize(self, frames: [Frame], layer_count: Size, change: Int, edit copies: [Int]) {
  if change == 0 { return }
  request = Request { start: @start, end: @end, length: @size() + change }
  alone = timing.plan(frames, layer_count, request) catch _ {
    panic("a silent stretch can gain any number of frames, and lose those that are spare")
  }

  copies[@start..@end].copy_from(alone[@start..@end])
}

fn leeway(stretch: Stretch, side: Side) -> Leeway {
  if not side.has_a_rest() { return Leeway { shrink: 0, grow: 0 } }
  Leeway { shrink: stretch.spare, grow: side.spare_count() }
}

// As much of `change` as there's room for.
fn Leeway.nearest_to(self, change: Int) -> Int { change.clamp(-@shrink, @grow) }
