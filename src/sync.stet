// Plans a retiming that moves no sound, by trading frames between the passage and its rests.
import ./rests { Change, Side }
import ./sheet { Frame }
import ./timing { Request }

pub type Refusal = past_the_end | out_of_range(least: Int, greatest: Int)

// The number of copies of each frame, and the rests that this changes, in the sheet's order.
pub data Plan { copies: List<Int>, changes: List<Change> }

// Silent frames that are retimed as a passage of their own.
data Stretch {
  start: Size,
  end: Size,
  spare: Size,  // how many of them can be dropped
  holds: Size,  // how many can go before a picture is lost
}

// What can change in a passage. From its first spoken frame to its last, nothing does.
type Shape = silent(whole: Stretch) | spoken(lead_in: Stretch, tail: Stretch)

data Passage { before: Side, shape: Shape, after: Side }

// How many frames a stretch can lose or gain, by trading with one side.
data Leeway { shrink: Size, grow: Size }

pub fn plan(frames: [Frame], layer_count: Size, request: Request) -> Plan {
  if request.end > frames.size { fail Refusal.past_the_end }
  passage = Passage(frames, layer_count, request.start, request.end)
  (least, greatest) = passage.lengths()
  if not (least <= request.length <= greatest) { fail Refusal.out_of_range(least, greatest) }

  // The passage gains `early` frames from the side before it, and `late` from the side after.
  change = request.length - (request.end - request.start)
  early = passage.early_share(change)
  late = change - early

  var copies = List.filled(frames.size, 1)
  match passage.shape {
    :silent(whole) => whole.resize(frames, layer_count, change, edit copies)
    :spoken(lead_in, tail) => {
      lead_in.resize(frames, layer_count, early, edit copies)
      tail.resize(frames, layer_count, late, edit copies)
    }
  }

  passage.before.resize(-early, edit copies)
  passage.after.resize(-late, edit copies)
  changes = passage.before.changes(copies) + passage.after.changes(copies)
  Plan { copies, changes }
}

fn Passage.new(frames: [Frame], layer_count: Size, start: Size, end: Size) -> Passage {
  var lead_in_end = start, tail_start = end
  while lead_in_end < end and not frames[lead_in_end].is_spoken() { lead_in_end += 1 }
  while tail_start > lead_in_end and not frames[tail_start - 1].is_spoken() { tail_start -= 1 }
  shape: Shape = if lead_in_end == end {
    :silent(Stretch(frames, layer_count, start, end))
  } else {
    :spoken(
      Stretch(frames, layer_count, start, lead_in_end),
      Stretch(frames, layer_count, tail_start, end),
    )
  }

  Passage { before: rests.side_before(frames, start), shape, after: rests.side_after(frames, end) }
}

// The least and greatest lengths that it can be given.
fn Passage.lengths(self) -> (Int, Int) {
  size = @after.start - @before.end
  (early, late) = @leeways()

  // A silent passage has the same frames to offer both sides.
  shrink = if @shape is :silent(_) {
    max(early.shrink, late.shrink)
  } else {
    early.shrink + late.shrink
  }

  (size - shrink, size + early.grow + late.grow)
}

// What it can trade with the side before, and with the side after.
fn Passage.leeways(self) -> (Leeway, Leeway) {
  match @shape {
    :silent(whole) => (leeway(whole, @before), leeway(whole, @after))
    :spoken(lead_in, tail) => (leeway(lead_in, @before), leeway(tail, @after))
  }
}

// How much of a possible change in its length is traded with the side before.
fn Passage.early_share(self, change: Int) -> Int {
  (early, late) = @leeways()
  least = change - late.nearest_to(change)
  :spoken(lead_in, tail) = @shape else return least

  // These are the shares from `least` to `most`, and a tie goes to the first, for the tail's sake.
  most = early.nearest_to(change)
  shares = List.filled_by((most - least).abs() + 1, step => least + step * change.sign())
  shares.min_by(
    share => (
      lead_in.pictures_lost(share) + tail.pictures_lost(change - share),
      (share * tail.size() - (change - share) * lead_in.size()).abs(),
    )
  ) else panic("there's at least one share")
}

fn Stretch.new(frames: [Frame], layer_count: Size, start: Size, end: Size) -> Stretch {
  if start == end { return Stretch { start, end, spare: 0, holds: 0 } }

  // It keeps a frame, even if all that it shows is also shown outside it.
  spare = min(timing.spare_count(frames, layer_count, start, end), end - start - 1)

  // The pictures are the column after the speech.
  Stretch { start, end, spare, holds: timing.spare_count(frames, layer_count + 1, start, end) }
}

fn Stretch.size(self) -> Size { @end - @start }

// Once its holds are used up, each frame that goes is the last of a picture.
fn Stretch.pictures_lost(self, change: Int) -> Int { max(-change - @holds, 0) }

// Makes the stretch longer by `change` frames, or shorter if that's negative.
fn Stretch.resize(self, frames: [Frame], layer_count: Size, change: Int, edit copies: [Int]) {
  if change == 0 { return }
  request = Request { start: @start, end: @end, length: @size() + change }
  alone = timing.plan(frames, layer_count, request) catch _ {
    panic("a silent stretch can gain any number of frames, and lose those that are spare")
  }

  copies[@start..@end].copy_from(alone[@start..@end])
}

fn leeway(stretch: Stretch, side: Side) -> Leeway {
  if stretch.size() == 0 or not side.has_a_rest() { return Leeway { shrink: 0, grow: 0 } }
  Leeway { shrink: stretch.spare, grow: side.spare_count() }
}

// As much of `change` as there's room for.
fn Leeway.nearest_to(self, change: Int) -> Int { change.clamp(-@shrink, @grow) }
