// Plans a retiming that moves no sound, by trading frames between the passage and its rests.
import ./columns { picture_column, speech_column }
import ./holds { LongHolds, can_make, is_in_a_long_hold }
import ./proofs/order { keeps_every_exposure }
import ./proofs/trades { is_resized }
import ./rests { Change, are_rests }
import ./sheet { Frame, has_layers }
import ./timing { Request }

pub type Refusal = past_the_end | out_of_range(least: Int, greatest: Int)

// The number of copies of each frame, and the rests that this changes, in the sheet's order.
pub data Plan { copies: List<Int>, changes: List<Change> }

// Silent frames that are retimed as a passage of their own.
data Stretch {
  start: Size,
  end: Size,
  spare: Size,     // how many of them can be dropped
  harmless: Size,  // how many can go before a picture is lost
}

// What can change in a passage. From its first spoken frame to its last, nothing does.
type Shape = silent(whole: Stretch) | spoken(lead_in: Stretch, tail: Stretch)

// A passage, between the rests of its two sides.
data Passage { before: LongHolds, shape: Shape, after: LongHolds }

// How many frames a stretch can lose or gain, by trading with one side.
data Leeway { shrink: Size, grow: Size }

// Whether frame `at` shows the same as the two above it.
spec fn is_third_or_later(frames: [Frame], at: Int) -> Bool {
  2 <= at < frames.size
    and frames[at].stack == frames[at - 1].stack
    and frames[at].stack == frames[at - 2].stack
}

// Whether frame `at` is in a rest of either side, and isn't one of that rest's first two.
pub spec fn is_late_in_a_rest(frames: [Frame], request: Request, at: Int) -> Bool {
  is_third_or_later(frames, at)
    and (at < request.start or at - 2 >= request.end)
    and every i in 0..frames.size {
      if at - 2 <= i < request.start or request.end <= i <= at { frames[i].sound is none }
    }
}

// Whether a plan gives the passage its length, and changes only rests outside it.
pub spec fn changes_only_rests(frames: [Frame], request: Request, copies: [Int]) -> Bool {
  request.end <= frames.size == copies.size
    and copies[request.start..request.end].sum() == request.length
    and every at, count in copies {
      count == 1
        or (count >= 0
          and (request.start <= at < request.end or is_late_in_a_rest(frames, request, at)))
    }
}

// Whether `start..end` is all of a silent passage, or the lead-in or the tail of a spoken one.
spec fn is_retimed_alone(frames: [Frame], request: Request, start: Int, end: Int) -> Bool {
  request.start <= start < end <= request.end <= frames.size
    and (start == request.start or end == request.end)
    and (start == request.start or frames[start - 1].sound is not none)
    and (end == request.end or frames[end].sound is not none)
    and every at in start..end { frames[at].sound is none }
}

// Whether only the long holds of `start..end` change, if they can make it longer by `change`.
spec fn uses_its_holds(frames: [Frame], start: Int, end: Int, change: Int, copies: [Int]) -> Bool {
  not can_make(frames, start, end, change)
    or every at in start..end { copies[at] == 1 or is_in_a_long_hold(frames, start, end, at) }
}

// Whether each part that's retimed alone changes only its long holds, if it was asked to and they
// can make the whole of that part's change.
pub spec fn spares_the_action(frames: [Frame], request: Request, copies: [Int]) -> Bool {
  every start in 0..frames.size {
    every end in 0..=frames.size {
      if request.holds_first and is_retimed_alone(frames, request, start, end) {
        change = copies[..end].sum() - copies[..start].sum() - (end - start)
        uses_its_holds(frames, start, end, change, copies)
      }
    }
  }
}

// The range that a refusal gives. Claims use this to say that it never depends on the length asked.
pub fn lengths(frames: [Frame], layer_count: Size, start: Size, end: Size) -> (Int, Int) {
  require start < end <= frames.size

  claim 1 <= result.0 <= end - start <= result.1

  Passage(frames, layer_count, start, end).lengths()
}

pub fn plan(frames: [Frame], layer_count: Size, request: Request) -> Plan {
  proved require has_layers(frames, layer_count)

  claim if succeeds { changes_only_rests(frames, request, result.copies) }
  claim if succeeds { spares_the_action(frames, request, result.copies) }
  claim if succeeds {
    result.copies.sum() == frames.size and every at, frame in frames {
      if frame.sound is not none { result.copies[at] == 1 and result.copies[..at].sum() == at }
    }
  }

  claim if succeeds {
    every column in 0..=speech_column(layer_count) {
      keeps_every_exposure(frames, result.copies, column)
    }
  }

  claim (fails Refusal.past_the_end) == (request.end > frames.size)
  claim if request.end <= frames.size {
    range = lengths(frames, layer_count, request.start, request.end)
    succeeds == (range.0 <= request.length <= range.1)
  }

  claim if fails Refusal.out_of_range(low, high) {
    (low, high) == lengths(frames, layer_count, request.start, request.end)
  }

  if request.end > frames.size { fail Refusal.past_the_end }
  passage = Passage(frames, layer_count, request.start, request.end)
  (least, greatest) = passage.lengths()
  if not (least <= request.length <= greatest) { fail Refusal.out_of_range(least, greatest) }

  // The passage gains `early` frames from the side before it, and `late` from the side after.
  change = request.change()
  early = passage.early_share(change)
  late = change - early

  var copies = List.filled(frames.size, 1)
  prove every at in 0..=copies.size { copies[..at].sum() == at }
  match passage.shape {
    :silent(whole) => whole.resize(frames, layer_count, change, request.holds_first, edit copies)
    :spoken(lead_in, tail) => {
      lead_in.resize(frames, layer_count, early, request.holds_first, edit copies)
      tail.resize(frames, layer_count, late, request.holds_first, edit copies)
    }
  }

  // These sums follow the passage's two edges and the sheet's end through each trade.
  spec inside = copies
  prove inside[..request.start].sum() == request.start
  prove inside[..request.end].sum() == request.end + change
  prove inside[..frames.size].sum() == frames.size + change
  passage.before.resize(-early, edit copies)
  prove copies[..request.start].sum() == request.start - early
  prove copies[..request.end].sum() == request.end + late
  prove copies[..frames.size].sum() == frames.size + late
  passage.after.resize(-late, edit copies)
  prove every at in 0..copies.size {
    copies[at] == inside[at]
      or (copies[at] >= 0 and inside[at - 1] == 1 and is_late_in_a_rest(frames, request, at))
  }

  prove every column in 0..=speech_column(layer_count) {
    keeps_every_exposure(frames, copies, column)
  } by {
    trades.repeats_can_go(frames, column, inside, copies, frames.size)
  }

  prove copies[..request.start].sum() == request.start - early
  prove copies[..request.end].sum() == request.end + late
  prove copies[..frames.size].sum() == frames.size
  changes = rests.changed(passage.before, copies) + rests.changed(passage.after, copies)
  Plan { copies, changes }
}

fn Passage.new(frames: [Frame], layer_count: Size, start: Size, end: Size) -> Passage {
  proved require start < end <= frames.size

  claim result.before.end == start and are_rests(result.before, frames)
  claim result.after.start == end and are_rests(result.after, frames)
  claim match result.shape {
    :silent(whole) => whole.start == start and whole.end == end and whole.is_in(frames, layer_count)
    :spoken(lead_in, tail) => start == lead_in.start
      and lead_in.end < tail.start
      and tail.end == end
      and frames[lead_in.end].sound is not none
      and frames[tail.start - 1].sound is not none
      and lead_in.is_in(frames, layer_count)
      and tail.is_in(frames, layer_count)
  }

  var lead_in_end = start, tail_start = end
  while lead_in_end < end and not frames[lead_in_end].is_spoken() { lead_in_end += 1 }
  while tail_start > lead_in_end and not frames[tail_start - 1].is_spoken() { tail_start -= 1 }
  shape: Shape = if lead_in_end == end {
    :silent(Stretch(frames, layer_count, start, end))
  } else {
    :spoken(
      Stretch(frames, layer_count, start, lead_in_end),
      Stretch(frames, layer_count, tail_start, end),
    )
  }

  Passage { before: rests.before(frames, start), shape, after: rests.after(frames, end) }
}

// The least and greatest lengths that it can be given.
fn Passage.lengths(self) -> (Int, Int) {
  size = @after.start - @before.end
  (early, late) = @leeways()

  // A silent passage has the same frames to offer both sides.
  shrink = if @shape is :silent(_) {
    max(early.shrink, late.shrink)
  } else {
    early.shrink + late.shrink
  }

  (size - shrink, size + early.grow + late.grow)
}

// What it can trade with the side before, and with the side after.
fn Passage.leeways(self) -> (Leeway, Leeway) {
  match @shape {
    :silent(whole) => (leeway(whole, @before), leeway(whole, @after))
    :spoken(lead_in, tail) => (leeway(lead_in, @before), leeway(tail, @after))
  }
}

// How much of a possible change in its length is traded with the side before.
fn Passage.early_share(self, change: Int) -> Int {
  proved require @before.end <= @after.start
  proved require @lengths().0 <= @after.start - @before.end + change <= @lengths().1

  claim @leeways().0.allows(result) and @leeways().1.allows(change - result)
  claim min(change, 0) <= result <= max(change, 0)
  claim if @shape is :silent(whole) { change >= -whole.spare }

  (early, late) = @leeways()
  least = change - late.nearest_to(change)
  :spoken(lead_in, tail) = @shape else return least

  // These are the shares from `least` to `most`, and a tie goes to the first, for the tail's sake.
  most = early.nearest_to(change)
  shares = List.filled_by((most - least).abs() + 1, step => least + step * change.sign())
  shares.min_by(
    share => (
      lead_in.pictures_lost(share) + tail.pictures_lost(change - share),
      (share * tail.size() - (change - share) * lead_in.size()).abs(),
    )
  ) else panic("there's at least one share")
}

fn Stretch.new(frames: [Frame], layer_count: Size, start: Size, end: Size) -> Stretch {
  proved require start <= end <= frames.size, every at in start..end { frames[at].sound is none }

  claim result.start == start and result.end == end and result.is_in(frames, layer_count)

  if start == end { return Stretch { start, end, spare: 0, harmless: 0 } }

  spare = timing.spare_count(frames, speech_column(layer_count), start, end)
  harmless = timing.spare_count(frames, picture_column(layer_count), start, end)

  // It keeps a frame, even if all that it shows is also shown outside it.
  Stretch { start, end, spare: min(spare, end - start - 1), harmless }
}

// Whether the stretch was found in these frames.
spec fn Stretch.is_in(self, frames: [Frame], layer_count: Size) -> Bool {
  @start <= @end <= frames.size
    and every at in @start..@end { frames[at].sound is none }
    and (@spare == 0
      or (@spare < @end - @start
        and @spare <= timing.spare_count(frames, speech_column(layer_count), @start, @end)))
}

fn Stretch.size(self) -> Size { @end - @start }

// Once its harmless frames are used up, each frame that goes is the last of a picture.
fn Stretch.pictures_lost(self, change: Int) -> Int { max(-change - @harmless, 0) }

// Makes the stretch longer by `change` frames, or shorter if that's negative.
fn Stretch.resize(
  self,
  frames: [Frame],
  layer_count: Size,
  change: Int,
  holds_first: Bool,
  edit copies: [Int],
) {
  proved require @is_in(frames, layer_count), change >= -@spare, change == 0 or @start < @end
  proved require copies.size == frames.size, has_layers(frames, layer_count)
  proved require every at, count in copies { count == 1 or at < @start - 1 or at > @end }
  proved require every column in 0..=speech_column(layer_count) {
    keeps_every_exposure(frames, copies, column)
  }

  claim is_resized(old copies, copies, @start, @end, change)
  claim every at in @start..@end { copies[at] >= 0 }
  claim if holds_first { uses_its_holds(frames, @start, @end, change, copies) }
  claim every column in 0..=speech_column(layer_count) {
    keeps_every_exposure(frames, copies, column)
  }

  if change == 0 { return }

  // The request is a valid one, so a length that's in the range doesn't panic here.
  prove @start < @end and @size() + change >= 1
  request = Request { start: @start, end: @end, length: @size() + change, holds_first }
  alone = timing.plan(frames, layer_count, request) catch _ {
    // Nor is it refused, which would make the range untrue.
    prove false
    panic("a silent stretch can gain any number of frames, and lose those that are spare")
  }

  copies[@start..@end].copy_from(alone[@start..@end])
  proof trades.later_frames_move(old copies, copies, @start, @end, change)
  prove every column in 0..=speech_column(layer_count) {
    keeps_every_exposure(frames, copies, column)
  } by {
    trades.splicing_loses_no_exposure(frames, column, old copies, alone, copies, @start, @end)
  }
}

fn leeway(stretch: Stretch, side: LongHolds) -> Leeway {
  if stretch.size() == 0 or not side.can_take() { return Leeway { shrink: 0, grow: 0 } }
  Leeway { shrink: stretch.spare, grow: side.can_give }
}

spec fn Leeway.allows(self, change: Int) -> Bool { -@shrink <= change <= @grow }

// As much of `change` as there's room for.
fn Leeway.nearest_to(self, change: Int) -> Int { change.clamp(-@shrink, @grow) }
