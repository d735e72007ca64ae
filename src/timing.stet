// Decides how many times each frame appears in a retimed sheet. Only whole frames are repeated or
// dropped, so the layers and the speech can't slip against each other.
import ./columns { picture_column, speech_column }
import ./holds { LongHolds }
import ./proofs/chains {
  chains_agree, cutting_costs_nothing, is_chain, is_within_reach, left_by, stays_inside,
}
import ./proofs/copies as lemmas { copied }
import ./proofs/order {
  changes_after, exposure_start, keeps_every_exposure, order_is_kept, order_needs_every_exposure,
  order_of,
}
import ./proofs/shortest { is_last_chance, keeps_only_last_chances, no_plan_drops_more }
import ./proofs/trades
import ./sheet { Frame, has_layers }
import ./spread { spread }

// Asks for the frames in `start..end` to last for `length` frames.
pub data Request {
  start: Size,
  end: Size,
  length: Size,
  holds_first: Bool = false,  // whether the long holds make as much of the change as they can
} where start < end and length >= 1

// How many frames the passage gains, or loses if that's negative.
pub fn Request.change(self) -> Int { @length - (@end - @start) }

pub type Refusal = past_the_end | all_spoken | too_short(shortest: Int)

// Whether making `copies[at]` copies of each frame would keep the rules, at whatever length. Only
// the passage's silent frames are repeated or dropped, and each column keeps its order.
pub spec fn is_valid_plan(
  frames: [Frame],
  last_column: Int,
  request: Request,
  copies: [Int],
) -> Bool {
  opaque
  copies.size == frames.size
    and every at, count in copies {
      count == 1 or (count >= 0 and request.start <= at < request.end and frames[at].sound is none)
    }
    and every column in 0..=last_column {
      order_of(copied(frames, copies, frames.size), column) == order_of(frames, column)
    }
}

// How long the passage lasts, given that each frame outside it has one copy.
pub spec fn passage_length(request: Request, copies: [Int]) -> Int {
  copies.sum() - copies.size + (request.end - request.start)
}

// Whether some valid plan gives the passage this length, and none gives it less.
pub spec fn is_shortest(frames: [Frame], last_column: Int, request: Request, length: Int) -> Bool {
  (any copies: [Int] {
    is_valid_plan(frames, last_column, request, copies)
      and passage_length(request, copies) == length
  })
    and every copies: [Int] {
      if is_valid_plan(frames, last_column, request, copies) {
        passage_length(request, copies) >= length
      }
    }
}

// Whether a plan changes only long holds, if it was asked to and they can make the whole change.
pub spec fn spares_the_action(frames: [Frame], request: Request, copies: [Int]) -> Bool {
  change = request.length - (request.end - request.start)
  if not (request.holds_first and holds.can_make(frames, request.start, request.end, change)) {
    return true
  }

  every at, count in copies {
    count == 1 or holds.is_in_a_long_hold(frames, request.start, request.end, at)
  }
}

// Returns the number of copies of each frame.
pub fn plan(frames: [Frame], layer_count: Size, request: Request) -> List<Int> {
  proved require has_layers(frames, layer_count)

  claim if succeeds {
    request.end <= frames.size
      and result.size == frames.size
      and result.sum() == frames.size - (request.end - request.start) + request.length
  }

  claim if succeeds {
    every at, count in result {
      count >= 0
        and (count == 1 or (request.start <= at < request.end and frames[at].sound is none))
    }
  }

  claim if succeeds {
    every column in 0..=speech_column(layer_count) { keeps_every_exposure(frames, result, column) }
  }

  // The pictures are all kept if any plan could keep them.
  claim if succeeds {
    every copies: [Int] {
      if is_valid_plan(frames, picture_column(layer_count), request, copies)
          and passage_length(request, copies) <= request.length {
        keeps_every_exposure(frames, result, picture_column(layer_count))
      }
    }
  }

  claim if succeeds { spares_the_action(frames, request, result) }

  // Each refusal is true. No plan that keeps the rules could have met the request.
  claim (fails Refusal.past_the_end) == (request.end > frames.size)
  claim if fails Refusal.all_spoken {
    request.length > request.end - request.start
      and every frame in frames[request.start..request.end] { frame.sound is not none }
  }

  claim if fails Refusal.too_short(shortest) {
    request.length < shortest and is_shortest(frames, speech_column(layer_count), request, shortest)
  }

  claim if fails Refusal.too_short(shortest) {
    shortest
      == request.end
        - request.start
        - spare_count(frames, speech_column(layer_count), request.start, request.end)
  }

  if request.end > frames.size { fail Refusal.past_the_end }
  if request.holds_first {
    plan_holds_first(frames, layer_count, request)
  } else {
    plan_evenly(frames, layer_count, request)
  }
}

// Spreads the change along the passage's silent frames.
fn plan_evenly(frames: [Frame], layer_count: Size, request: Request) -> List<Int> {
  proved require has_layers(frames, layer_count), request.end <= frames.size

  if request.change() < 0 { return shorten(frames, layer_count, request) }
  lengthen(free_frames(frames, request.start, request.end), request.change())
}

// The long holds make as much of the change as they can, and the remainder is spread evenly.
fn plan_holds_first(frames: [Frame], layer_count: Size, request: Request) -> List<Int> {
  proved require has_layers(frames, layer_count), request.end <= frames.size

  // This is decided before anything is cut, so that a refusal is the same as without the option.
  if request.change() < 0 {
    spare = spare_count(frames, speech_column(layer_count), request.start, request.end)
    shortest = request.end - request.start - spare
    if request.length < shortest { fail Refusal.too_short(shortest) }
  }

  long_holds = LongHolds(frames, request.start, request.end, edge: request.end)
  if long_holds.all.is_empty() { return plan_evenly(frames, layer_count, request) }
  share = max(request.change(), -long_holds.can_give)
  copies = resized(frames, long_holds, share)
  if share == request.change() {
    copies
  } else {
    shorten_after(copies, frames, layer_count, request)
  }
}

// The plan in which only the long holds change.
fn resized(frames: [Frame], long_holds: LongHolds, change: Int) -> List<Int> {
  proved require long_holds.are_in(frames), long_holds.can_take(), change >= -long_holds.can_give

  claim result.size == frames.size and result.sum() == frames.size + change
  claim every at, count in result {
    count == 1
      or (count >= 0 and holds.is_late_in_a_hold(frames, long_holds.start, long_holds.end, at))
  }

  claim change > 0 or holds.is_a_cut(frames, long_holds.start, long_holds.end, result)
  claim every column: Int { keeps_every_exposure(frames, result, column) }

  var copies = List.filled(frames.size, 1)
  long_holds.resize(change, edit copies)
  prove every column: Int { keeps_every_exposure(frames, copies, column) } by {
    trades.repeats_can_go(frames, column, List.filled(frames.size, 1), copies, frames.size)
  }

  copies
}

// Makes a cut that isn't enough, and then shortens what it leaves of the passage.
fn shorten_after(cut: [Int], frames: [Frame], layer_count: Size, request: Request) -> List<Int> {
  proved require has_layers(frames, layer_count),
    holds.is_a_cut(frames, request.start, request.end, cut)
  proved require request.length < passage_length(request, cut),
    is_within_reach(frames, speech_column(layer_count), request)

  claim result.size == frames.size and passage_length(request, result) == request.length
  claim stays_inside(frames, request.start, request.end, result)
  claim every column in 0..=speech_column(layer_count) {
    keeps_every_exposure(frames, result, column)
  }

  claim if is_within_reach(frames, picture_column(layer_count), request) {
    keeps_every_exposure(frames, result, picture_column(layer_count))
  }

  left = apply(frames, cut)
  proof lemmas.size_is_the_sum(frames, cut, cut.size)
  remainder = Request { ..request, end: request.end - (frames.size - left.size) }
  proof cutting_costs_nothing(frames, speech_column(layer_count), request, cut, remainder)
  proof cutting_costs_nothing(frames, picture_column(layer_count), request, cut, remainder)
  second = shorten(left, layer_count, remainder) catch _ {
    // So the option adds no refusal, and no panic in the place of one.
    prove false
    panic("cutting long holds leaves the passage's shortest length as it was")
  }

  copies = chain(cut, second)
  proof chains_agree(
    frames,
    picture_column(layer_count),
    request.start,
    request.end,
    cut,
    second,
    copies,
  )
  copies
}

// The plan that does what `cut` does, and then what `second` does to the frames that are left.
fn chain(cut: [Int], second: [Int]) -> List<Int> {
  proved require second.size == cut.sum(), every count in cut { 0 <= count <= 1 }

  claim is_chain(cut, second, result)

  var copies = List<Int>(), kept = 0
  for at, count in cut {
    invariant copies.size == at and kept == cut[..at].sum() and 0 <= kept <= second.size
    invariant left_by(cut, copies, at) == second[..kept]

    copies.push(if count == 0 { 0 } else { second[kept] })
    kept += count
  }

  copies
}

// How many of the frames in `start..end` can be dropped, while each column up to `last_column`
// keeps its order.
pub fn spare_count(frames: [Frame], last_column: Size, start: Size, end: Size) -> Size {
  claim every request: Request {
    if request.start == start and request.end == end {
      is_shortest(frames, last_column, request, end - start - result)
    }
  }

  is_free = free_frames(frames, start, end)
  is_spare = spare_frames(frames, last_column, is_free)
  count = is_spare.count(spare => spare)
  prove every request: Request {
    if request.start == start and request.end == end {
      is_shortest(frames, last_column, request, end - start - count)
    }
  } by {
    no_plan_is_shorter(frames, last_column, request, is_free, is_spare, end - start - count)
  }

  count
}

// Only the passage's silent frames may be repeated or dropped.
fn free_frames(frames: [Frame], start: Size, end: Size) -> List<Bool> {
  List.filled_by(frames.size, at => start <= at < end and not frames[at].is_spoken())
}

// Every free frame gets an equal share, so holds keep their proportions.
fn lengthen(is_free: [Bool], extra: Size) -> List<Int> {
  claim fails == (extra > 0 and not is_free.has(true))
  claim if succeeds {
    result.size == is_free.size and result.sum() == is_free.size + extra
  }

  claim if succeeds {
    every at, count in result { count == 1 or (count > 1 and is_free[at]) }
  }

  if extra > 0 and not is_free.has(true) { fail Refusal.all_spoken }
  spread(extra, is_free).map(share => 1 + share)
}

// Drops frames evenly, and loses a picture only if it has to.
fn shorten(frames: [Frame], layer_count: Size, request: Request) -> List<Int> {
  proved require has_layers(frames, layer_count), request.end <= frames.size, request.change() < 0

  size = request.end - request.start
  surplus = size - request.length
  is_free = free_frames(frames, request.start, request.end)

  // The harmless frames can all go without losing a picture. Plain repeats go first.
  is_harmless = spare_frames(frames, picture_column(layer_count), is_free)
  harmless_count = is_harmless.count(harmless => harmless)
  proof no_plan_is_shorter(
    frames,
    picture_column(layer_count),
    request,
    is_free,
    is_harmless,
    size - harmless_count,
  )
  if surplus <= harmless_count {
    is_repeat =
      List.filled_by(frames.size, at => at + 1 < request.end and frames[at] == frames[at + 1])
    return drop_evenly(is_harmless, is_repeat, surplus)
  }

  // Some pictures have to go too, as when two layers on twos change on alternate frames.
  is_spare = spare_frames(frames, speech_column(layer_count), is_free)
  shortest = size - is_spare.count(spare => spare)
  proof no_plan_is_shorter(frames, speech_column(layer_count), request, is_free, is_spare, shortest)
  if request.length < shortest { fail Refusal.too_short(shortest) }
  drop_evenly(favor_pictures(frames, layer_count, is_harmless, is_spare), is_harmless, surplus)
}

// Drops `surplus` spare frames, and uses up those that go first before it takes any other.
fn drop_evenly(is_spare: [Bool], goes_first: [Bool], surplus: Size) -> List<Int> {
  require goes_first.size == is_spare.size, surplus <= is_spare.count(spare => spare)

  claim result.size == is_spare.size and result.sum() == is_spare.size - surplus
  claim every at, count in result { count == 1 or (count == 0 and is_spare[at]) }

  is_first_choice = List.filled_by(is_spare.size, at => is_spare[at] and goes_first[at])
  is_second_choice = List.filled_by(is_spare.size, at => is_spare[at] and not goes_first[at])
  prove is_spare.count(spare => spare)
    == is_first_choice.count(chosen => chosen) + is_second_choice.count(chosen => chosen)

  first_amount = min(surplus, is_first_choice.count(chosen => chosen))
  first_drops = spread(first_amount, is_first_choice)
  second_drops = spread(surplus - first_amount, is_second_choice)
  List.filled_by(is_spare.size, at => 1 - first_drops[at] - second_drops[at])
}

// Finds a largest set of free frames that can all be dropped, while every exposure keeps a frame.
// An exposure is a run of frames on which a column doesn't change, so a gap in a layer or a pause
// in the speech is one too. A free frame is kept only if it's an exposure's last chance. Waiting
// that long lets it serve as many other exposures as any frame could.
fn spare_frames(frames: [Frame], last_column: Size, is_free: [Bool]) -> List<Bool> {
  require is_free.size == frames.size

  claim result.size == frames.size and every at, spare in result { is_free[at] or not spare }
  claim every column in 0..=last_column { spares_no_exposure(frames, result, column, frames.size) }
  claim keeps_only_last_chances(frames, last_column, is_free, result)

  var is_spare = List<Bool>(), exposure_starts = List.filled(last_column + 1, 0), last_kept = -1
  for at in 0..frames.size {
    invariant -1 <= last_kept < at and (last_kept < 0 or not is_spare[last_kept])
    invariant every i in last_kept + 1..at { is_spare[i] }

    // So far, enough frames have been kept, and none that didn't have to be.
    invariant keeps_only_last_chances(frames, last_column, is_free, is_spare)
      and every column in 0..=last_column { spares_no_exposure(frames, is_spare, column, at) }

    // The list holds where each column's current exposure began.
    invariant every column, start in exposure_starts { start == exposure_start(frames, column, at) }

    var is_kept = not is_free[at]
    for column in 0..exposure_starts.size {
      if ends_exposure(frames, column, at) {
        if last_kept < exposure_starts[column] { is_kept = true }
        exposure_starts[column] = at + 1
      }
    }

    if is_kept { last_kept = at }
    is_spare.push(not is_kept)
  }

  is_spare
}

// `spare_frames` may leave a pause with only its last frame, though the speech goes on to show that
// picture. This spares that harmless frame, and in its place keeps the last one above that isn't.
fn favor_pictures(
  frames: [Frame],
  layer_count: Size,
  is_harmless: [Bool],
  take is_spare: List<Bool>,
) -> List<Bool> {
  proved require is_harmless.size == frames.size, is_spare.size == frames.size
  proved require every column in 0..=speech_column(layer_count) {
    spares_no_exposure(frames, is_harmless, column, frames.size)
      and spares_no_exposure(frames, is_spare, column, frames.size)
  }

  claim result.size == frames.size
    and result.count(spare => spare) == (old is_spare).count(spare => spare)
  claim every at, spare in result { not spare or is_harmless[at] or (old is_spare)[at] }
  claim every column in 0..=speech_column(layer_count) {
    spares_no_exposure(frames, result, column, frames.size)
  }

  var last_picture = -1
  for at in 0..frames.size - 1 {
    invariant -1 <= last_picture < at and every i in last_picture + 1..at { is_harmless[i] }

    if not is_harmless[at] {
      last_picture = at
    } else if not is_spare[at] and not is_spare[at + 1] {
      is_spare.swap(last_picture, at)
    }
  }

  is_spare
}

// Whether each exposure that ends in the first `n` frames has a frame that isn't spare.
spec fn spares_no_exposure(frames: [Frame], is_spare: [Bool], column: Int, n: Int) -> Bool {
  every at in 0..n {
    if changes_after(frames, column, at) {
      any i in exposure_start(frames, column, at)..at + 1 {
        0 <= i < is_spare.size and not is_spare[i]
      }
    }
  }
}

// Dropping all the frames that `spare_frames` finds gives the shortest passage that there is.
proof fn no_plan_is_shorter(
  frames: [Frame],
  last_column: Int,
  request: Request,
  is_free: [Bool],
  is_spare: [Bool],
  shortest: Int,
) {
  require last_column >= 0,
    frames.size <= 1 << 48,
    is_free.size == frames.size,
    is_spare.size == frames.size
  require every at, free in is_free {
    free == (request.start <= at < request.end and frames[at].sound is none)
  }

  require every at, spare in is_spare { is_free[at] or not spare }
  require every column in 0..=last_column {
    spares_no_exposure(frames, is_spare, column, frames.size)
  }

  require keeps_only_last_chances(frames, last_column, is_free, is_spare)
  require shortest == request.end - request.start - is_spare.count(spare => spare)
  claim is_shortest(frames, last_column, request, shortest)

  prove every copies: [Int] {
    if is_valid_plan(frames, last_column, request, copies) {
      passage_length(request, copies) >= shortest
    }
  } by {
    prove every column in 0..=last_column { keeps_every_exposure(frames, copies, column) } by {
      order_needs_every_exposure(frames, copies, column)
    }

    no_plan_drops_more(frames, last_column, is_free, is_spare, copies, frames.size)
  }

  // Dropping every spare frame is a valid plan, and it has that length.
  spec tightest = is_spare.map(spare => if spare { 0 } else { 1 })
  prove every column in 0..=last_column {
    order_of(copied(frames, tightest, frames.size), column) == order_of(frames, column)
  } by {
    order_is_kept(frames, tightest, column)
  }
}

fn ends_exposure(frames: [Frame], column: Size, at: Size) -> Bool {
  require at < frames.size

  claim result == changes_after(frames, column, at)

  at + 1 == frames.size or not frames[at].matches(frames[at + 1], column)
}

pub fn apply(frames: [Frame], copies: [Int]) -> List<Frame> {
  require copies.size == frames.size

  claim result == copied(frames, copies, frames.size)

  var retimed = List<Frame>()
  retimed.reserve(copies.sum())
  for at, frame in frames {
    invariant retimed == copied(frames, copies, at)

    retimed.grow_by(copies[at], frame)
  }

  retimed
}
