// Makes the revised sheet, by moving all that's written on the old one to its new frames.
import ./proofs/copies as lemmas { copied }
import ./proofs/order { order_is_kept, order_of, pictures_are_a_column, pictures_of }
import ./proofs/trades { no_sound_moves }
import ./rests { Change }
import ./sheet { Cycle, Frame, Layer, Note, Sheet, show_the_same }
import ./sync
import ./timing { Refusal, Request, is_valid_plan, passage_length }

pub fn retime(sheet: Sheet, request: Request) -> Sheet {
  // The passage has exactly the requested length, between frames that haven't changed.
  claim if succeeds {
    result.frames.size == sheet.frames.size - (request.end - request.start) + request.length
      and result.frames[..request.start] == sheet.frames[..request.start]
      and result.frames[request.start + request.length..] == sheet.frames[request.end..]
  }

  // Each layer shows the same drawings in the same order, so none has lost all of its frames. The
  // last column is the speech, so no pause is lost either, and none is put inside a sound.
  claim if succeeds {
    every column in 0..=sheet.speech_column() {
      order_of(result.frames, column) == order_of(sheet.frames, column)
    }
  }

  // The spoken frames are the same ones, with the same drawings: none is added or lost.
  claim if succeeds {
    result.frames.filter(frame => frame.sound is not none)
      == sheet.frames.filter(frame => frame.sound is not none)
  }

  // The layers are retimed together. Each old frame appears whole, some number of times, in its
  // turn, and its notes go with it, or stay with what's left of its hold. With --holds-first, the
  // frames of action appear once each, if the long holds can make the change. Each bracket is one
  // of the animator's turns.
  claim if succeeds {
    any copies: [Int] {
      is_valid_plan(sheet.frames, sheet.speech_column(), request, copies)
        and passage_length(request, copies) == request.length
        and result.frames == copied(sheet.frames, copies, copies.size)
        and timing.spares_the_action(sheet.frames, request, copies)
        and notes_follow(sheet, copies, result.notes)
        and notes_stay_in_their_holds(sheet, copies, result.notes)
        and brackets_enclose_turns(sheet, copies, result.layers)
    }
  }

  // So no frame shows drawings together that the animator never put together.
  claim if succeeds {
    every frame in result.frames { sheet.frames.has(frame) }
  }

  // No picture is lost if the request can be met without losing one.
  claim if succeeds {
    every copies: [Int] {
      if is_valid_plan(sheet.frames, sheet.speech_column(), request, copies)
          and passage_length(request, copies) == request.length
          and pictures_of(copied(sheet.frames, copies, copies.size)) == pictures_of(sheet.frames) {
        pictures_of(result.frames) == pictures_of(sheet.frames)
      }
    }
  }

  // The layers keep their names, and their order from back to front.
  claim if succeeds {
    result.layers.map(layer => layer.name) == sheet.layers.map(layer => layer.name)
  }

  // A passage that has a silent frame can always be lengthened.
  claim if request.end <= sheet.frames.size
      and request.length >= request.end - request.start
      and any at in request.start..request.end { sheet.frames[at].sound is none } {
    succeeds
  }

  // A passage that's on the sheet is refused only if no plan that keeps the rules has that length.
  claim if fails and request.end <= sheet.frames.size {
    not any copies: [Int] {
      is_valid_plan(sheet.frames, sheet.speech_column(), request, copies)
        and passage_length(request, copies) == request.length
    }
  }

  // The length that a refusal offers is the least that any such plan has.
  claim if fails Refusal.too_short(shortest) {
    timing.is_shortest(sheet.frames, sheet.speech_column(), request, shortest)
  }

  // Whether it's refused, and why, depends only on the passage and the length. So --holds-first
  // changes neither.
  spec size = request.end - request.start
  claim (fails Refusal.past_the_end) == (request.end > sheet.frames.size)
  claim if request.end <= sheet.frames.size {
    is_all_spoken = every at in request.start..request.end { sheet.frames[at].sound is not none }
    (fails Refusal.all_spoken) == (request.length > size and is_all_spoken)
  }

  claim if timing.spare_count(
    sheet.frames,
    sheet.speech_column(),
    request.start,
    request.end,
  ) returns spare {
    (fails Refusal.too_short(_))
        == (request.end <= sheet.frames.size and request.length < size - spare)
      and if fails Refusal.too_short(shortest) { shortest == size - spare }
  }

  copies = timing.plan(sheet.frames, sheet.layers.size, request)
  revised = revise(sheet, copies)
  spec frames = copied(sheet.frames, copies, copies.size)
  proof lemmas.size_is_the_sum(sheet.frames, copies, copies.size)
  proof lemmas.single_copies_change_nothing(sheet.frames, copies, 0, request.start)
  proof lemmas.single_copies_change_nothing(sheet.frames, copies, request.end, copies.size)
  proof lemmas.earlier_frames_come_first(sheet.frames, copies, request.start, copies.size)
  proof lemmas.no_frame_is_invented(sheet.frames, copies, copies.size)
  proof lemmas.speech_is_kept(sheet.frames, copies, copies.size)
  prove every column in 0..=sheet.speech_column() {
    order_of(frames, column) == order_of(sheet.frames, column)
  } by {
    order_is_kept(sheet.frames, copies, column)
  }

  prove every other: [Int] {
    if is_valid_plan(sheet.frames, sheet.speech_column(), request, other)
        and passage_length(request, other) == request.length
        and pictures_of(copied(sheet.frames, other, other.size)) == pictures_of(sheet.frames) {
      pictures_of(frames) == pictures_of(sheet.frames)
    }
  } by {
    lemmas.no_frame_is_invented(sheet.frames, other, other.size)
    pictures_are_a_column(copied(sheet.frames, other, other.size), sheet.layers.size)
    pictures_are_a_column(sheet.frames, sheet.layers.size)
    pictures_are_a_column(frames, sheet.layers.size)
    prove is_valid_plan(sheet.frames, sheet.picture_column(), request, other)
    order_is_kept(sheet.frames, copies, sheet.picture_column())
  }

  revised
}

// A revised sheet, and any rests that made up for its passage's new length.
pub data Revision { sheet: Sheet, changes: List<Change> }

// Retimes a passage without moving any sound.
pub fn retime_in_sync(sheet: Sheet, request: Request) -> Revision {
  // The sheet is as long as before. Every sound is on the same frames, with the same drawings.
  claim if succeeds {
    result.sheet.frames.size == sheet.frames.size and every at, frame in result.sheet.frames {
      frame == sheet.frames[at] or (frame.sound is none and sheet.frames[at].sound is none)
    }
  }

  // Each layer shows the same drawings in the same order, so none has lost all of its frames.
  claim if succeeds {
    every column in 0..=sheet.speech_column() {
      order_of(result.sheet.frames, column) == order_of(sheet.frames, column)
    }
  }

  // The passage has exactly the requested length. Outside it only rests change, and each keeps its
  // first two frames. The notes move as they do without the option. With --holds-first, the frames
  // of action appear once each, if the long holds that are retimed with them can make the change.
  // Each bracket is one of the animator's turns.
  claim if succeeds {
    any copies: [Int] {
      sync.changes_only_rests(sheet.frames, request, copies)
        and sync.spares_the_action(sheet.frames, request, copies)
        and result.sheet.frames == copied(sheet.frames, copies, copies.size)
        and notes_follow(sheet, copies, result.sheet.notes)
        and notes_stay_in_their_holds(sheet, copies, result.sheet.notes)
        and brackets_enclose_turns(sheet, copies, result.sheet.layers)
    }
  }

  claim if succeeds {
    result.sheet.layers.map(layer => layer.name) == sheet.layers.map(layer => layer.name)
  }

  // A passage has one range. Every refusal gives it, and just the lengths in it are accepted.
  claim (fails sync.Refusal.past_the_end) == (request.end > sheet.frames.size)
  claim if request.end <= sheet.frames.size {
    range = sync.lengths(sheet.frames, sheet.layers.size, request.start, request.end)
    succeeds == (range.0 <= request.length <= range.1)
  }

  claim if fails sync.Refusal.out_of_range(least, greatest) {
    (least, greatest) == sync.lengths(sheet.frames, sheet.layers.size, request.start, request.end)
  }

  plan = sync.plan(sheet.frames, sheet.layers.size, request)
  proof lemmas.size_is_the_sum(sheet.frames, plan.copies, plan.copies.size)
  proof no_sound_moves(sheet.frames, plan.copies, plan.copies.size)
  prove every column in 0..=sheet.speech_column() {
    order_of(copied(sheet.frames, plan.copies, plan.copies.size), column)
      == order_of(sheet.frames, column)
  } by {
    order_is_kept(sheet.frames, plan.copies, column)
  }

  Revision { sheet: revise(sheet, plan.copies), changes: plan.changes }
}

// Makes `copies[at]` copies of each frame, and moves the brackets and the notes to match.
fn revise(sheet: Sheet, copies: [Int]) -> Sheet {
  proved require copies.size == sheet.frames.size, every count in copies { count >= 0 }

  claim result.frames == copied(sheet.frames, copies, copies.size)
  claim notes_follow(sheet, copies, result.notes)
  claim notes_stay_in_their_holds(sheet, copies, result.notes)
  claim brackets_enclose_turns(sheet, copies, result.layers)
  claim result.layers.map(layer => layer.name) == sheet.layers.map(layer => layer.name)

  frames = timing.apply(sheet.frames, copies)
  positions = new_positions(copies)
  var layers = List<Layer>()
  for index, layer in sheet.layers {
    invariant layers.size == index and every i, made in layers {
      every bracket in made.cycles {
        any cycle in sheet.layers[i].cycles { is_a_turn(bracket, cycle, positions) }
      }
    }

    cycles = layer.cycles.flat_map(cycle => surviving_cycles(cycle, positions, frames, index))
    layers.push(Layer { name: layer.name, cycles })
  }

  homes = note_homes(sheet.frames, positions)
  Sheet { layers, frames, notes: sheet.notes.map(note => moved_note(note, positions, homes)) }
}

// Whether each bracket encloses exactly what became of one whole turn of a cycle in its layer.
spec fn brackets_enclose_turns(sheet: Sheet, copies: [Int], layers: [Layer]) -> Bool {
  positions = range_list(0, copies.size + 1).map(at => copies[..at].sum())
  layers.size == sheet.layers.size and every index, layer in layers {
    every bracket in layer.cycles {
      any cycle in sheet.layers[index].cycles { is_a_turn(bracket, cycle, positions) }
    }
  }
}

// `positions` has where each old frame begins in the revised sheet.
spec fn is_a_turn(bracket: Cycle, cycle: Cycle, positions: [Int]) -> Bool {
  cycle.end < positions.size and any first in cycle.start..=cycle.end - cycle.period {
    (first - cycle.start) % cycle.period == 0
      and bracket.start == positions[first]
      and bracket.start + bracket.period == positions[first + cycle.period]
  }
}

// Whether the notes are the same ones, each on its new row.
spec fn notes_follow(sheet: Sheet, copies: [Int], moved: [Note]) -> Bool {
  moved.size == sheet.notes.size and every at, note in sheet.notes {
    moved[at].text == note.text
      and moved[at].is_beside == note.is_beside
      and is_new_row(note, sheet.frames, copies, moved[at].row)
  }
}

// A note goes to the row after all the copies of the frames above it. That's its own frame's first
// copy, or the next frame if its own was dropped. But one that's beside a frame goes a row back, if
// all that's left of its hold is above it.
spec fn is_new_row(note: Note, frames: [Frame], copies: [Int], row: Int) -> Bool {
  if note.row == 0 { return row == 0 }
  if note.row > copies.size + 1 { return false }
  above = copies[..note.row - 1].sum()
  if not note.is_beside { return row == above + 1 }
  every start in 0..note.row {
    every end in note.row..=copies.size {
      if is_hold(frames, start, end) {
        row == if copies[..start].sum() < above == copies[..end].sum() { above } else { above + 1 }
      }
    }
  }
}

// Whether each note that was beside a hold is still beside it, if any frame of the hold is left.
spec fn notes_stay_in_their_holds(sheet: Sheet, copies: [Int], moved: [Note]) -> Bool {
  moved.size == sheet.notes.size and every at, note in sheet.notes {
    every start in 0..=copies.size {
      every end in start..=copies.size {
        if note.is_beside
            and start < note.row <= end
            and is_hold(sheet.frames, start, end)
            and copies[..start].sum() < copies[..end].sum() {
          copies[..start].sum() < moved[at].row <= copies[..end].sum()
        }
      }
    }
  }
}

// Whether `start..end` is a whole run of frames on which no layer changes.
spec fn is_hold(frames: [Frame], start: Int, end: Int) -> Bool {
  0 <= start < end <= frames.size
    and (start == 0 or frames[start - 1].stack != frames[start].stack)
    and (end == frames.size or frames[end].stack != frames[start].stack)
    and every at in start..end { frames[at].stack == frames[start].stack }
}

// Returns where each old frame begins in the revised sheet, and then where that sheet ends. A
// dropped frame has the position of the next one that's kept.
fn new_positions(copies: [Int]) -> List<Int> {
  claim result.size == copies.size + 1
    and every at, position in result { position == copies[..at].sum() }

  var positions: List<Int> = [0]
  for at, count in copies { positions.push(positions[at] + count) }
  positions
}

// Returns the position of the new frame that takes the notes beside each old one. A hold that's
// wholly gone always has a next frame, since the last hold has a drawing that must keep one.
fn note_homes(frames: [Frame], positions: [Int]) -> List<Int> {
  require positions.size == frames.size + 1

  claim result.size == frames.size and are_homes(frames, positions, result)

  var homes = List<Int>(), start = 0
  for end in 1..frames.size + 1 {
    invariant homes.size == start and start < end and are_homes(frames, positions, homes)
    invariant start == frames.size
      or (end <= frames.size and (start == 0 or frames[start - 1].stack != frames[start].stack))
    invariant every at in start..min(end, frames.size) { frames[at].stack == frames[start].stack }

    if end < frames.size and frames[end].stack == frames[start].stack { continue }
    for at in start..end {
      is_past_its_hold = positions[start] < positions[at] == positions[end]
      homes.push(if is_past_its_hold { positions[at] - 1 } else { positions[at] })
    }

    start = end
  }

  homes
}

// Whether each frame's notes stay at its position, unless all that's left of its hold is above it.
spec fn are_homes(frames: [Frame], positions: [Int], homes: [Int]) -> Bool {
  positions.size == frames.size + 1 and every at, home in homes {
    every start in 0..=at {
      every end in at + 1..=frames.size {
        if is_hold(frames, start, end) {
          home == positions[at] - Int(positions[start] < positions[at] == positions[end])
        }
      }
    }
  }
}

fn moved_note(note: Note, positions: [Int], homes: [Int]) -> Note {
  if note.row == 0 { return note }
  position = if note.is_beside { homes[note.row - 1] } else { positions[note.row - 1] }
  Note { ..note, row: position + 1 }
}

// Returns the brackets that can still be written for a cycle, given the retimed frames. Retiming
// may leave its turns unequal, and then only a run of equal turns at either end keeps a bracket.
fn surviving_cycles(cycle: Cycle, positions: [Int], frames: [Frame], layer: Int) -> List<Cycle> {
  require cycle.end < positions.size

  claim every bracket in result { is_a_turn(bracket, cycle, positions) }

  // Each run of equal whole turns is a cycle of its own.
  var runs = List<Cycle>()
  for turn in 0..(cycle.end - cycle.start) / cycle.period {
    first = cycle.start + turn * cycle.period
    (start, end) = (positions[first], positions[first + cycle.period])
    if start == end { continue }
    if edit runs.last() is some(run)
        and end - start == run.period
        and goes_on(run, end, frames, layer) {
      run.end = end
    } else {
      runs.push(Cycle { start, period: end - start, end })
    }
  }

  if runs.size > 1 {
    runs = [runs[0], runs[runs.size - 1]].filter(run => run.end - run.start > run.period)
  }

  // An unfinished turn joins the run that's just above it, if it matches a turn's beginning.
  start = positions[cycle.end - (cycle.end - cycle.start) % cycle.period]
  end = positions[cycle.end]
  if edit runs.last() is some(run)
      and run.end == start
      and end - start <= run.period
      and goes_on(run, end, frames, layer) {
    run.end = end
  }

  runs
}

// Whether more colons below the cycle would give the layer's frames as far as `end`.
fn goes_on(cycle: Cycle, end: Int, frames: [Frame], layer: Int) -> Bool {
  every at in cycle.end..end { show_the_same(frames[at], frames[at - cycle.period], layer) }
}
