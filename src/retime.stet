// Makes the revised sheet, by moving all that's written on the old one to its new frames.
import ./brackets { brackets_enclose_turns }
import ./notes { notes_follow, notes_stay_in_their_holds }
import ./proofs/copies as lemmas { copied }
import ./proofs/order { order_is_kept, order_of, pictures_are_a_column, pictures_of }
import ./proofs/trades { no_sound_moves }
import ./rests { Change }
import ./sheet { Sheet }
import ./sync
import ./timing { Refusal, Request, is_valid_plan, passage_length }

pub fn retime(sheet: Sheet, request: Request) -> Sheet {
  // The passage has exactly the requested length, between frames that haven't changed.
  claim if succeeds {
    result.frames.size == sheet.frames.size - (request.end - request.start) + request.length
      and result.frames[..request.start] == sheet.frames[..request.start]
      and result.frames[request.start + request.length..] == sheet.frames[request.end..]
  }

  // Each layer shows the same drawings in the same order, so none has lost all of its frames. The
  // last column is the speech, so no pause is lost either, and none is put inside a sound.
  claim if succeeds {
    every column in 0..=sheet.speech_column() {
      order_of(result.frames, column) == order_of(sheet.frames, column)
    }
  }

  // The spoken frames are the same ones, with the same drawings: none is added or lost.
  claim if succeeds {
    result.frames.filter(frame => frame.sound is not none)
      == sheet.frames.filter(frame => frame.sound is not none)
  }

  // The layers are retimed together. Each old frame appears whole, some number of times, in its
  // turn, and its notes go with it, or stay with what's left of its hold. With --holds-first, the
  // frames of action appear once each, if the long holds can make the change. Each bracket is one
  // of the animator's turns.
  claim if succeeds {
    any copies: [Int] {
      is_valid_plan(sheet.frames, sheet.speech_column(), request, copies)
        and passage_length(request, copies) == request.length
        and result.frames == copied(sheet.frames, copies, copies.size)
        and timing.spares_the_action(sheet.frames, request, copies)
        and notes_follow(sheet, copies, result.notes)
        and notes_stay_in_their_holds(sheet, copies, result.notes)
        and brackets_enclose_turns(sheet, copies, result.layers)
    }
  }

  // So no frame shows drawings together that the animator never put together.
  claim if succeeds {
    every frame in result.frames { sheet.frames.has(frame) }
  }

  // No picture is lost if the request can be met without losing one.
  claim if succeeds {
    every copies: [Int] {
      if is_valid_plan(sheet.frames, sheet.speech_column(), request, copies)
          and passage_length(request, copies) == request.length
          and pictures_of(copied(sheet.frames, copies, copies.size)) == pictures_of(sheet.frames) {
        pictures_of(result.frames) == pictures_of(sheet.frames)
      }
    }
  }

  // The layers keep their names, and their order from back to front.
  claim if succeeds {
    result.layers.map(layer => layer.name) == sheet.layers.map(layer => layer.name)
  }

  // A passage that has a silent frame can always be lengthened.
  claim if request.end <= sheet.frames.size
      and request.length >= request.end - request.start
      and any at in request.start..request.end { sheet.frames[at].sound is none } {
    succeeds
  }

  // A passage that's on the sheet is refused only if no plan that keeps the rules has that length.
  claim if fails and request.end <= sheet.frames.size {
    not any copies: [Int] {
      is_valid_plan(sheet.frames, sheet.speech_column(), request, copies)
        and passage_length(request, copies) == request.length
    }
  }

  // The length that a refusal offers is the least that any such plan has.
  claim if fails Refusal.too_short(shortest) {
    timing.is_shortest(sheet.frames, sheet.speech_column(), request, shortest)
  }

  // Whether it's refused, and why, depends only on the passage and the length. So --holds-first
  // changes neither.
  spec size = request.end - request.start
  claim (fails Refusal.past_the_end) == (request.end > sheet.frames.size)
  claim if request.end <= sheet.frames.size {
    is_all_spoken = every at in request.start..request.end { sheet.frames[at].sound is not none }
    (fails Refusal.all_spoken) == (request.length > size and is_all_spoken)
  }

  claim if timing.spare_count(
    sheet.frames,
    sheet.speech_column(),
    request.start,
    request.end,
  ) returns spare {
    (fails Refusal.too_short(_))
        == (request.end <= sheet.frames.size and request.length < size - spare)
      and if fails Refusal.too_short(shortest) { shortest == size - spare }
  }

  copies = timing.plan(sheet.frames, sheet.layers.size, request)
  revised = revise(sheet, copies)
  spec frames = copied(sheet.frames, copies, copies.size)
  proof lemmas.size_is_the_sum(sheet.frames, copies, copies.size)
  proof lemmas.single_copies_change_nothing(sheet.frames, copies, 0, request.start)
  proof lemmas.single_copies_change_nothing(sheet.frames, copies, request.end, copies.size)
  proof lemmas.earlier_frames_come_first(sheet.frames, copies, request.start, copies.size)
  proof lemmas.no_frame_is_invented(sheet.frames, copies, copies.size)
  proof lemmas.speech_is_kept(sheet.frames, copies, copies.size)
  prove every column in 0..=sheet.speech_column() {
    order_of(frames, column) == order_of(sheet.frames, column)
  } by {
    // The plan leaves every exposure a frame, and that's what keeps the order.
    order_is_kept(sheet.frames, copies, column)
  }

  prove every other: [Int] {
    if is_valid_plan(sheet.frames, sheet.speech_column(), request, other)
        and passage_length(request, other) == request.length
        and pictures_of(copied(sheet.frames, other, other.size)) == pictures_of(sheet.frames) {
      pictures_of(frames) == pictures_of(sheet.frames)
    }
  } by {
    lemmas.no_frame_is_invented(sheet.frames, other, other.size)
    pictures_are_a_column(copied(sheet.frames, other, other.size), sheet.layers.size)
    pictures_are_a_column(frames, sheet.layers.size)
    prove is_valid_plan(sheet.frames, sheet.picture_column(), request, other)
    order_is_kept(sheet.frames, copies, sheet.picture_column())
  }

  revised
}

// A revised sheet, and any rests that made up for its passage's new length.
pub data Revision { sheet: Sheet, changes: List<Change> }

// Retimes a passage without moving any sound.
pub fn retime_in_sync(sheet: Sheet, request: Request) -> Revision {
  // The sheet is as long as before. Every sound is on the same frames, with the same drawings.
  claim if succeeds {
    result.sheet.frames.size == sheet.frames.size and every at, frame in result.sheet.frames {
      frame == sheet.frames[at] or (frame.sound is none and sheet.frames[at].sound is none)
    }
  }

  // Each layer shows the same drawings in the same order, so none has lost all of its frames.
  claim if succeeds {
    every column in 0..=sheet.speech_column() {
      order_of(result.sheet.frames, column) == order_of(sheet.frames, column)
    }
  }

  // The passage has exactly the requested length. Outside it only rests change, and each keeps its
  // first two frames. The notes move as they do without the option. With --holds-first, the frames
  // of action appear once each, if the long holds that are retimed with them can make the change.
  // Each bracket is one of the animator's turns.
  claim if succeeds {
    any copies: [Int] {
      sync.changes_only_rests(sheet.frames, request, copies)
        and sync.spares_the_action(sheet.frames, request, copies)
        and result.sheet.frames == copied(sheet.frames, copies, copies.size)
        and notes_follow(sheet, copies, result.sheet.notes)
        and notes_stay_in_their_holds(sheet, copies, result.sheet.notes)
        and brackets_enclose_turns(sheet, copies, result.sheet.layers)
    }
  }

  claim if succeeds {
    result.sheet.layers.map(layer => layer.name) == sheet.layers.map(layer => layer.name)
  }

  // A passage has one range. Every refusal gives it, and just the lengths in it are accepted.
  claim (fails sync.Refusal.past_the_end) == (request.end > sheet.frames.size)
  claim if request.end <= sheet.frames.size {
    range = sync.lengths(sheet.frames, sheet.layers.size, request.start, request.end)
    succeeds == (range.0 <= request.length <= range.1)
  }

  claim if fails sync.Refusal.out_of_range(least, greatest) {
    (least, greatest) == sync.lengths(sheet.frames, sheet.layers.size, request.start, request.end)
  }

  plan = sync.plan(sheet.frames, sheet.layers.size, request)
  proof lemmas.size_is_the_sum(sheet.frames, plan.copies, plan.copies.size)
  proof no_sound_moves(sheet.frames, plan.copies, plan.copies.size)
  prove every column in 0..=sheet.speech_column() {
    order_of(copied(sheet.frames, plan.copies, plan.copies.size), column)
      == order_of(sheet.frames, column)
  } by {
    order_is_kept(sheet.frames, plan.copies, column)
  }

  Revision { sheet: revise(sheet, plan.copies), changes: plan.changes }
}

// Makes `copies[at]` copies of each frame, and moves the brackets and the notes to match.
pub fn revise(sheet: Sheet, copies: [Int]) -> Sheet {
  proved require copies.size == sheet.frames.size, every count in copies { count >= 0 }

  claim result.frames == copied(sheet.frames, copies, copies.size)
  claim notes_follow(sheet, copies, result.notes)
  claim notes_stay_in_their_holds(sheet, copies, result.notes)
  claim brackets_enclose_turns(sheet, copies, result.layers)
  claim result.layers.map(layer => layer.name) == sheet.layers.map(layer => layer.name)

  frames = timing.apply(sheet.frames, copies)
  positions = new_positions(copies)
  layers = brackets.moved(sheet, positions, frames)
  Sheet { layers, frames, notes: notes.moved(sheet, positions) }
}

// Returns where each old frame begins in the revised sheet, and then where that sheet ends. A
// dropped frame has the position of the next one that's kept.
fn new_positions(copies: [Int]) -> List<Int> {
  claim result.size == copies.size + 1
    and every at, position in result { position == copies[..at].sum() }

  var positions: List<Int> = [0]
  for at, count in copies { positions.push(positions[at] + count) }
  positions
}
