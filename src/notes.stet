// Moves a sheet's notes to the rows of its retimed frames.
import ./sheet { Frame, Note, Sheet }

// `positions` has where each old frame begins in the revised sheet, and then where that sheet ends.
pub fn moved(sheet: Sheet, positions: [Int]) -> List<Note> {
  homes = note_homes(sheet.frames, positions)
  sheet.notes.map(note => moved_note(note, positions, homes))
}

fn moved_note(note: Note, positions: [Int], homes: [Int]) -> Note {
  if note.row == 0 { return note }
  position = if note.is_beside { homes[note.row - 1] } else { positions[note.row - 1] }
  Note { ..note, row: position + 1 }
}

// Returns the position of the new frame that takes the notes beside each old one. A hold that's
// wholly gone always has a next frame, since the last hold has a drawing that must keep one.
fn note_homes(frames: [Frame], positions: [Int]) -> List<Int> {
  require positions.size == frames.size + 1

  claim result.size == frames.size and are_homes(frames, positions, result)

  var homes = List<Int>(), start = 0
  for end in 1..frames.size + 1 {
    invariant homes.size == start and start < end and are_homes(frames, positions, homes)
    invariant start == frames.size
      or (end <= frames.size and (start == 0 or frames[start - 1].stack != frames[start].stack))
    invariant every at in start..min(end, frames.size) { frames[at].stack == frames[start].stack }

    if end < frames.size and frames[end].stack == frames[start].stack { continue }
    for at in start..end {
      is_past_its_hold = positions[start] < positions[at] == positions[end]
      homes.push(if is_past_its_hold { positions[at] - 1 } else { positions[at] })
    }

    start = end
  }

  homes
}

// Whether each frame's notes stay at its position, unless all that's left of its hold is above it.
spec fn are_homes(frames: [Frame], positions: [Int], homes: [Int]) -> Bool {
  positions.size == frames.size + 1 and every at, home in homes {
    every start in 0..=at {
      every end in at + 1..=frames.size {
        if is_hold(frames, start, end) {
          home == positions[at] - Int(positions[start] < positions[at] == positions[end])
        }
      }
    }
  }
}

// Whether the notes are the same ones, each on its new row.
pub spec fn notes_follow(sheet: Sheet, copies: [Int], moved: [Note]) -> Bool {
  moved.size == sheet.notes.size and every at, note in sheet.notes {
    moved[at].text == note.text
      and moved[at].is_beside == note.is_beside
      and is_new_row(note, sheet.frames, copies, moved[at].row)
  }
}

// A note goes to the row after all the copies of the frames above it. That's its own frame's first
// copy, or the next frame if its own was dropped. But one that's beside a frame goes a row back, if
// all that's left of its hold is above it.
spec fn is_new_row(note: Note, frames: [Frame], copies: [Int], row: Int) -> Bool {
  if note.row == 0 { return row == 0 }
  if note.row > copies.size + 1 { return false }
  above = copies[..note.row - 1].sum()
  if not note.is_beside { return row == above + 1 }
  every start in 0..note.row {
    every end in note.row..=copies.size {
      if is_hold(frames, start, end) {
        row == if copies[..start].sum() < above == copies[..end].sum() { above } else { above + 1 }
      }
    }
  }
}

// Whether each note that was beside a hold is still beside it, if any frame of the hold is left.
pub spec fn notes_stay_in_their_holds(sheet: Sheet, copies: [Int], moved: [Note]) -> Bool {
  moved.size == sheet.notes.size and every at, note in sheet.notes {
    every start in 0..=copies.size {
      every end in start..=copies.size {
        if note.is_beside
            and start < note.row <= end
            and is_hold(sheet.frames, start, end)
            and copies[..start].sum() < copies[..end].sum() {
          copies[..start].sum() < moved[at].row <= copies[..end].sum()
        }
      }
    }
  }
}

// Whether `start..end` is a whole run of frames on which no layer changes.
spec fn is_hold(frames: [Frame], start: Int, end: Int) -> Bool {
  0 <= start < end <= frames.size
    and (start == 0 or frames[start - 1].stack != frames[start].stack)
    and (end == frames.size or frames[end].stack != frames[start].stack)
    and every at in start..end { frames[at].stack == frames[start].stack }
}
