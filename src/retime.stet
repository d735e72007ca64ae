// Makes the revised sheet, by moving all that's written on the old one to its new frames.
import ./sheet { Layer, Note, Sheet }
import ./timing { Request }

pub fn retime(sheet: Sheet, request: Request) -> Sheet {
  copies = timing.plan(sheet.frames, sheet.layers.size, request)
  frames = timing.apply(sheet.frames, copies)
  positions = new_positions(copies)
  Sheet {
    layers: sheet.layers.map(layer => Layer { name: layer.name }),
    frames,
    notes: sheet.notes.map(note => moved_note(note, positions)),
  }
}

// Returns where each old frame begins in the revised sheet, and then where that sheet ends. A
// dropped frame has the position of the next one that's kept.
fn new_positions(copies: [Int]) -> List<Int> {
  var positions: List<Int> = [0]
  for at, count in copies { positions.push(positions[at] + count) }
  positions
}

// A dropped frame's note goes to the next frame. There always is one, since the plan drops a
// hold's earlier frames before its last, and never a whole passage.
fn moved_note(note: Note, positions: [Int]) -> Note {
  if note.row == 0 { note } else { Note { ..note, row: positions[note.row - 1] + 1 } }
}
