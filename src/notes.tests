import ./model
import ./reader
import ./retime { retime, retime_in_sync }
import ./samples { Ends, Sample }
import ./sync_model
import ./timing { Request }
import ./writer

fn revised_text(text: Str, request: Request) -> Text {
  writer.shorthand(retime(reader.parse(text), request))
}

test "a note stays with the first copy of its frame" {
  text = "# top\nframe A speech\n1 a . # in\n# turn\n2 b . # out\n# foot"
  expect revised_text(text, Request { start: 0, end: 2, length: 4 }) == """
    # top
    frame  A  speech
        1  a  .       # in
        2  |  .
    # turn
        3  b  .       # out
        4  |  .
    # foot

    """
}

test "a dropped frame's note moves to the next frame of its hold" {
  text = "frame A speech\n1 a . # one\n2 | . # two\n3 b .\n4 | . # four"
  expect revised_text(text, Request { start: 0, end: 2, length: 1 })
    == "frame  A  speech\n    1  a  .       # one  # two\n    2  b  .\n    3  |  .       # four\n"
  expect revised_text("frame A speech\n1 a .\n2 b .\n3 | . # end", Request {
    start: 0,
    end: 3,
    length: 2,
  }) == "frame  A  speech\n    1  a  .\n    2  b  .       # end\n"
}

test "a note goes back to its own drawing, even outside the passage" {
  text = "frame Ada speech\n1 stand .\n2 | .\n3 | .\n4 | . # hold the smile\n5 wave .\n6 | .\n"
  expect revised_text(text, Request { start: 2, end: 5, length: 1 }) == """
    frame  Ada    speech
        1  stand  .
        2  |      .       # hold the smile
        3  wave   .
        4  |      .

    """
}

test "notes go back to a spoken frame in their order, and one on its own line doesn't" {
  text = """
    frame Ada speech
    1 stand bá # loud
    2 | . # eyes left
    # beat two
    3 | . # she frowns
    4 turn .
    5 | wo
    """
  expect revised_text(text, Request { start: 0, end: 5, length: 3 }) == """
    frame  Ada    speech
        1  stand  bá      # loud  # eyes left  # she frowns
    # beat two
        2  turn   .
        3  |      wo

    """
}

test "a note whose whole hold is gone goes to the next frame" {
  text = "frame Ada Obi speech\n1 a p . # first\n2 | | .\n3 b | . # between\n4 | q . # last\n"
  expect revised_text(text, Request { start: 0, end: 4, length: 2 }) == """
    frame  Ada  Obi  speech
        1  a    p    .       # first
        2  b    q    .       # between  # last

    """
}

// Returns the old row that each new row is a copy of, from the heading to the foot.
fn old_rows(copies: [Int]) -> List<Int> {
  var rows: List<Int> = [0]
  for at, count in copies { rows.grow_by(count, at + 1) }
  rows + [copies.size + 1]
}

// Whether no layer changes between two rows of frames, counted from 1.
fn share_a_hold(frames: [Frame], row: Int, other: Int) -> Bool {
  frames[min(row, other) - 1..max(row, other)].all(frame => frame.stack == frames[row - 1].stack)
}

// Returns the new row that README.md gives a note. `rows` are the old rows of the new ones.
fn row_for(note: Note, frames: [Frame], rows: [Int]) -> Int {
  next = rows.find_where(row => row >= note.row) else panic("the foot is below every note")
  if not note.is_beside or note.row == 0 { return next }
  frame_rows = List.filled_by(rows.size - 2, at => at + 1)
  hold = frame_rows.filter(at => share_a_hold(frames, note.row, rows[at]))
  hold.first_where(at => rows[at] >= note.row) else hold.last() else next
}

test "each note is written once, on the row that README.md gives it, in its old order" (
  sample: Sample,
  ends: Ends,
) {
  sheet = sample.sheet()
  notes = model.notes_of(sample.text())
  (start, end) = ends.within(sheet.frames.size)
  holds_first = each(false, true)
  for length in 1..=2 * (end - start) {
    request = Request { start, end, length, holds_first }
    rows = old_rows(timing.plan(sheet.frames, sheet.layers.size, request) catch _ { continue })
    moved = notes.map(note => Note { ..note, row: row_for(note, sheet.frames, rows) })
    expect model.notes_of(revised_text(sample.text(), request))
      == moved.sorted_by(note => (note.row, note.is_beside))
  }
}

test "a note is still beside its hold, if any frame of that is left" (sample: Sample, ends: Ends) {
  sheet = sample.sheet()
  notes = model.notes_of(sample.text()).filter(note => note.is_beside and note.row > 0)
  (start, end) = ends.within(sheet.frames.size)
  holds_first = each(false, true)
  for length in 1..=2 * (end - start) {
    request = Request { start, end, length, holds_first }
    rows = old_rows(timing.plan(sheet.frames, sheet.layers.size, request) catch _ { continue })
    written = model.notes_of(revised_text(sample.text(), request))
    for note in notes {
      moved = written.first_where(each => each.text == note.text) else panic("a note is lost")
      if rows[1..rows.size - 1].any(row => share_a_hold(sheet.frames, note.row, row)) {
        expect moved.is_beside and share_a_hold(sheet.frames, note.row, rows[moved.row])
      }
    }
  }
}

fn synced_text(text: Str, request: Request) -> Text {
  writer.shorthand(retime_in_sync(reader.parse(text), request).sheet)
}

test "a rest that's cut at the end of the sheet keeps its notes" {
  text = "frame A speech\n1 x .\n2 a .\n3 | .\n# still\n4 | . # out\n# foot"
  expect synced_text(text, Request { start: 0, end: 1, length: 2 }) == """
    frame  A  speech
        1  x  .
        2  |  .
        3  a  .
        4  |  .       # out
    # still
    # foot

    """
}

test "a sheet that's kept in sync reads back, with each note on its row" (
  sample: Sample,
  ends: Ends,
) {
  sheet = sample.sheet()
  notes = model.notes_of(sample.text())
  (start, end) = ends.within(sheet.frames.size)
  holds_first = each(false, true)
  for length in 1..=sheet.frames.size {
    outcome = sync_model.retimed(sheet.frames, start, end, length, holds_first) else continue
    text = synced_text(sample.text(), Request { start, end, length, holds_first })
    expect model.line_of_mistake(text) is none
    expect model.frames_of(text) == timing.apply(sheet.frames, outcome.copies)

    rows = old_rows(outcome.copies)
    moved = notes.map(note => Note { ..note, row: row_for(note, sheet.frames, rows) })
    expect model.notes_of(text) == moved.sorted_by(note => (note.row, note.is_beside))
  }
}
