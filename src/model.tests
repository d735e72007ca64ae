// A slow, plain reading of a sheet, written from README.md. It shares no code with the reader or
// the writer, so it can judge both. It finds each cell's meaning by looking up its column, as a
// person would. It expects the heading, the frame numbers and the names to be in order.
import ./sheet { Frame, Note }

data Row { line_number: Int, cells: List<Text> }

// The rows below the heading, without their frame numbers.
fn rows_of(text: Str) -> List<Row> {
  var rows = List<Row>()
  for index, line in text.lines() {
    words = line.cut('#').0.words().map(word => Text(word))
    if not words.is_empty() { rows.push(Row { line_number: index + 1, cells: words[1..] }) }
  }

  copy rows[1..]
}

fn columns_of(rows: [Row]) -> List<List<Text>> {
  List.filled_by(rows[0].cells.size, column => rows.map(row => row.cells[column]))
}

fn shown_at(cells: [Text], at: Int) -> Text? {
  match cells[at].trim_chars(ascii_set("[]")) {
    "." => none
    "|" => shown_at(cells, at - 1)
    ":" => {
      last = cells[..at].find_last_where(cell => cell.ends_with("]")) else panic("no ']' above")
      first =
        cells[..=last].find_last_where(cell => cell.starts_with("[")) else panic("no '[' above")
      shown_at(cells, first + (at - first) % (last - first + 1))
    }
    else => cells[at].trim_chars(ascii_set("[]"))
  }
}

// What a sheet with no mistakes shows.
pub fn frames_of(text: Str) -> List<Frame> {
  var layers = columns_of(rows_of(text))
  speech = layers.pop() else panic("no speech column")
  List.filled_by(speech.size, at => Frame {
    stack: layers.map(cells => shown_at(cells, at)),
    sound: shown_at(speech, at),
    is_sound_held: speech[at] == "|",
  })
}

fn open_brackets(cells: [Text]) -> Int {
  cells.count(cell => cell.starts_with("[")) - cells.count(cell => cell.ends_with("]"))
}

fn is_wrong_in_layer(cells: [Text], at: Int) -> Bool {
  cell = cells[at]
  if cell == ":" {
    return at == 0 or not (cells[at - 1] == ":" or cells[at - 1].ends_with("]"))
  }

  (at == 0 and cell.contains("|"))
    or (cell.starts_with("[") and open_brackets(cells[..at]) > 0)
    or open_brackets(cells[..=at]) < 0
}

fn is_wrong_in_speech(cells: [Text], at: Int) -> Bool {
  cell = cells[at]
  if cell == "|" { return at == 0 or cells[at - 1] == "." }
  cell == ":" or cell.starts_with("[") or cell.ends_with("]")
}

// The line of the first cell that makes no sense, or else of a bracket that's never closed.
pub fn line_of_mistake(text: Str) -> Int? {
  rows = rows_of(text)
  var layers = columns_of(rows)
  speech = layers.pop() else panic("no speech column")
  for at, row in rows {
    if layers.any(cells => is_wrong_in_layer(cells, at)) or is_wrong_in_speech(speech, at) {
      return row.line_number
    }
  }

  unclosed = try layers.first_where(cells => open_brackets(cells) > 0)
  rows[try unclosed.find_last_where(cell => cell.starts_with("["))].line_number
}

// The notes and blank lines, from the top down. Notes that share a line are listed one by one.
pub fn notes_of(text: Str) -> List<Note> {
  var notes = List<Note>(), row = 0
  for line in text.lines() {
    (cells, comment) = line.cut('#')
    is_beside = not cells.is_blank()
    if comment is some(comments) {
      for part in comments.split('#') {
        notes.push(Note { row, is_beside, text: "#{part.trim_end()}" })
      }
    } else if not is_beside {
      notes.push(Note { row, is_beside, text: "" })
    }

    if is_beside { row += 1 }
  }

  notes
}

// What each column shows in turn, read from the fields so as to share nothing with the code.
fn orders(frames: [Frame]) -> List<List<Text?>> {
  var columns: List<List<Text?>> = [frames.map(frame => frame.sound)]
  if frames.first() is some(first) {
    for layer in 0..first.stack.size { columns.push(frames.map(frame => frame.stack[layer])) }
  }

  for edit column in columns { column.dedup() }
  columns
}

// How many pictures are shown in turn. A picture is what all the layers show together.
pub fn picture_count(frames: [Frame]) -> Int {
  var pictures = frames.map(frame => frame.stack)
  pictures.dedup()
  pictures.size
}

// Whether `after` could be `before` with the frames in `start..end` retimed, to any length.
pub fn keeps_the_rules(before: [Frame], after: [Frame], start: Int, end: Int) -> Bool {
  after.size >= start + before.size - end
    and after[..start] == before[..start]
    and after.last_items(before.size - end) == before[end..]
    and after.filter(frame => frame.sound is not none)
      == before.filter(frame => frame.sound is not none)
    and orders(after) == orders(before)
}
