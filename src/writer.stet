// Lays a sheet out as text.
import unicode
import ./sheet { Note, Sheet, show_the_same }

// Returns a table that names every drawing and sound on every frame.
pub fn expanded(sheet: Sheet) -> Text {
  var rows: List<List<Text>> = [heading(sheet)]
  for at, frame in sheet.frames {
    var row: List<Text> = ["{at + 1}"]
    for drawing in frame.stack { row.push(drawing else ".") }
    row.push(frame.sound else ".")
    rows.push(row)
  }

  unicode.format_table(rows, [:right])
}

// Returns the sheet as an animator writes it, with strokes, brackets and notes.
pub fn shorthand(sheet: Sheet) -> Text {
  var rows: List<List<Text>> = [heading(sheet)]
  for at in 0..sheet.frames.size { rows.push(["{at + 1}"]) }
  for layer in 0..sheet.layers.size {
    for at, cell in layer_cells(sheet, layer) { rows[at + 1].push(cell) }
  }

  for at, frame in sheet.frames {
    rows[at + 1].push(if frame.is_sound_held { "|" } else { frame.sound else "." })
  }

  with_notes(unicode.format_table(rows, [:right]), sheet.notes)
}

fn layer_cells(sheet: Sheet, layer: Int) -> List<Text> {
  frames = sheet.frames
  var cells = List<Text>()
  for at, frame in frames {
    is_held = at > 0 and show_the_same(frame, frames[at - 1], layer)
    cells.push(
      if is_held and frame.stack[layer] is not none { "|" } else { frame.stack[layer] else "." }
    )
  }

  for cycle in sheet.layers[layer].cycles {
    // A bracket always begins with a name, so that it can be read without the rows above it.
    cells[cycle.start] = "[{frames[cycle.start].stack[layer] else "."}"
    cells[cycle.start + cycle.period - 1].add("]")
    for at in cycle.start + cycle.period..cycle.end { cells[at] = ":" }
  }

  cells
}

fn with_notes(grid: Str, notes: [Note]) -> Text {
  rows = grid.lines()
  var above = List.filled(rows.size + 1, Text("")), beside = List.filled(rows.size, Text(""))
  for note in notes {
    if note.is_beside {
      beside[note.row].add("  {note.text}")
    } else {
      above[note.row].add("{note.text}\n")
    }
  }

  var width = 0, text = ""
  for row in rows { width = max(width, unicode.display_width(row)) }
  for at, row in rows {
    text.add(above[at])
    text.add(if beside[at].is_empty() { row } else { unicode.pad_end(row, width) + beside[at] })
    text.push('\n')
  }

  text + above[rows.size]
}

fn heading(sheet: Sheet) -> List<Text> {
  var row: List<Text> = ["frame"]
  for layer in sheet.layers { row.push(layer.name) }
  row.push("speech")
  row
}
