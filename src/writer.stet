// Lays a sheet out as text.
import unicode
import ./sheet { Sheet }

// Returns a table that names every drawing and sound on every frame.
pub fn expanded(sheet: Sheet) -> Text {
  var rows: List<List<Text>> = [heading(sheet)]
  for at, frame in sheet.frames {
    var row: List<Text> = ["{at + 1}"]
    for drawing in frame.stack { row.push(drawing else ".") }
    row.push(frame.sound else ".")
    rows.push(row)
  }

  unicode.format_table(rows, [:right])
}

fn heading(sheet: Sheet) -> List<Text> {
  var row: List<Text> = ["frame"]
  for layer in sheet.layers { row.push(layer.name) }
  row.push("speech")
  row
}
