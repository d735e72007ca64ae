import unicode
import ./model
import ./samples { Sample, one_layer }

// Returns what one layer shows on each frame, such as "A A . B".
fn shown(text: Str, layer: Int = 0) -> Text {
  parse(text).frames.map(frame => frame.stack[layer] else ".").join(" ")
}

fn mistake_in(text: [u8]) -> (Int, Problem)? {
  _ = parse(text) catch mistake { return (mistake.line_number, mistake.problem) }
  none
}

test "a stroke holds the drawing above it, and a dot empties the layer" {
  text = """
    frame BG     Ada speech
    1     street A1  .
    2     |      |   .
    3     |      .   .
    4     |      |   .
    5     market A2  .
    """
  expect parse(text).layers.map(layer => layer.name) == ["BG", "Ada"]
  expect shown(text, 0) == "street street street street market"
  expect shown(text, 1) == "A1 A1 . . A2"
}

test "a held sound differs from one that's said twice" {
  frames = parse("frame A speech\n1 a .\n2 | ba\n3 | |\n4 | ba\n5 | .").frames
  expect frames.map(frame => frame.sound else ".").join(" ") == ". ba ba ba ."
  expect frames.map(frame => frame.is_sound_held) == [false, false, true, false, false]
}

test "notes, blank lines, tabs, pasted spaces and Windows files are read" {
  expect shown("\u{feff}# Shot 1\r\n\r\nFrame\tA\tSPEECH\r\n001\tỌ̀ṣun\t. # wave\r\n2\u{a0}| a:\r\n")
    == "Ọ̀ṣun Ọ̀ṣun"
}

test "a mistake in the heading is reported with its line" {
  expect mistake_in("") == (1, :no_frames)
  expect mistake_in("# note\nframe A speech\n") == (2, :no_frames)
  expect mistake_in("\n1 a .") == (2, :bad_heading)
  expect mistake_in("frame speech") == (1, :bad_heading)
  expect mistake_in("frame A dialogue") == (1, :bad_heading)
  expect mistake_in("frame A B A speech") == (1, :repeated_layer("A"))
  expect mistake_in("frame Speech A speech") == (1, :repeated_layer("Speech"))
}

test "a mistake in a row is reported with its line" {
  heading = "frame A B speech\n"
  expect mistake_in(heading + "2 a b .") == (2, :wrong_number(1))
  expect mistake_in(heading + "1 a b .\n# note\n1 a b .") == (4, :wrong_number(2))
  expect mistake_in(heading + "99999999999999999999 a b .") == (2, :wrong_number(1))
  expect mistake_in(heading + "1 a ba") == (2, :wrong_cell_count(3, 2))
  expect mistake_in(heading + "1 a b . .") == (2, :wrong_cell_count(3, 4))
  expect mistake_in(heading + "1 a | .") == (2, :no_drawing_to_hold("B"))
  expect mistake_in(heading + "1 a b |") == (2, :no_sound_to_hold)
  expect mistake_in(heading + "1 a b .\n2 a b |") == (3, :no_sound_to_hold)
  expect mistake_in(heading + "1 a|| b .") == (2, :bad_name("a||"))
  expect mistake_in(heading + "1 a b :") == (2, :bad_name(":"))
  expect mistake_in(heading + "1 a b . # \u{1b}[2J") == (2, :control_character)
  expect mistake_in(concat([heading, "1 a b ", [0xff], "\n2 a b ."])) == (2, :not_utf8)
}

test "of several mistakes in a row, the same one is always reported" {
  heading = "frame\tA\tB\tspeech\n"
  expect mistake_in(heading + "2\t|\t│\tx C#4\u{1b}") == (2, :control_character)
  expect mistake_in(heading + "2\t|\t│\tx C#4") == (2, :mixed_gaps)
  expect mistake_in(heading + "2\t|\t│\tx\tC#4") == (2, :wrong_number(1))
  expect mistake_in(heading + "1\t|\t│\tx\tC#4") == (2, :wrong_cell_count(3, 4))
  expect mistake_in(heading + "1\t|\t│\t[C#4") == (2, :false_stroke('│'))
  expect mistake_in(heading + "1\t|\t|\t[C#4") == (2, :no_drawing_to_hold("A"))
  expect mistake_in(heading + "1\ta\t|\t[C#4") == (2, :no_drawing_to_hold("B"))
  expect mistake_in(heading + "1\ta\tb\t[C#4") == (2, :bad_name("[C"))
  expect mistake_in(heading + "1\ta\tb\tC#4") == (2, :note_touches_sound("C"))
}

test "an invisible character can't turn a mark or a missing cell into a name" {
  sheet = "frame A B speech\n1 [a] b .\n"
  row = each("2 :\u{200b} b .", "2 a b \u{feff}.", "2 a ba \u{200b}")
  expect mistake_in(sheet + row) == (3, :invisible_character)
}

test "a name keeps the invisible characters that it's spelled with" {
  expect shown(one_layer("a\u{200c}b \u{2764}\u{fe0f}")) == "a\u{200c}b \u{2764}\u{fe0f}"
}

test "colons repeat the bracket above them, and may stop partway through it" {
  expect shown(one_layer("[a | b] : : : : c")) == "a a b a a b a c"
  expect shown(one_layer("[a . |] : : | |")) == "a . . a . . ."
  expect shown(one_layer("a [| b] : [c] : [d e] [f g] :")) == "a a b a c c d e f g f"
  expect parse(one_layer("a [b c] : : : d")).layers[0].cycles
    == [Cycle { start: 1, period: 2, end: 6 }]
}

test "each layer has its own cycles" {
  text = "frame A B speech\n1 [a [p .\n2 b] q .\n3 : r] .\n4 : : .\n5 : : ."
  expect shown(text, 0) == "a b a b a"
  expect shown(text, 1) == "p q r p q"
}

test "a mistake in a cycle is reported with its line" {
  expect mistake_in(one_layer("a [b c")) == (3, :unclosed_bracket("L1"))
  expect mistake_in(one_layer("a b]")) == (3, :unopened_bracket("L1"))
  expect mistake_in(one_layer("[a [b c]")) == (3, :nested_bracket("L1"))
  expect mistake_in(one_layer("a :")) == (3, :no_cycle_to_repeat("L1"))
  expect mistake_in(one_layer("[a b] | :")) == (5, :no_cycle_to_repeat("L1"))
  expect mistake_in(one_layer("[a b] [c : d]")) == (5, :no_cycle_to_repeat("L1"))
  expect mistake_in(one_layer("[a b] :]")) == (4, :unopened_bracket("L1"))
  expect mistake_in(one_layer("[a ]")) == (3, :lone_bracket)
  expect mistake_in(one_layer("[[a b]]")) == (2, :bad_name("[a"))
  expect mistake_in("frame A speech\n1 a [ba") == (2, :bad_name("[ba"))
}

// The rest of this file checks the reader against a plain reading of README.md.

fn expect_as_in_the_model(text: Str) {
  expect mistake_in(text).map(mistake => mistake.0) == model.line_of_mistake(text)
  if model.line_of_mistake(text) is none { expect parse(text).frames == model.frames_of(text) }
}

test "a drawn sheet means what README.md says" (sample: Sample) {
  expect parse(sample.text()).frames == model.frames_of(sample.text())
}

// Each "x" stands for a name that's used on no other row.
const cell_forms: List<Text> = ["x", ".", "|", ":", "[x", "[|", "x]", "|]", "[x]"]

// Calls `check` with every column of up to `height` cells that begins with `above`.
fn for_each_column(above: [Text], height: Int, check: fn([Text])) {
  if above.size > 0 { check(above) }
  if above.size == height { return }
  for form in cell_forms {
    for_each_column(copy above + [form.replace("x", "x{above.size}")], height, check)
  }
}

test "every short layer is read as README.md says, or refused at the right line" {
  for_each_column([], 5, cells => expect_as_in_the_model(one_layer(cells.join(" "))))
}

test "every short speech column is read as README.md says, or refused at the right line" {
  for_each_column([], 3, cells => {
    var text = "frame A speech\n"
    for at, cell in cells { text.add("{at + 1} a {cell}\n") }
    expect_as_in_the_model(text)
  })
}

test "a sheet with a slip of the pen is read as it stands, or refused at the right line" (
  sample: Sample,
  row: u8,
) {
  lines = sample.text().lines().map(line => Text(line))
  number = "{Int(row) % sample.sheet().frames.size + 1} "
  at = lines.find_where(line => line.starts_with(number)) else panic("no such row")
  for column in 1..=3 {
    for form in cell_forms {
      var slipped = copy lines, words = lines[at].cut('#').0.words().map(word => Text(word))
      words[column] = form
      slipped[at] = words.join(" ")
      expect_as_in_the_model(slipped.join("\n"))
    }
  }
}

// What a person sees on each frame of a sheet, or none if it's refused.
fn seen_in(text: Str, unseen: Str) -> List<List<Text?>>? {
  sheet = parse(text) catch _ { return none }
  sheet.frames.map(frame => {
    (frame.stack + [frame.sound]).map(cell => cell.map(name => name.replace(unseen, "")))
  })
}

test "a sheet with an invisible character means what it looks like, or is refused" {
  // Unicode's invisible characters run in ranges, and this tries the ends of each.
  ends = unicode.property_ranges("Default_Ignorable_Code_Point") else panic("no such property")
  for code in ends {
    unseen = "{Char.of(u32(code)) else panic("not a character")}"
    for cell in cell_forms + ["", "[.]"] {
      for at in 0..=cell.size {
        for row in ["2 ? .", "2 a ?", "2 ? .\n3 c] ."] {
          text = "frame A speech\n1 [a] ba\n" + row.replace("?", cell[..at] + unseen + cell[at..])
          if seen_in(text, unseen) is some(seen) {
            expect seen_in(text.replace(unseen, ""), unseen) == seen
          }
        }
      }
    }
  }
}

const false_strokes = "\u{2502}\u{2503}\u{ff5c}\u{a6}\u{2223}"

test "a cell with what only looks like a stroke is refused at its line, with what to type" {
  for stroke in false_strokes.chars {
    for cell in cell_forms + ["", "[]"] {
      for at in 0..=cell.size {
        for row in ["2 ? b .", "2 a ? .", "2 a b ?"] {
          text = "frame A B speech\n1 [a] [b ba\n# note\n"
            + row.replace("?", "{cell[..at]}{stroke}{cell[at..]}")
            + "\n3 a c] ."
          (line_number, problem) = mistake_in(text) else panic("{text} was read")
          expect line_number == 4 and problem.message().contains("type '|'")
        }
      }
    }
  }
}

test "the heading and the notes may have what looks like a stroke, and letters are names" {
  for stroke in false_strokes.chars {
    sheet = parse("# {stroke}\nframe {stroke} speech # {stroke}\n1 l I # {stroke}")
    expect sheet.layers[0].name == "{stroke}"
    expect sheet.notes.map(note => note.text) == List.filled(3, Text("# {stroke}"))
    expect sheet.frames == [Frame { stack: ["l"], sound: "I" }]
  }
}

test "whatever is typed in a spreadsheet's row stays in its own column, or is refused" {
  typed: List<Text> = ["", " ", "x", " x ", "x y", "x\u{a0}y", "x y z"]
  cells = List.filled_by(3, _ => typed[each(0..typed.size)])
  text = "frame\tA\tB\tspeech\n1\t{cells.join("\t")}"
  if mistake_in(text) is some((line_number, _)) {
    expect line_number == 2 and cells.any(cell => cell.trim() != "x")
  } else {
    expect parse(text).frames
      == [Frame { stack: [cells[0].trim(), cells[1].trim()], sound: cells[2].trim() }]
  }
}

test "a row that mixes tabs and spaces is told so, even if it has the wrong number of cells" {
  expect mistake_in("frame\tA\tspeech\n1\ta\tba wo") == (2, :mixed_gaps)
  expect mistake_in("frame\tA\tspeech\n1\t\tba") == (2, :wrong_cell_count(2, 1))
}

const gaps: List<Text> = [" ", "\u{a0}", "\t", "\t\t", " \t\u{3000}"]

test "a row may not mix tabs and spaces between its words, if the heading has only tabs" {
  (before, after) = each(("", ""), ("\t", "\t"), (" ", " # a\tb c"), ("\t", "\t# a b"))
  for choice in 0..gaps.size.pow(4) {
    [a, b, c, d] = List.filled_by(4, at => gaps[choice / gaps.size.pow(at) % gaps.size])[..]
      else panic("there are four gaps")
    text = "{before}frame{a}A{b}speech{after}\n# a\tb c\n{before}1{c}x{d}ba{after}"
    if a.has('\t') and b.has('\t') and c.has('\t') != d.has('\t') {
      (line_number, problem) = mistake_in(text) else panic("{text} was read")
      expect line_number == 3 and problem.message().contains("don't mix")
    } else {
      expect parse(text).frames == [Frame { stack: ["x"], sound: "ba" }]
    }
  }
}

test "a '#' that touches a sound's name is refused, and any other in its cell begins a note" {
  sound = each("C", "a.", ".a", "a:", "Ọ̀", "a\u{200d}", ".", "|")
  gap = each("", " ", "\t", "\u{a0}")
  note = each("#", "#4", "# loud", "#4 # loud")
  unmarked = "frame A speech# heading\n1 a ba\n2 b {sound}"
  text = unmarked + gap + note
  if gap.is_empty() and sound is not "." | "|" {
    (line_number, problem) = mistake_in(text) else panic("{text} was read")
    expect line_number == 3 and problem.message().contains("a note needs a space before it")
  } else {
    expect parse(text).frames == parse(unmarked).frames
    expect parse(text).notes.last() == Note { row: 2, is_beside: true, text: note }
  }
}

test "a name with a '#' in it is refused in any column, and is never cut short" {
  var cells: List<Text> = ["a1", "[b1]", "ba"]
  edit cell = cells[each(0..3)]
  cell.insert(each(0..=cell.size), "#")
  expect mistake_in("frame A B speech\n1 {cells.join(" ")}")?.0 == 2
}
