// Reads a sheet's text, and expands its shorthand. README.md describes the format.
import unicode
import ./sheet { Cycle, Drawing, Frame, Layer, Note, Sheet }

pub type Problem =
  | not_utf8
  | control_character
  | bad_heading
  | repeated_layer(Text)
  | no_frames
  | mixed_gaps
  | wrong_number(expected: Int)
  | wrong_cell_count(expected: Int, found: Int)
  | bad_name(Text)
  | invisible_character
  | false_stroke(Char)
  | no_drawing_to_hold(layer: Text)
  | no_sound_to_hold
  | note_touches_sound(Text)
  | lone_bracket
  | nested_bracket(layer: Text)
  | unopened_bracket(layer: Text)
  | unclosed_bracket(layer: Text)
  | no_cycle_to_repeat(layer: Text)

pub fn Problem.message(self) -> Text {
  match self {
    :not_utf8 => "the text isn't UTF-8"
    :control_character => "the line has a control character"
    :bad_heading => "expected a heading: 'frame', then a name for each layer, then 'speech'"
    :repeated_layer(name) => "two columns are named '{name}'"
    :no_frames => "the sheet has no frames"
    :mixed_gaps => "don't mix tabs and spaces between a row's cells: "
      + "a name has no spaces, and an empty cell needs a '.'"
    :wrong_number(expected) => "expected the row to begin with frame number {expected}"
    :wrong_cell_count(expected, found) => "expected {expected} cells after the frame number, "
      + "but found {found} (write '.' in an empty cell)"
    :bad_name(word) => "can't read '{word}': a name can't be ':' or contain '|', '[' or ']'"
    :invisible_character => "an invisible character is alone in a cell, or beside a '.' or a ':'"
    :false_stroke(c) => "'{c}' only looks like a stroke: type '|' instead"
    :no_drawing_to_hold(layer) => "the '|' in layer {layer} has no drawing above it to hold"
    :no_sound_to_hold => "the '|' in the speech column has no sound above it to hold"
    :note_touches_sound(sound) => "a '#' touches the sound '{sound}': a name can't contain '#', "
      + "and a note needs a space before it"
    :lone_bracket => "a bracket has to touch a drawing or a stroke, as in '[A1' or '|]'"
    :nested_bracket(layer) => "the '[' in layer {layer} is inside another bracket"
    :unopened_bracket(layer) => "the ']' in layer {layer} has no '[' above it"
    :unclosed_bracket(layer) => "the '[' in layer {layer} is never closed"
    :no_cycle_to_repeat(layer) => "the ':' in layer {layer} has to be right below a ']' or a ':'"
  }
}

pub data Mistake { line_number: Int, problem: Problem }

// A '[' that's waiting for its ']'.
data Bracket { start: Size, line_number: Int }

// A layer as far as it has been read.
data Column { layer: Layer, open: Bracket? = none }

// A sheet as far as it has been read. It has no columns until its heading has been.
data Draft {
  columns: List<Column> = [],
  is_tabbed: Bool = false,  // whether every gap in the heading has a tab
  frames: List<Frame> = [],
  notes: List<Note> = [],
}

// `written` is all that comes before the note, and `words` are its words.
data Line { number: Int, written: Str, words: List<Str>, note: Str }

pub fn parse(contents: [u8]) -> Sheet {
  lines = decode(contents).lines()
  var draft = Draft {}
  for index, text in lines {
    line_number = index + 1
    draft.add(parse_line(text, line_number)) catch problem { fail Mistake { line_number, problem } }
  }

  Draft { columns, frames, notes, .. } = take draft
  if frames.is_empty() {
    fail Mistake { line_number: max(lines.size, 1), problem: :no_frames }
  }

  Sheet { layers: columns.map(column => column.finished()), frames, notes }
}

fn parse_line(text: Str, number: Int) -> Line {
  refuse_control_characters(text)
  written = text.cut('#').0
  Line { number, written, words: unicode.words(written), note: text[written.size..].trim_end() }
}

fn Draft.add(edit self, line: Line) {
  if line.words.is_empty() or not line.note.is_empty() {
    row = if @columns.is_empty() { 0 } else { @frames.size + 1 }
    @notes.push(Note { row, is_beside: not line.words.is_empty(), text: line.note })
  }

  if line.words.is_empty() { return }
  if @columns.is_empty() {
    @columns = parse_heading(line.words).map(name => Column { layer: Layer { name } })
    @is_tabbed = line.tabbed_gaps() == line.gaps()
  } else {
    @add_row(line)
  }
}

// Only a row's first mistake is reported, so the order here decides which one the user sees.
fn Draft.add_row(edit self, line: Line) {
  // This is first, since mixed gaps often make the number or the count of cells look wrong too.
  if @is_tabbed { refuse_mixed_gaps(line) }
  frame = parse_row(line.words, line.number, edit @columns, @frames)

  // This is last, since only in a row that's otherwise right is the last word known to be a sound.
  refuse_a_touching_note(line)
  @frames.push(frame)
}

// In a spreadsheet's row, a name with a space could otherwise make up for an empty cell.
fn refuse_mixed_gaps(line: Line) {
  if 0 < line.tabbed_gaps() < line.gaps() { fail Problem.mixed_gaps }
}

// A sung C#4 would otherwise be the sound C, with a note.
fn refuse_a_touching_note(line: Line) {
  speech = line.words[line.words.size - 1]
  if not line.note.is_empty() and line.written.ends_with(speech) and speech is not "." | "|" {
    fail Problem.note_touches_sound(speech)
  }
}

fn Column.finished(self) -> Layer {
  if @open is some(bracket) {
    fail Mistake { line_number: bracket.line_number, problem: :unclosed_bracket(@layer.name) }
  }

  @layer
}

fn decode(contents: [u8]) -> Str {
  if contents.utf8() is some(text) { return text }
  index = contents.split('\n').list().find_where(line => line.utf8() is none)
    else panic("text that isn't UTF-8 has a line that isn't")
  fail Mistake { line_number: index + 1, problem: :not_utf8 }
}

fn refuse_control_characters(line: Str) {
  for c in line.chars {
    if c != '\t' and c.is_unsafe_to_print() { fail Problem.control_character }
  }
}

// How many gaps there are between its words, given that it has a word.
fn Line.gaps(self) -> Int { @words.size - 1 }

// How many of those have a tab.
fn Line.tabbed_gaps(self) -> Int {
  var fields = 0
  for field in @written.split('\t') {
    if not unicode.trim(field).is_empty() { fields += 1 }
  }

  fields - 1
}

// The speech column is required even in a silent shot. Otherwise one that was headed "dialogue"
// would be taken for a layer, and its frames would lose their protection.
fn parse_heading(words: [Str]) -> List<Text> {
  if words.size < 3
      or not words[0].equals_no_case_ascii("frame")
      or not words[words.size - 1].equals_no_case_ascii("speech") {
    fail Problem.bad_heading
  }

  var layers = Set<Text>()
  for word in words[1..words.size - 1] {
    if layers.has(word) or word.equals_no_case_ascii("speech") { fail Problem.repeated_layer(word) }
    layers.add(word)
  }

  layers.keys()
}

// Every cell has to be filled in, so that a forgotten one can't shift a sound into a layer.
fn parse_row(words: [Str], line_number: Int, edit columns: [Column], above: [Frame]) -> Frame {
  require words.size > 0

  number = above.size + 1
  if words[0].bytes.parse_digits(10) != number { fail Problem.wrong_number(number) }
  cells = words[1..]
  if cells.size != columns.size + 1 { fail Problem.wrong_cell_count(columns.size + 1, cells.size) }
  for cell in cells { refuse_false_strokes(cell) }

  var stack = List<Drawing>()
  stack.reserve(columns.size)
  for index in 0..columns.size {
    stack.push(columns[index].parse_cell(cells[index], line_number, above, index))
  }

  speech = cells[columns.size]
  if speech != "|" { return Frame { stack, sound: parse_name(speech) } }
  sound = above.last()?.sound else fail Problem.no_sound_to_hold
  Frame { stack, sound, is_sound_held: true }
}

// Pasted text may have │, ┃, ｜, ¦ or ∣, which would look like a hold but be read as a name.
fn refuse_false_strokes(cell: Str) {
  for c in cell.chars {
    if c is '\u{2502}' | '\u{2503}' | '\u{ff5c}' | '\u{a6}' | '\u{2223}' {
      fail Problem.false_stroke(c)
    }
  }
}

// Returns the drawing for the frame that follows `above`. `index` is this layer's place in a stack.
fn Column.parse_cell(
  edit self,
  cell: Str,
  line_number: Int,
  above: [Frame],
  index: Int,
) -> Drawing {
  at = above.size
  if cell == ":" {
    edit cycle = @layer.cycles.last() else fail Problem.no_cycle_to_repeat(@layer.name)
    if cycle.end != at { fail Problem.no_cycle_to_repeat(@layer.name) }
    cycle.end += 1
    return above[at - cycle.period].stack[index]
  }

  word = cell.trim_prefix("[").trim_suffix("]")
  if word.is_empty() { fail Problem.lone_bracket }
  if cell.starts_with("[") {
    if @open is not none { fail Problem.nested_bracket(@layer.name) }
    @open = Bracket { start: at, line_number }
  }

  if cell.ends_with("]") {
    bracket = @open.take() else fail Problem.unopened_bracket(@layer.name)
    @layer.cycles.push(Cycle { start: bracket.start, period: at + 1 - bracket.start, end: at + 1 })
  }

  if word != "|" { return parse_name(word) }
  previous = above.last() else fail Problem.no_drawing_to_hold(@layer.name)
  previous.stack[index]
}

const marks = ascii_set("|[]")

// Returns none for the dot that marks an empty cell.
fn parse_name(word: Str) -> Text? {
  if word == ":" or word.find_in(marks) is not none { fail Problem.bad_name(word) }
  if word == "." { return none }

  // A name may need an invisible character, such as a joiner, but it mustn't pass for a mark.
  if unicode.trim_where(word, unicode.is_default_ignorable) is "" | "." | ":" {
    fail Problem.invisible_character
  }

  word
}
