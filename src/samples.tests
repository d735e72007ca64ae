// Builds sheets for the other tests.
import ./reader
import ./sheet { Frame, Layer, Sheet }

// There are few names, so that a drawing often comes back.
pub table Mark | cell: Str {
  a            | "a"
  b            | "b"
  empty        | "."
  stroke       | "|"
}

// Each of a layer's passages is some cells, which are in brackets if they have a count of repeats.
pub data Passage { first: Mark, rest: Marks, repeats: Repeats? }
pub type Marks = List<Mark> where it.size <= 3
pub type Repeats = Int where 0 <= it <= 9
pub type Passages = List<Passage> where it.size <= 4
pub type Speech = List<Mark> where it.size <= 12

// What's written around a row. No two notes on a sheet are the same.
pub table Margin | above: Str               | beside: Str {
  both           | "# above N\n"            | " # beside N"
  nothing        | ""                       | ""
  only_beside    | ""                       | "# beside N"
  blank_line     | "\n"                     | ""
  paragraph      | "# one N\n\n  # two N\n" | ""
}

// Any value of this makes a valid sheet. Rows past the end of `margins` have both kinds of note.
pub data Sample { back: Passages, front: Passages, speech: Speech, margins: List<Margin> }

pub fn Sample.text(self) -> Text {
  back = cells_of(@back)
  front = cells_of(@front)
  var text = "# top\nframe Back Front speech # heading\n", is_silent = true
  for at in 0..max(back.size, front.size) {
    mark = @speech.get(at) else Mark.empty
    sound = if is_silent and mark == :stroke { "." } else { mark.cell }
    is_silent = sound == "."
    margin = @margins.get(at) else Margin.both
    row = "{at + 1} {back.get(at) else "|"} {front.get(at) else "|"} {sound}"

    // Only a mark may touch a note.
    gap = if margin == :only_beside and sound is not "." | "|" { " " } else { "" }
    text.add("{margin.above}{row}{gap}{margin.beside}\n".replace("N", "{at}"))
  }

  text + "# foot\n"
}

pub fn Sample.sheet(self) -> Sheet { reader.parse(@text()) }

fn cells_of(passages: [Passage]) -> List<Text> {
  // A stroke can't come first.
  var cells = List<Text>()
  if passages.is_empty() or passages[0].first == :stroke { cells.push("a") }
  for passage in passages {
    start = cells.size
    cells.push(passage.first.cell)
    for mark in passage.rest { cells.push(mark.cell) }
    if passage.repeats is some(repeats) {
      cells[start].insert(0, "[")
      cells[cells.size - 1].add("]")
      cells.grow_by(repeats, ":")
    }
  }

  cells
}

pub fn sheet_of(columns: [Str]) -> Sheet { reader.parse(text_of(columns)) }

// Stands for a speech column that has a dot on every frame.
pub const silence = ""

// Writes a sheet from its columns, such as ["a | b", ". ba |"], where the last is the speech.
pub fn text_of(columns: [Str]) -> Text {
  var text = "frame"
  for layer in 1..columns.size { text.add(" L{layer}") }
  text.add(" speech\n")
  for at in 0..columns[0].words().count() {
    text.add("{at + 1}")
    for column in columns {
      text.add(if column == silence { " ." } else { " {column.words().list()[at]}" })
    }

    text.add("\n")
  }

  text
}

// Writes a silent sheet from the cells of its only layer, L1.
pub fn one_layer(cells: Str) -> Text { text_of([cells, silence]) }

// What happens on a frame of a Shot. Holds and silence are common, since they can be retimed.
pub type Beat =
  | hold  // A sound that's going on is held too.
  | pause
  | draw(Drawn)  // A sound that's going on is held too.
  | say(Sound)
  | draw_and_say(Drawn, Sound?)

// The layers that move on to their next drawing, with a bit for each.
pub type Drawn = Int where 1 <= it <= 15
pub type Sound = ba | wo
pub type LayerCount = Int where 1 <= it <= 4

// A sheet that's made as frames, without the reader.
pub data Shot { layer_count: LayerCount, beats: List<Beat> } where beats.size >= 1

// Short enough for a test to try every request on it.
pub type ShortShot = Shot where it.beats.size <= 10

pub fn Shot.sheet(self) -> Sheet {
  var frames = List<Frame>()
  var frame = Frame { stack: List.filled_by(@layer_count, _ => next_drawing(none)) }
  for beat in @beats {
    frame.is_sound_held = frame.sound is not none
    if beat is :draw(drawn) | :draw_and_say(drawn, _) {
      for layer in 0..@layer_count {
        if ((drawn >> layer) & 1) == 1 { frame.stack[layer] = next_drawing(frame.stack[layer]) }
      }
    }

    match beat {
      :hold | :draw(_) => {}
      :pause | :draw_and_say(_, none) => frame = Frame { stack: frame.stack }
      :say(sound) | :draw_and_say(_, some(sound)) => frame = Frame {
        stack: frame.stack,
        sound: sound.name,
      }
    }

    frames.push(frame)
  }

  Sheet {
    layers: List.filled_by(@layer_count, layer => Layer { name: "L{layer + 1}" }),
    frames,
    notes: [],
  }
}

// Each layer goes round two drawings and a gap, so that a drawing often comes back.
fn next_drawing(drawing: Text?) -> Text? {
  if drawing is none { "a" } else if drawing == "a" { "b" } else { none }
}

// Chooses a passage of a sheet that has `size` frames. Zeros choose the whole sheet.
pub data Ends { first: u8, last: u8 }

pub fn Ends.within(self, size: Size) -> (Size, Size) {
  start = Int(@first) % size
  (start, size - Int(@last) % (size - start))
}
