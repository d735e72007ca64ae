// An exposure sheet with its shorthand expanded, so that each frame says all that it shows.
import ./columns { picture_column, speech_column }

// A drawing's name, or none where a layer is empty.
pub type Drawing = Text?

pub data Frame {
  stack: List<Drawing>,  // one for each layer, from the back to the front
  sound: Text? = none,
  is_sound_held: Bool = false,  // This tells one long "a" from two short ones.
}

pub fn Frame.is_spoken(self) -> Bool { @sound is not none }

pub spec fn has_layers(frames: [Frame], layer_count: Int) -> Bool {
  every frame in frames { frame.stack.size == layer_count }
}

pub fn Frame.matches(self, other: Frame, column: Size) -> Bool {
  require @stack.size == other.stack.size

  if column < @stack.size { return @stack[column] == other.stack[column] }
  if column == speech_column(@stack.size) { @sound == other.sound } else { @stack == other.stack }
}

// The `period` frames from `start` are in brackets, and they repeat until just before `end`.
// Positions count from 0 here, and from 1 in all that a user sees.
pub data Cycle { start: Size, period: Size, end: Size } where 1 <= period <= end - start

pub data Layer { name: Text, cycles: List<Cycle> = [] }

// A comment or a blank line. It's above or beside a row, where row 0 is the heading, row 1 is the
// first frame, and the row after the last frame is the foot of the sheet.
pub data Note { row: Size, is_beside: Bool, text: Text }

pub data Sheet { layers: List<Layer>, frames: List<Frame>, notes: List<Note> }
  where every frame in frames { frame.stack.size == layers.size }
    and every index, layer in layers { cycles_are_true(layer.cycles, frames, index) }

pub fn Sheet.speech_column(self) -> Int { speech_column(@layers.size) }
pub fn Sheet.picture_column(self) -> Int { picture_column(@layers.size) }

// A cycle is written as colons, so one that didn't match its frames would change the drawings.
fn cycles_are_true(cycles: [Cycle], frames: [Frame], layer: Int) -> Bool {
  var previous_end = 0
  for cycle in cycles {
    if cycle.start < previous_end or cycle.end > frames.size { return false }
    for at in cycle.start + cycle.period..cycle.end {
      if not show_the_same(frames[at], frames[at - cycle.period], layer) { return false }
    }

    previous_end = cycle.end
  }

  true
}

pub fn show_the_same(a: Frame, b: Frame, layer: Int) -> Bool { a.stack[layer] == b.stack[layer] }
