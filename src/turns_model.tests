// A slow, plain version of the rules for a retimed cycle's brackets, written from README.md. It
// lists each turn's drawings and compares the lists, and shares no code with brackets.
import ./sheet { Cycle, Drawing, Sheet }

type Writing = bracketed | colons | written_out

// What became of a turn's frames, which begin at `start` in the revised sheet.
data Turn { start: Int, drawings: List<Drawing>, is_whole: Bool, writing: Writing = :written_out }

// The turns that have any frames left.
fn turns_of(sheet: Sheet, layer: Int, cycle: Cycle, copies: [Int]) -> List<Turn> {
  var turns = List<Turn>()
  for old_frames in List
      .filled_by(cycle.end - cycle.start, at => cycle.start + at)
      .chunks(cycle.period) {
    drawings = old_frames.flat_map(at => List.filled(copies[at], sheet.frames[at].stack[layer]))
    is_whole = old_frames.size == cycle.period
    turns.push(Turn { start: copies[..old_frames[0]].sum(), drawings, is_whole })
  }

  turns.filter(turn => not turn.drawings.is_empty())
}

// How many turns match the first, before one doesn't.
fn run_length(turns: [Turn]) -> Int {
  turns.find_where(turn => turn.drawings != turns[0].drawings) else turns.size
}

fn bracket(edit turns: [Turn]) {
  for at in 0..turns.size {
    turns[at].writing = if at == 0 { :bracketed } else { :colons }
  }
}

fn decide(edit turns: [Turn]) {
  whole = turns.count(turn => turn.is_whole)
  at_start = run_length(turns[..whole])
  at_end = run_length(turns[..whole].reversed())
  if at_start == whole or at_start >= 2 { bracket(edit turns[..at_start]) }
  if at_end >= 2 { bracket(edit turns[whole - at_end..whole]) }
  if 0 < whole < turns.size {
    (before, unfinished) = (turns[whole - 1], turns[whole])
    if before.writing != :written_out
        and before.drawings.first_items(unfinished.drawings.size) == unfinished.drawings {
      turns[whole].writing = :colons
    }
  }
}

// The brackets or the colon in each cell of a layer, once each frame has that many copies.
pub fn marks(sheet: Sheet, layer: Int, copies: [Int]) -> List<Text> {
  var cells = List.filled(copies.sum(), Text(""))
  for cycle in sheet.layers[layer].cycles {
    var turns = turns_of(sheet, layer, cycle, copies)
    decide(edit turns)
    for turn in turns {
      end = turn.start + turn.drawings.size
      match turn.writing {
        :bracketed => {
          cells[turn.start].add("[")
          cells[end - 1].add("]")
        }
        :colons => for at in turn.start..end { cells[at] = ":" }
        :written_out => {}
      }
    }
  }

  cells
}
