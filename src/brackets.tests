import ./retime { retime, retime_in_sync, revise }
import ./samples { Ends, Sample, sheet_of, silence }
import ./sync
import ./timing { Request }
import ./turns_model
import ./writer

// Returns the cells that are written for the first layer, as in "a | b".
fn written_cells(sheet: Sheet) -> Text {
  writer.shorthand(sheet).lines()[1..].map(line => Text(line.words().list()[1])).join(" ")
}

// Retimes frames `from` to `to` of a silent layer, counted from 1, and returns its written cells.
fn revised_cells(cells: Str, from: Size, to: Size, length: Size) -> Text {
  written_cells(retime(sheet_of([cells, silence]), Request { start: from - 1, end: to, length }))
}

test "a cycle outside the passage keeps its bracket" {
  expect revised_cells("x | [a b] : y |", 1, 2, 1) == "x [a b] : y |"
  expect revised_cells("x | [a b] : y |", 6, 7, 3) == "x | [a b] : y | |"
}

test "any cycle that's wholly before or after the passage is only moved" (
  sample: Sample,
  ends: Ends,
) {
  sheet = sample.sheet()
  (start, end) = ends.within(sheet.frames.size)
  holds_first = each(false, true)
  for length in 1..=2 * (end - start) {
    revised = retime(sheet, Request { start, end, length, holds_first }) catch _ { continue }
    shift = length - (end - start)
    for index, layer in sheet.layers {
      kept = revised.layers[index].cycles
      for cycle in layer.cycles {
        if cycle.end <= start { expect kept.has(cycle) }
        if cycle.start >= end {
          expect kept.has(Cycle { ..cycle, start: cycle.start + shift, end: cycle.end + shift })
        }
      }
    }
  }
}

test "a cycle that's retimed evenly keeps its bracket" {
  expect revised_cells("[a b] : : :", 1, 5, 10) == "[a | b |] : : : : : :"
  expect revised_cells("[a | b |] : : : :", 1, 8, 4) == "[a b] : :"
}

test "a cycle is written out where its turns have become unequal, and resumes afterward" {
  expect revised_cells("[a b] : : : : : : : :", 5, 5, 3) == "[a b] : : a | | b [a b] : :"
  expect revised_cells("[a b] : :", 3, 3, 2) == "a b a | b"
}

test "an unfinished turn is colons only below colons or a bracket whose beginning it matches" {
  expect revised_cells("[a b c] : :", 1, 1, 2) == "[a | b c] a b"
  expect revised_cells("[a b c] : :", 3, 3, 2) == "[a b c |] : :"
  expect revised_cells("[a b] : : :", 2, 2, 2) == "a b | a b a"
  expect revised_cells("[a |] :", 3, 3, 2) == "[a |] : :"
  expect revised_cells("[a |] :", 3, 3, 3) == "[a |] | | |"
}

test "a turn that has no frames left is ignored" {
  expect revised_cells("x [a] : : :", 3, 5, 1) == "x [a] :"
  expect revised_cells("a [a] : : b", 2, 5, 1) == "a b"
}

test "a turn that's changed is written out, and the equal turns around it keep their brackets" {
  walk = "[W1 | W2 |]" + " :".repeat(8)
  expect revised_cells(walk, 3, 4, 1) == "W1 | W2 [W1 | W2 |] : : : :"
  expect revised_cells(walk, 3, 3, 2) == "W1 | W2 | | [W1 | W2 |] : : : :"
  expect revised_cells(walk + " :".repeat(10), 9, 10, 3)
    == "[W1 | W2 |] : : : : W1 | | W2 | [W1 | W2 |] : : : : : :"
}

// Checks the brackets and the colons that are written, once each frame has that many copies.
fn check_marks(sheet: Sheet, copies: [Int], revised: Sheet) {
  rows = writer.shorthand(revised)
    .lines()
    .map(line => line.cut('#').0.words().list())
    .filter(words => not words.is_empty())
  for layer in 0..sheet.layers.size {
    written =
      rows[1..].map(words => words[layer + 1].bytes.filter(c => c is '[' | ']' | ':').utf8_lossy())
    expect written == turns_model.marks(sheet, layer, copies)
  }
}

test "brackets and colons go where README.md says, with each mix of options" (
  sample: Sample,
  ends: Ends,
) {
  sheet = sample.sheet()
  (start, end) = ends.within(sheet.frames.size)
  holds_first = each(false, true)
  for length in 1..=2 * (end - start) {
    request = Request { start, end, length, holds_first }
    copies = timing.plan(sheet.frames, sheet.layers.size, request) catch _ { continue }
    check_marks(sheet, copies, retime(sheet, request))
    synced = sync.plan(sheet.frames, sheet.layers.size, request) catch _ { continue }
    check_marks(sheet, synced.copies, retime_in_sync(sheet, request).sheet)
  }
}

// A drawn Sample seldom has turns that are wholly gone, or equal only after they've changed.
test "so do those of a short cycle, whichever of its frames are dropped or doubled" {
  cells = each("[a] : : : : :", "[a b] : : : : :", "[a |] : : : : :", "[a b a] : : : :")
  size = cells.words().count()
  sheet = sheet_of([cells + " x", silence])
  for choice in 0..Int(3).pow(size) {
    copies = List.filled_by(size, at => choice / Int(3).pow(at) % 3) + [1]
    check_marks(sheet, copies, revise(sheet, copies))
  }
}

test "a rest inside a cycle can give frames, and what still repeats keeps a bracket" {
  sheet = sheet_of(["x [a | | b] : : : : : : : :", silence])
  expect written_cells(retime_in_sync(sheet, Request { start: 0, end: 1, length: 2 }).sheet)
    == "x | a | b [a | | b] : : : :"
}
