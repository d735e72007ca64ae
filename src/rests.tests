import ./samples { sheet_of }

fn silent_frames(cells: Str) -> List<Frame> {
  sheet_of([cells, ". ".repeat(cells.words().count())]).frames
}

// Returns the number of copies of each frame, as in "1 1 0".
fn resized(side: Side, frames: [Frame], change: Int) -> Text {
  var copies = List.filled(frames.size, 1)
  side.resize(change, edit copies)
  copies.map(count => "{count}").join(" ")
}

test "a side ends at a spoken frame, or with the sheet" {
  frames = sheet_of(["a | | | | | |", ". . ba . . . ."]).frames
  expect side_before(frames, 2).start == 0 and side_after(frames, 0).end == 2
  expect side_before(frames, 5).start == 3 and side_after(frames, 5).end == 7
  expect side_before(frames, 3).start == 3 and side_after(frames, 2).end == 2
}

test "a rest is three or more frames on which no layer changes" {
  frames = sheet_of(["a b | c | | | | . . . .", "p | | | | | q | | | | |", ". ".repeat(12)]).frames
  expect side_after(frames, 0).rests
    == [LongHold { start: 3, end: 6 }, LongHold { start: 8, end: 12 }]
  expect side_after(frames, 0).spare_count() == 3
}

test "only a hold's frames in the side count toward a rest" {
  frames = sheet_of(["a | | | | |", "ba . . . . ."]).frames
  expect not side_before(frames, 3).has_a_rest() and not side_after(frames, 4).has_a_rest()
  expect side_before(frames, 4).rests == [LongHold { start: 1, end: 4 }]
}

test "each frame comes from the end of the rest that's then longest, or on a tie nearest" {
  frames = silent_frames("a | | b | | | | c | |")
  expect resized(side_after(frames, 0), frames, -2) == "1 1 1 1 1 1 0 0 1 1 1"
  expect resized(side_after(frames, 0), frames, -3) == "1 1 0 1 1 1 0 0 1 1 1"
  expect resized(side_after(frames, 0), frames, -4) == "1 1 0 1 1 0 0 0 1 1 1"
  expect resized(side_before(frames, 11), frames, -3) == "1 1 1 1 1 1 0 0 1 1 0"
  expect resized(side_before(frames, 11), frames, -5) == "1 1 0 1 1 0 0 0 1 1 0"
}

test "all new frames go at the end of the longest rest, or on a tie the nearest" {
  frames = silent_frames("a | | b | | | c | | | d | |")
  expect resized(side_after(frames, 0), frames, 5) == "1 1 1 1 1 1 6 1 1 1 1 1 1 1"
  expect resized(side_before(frames, 14), frames, 5) == "1 1 1 1 1 1 1 1 1 1 6 1 1 1"
}

test "only the rests whose length changed are listed, in the sheet's order" {
  side = side_before(silent_frames("a | | b | | c | | |"), 10)
  expect side.changes([1, 1, 0, 1, 1, 1, 1, 1, 1, 3])
    == [Change { start: 0, end: 3, length: 2 }, Change { start: 6, end: 10, length: 6 }]
}
