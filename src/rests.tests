import ./holds { LongHold }
import ./samples { sheet_of, silence }

// Returns the number of copies of each frame, as in "1 1 0".
fn resized(rests: LongHolds, frames: [Frame], change: Int) -> Text {
  var copies = List.filled(frames.size, 1)
  rests.resize(change, edit copies)
  copies.map(count => "{count}").join(" ")
}

test "a side ends at a spoken frame, or with the sheet" {
  frames = sheet_of(["a | | | | | |", ". . ba . . . ."]).frames
  expect before(frames, 2).start == 0 and after(frames, 0).end == 2
  expect before(frames, 5).start == 3 and after(frames, 5).end == 7
  expect before(frames, 3).start == 3 and after(frames, 2).end == 2
}

test "a rest is three or more frames on which no layer changes" {
  frames = sheet_of(["a b | c | | | | . . . .", "p | | | | | q | | | | |", silence]).frames
  expect after(frames, 0).all == [LongHold { start: 3, end: 6 }, LongHold { start: 8, end: 12 }]
  expect after(frames, 0).can_give == 3
}

test "only a hold's frames in the side count toward a rest" {
  frames = sheet_of(["a | | | | |", "ba . . . . ."]).frames
  expect not before(frames, 3).can_take() and not after(frames, 4).can_take()
  expect before(frames, 4).all == [LongHold { start: 1, end: 4 }]
}

test "each frame comes from the end of the rest that's then longest, or on a tie nearest" {
  frames = sheet_of(["a | | b | | | | c | |", silence]).frames
  expect resized(after(frames, 0), frames, -2) == "1 1 1 1 1 1 0 0 1 1 1"
  expect resized(after(frames, 0), frames, -3) == "1 1 0 1 1 1 0 0 1 1 1"
  expect resized(after(frames, 0), frames, -4) == "1 1 0 1 1 0 0 0 1 1 1"
  expect resized(before(frames, 11), frames, -3) == "1 1 1 1 1 1 0 0 1 1 0"
  expect resized(before(frames, 11), frames, -5) == "1 1 0 1 1 0 0 0 1 1 0"
}

test "all new frames go at the end of the longest rest, or on a tie the nearest" {
  frames = sheet_of(["a | | b | | | c | | | d | |", silence]).frames
  expect resized(after(frames, 0), frames, 5) == "1 1 1 1 1 1 6 1 1 1 1 1 1 1"
  expect resized(before(frames, 14), frames, 5) == "1 1 1 1 1 1 1 1 1 1 6 1 1 1"
}

test "only the rests whose length changed are listed, in the sheet's order" {
  rests = before(sheet_of(["a | | b | | c | | |", silence]).frames, 10)
  expect changed(rests, [1, 1, 0, 1, 1, 1, 1, 1, 1, 3])
    == [Change { start: 0, end: 3, length: 2 }, Change { start: 6, end: 10, length: 6 }]
}
