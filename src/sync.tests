import ./samples { sheet_of }

// Retimes frames `from` to `to`, counted from 1, and returns the first layer, as in "a a b".
fn retimed(columns: [Str], from: Size, to: Size, length: Size) -> Text {
  sheet = sheet_of(columns)
  request = Request { start: from - 1, end: to, length }
  frames = timing.apply(sheet.frames, plan(sheet.frames, sheet.layers.size, request).copies)
  frames.map(frame => frame.stack[0] else ".").join(" ")
}

test "the side after a silent passage gives all that it can, and the side before the rest" {
  columns: List<Str> = ["a | | | x y b | | c |", ". . . . . . . . . . ba"]
  expect retimed(columns, 5, 6, 3) == "a a a a x x y b b c c"
  expect retimed(columns, 5, 6, 4) == "a a a x x y y b b c c"
  expect retimed(columns, 5, 6, 5) == "a a x x x y y b b c c"
  expect retimed(columns, 5, 6, 6) fails Refusal.out_of_range(2, 5)
}

test "the side after a silent passage takes its frames, unless it has no rest" {
  expect retimed(["a | | x | | b | |", ". . . . . . . . ."], 4, 6, 1) == "a a a x b b b b b"
  expect retimed(["a | | x | | b | |", ". . . . . . . . ba"], 4, 6, 1) == "a a a a a x b b b"
}

test "with no rest on either side, a passage can only keep its length" {
  columns: List<Str> = ["a | x | | b | c | | |", ". . . . . . . ba . . ."]
  expect retimed(columns, 3, 5, each(2, 4)) fails Refusal.out_of_range(3, 3)
  expect retimed(columns, 3, 5, 3) == "a a x x x b b c c c c"
}

test "a passage in the middle of a hold keeps a frame, and has a rest on each side" {
  columns: List<Str> = ["a | | | | | | |", ". . . . . . . ."]
  expect retimed(columns, 4, 5, 1) == "a a a a a a a a"
  expect retimed(columns, 4, 5, 5) fails Refusal.out_of_range(1, 4)
}

test "a passage has to be on the sheet" {
  expect retimed(["a b", ". ."], 2, 3, 2) fails Refusal.past_the_end
}
