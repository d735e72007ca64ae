import ./samples { sheet_of }
import ./timing { Refusal, Request }

// Retimes frames `from` to `to`, counted from 1, with --holds-first. Returns the number of copies
// of each of the sheet's frames, as in "1 1 0".
fn planned(columns: [Str], from: Size, to: Size, length: Size) -> Text {
  sheet = sheet_of(columns)
  request = Request { start: from - 1, end: to, length, holds_first: true }
  timing.plan(sheet.frames, sheet.layers.size, request).map(count => "{count}").join(" ")
}

test "all extra frames repeat the last of the longest long hold, or on a tie of the later" {
  expect planned(["a | | | b | c | |", ". ".repeat(9)], 1, 9, 14) == "1 1 1 6 1 1 1 1 1"
  expect planned(["a | | b | | c |", ". ".repeat(8)], 1, 8, 10) == "1 1 1 1 1 3 1 1"
}

test "only a hold's frames in the passage count, and only while no layer changes" {
  expect planned(["a | | | | b | | |", ". ".repeat(9)], 3, 9, 8) == "1 1 1 1 1 1 1 1 2"
  expect planned(["a | | b | | | | |", ". ".repeat(9)], 1, 5, 6) == "1 1 2 1 1 1 1 1 1"
  expect planned(["a | | b | | |", "p | | | | q |", ". ".repeat(7)], 1, 7, 8) == "1 1 2 1 1 1 1"
}

test "with no long hold, extra frames are spread as they are without the option" {
  expect planned(["a | b |", ". . . ."], 1, 4, 8) == "2 2 2 2"
}

test "spoken frames count toward a hold's length, but only a silent one is repeated" {
  expect planned(["a | | | b | |", "ba | | . . . ."], 1, 7, 9) == "1 1 1 3 1 1 1"
  expect planned(["a | | | b | |", ". . ba | . . ."], 1, 7, 9) == "1 3 1 1 1 1 1"
}

test "a long hold that's all speech takes no frames" {
  expect planned(["a | | | b | |", "ba | | | . . ."], 1, 7, 9) == "1 1 1 1 1 1 3"
  expect planned(["a | | | b |", "ba | | | . ."], 1, 6, 8) == "1 1 1 1 2 2"
  expect planned(["a | |", "ba | |"], 1, 3, 4) fails Refusal.all_spoken
}

// Takes up to `surplus` frames from a whole sheet's long holds, and returns each frame's copies.
fn after_cut(columns: [Str], surplus: Size) -> Text {
  frames = sheet_of(columns).frames
  cut(frames, 0, frames.size, surplus).map(count => "{count}").join(" ")
}

test "each frame comes from the end of the hold that's then longest, or on a tie later" {
  columns: List<Str> = ["a | | b | | | | c | | d |", ". ".repeat(13)]
  expect after_cut(columns, 2) == "1 1 1 1 1 1 0 0 1 1 1 1 1"
  expect after_cut(columns, 3) == "1 1 1 1 1 1 0 0 1 1 0 1 1"
  expect after_cut(columns, 4) == "1 1 1 1 1 0 0 0 1 1 0 1 1"
  expect after_cut(columns, each(5, 6)) == "1 1 0 1 1 0 0 0 1 1 0 1 1"
}

test "spoken frames count toward a hold's length and its two frames, and are never dropped" {
  expect after_cut(["a | | | b | |", "ba | . . . . ."], 1) == "1 1 1 0 1 1 1"
  expect after_cut(["a | | | b | |", "ba | . . . . ."], 9) == "1 1 0 0 1 1 0"
  expect after_cut(["a | | | | b | |", ". . . ba . . . ."], 2) == "1 1 0 1 0 1 1 1"
  expect after_cut(["a | | | b | |", "ba | | | . . ."], 9) == "1 1 1 1 1 1 0"
}

test "a pause keeps a frame, and the next longest hold gives in its place" {
  expect after_cut(["a | | | | b | |", "ba . . . wo . . ."], 3) == "1 1 0 0 1 1 1 0"
  expect after_cut(["a | | | b", "ba | . . wo"], 2) == "1 1 1 0 1"
}

test "a pause that lies in two holds keeps a frame in the later, unless the earlier needs one" {
  expect after_cut(["a | | b | |", "ba | . . wo |"], 2) == "1 1 0 1 1 1"
  expect after_cut(["a | | b | |", "ba . . . wo |"], 2) == "1 1 0 0 1 1"
  expect after_cut(["x a | | | b | |", ". . . ba . . wo |"], 3) == "1 0 0 1 1 0 1 1"
}

test "action keeps its timing if the long holds can make the whole cut" {
  expect planned(["a | b | c | | | |", ". ".repeat(9)], 1, 9, 6) == "1 1 1 1 1 1 0 0 0"
  expect planned(["a | b | | | | |", ". ".repeat(8)], 1, 6, 4) == "1 1 1 1 0 0 1 1"
}

test "what the long holds can't give is taken as usual, from the passage as they leave it" {
  columns: List<Str> = ["a | b | c | | | |", ". ".repeat(9)]
  expect planned(columns, 1, 9, 5) == "1 1 0 1 1 1 0 0 0"
  expect planned(columns, 1, 9, 3) == "0 1 0 1 0 1 0 0 0"
  expect planned(columns, 1, 9, 2) fails Refusal.too_short(3)
  expect planned(columns, 1, 4, 3) == "0 1 1 1 1 1 1 1 1"
}
