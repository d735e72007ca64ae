import ./samples { sheet_of }

// Retimes frames `from` to `to`, counted from 1, and returns the columns, as in "a a b / . ba .".
fn retimed(columns: [Str], from: Size, to: Size, length: Size) -> Text {
  sheet = sheet_of(columns)
  frames = apply(sheet.frames, plan(sheet.frames, Request { start: from - 1, end: to, length }))
  var text = ""
  for layer in 0..sheet.layers.size {
    text.add(frames.map(frame => frame.stack[layer] else ".").join(" ") + " / ")
  }

  text + frames.map(frame => frame.sound else ".").join(" ")
}

test "lengthening keeps the holds in proportion" {
  expect retimed(["a | b | c |", ". . . . . ."], 1, 6, 9) == "a a a b b b c c c / . . . . . . . . ."
  expect retimed(["a | | b", ". . . ."], 1, 4, 8) == "a a a a a a b b / . . . . . . . ."
}

test "lengthening leaves alone the speech, and the frames outside the passage" {
  expect retimed(["a b | c", ". ba | ."], 1, 4, 6) == "a a b b c c / . . ba ba . ."
  expect retimed(["a b c", ". . ."], 2, 2, 3) == "a b b b c / . . . . ."
}

test "a passage that's all speech can only keep its length" {
  expect retimed(["a b c", ". ba |"], 2, 3, 3) fails Refusal.all_spoken
  expect retimed(["a b c", ". ba |"], 2, 3, 2) == "a b c / . ba ba"
}

test "a passage has to be on the sheet" {
  expect retimed(["a b", ". ."], 2, 3, 5) fails Refusal.past_the_end
}
