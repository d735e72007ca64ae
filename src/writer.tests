import ./model
import ./reader
import ./samples { Sample }

test "a tidy sheet is written just as it was read" {
  text = """
    # Shot 4

    frame  BG    Ada  speech  # on twos
        1  Ọ̀ṣun  [W1  .
        2  |     |    ẹ́       # she calls
    # The other foot
        3  |     W2   |
        4  .     |]   ẹ́
        5  .     :    .
        6  [x]   :    .
    # Cut

    """
  expect shorthand(reader.parse(text)) == text
}

test "a drawing that's named again is written as a hold" {
  expect shorthand(reader.parse("frame A speech\n1 a .\n2 a .\n3 [| .\n4 b] ."))
    == "frame  A   speech\n    1  a   .\n    2  |   .\n    3  [a  .\n    4  b]  .\n"
}

test "any sheet reads back the same" (sample: Sample) {
  expect reader.parse(shorthand(sample.sheet())) == sample.sheet()
}

test "what's written means the same in a plain reading of README.md" (sample: Sample) {
  text = shorthand(sample.sheet())
  expect model.line_of_mistake(text) is none
  expect model.frames_of(text) == model.frames_of(sample.text())
}

test "the expanded table names every drawing and sound, with no shorthand" (sample: Sample) {
  var rows: List<Text> = ["frame Back Front speech"]
  for at, frame in model.frames_of(sample.text()) {
    rows.push("{at + 1} {frame.stack[0] else "."} {frame.stack[1] else "."} {frame.sound else "."}")
  }

  expect expanded(sample.sheet()).lines().map(line => line.words().list().join(" ")) == rows
}
