import ./model
import ./reader
import ./samples { Sample }

test "a tidy sheet is written just as it was read" {
  text = """
    # Shot 4

    frame  BG    Ada  speech  # on twos
        1  Ọ̀ṣun  [W1  .
        2  |     |    ẹ́       # she calls
    # The other foot
        3  |     W2   |
        4  .     |]   ẹ́
        5  .     :    .
        6  [x]   :    .
    # Cut

    """
  expect shorthand(reader.parse(text)) == text
}

test "a drawing that's named again is written as a hold" {
  expect shorthand(reader.parse("frame A speech\n1 a .\n2 a .\n3 [| .\n4 b] ."))
    == "frame  A   speech\n    1  a   .\n    2  |   .\n    3  [a  .\n    4  b]  .\n"
}

test "any sheet reads back the same" (sample: Sample) {
  expect reader.parse(shorthand(sample.sheet())) == sample.sheet()
}

test "what's written means the same in a plain reading of README.md" (sample: Sample) {
  text = shorthand(sample.sheet())
  expect model.line_of_mistake(text) is none
  expect model.frames_of(text) == model.frames_of(sample.text())
}

test "the expanded table names every drawing and sound, with no shorthand" (sample: Sample) {
  var rows: List<Text> = ["frame Back Front speech"]
  for at, frame in model.frames_of(sample.text()) {
    rows.push("{at + 1} {frame.stack[0] else "."} {frame.stack[1] else "."} {frame.sound else "."}")
  }

  expect expanded(sample.sheet()).lines().map(line => line.words().list().join(" ")) == rows
}

// Characters that are wide, invisible, a kind of space, or that mean something in a sheet.
const odd_characters =
  "a1.:|[]#\"\\ \t\rọ語\u{300}\u{a0}\u{85}\u{200b}\u{200d}\u{202e}\u{2028}\u{3000}\u{feff}"

test "odd names and notes are refused, or else read back the same" {
  for first in odd_characters.chars {
    for second in odd_characters.chars {
      for template in [
        "frame ? speech\n1 a .",
        "frame A speech\n1 ? .\n2 | .",
        "frame A speech\n1 [? .\n2 ?] .\n3 : .",
        "frame A speech\n1 a ?\n2 a |",
        "?\nframe A speech #?\n1 a . # ?\n#?",
      ] {
        sheet = reader.parse(template.replace("?", "{first}{second}")) catch _ { continue }
        expect reader.parse(shorthand(sheet)) == sheet
      }
    }
  }
}
