import ./reader
import ./samples { Sample }

test "a tidy sheet is written just as it was read" {
  text = """
    # Shot 4

    frame  BG    Ada  speech  # on twos
        1  Ọ̀ṣun  [W1  .
        2  |     |    ẹ́       # she calls
    # The other foot
        3  |     W2   |
        4  .     |]   ẹ́
        5  .     :    .
        6  [x]   :    .
    # Cut

    """
  expect shorthand(reader.parse(text)) == text
}

test "a drawing that's named again is written as a hold" {
  expect shorthand(reader.parse("frame A speech\n1 a .\n2 a .\n3 [| .\n4 b] ."))
    == "frame  A   speech\n    1  a   .\n    2  |   .\n    3  [a  .\n    4  b]  .\n"
}

test "any sheet reads back the same" (sample: Sample) {
  expect reader.parse(shorthand(sample.sheet())) == sample.sheet()
}
