import ./reader
import ./samples { Sample }
import ./writer

fn revised_text(text: Str, request: Request) -> Text {
  writer.shorthand(retime(reader.parse(text), request))
}

test "a note stays with the first copy of its frame" {
  text = "# top\nframe A speech\n1 a . # in\n# turn\n2 b . # out\n# foot"
  expect revised_text(text, Request { start: 0, end: 2, length: 4 }) == """
    # top
    frame  A  speech
        1  a  .       # in
        2  |  .
    # turn
        3  b  .       # out
        4  |  .
    # foot

    """
}

test "a dropped frame's note moves to the next frame" {
  text = "frame A speech\n1 a . # one\n2 | . # two\n3 b .\n4 | . # four"
  expect revised_text(text, Request { start: 0, end: 2, length: 1 })
    == "frame  A  speech\n    1  a  .       # one  # two\n    2  b  .\n    3  |  .       # four\n"
  expect revised_text("frame A speech\n1 a .\n2 b .\n3 | . # end", Request {
    start: 0,
    end: 3,
    length: 2,
  }) == "frame  A  speech\n    1  a  .\n    2  b  .       # end\n"
}

test "a revised sheet reads back as the retimed frames, with every note" (
  sample: Sample,
  first: u8,
  last: u8,
) {
  sheet = sample.sheet()
  start = Int(first) % sheet.frames.size
  end = sheet.frames.size - Int(last) % (sheet.frames.size - start)
  for length in 1..=2 * (end - start) {
    revised = retime(sheet, Request { start, end, length }) catch _ { continue }
    text = writer.shorthand(revised)
    expect reader.parse(text).frames == revised.frames
    for note in sheet.notes {
      expect text.contains("{note.text}\n") or text.contains("{note.text} ")
    }
  }
}
