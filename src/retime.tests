import ./model
import ./reader
import ./samples { Ends, Sample }
import ./writer

test "a revised sheet reads back as the retimed frames" (sample: Sample, ends: Ends) {
  sheet = sample.sheet()
  (start, end) = ends.within(sheet.frames.size)
  holds_first = each(false, true)
  for length in 1..=2 * (end - start) {
    revised = retime(sheet, Request { start, end, length, holds_first }) catch _ { continue }
    text = writer.shorthand(revised)
    expect reader.parse(text).frames == revised.frames
      and reader.parse(text).layers == revised.layers
    expect model.line_of_mistake(text) is none
    expect model.frames_of(text) == revised.frames
  }
}

test "asking for the same length changes nothing" (sample: Sample) {
  sheet = sample.sheet()
  expect retime(sheet, Request { start: 0, end: sheet.frames.size, length: sheet.frames.size })
    == sheet
}
