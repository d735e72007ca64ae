import random
import ./model
import ./samples { Beat, ShortShot, Shot, sheet_of, silence }
import ./sync_model

// Retimes frames `from` to `to`, counted from 1, and returns the first layer, as in "a a b".
fn retimed(columns: [Str], from: Size, to: Size, length: Size, holds_first: Bool = false) -> Text {
  sheet = sheet_of(columns)
  request = Request { start: from - 1, end: to, length, holds_first }
  frames = timing.apply(sheet.frames, plan(sheet.frames, sheet.layers.size, request).copies)
  frames.map(frame => frame.stack[0] else ".").join(" ")
}

test "the side after a silent passage gives all that it can, and the side before the rest" {
  columns: List<Str> = ["a | | | x y b | | c |", ". . . . . . . . . . ba"]
  expect retimed(columns, 5, 6, 3) == "a a a a x x y b b c c"
  expect retimed(columns, 5, 6, 4) == "a a a x x y y b b c c"
  expect retimed(columns, 5, 6, 5) == "a a x x x y y b b c c"
  expect retimed(columns, 5, 6, 6) fails Refusal.out_of_range(2, 5)
}

test "the side after a silent passage takes its frames, unless it has no rest" {
  expect retimed(["a | | x | | b | |", silence], 4, 6, 1) == "a a a x b b b b b"
  expect retimed(["a | | x | | b | |", ". . . . . . . . ba"], 4, 6, 1) == "a a a a a x b b b"
}

test "with no rest on either side, a passage can only keep its length" {
  columns: List<Str> = ["a | x | | b | c | | |", ". . . . . . . ba . . ."]
  expect retimed(columns, 3, 5, each(2, 4)) fails Refusal.out_of_range(3, 3)
  expect retimed(columns, 3, 5, 3) == "a a x x x b b c c c c"
}

test "a passage in the middle of a hold keeps a frame, and has a rest on each side" {
  columns: List<Str> = ["a | | | | | | |", silence]
  expect retimed(columns, 4, 5, 1) == "a a a a a a a a"
  expect retimed(columns, 4, 5, 5) fails Refusal.out_of_range(1, 4)
}

test "a passage's speech doesn't change, and nor do the pauses inside it" {
  columns: List<Str> = ["a | | s | | t | b | |", ". . . ba . . . wo . . ."]
  expect retimed(columns, 4, 8, each(4, 6)) fails Refusal.out_of_range(5, 5)
}

test "the lead-in and the tail share a change in proportion, and a tie goes to the tail" {
  columns: List<Str> = ["a | | | | x | s y | b | | | |", ". . . . . . . ba . . . . . . ."]
  expect retimed(columns, 6, 10, 6) == "a a a a a x x s y y y b b b b"
  expect retimed(columns, 6, 10, 4) == "a a a a a x x s y b b b b b b"
  expect retimed(columns, 6, 9, 5) == "a a a a x x x s y y b b b b b"
  expect retimed(columns, 6, 9, 7) == "a a a x x x x s y y y b b b b"
}

test "the lead-in trades only with the side before, and the tail only with the side after" {
  columns: List<Str> = ["a | x | s y | b | | | |", ". . . . ba . . . . . . ."]
  expect retimed(columns, 3, 7, 8) == "a a x x s y y y y y b b"
  expect retimed(columns, 3, 7, 9) fails Refusal.out_of_range(4, 8)
  expect retimed(columns, 3, 5, 4) fails Refusal.out_of_range(3, 3)
}

test "pictures come before proportion" {
  columns: List<Str> = [
    "a | | x | y | z s t | b | |",
    "p | | q r | u | | | | | | |",
    ". . . . . . . . ba . . . . .",
  ]
  expect retimed(columns, 4, 11, 7) == "a a a x x y y z s t b b b b"
  expect retimed(columns, 4, 11, 6) == "a a a a x y y z s t b b b b"
}

test "with --holds-first, a silent passage changes its own long hold" {
  columns: List<Str> = ["x | y | | | b | | |", silence]
  expect retimed(columns, 1, 6, 8, holds_first: true) == "x x y y y y y y b b"
  expect retimed(columns, 1, 6, 4, holds_first: true) == "x x y y b b b b b b"
}

test "with --holds-first, a lead-in and a tail keep their shares, and each uses its own holds" {
  columns: List<Str> = [
    "a | | | x | y | | | | t | u | b | | |",
    ". . . . . . . . . . ba . . . . . . . .",
  ]
  expect retimed(columns, 5, 15, 14, holds_first: true) == "a a x x y y y y y y y t t t u u b b b"
  expect retimed(columns, 5, 15, 8, holds_first: true) == "a a a a a a x x y y y t u u b b b b b"
}

test "a passage has to be on the sheet" {
  expect retimed(["a b", silence], 2, 3, 2) fails Refusal.past_the_end
}

// Tries every length on a passage, up to one that's longer than the sheet.
fn check_every_length(frames: [Frame], start: Size, end: Size, holds_first: Bool) {
  layer_count = frames[0].stack.size
  outcomes = List.filled_by(
    frames.size + 1,
    at => sync_model.retimed(frames, start, end, at + 1, holds_first),
  )
  least = 1 + (outcomes.find_where(each => each is not none) else panic("no length is possible"))
  greatest = least + outcomes.count(each => each is not none) - 1
  for at, outcome in outcomes {
    request = Request { start, end, length: at + 1, holds_first }
    expect (outcome is not none) == (least <= request.length <= greatest)
    expected = outcome else {
      expect plan(frames, layer_count, request) fails Refusal.out_of_range(least, greatest)
      continue
    }

    planned = plan(frames, layer_count, request)
    expect planned.copies == expected.copies
    expect planned.changes.map(rest => (Int(rest.start), Int(rest.end), rest.length))
      == expected.changed.map(rest => (rest.start, rest.end, rest.length))

    // These don't go by the model, so they'd notice a slip that it shares.
    after = timing.apply(frames, planned.copies)
    expect planned.copies[start..end].sum() == request.length
    expect sync_model.is_in_sync(frames, after)
    expect model.keeps_the_rules(frames, after, 0, frames.size)
    if holds_first {
      expect planned.changes
        == plan(frames, layer_count, Request { start, end, length: at + 1 }).changes
    }
  }
}

test "every request on a short shot gets the model's answer" (shot: ShortShot) {
  frames = shot.sheet().frames
  holds_first = each(false, true)
  for start in 0..frames.size {
    for end in start + 1..=frames.size { check_every_length(frames, start, end, holds_first) }
  }
}

// Frames on which two layers often change, and seldom together.
fn busy_beats(edit rng: random.Rng) -> List<Beat> {
  List.filled_by(rng.below(7), _ => {
    drawn = rng.below(3)
    if drawn == 0 { Beat.pause } else { :draw_and_say(drawn, none) }
  })
}

// Holds of up to five frames. The first may go on from above, and a few are cut by a sound.
fn calm_beats(edit rng: random.Rng) -> List<Beat> {
  var beats = List.filled(rng.below(4), Beat.pause)
  for _ in 0..rng.below(4) {
    beats.push(if rng.below(8) == 0 { :say(:wo) } else { :draw_and_say(1 + rng.below(3), none) })
    beats.grow_by(rng.below(5), :pause)
  }

  beats
}

// A drawn Shot seldom has several rests on each side of a passage whose pictures are at risk.
test "a busy passage among rests gets the model's answer" (seed: u64) {
  var rng = random.new(seed)
  before = calm_beats(edit rng)
  speech: List<Beat> = each([:pause], [:say(:ba)], [:say(:ba), :pause, :pause, :pause, :say(:wo)])
  passage = busy_beats(edit rng) + speech + busy_beats(edit rng)
  shot = Shot { layer_count: 2, beats: before + passage + calm_beats(edit rng) }
  check_every_length(
    shot.sheet().frames,
    before.size,
    before.size + passage.size,
    each(false, true),
  )
}

test "with --holds-first, a passage of long holds gets the model's answer" (seed: u64) {
  var rng = random.new(seed)
  before = calm_beats(edit rng)
  passage = calm_beats(edit rng) + [each(Beat.pause, :say(:ba))] + calm_beats(edit rng)
  shot = Shot { layer_count: 2, beats: before + passage + calm_beats(edit rng) }
  check_every_length(shot.sheet().frames, before.size, before.size + passage.size, true)
}
