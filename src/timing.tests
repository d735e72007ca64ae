import random
import ./model { keeps_the_rules, picture_count }
import ./samples { Beat, Ends, ShortShot, Shot, Sound, sheet_of, silence }

// Retimes frames `from` to `to`, counted from 1, and returns the columns, as in "a a b / . ba .".
fn retimed(columns: [Str], from: Size, to: Size, length: Size) -> Text {
  sheet = sheet_of(columns)
  frames = apply(sheet.frames, plan(sheet.frames, sheet.layers.size, Request {
    start: from - 1,
    end: to,
    length,
  }))

  var text = ""
  for layer in 0..sheet.layers.size {
    text.add(frames.map(frame => frame.stack[layer] else ".").join(" ") + " / ")
  }

  text + frames.map(frame => frame.sound else ".").join(" ")
}

test "lengthening keeps the holds in proportion" {
  expect retimed(["a | b | c |", silence], 1, 6, 9) == "a a a b b b c c c / . . . . . . . . ."
  expect retimed(["a | | b", silence], 1, 4, 8) == "a a a a a a b b / . . . . . . . ."
}

test "lengthening leaves alone the speech, and the frames outside the passage" {
  expect retimed(["a b | c", ". ba | ."], 1, 4, 6) == "a a b b c c / . . ba ba . ."
  expect retimed(["a b c", silence], 2, 2, 3) == "a b b b c / . . . . ."
}

test "a passage that's all speech can only keep its length" {
  expect retimed(["a b c", ". ba |"], 2, 3, 3) fails Refusal.all_spoken
  expect retimed(["a b c", ". ba |"], 2, 3, 2) == "a b c / . ba ba"
}

test "a passage has to be on the sheet" {
  expect retimed(["a b", silence], 2, 3, 5) fails Refusal.past_the_end
}

test "shortening takes most from the longest holds" {
  expect retimed(["a | b | c |", silence], 1, 6, 3) == "a b c / . . ."
  expect retimed(["a | | | | b | | c", silence], 1, 9, 6) == "a a a b b c / . . . . . ."
}

test "an odd frame comes from the middle of the passage, though a longer hold is elsewhere" {
  expect retimed(["a | b | | c | | |", silence], 1, 9, 8) == "a a b b c c c c / . . . . . . . ."
}

test "shortening is refused when a drawing would be lost, even one that comes back" {
  expect retimed(["a | b a", silence], 1, 4, 2) fails Refusal.too_short(3)
  expect retimed(["[a b] : :", silence], 1, 4, 2) fails Refusal.too_short(4)
}

test "shortening keeps the speech, and a frame of each pause and each gap" {
  expect retimed(["a | | | | |", "ba | . . . ba"], 1, 6, 4) == "a a a a / ba ba . ba"
  expect retimed(["a | | | | |", "ba | . . . ba"], 1, 6, 3) fails Refusal.too_short(4)
  expect retimed(["a . . a", silence], 1, 4, 2) fails Refusal.too_short(3)
}

test "layers that change on alternate frames can be shortened, once the plain holds are gone" {
  columns: List<Str> = ["a | b | c | |", "p q | r | s |", silence]
  expect retimed(columns, 1, 7, 6) == "a a b b c c / p q q r r s / . . . . . ."
  expect retimed(columns, 1, 7, 4) == "a b c c / p q r s / . . . ."
  expect retimed(columns, 1, 7, 3) fails Refusal.too_short(4)
}

test "a drawing that's held across the passage's edge needs no frame inside it" {
  expect retimed(["a | b c |", silence], 2, 4, 1) == "a b c / . . ."
}

test "a hold across the passage's edge gives up its frame before a picture is lost" {
  expect retimed(["a b | c |", "p | q r |", silence], 1, 4, 3) == "a b b c / p p q r / . . . ."
  expect retimed(["a | b c | d", "p | q | r s", silence], 2, 5, 3)
    == "a b c c d / p q q r s / . . . . ."
}

test "a hold that goes on under speech gives up its frame before a picture is lost" {
  expect retimed(["a b | c |", "p | q r |", ". . . . ba"], 1, 5, 4)
    == "a b b c / p p q r / . . . ba"
}

test "a pause that's cut to one frame keeps a picture of its own" {
  columns: List<Str> = ["a b | | c |", "p | q | | r", "ba . . wo . ."]
  expect retimed(columns, 1, 6, 5) == "a b b c c / p p q q r / ba . wo . ."
  expect retimed(columns, 1, 6, 4) == "a b b c / p p q r / ba . wo ."
}

// A run of frames that show the same, and how long it lasts once it's retimed.
data Hold { size: Int, silent: Int, new_size: Int }

fn holds_of(frames: [Frame], copies: [Int], is_same: fn(Frame, Frame) -> Bool) -> List<Hold> {
  var holds = List<Hold>()
  for at, frame in frames {
    if at == 0 or not is_same(frames[at - 1], frame) {
      holds.push(Hold { size: 0, silent: 0, new_size: 0 })
    }

    edit hold = holds[holds.size - 1]
    hold.size += 1
    hold.silent += Int(frame.sound is none)
    hold.new_size += copies[at]
  }

  holds
}

// Whether `share` is `amount * part / whole`, rounded up or down.
fn is_fair_share(share: Int, amount: Int, part: Int, whole: Int) -> Bool {
  (share * whole - amount * part).abs() < whole
}

test "in every layer, a hold grows in proportion to its silent frames" (shot: Shot, ends: Ends) {
  sheet = shot.sheet()
  (start, end) = ends.within(sheet.frames.size)
  passage = sheet.frames[start..end]
  silent = passage.count(frame => frame.sound is none)
  if silent == 0 { return }
  for extra in 0..=2 * silent + 1 {
    copies =
      plan(sheet.frames, sheet.layers.size, Request { start, end, length: passage.size + extra })
    for layer in 0..sheet.layers.size {
      for hold in holds_of(
        passage,
        copies[start..end],
        (a, b) => a.stack[layer] == b.stack[layer],
      ) {
        expect is_fair_share(hold.new_size - hold.size, extra, hold.silent, silent)
      }
    }
  }
}

test "still pictures shrink in proportion to what they can spare, before any picture is lost" (
  shot: Shot,
  ends: Ends,
) {
  sheet = shot.sheet()
  (start, end) = ends.within(sheet.frames.size)
  passage = sheet.frames[start..end]
  for surplus in 1..passage.size {
    request = Request { start, end, length: passage.size - surplus }
    copies = plan(sheet.frames, sheet.layers.size, request) catch _ { break }
    holds = holds_of(passage, copies[start..end], (a, b) => a.sound is none and a == b)
    spare = holds.sum(hold => hold.size - 1)
    for hold in holds {
      if surplus <= spare {
        expect is_fair_share(hold.size - hold.new_size, surplus, hold.size - 1, spare)
      } else {
        expect hold.new_size <= 1
      }
    }
  }
}

// The rest of this file checks the plan against a search of every way to drop frames. It states the
// rules apart from the claims, so it would notice a slip in those too.

// Returns every sheet that keeps the rules, and is made by dropping frames from `start..end`.
fn cuts_by_search(frames: [Frame], start: Int, end: Int) -> List<List<Frame>> {
  var cuts = List<List<Frame>>()
  for kept_bits in 0..(1 << (end - start)) {
    var kept = List<Frame>()
    for at, frame in frames {
      if at < start or at >= end or ((kept_bits >> (at - start)) & 1) == 1 { kept.push(frame) }
    }

    if keeps_the_rules(frames, kept, start, end) { cuts.push(kept) }
  }

  cuts
}

fn shortest_by_search(frames: [Frame], start: Int, end: Int) -> Int {
  fewest = cuts_by_search(frames, start, end).map(cut => cut.size).min()
    else panic("keeping every frame keeps the rules")
  fewest - start - (frames.size - end)
}

test "a request is met within the rules, or refused because nothing could meet it" (
  shot: ShortShot,
) {
  sheet = shot.sheet()
  frames = sheet.frames
  for start in 0..frames.size {
    for end in start + 1..=frames.size {
      shortest = shortest_by_search(frames, start, end)
      expect spare_count(frames, sheet.speech_column(), start, end) == end - start - shortest
      is_all_spoken = frames[start..end].all(frame => frame.sound is not none)
      for length in 1..=end - start + 3 {
        request = Request { start, end, length }
        if length < shortest {
          expect plan(frames, sheet.layers.size, request) fails Refusal.too_short(shortest)
        } else if length > end - start and is_all_spoken {
          expect plan(frames, sheet.layers.size, request) fails Refusal.all_spoken
        } else {
          copies = plan(frames, sheet.layers.size, request)
          expect copies[frames.size - 1] > 0  // Otherwise its note would have no frame to move to.
          after = apply(frames, copies)
          expect after.size == frames.size - (end - start) + length
          expect keeps_the_rules(frames, after, start, end)
        }
      }
    }
  }
}

// Pictures are only at risk where layers change on different frames, which a drawn Shot seldom has.
fn busy_shot(seed: u64) -> Shot {
  var rng = random.new(seed)
  beats = List.filled_by(8, _ => {
    sound: Sound? = if rng.below(3) == 0 { :ba } else { none }
    drawn = rng.below(3)
    if drawn > 0 {
      Beat.draw_and_say(drawn, sound)
    } else if sound is none {
      :pause
    } else {
      :say(:ba)
    }
  })

  Shot { layer_count: 2, beats }
}

test "no other cut of the same length keeps more of the pictures" (seed: u64) {
  sheet = busy_shot(seed).sheet()
  frames = sheet.frames
  for start in 0..frames.size {
    for end in start + 1..=frames.size {
      for cut in cuts_by_search(frames, start, end) {
        length = cut.size - start - (frames.size - end)
        if length == 0 { continue }
        copies = plan(frames, sheet.layers.size, Request { start, end, length })
        expect picture_count(apply(frames, copies)) >= picture_count(cut)
        expect copies[frames.size - 1] > 0
      }
    }
  }
}
