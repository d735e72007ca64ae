import random
import ./holds_model { run_around }
import ./model { picture_count }
import ./samples { Beat, ShortShot, Shot, sheet_of, silence }
import ./timing { Refusal, Request }

// Retimes frames `from` to `to`, counted from 1, with --holds-first. Returns the number of copies
// of each of the sheet's frames, as in "1 1 0".
fn planned(columns: [Str], from: Size, to: Size, length: Size) -> Text {
  sheet = sheet_of(columns)
  request = Request { start: from - 1, end: to, length, holds_first: true }
  timing.plan(sheet.frames, sheet.layers.size, request).map(count => "{count}").join(" ")
}

test "all extra frames repeat the last of the longest long hold, or on a tie of the later" {
  expect planned(["a | | | b | c | |", silence], 1, 9, 14) == "1 1 1 6 1 1 1 1 1"
  expect planned(["a | | b | | c |", silence], 1, 8, 10) == "1 1 1 1 1 3 1 1"
}

test "only a hold's frames in the passage count, and only while no layer changes" {
  expect planned(["a | | | | b | | |", silence], 3, 9, 8) == "1 1 1 1 1 1 1 1 2"
  expect planned(["a | | b | | | | |", silence], 1, 5, 6) == "1 1 2 1 1 1 1 1 1"
  expect planned(["a | | b | | |", "p | | | | q |", silence], 1, 7, 8) == "1 1 2 1 1 1 1"
}

test "with no long hold, extra frames are spread as they are without the option" {
  expect planned(["a | b |", silence], 1, 4, 8) == "2 2 2 2"
}

test "a spoken frame ends a long hold, and doesn't count toward its length" {
  expect planned(["a | | | b | |", "ba | | . . . ."], 1, 7, 9) == "1 1 1 1 1 1 3"
  expect planned(["a | | | b | |", ". . ba | . . ."], 1, 7, 9) == "1 1 1 1 1 1 3"
  expect planned(["a | | | | | | |", ". . . . ba . . ."], 1, 8, 10) == "1 1 1 3 1 1 1 1"
  expect planned(["a | | | |", ". . ba . ."], 1, 5, 9) == "2 2 1 2 2"
}

test "a hold that's all speech takes no frames" {
  expect planned(["a | | | b | |", "ba | | | . . ."], 1, 7, 9) == "1 1 1 1 1 1 3"
  expect planned(["a | | | b |", "ba | | | . ."], 1, 6, 8) == "1 1 1 1 2 2"
  expect planned(["a | |", "ba | |"], 1, 3, 4) fails Refusal.all_spoken
}

// Takes up to `surplus` frames from a whole sheet's long holds, and returns each frame's copies.
fn after_cut(columns: [Str], surplus: Size) -> Text {
  frames = sheet_of(columns).frames
  long_holds = LongHolds(frames, 0, frames.size, edge: frames.size)
  var copies = List.filled(frames.size, 1)
  long_holds.resize(-min(surplus, long_holds.can_give), edit copies)
  copies.map(count => "{count}").join(" ")
}

test "each frame comes from the end of the hold that's then longest, or on a tie later" {
  columns: List<Str> = ["a | | b | | | | c | | d |", silence]
  expect after_cut(columns, 2) == "1 1 1 1 1 1 0 0 1 1 1 1 1"
  expect after_cut(columns, 3) == "1 1 1 1 1 1 0 0 1 1 0 1 1"
  expect after_cut(columns, 4) == "1 1 1 1 1 0 0 0 1 1 0 1 1"
  expect after_cut(columns, each(5, 6)) == "1 1 0 1 1 0 0 0 1 1 0 1 1"
}

test "a long hold keeps two silent frames, however long the speech beside it shows the same" {
  expect after_cut(["a | | | b | |", "ba | . . . . ."], each(1, 9)) == "1 1 1 1 1 1 0"
  expect after_cut(["a | | | | b | |", ". . . ba . . . ."], 2) == "1 1 0 1 1 1 1 0"
  expect after_cut(["a | | | b | |", "ba | | | . . ."], 9) == "1 1 1 1 1 1 0"
}

test "a pause gives frames only if it has a long hold" {
  expect after_cut(["a | | | | b | |", "ba . . . wo . . ."], 3) == "1 1 1 0 1 1 1 0"
  expect after_cut(["a | | | b", "ba | . . wo"], 2) == "1 1 1 1 1"
  expect after_cut(["a | | b | |", "ba | . . wo |"], 2) == "1 1 1 1 1 1"
  expect after_cut(["a | | b | |", "ba . . . wo |"], 2) == "1 1 1 1 1 1"
  expect after_cut(["x a | | | b | |", ". . . ba . . wo |"], 3) == "1 1 1 1 1 1 1 1"
}

test "action keeps its timing if the long holds can make the whole cut" {
  expect planned(["a | b | c | | | |", silence], 1, 9, 6) == "1 1 1 1 1 1 0 0 0"
  expect planned(["a | b | | | | |", silence], 1, 6, 4) == "1 1 1 1 0 0 1 1"
}

test "what the long holds can't give is taken as usual, from the passage as they leave it" {
  columns: List<Str> = ["a | b | c | | | |", silence]
  expect planned(columns, 1, 9, 5) == "1 1 0 1 1 1 0 0 0"
  expect planned(columns, 1, 9, 3) == "0 1 0 1 0 1 0 0 0"
  expect planned(columns, 1, 9, 2) fails Refusal.too_short(3)
  expect planned(columns, 1, 4, 3) == "0 1 1 1 1 1 1 1 1"
}

// Holds of one to five frames on two layers. A drawn Shot seldom has several with speech in them.
fn talkative_frames(seed: u64) -> List<Frame> {
  var rng = random.new(seed), beats = List<Beat>()
  one_in = 2 + rng.below(6)
  while beats.size < 11 {
    for offset in 0..1 + rng.below(5) {
      is_spoken = rng.below(one_in) == 0
      if offset == 0 {
        beats.push(:draw_and_say(1 + rng.below(3), if is_spoken { :ba } else { none }))
      } else {
        beats.push(if is_spoken { :say(:ba) } else { :pause })
      }
    }
  }

  beats.truncate(11)
  Shot { layer_count: 2, beats }.sheet().frames
}

fn outcome(frames: [Frame], request: Request) -> (List<Int>?, Refusal?) {
  copies = timing.plan(frames, frames[0].stack.size, request) catch refusal {
    return (none, refusal)
  }

  (copies, none)
}

fn check_every_request(frames: [Frame]) {
  for start in 0..frames.size {
    for end in start + 1..=frames.size {
      for length in 1..=end - start + 2 {
        (planned, refusal) = outcome(frames, Request { start, end, length, holds_first: true })
        expect planned == holds_model.retimed(frames, start, end, length)

        // These don't go by the model, so they'd notice a slip that it shares.
        (usual, usual_refusal) = outcome(frames, Request { start, end, length })
        expect refusal == usual_refusal
        after = timing.apply(frames, planned else continue)
        expect after.size == frames.size - (end - start) + length
        expect model.keeps_the_rules(frames, after, start, end)
        expect picture_count(after) == picture_count(timing.apply(frames, usual else continue))
      }
    }
  }
}

test "every request gets the model's answer, or the refusal that it gets without the option" (
  shot: ShortShot,
) {
  check_every_request(shot.sheet().frames)
}

test "so does every request on holds that have speech in them" (seed: u64) {
  check_every_request(talkative_frames(seed))
}

// The most that the long holds can give, by a search of every way to drop their frames.
fn most_by_search(frames: [Frame], runs: [List<Int>], start: Int, end: Int) -> Int {
  var most = 0
  for dropped_bits in 0..(1 << (end - start)) {
    copies = List.filled_by(frames.size, at => 1 - (((dropped_bits << start) >> at) & 1))
    dropped = frames.size - copies.sum()
    if dropped > most
        and runs.all(run => run.sum(at => copies[at]) >= min(run.size, 2))
        and model.keeps_the_rules(frames, timing.apply(frames, copies), start, end) {
      most = dropped
    }
  }

  most
}

test "action on ones and twos keeps its timing if any cut of the long holds would do" (seed: u64) {
  frames = talkative_frames(seed)
  (start, end) = each((0, 11), (1, 10))
  runs = List.filled_by(end - start, offset => run_around(frames, start, end, start + offset))
  for surplus in 1..=most_by_search(frames, runs, start, end) {
    request = Request { start, end, length: end - start - surplus, holds_first: true }
    copies = timing.plan(frames, 2, request)
    for run in runs { expect run.sum(at => copies[at]) >= min(run.size, 2) }
  }
}

// How long each pause lasts, from the top of the sheet down.
fn pause_lengths(frames: [Frame]) -> List<Int> {
  frames.split_where(frame => frame.sound is not none).map(pause => pause.size)
}

test "a pause of one or two frames keeps its length if the long holds can make the change" (
  seed: u64,
) {
  frames = talkative_frames(seed)
  (start, end) = each((0, 11), (1, 10))
  runs = List.filled_by(end - start, offset => run_around(frames, start, end, start + offset))
  most = most_by_search(frames, runs, start, end)
  if most == 0 { return }
  for length in end - start - most..=end - start + 3 {
    copies = timing.plan(frames, 2, Request { start, end, length, holds_first: true })
    lengths = pause_lengths(timing.apply(frames, copies))
    for index, was in pause_lengths(frames) {
      if was <= 2 { expect lengths[index] == was }
    }
  }
}
