// The retime command with --keep-sync.
import server/scenarios { CommandResult, read_file, run_command }
import ../model
import ../samples { Ends, Sample }
import ../sync_model
import ./tool { check_in_sync, failure, not_replaced, with_tool }

const reach = """
  frame Ada speech
  1 R1 .
  2 | .
  3 R2 .
  4 | .
  5 T1 .
  6 | .
  7 T2 .
  8 | .
  9 stand . # settle
  10 | .
  11 | .
  12 | .
  13 | . # breathe in
  14 | .
  15 talk bá # she speaks
  16 | |
  17 | .
  18 | wo

  """

const slower_reach = """
  frame  Ada    speech
      1  R1     .
      2  |      .
      3  |      .
      4  |      .
      5  R2     .
      6  |      .
      7  |      .
      8  |      .
      9  T1     .
     10  |      .
     11  T2     .
     12  |      .
     13  stand  .       # settle
     14  |      .       # breathe in
     15  talk   bá      # she speaks
     16  |      |
     17  |      .
     18  |      wo

  """

test "--keep-sync prints or saves the sheet, and then says which rests changed" with scenarios {
  stderr = "frames 9 to 14 now last 2\n"
  with_tool("reach", reach, () => {
    expect run_command("retime reach --from 1 --to 4 --length 8 --keep-sync")
      == CommandResult { stdout: slower_reach, stderr }
    expect run_command("retime - --to 4 --length 8 --keep-sync -o new", input: reach)
      == CommandResult { stderr }
    expect read_file("new") == slower_reach
    expect run_command("retime new --length 18 --keep-sync")
      == CommandResult { stdout: slower_reach }
  })
}

test "a --keep-sync refusal gives the possible lengths, and writes nothing" with scenarios {
  with_tool("reach", reach, () => {
    expect run_command("retime reach --from 1 --to 4 --length 9 --keep-sync") == failure(
      1,
      "can't retime frames 1 to 4 to 9 and keep sync: the passage can last between 2 and 8 frames",
    )
    expect run_command("retime reach --length 20 --keep-sync -o new") == failure(
      1,
      "can't retime frames 1 to 18 to 20 and keep sync: the passage must stay at 18 frames",
    )
    expect run_command("retime reach --from 19 --length 2 --keep-sync -o new")
      == failure(1, "there's no frame 19: the sheet ends at frame 18")
    expect read_file("new") is none
  })
}

test "no rest is reported if the sheet wasn't written" with scenarios {
  options = "--to 4 --length 8 --keep-sync"
  with_tool("reach", reach, () => {
    expect run_command("retime reach {options} -o lost/new")
      == failure(3, "can't write lost/new: no such file or folder")
    expect run_command("retime reach {options} -o reach")
      == failure(2, "--out is the sheet that's being read")
    expect run_command("retime - {options} -o reach", input: reach) == not_replaced("reach")
    expect run_command("retime reach --length 1000001 --keep-sync")
      == failure(2, "--length: can't be more than 1000000 (see --help)")
    expect read_file("reach") == reach
  })
}

test "with --keep-sync, the saved file is in sync, or the old one is left alone" (
  sample: Sample,
  ends: Ends,
  choice: u8,
) with scenarios {
  before = model.frames_of(sample.text())
  (start, end) = ends.within(before.size)
  length = max(end - start + Int(choice) % 5 - 2, 1)
  with_tool(() => {
    scenarios.write_file("drawn", sample.text())
    scenarios.write_file("new", "old")
    result =
      run_command("retime drawn --from {start + 1} --to {end} --length {length} --keep-sync -o new")
    saved = read_file("new") else panic("the file is gone")
    expected = sync_model.retimed(before, start, end, length) else {
      expect result.exit_code == 1 and saved == "old"
      return
    }

    lines =
      expected.changed.map(rest => "frames {rest.start + 1} to {rest.end} now last {rest.length}\n")
    expect result == CommandResult { stderr: lines.join("") }
    expect sync_model.is_in_sync(before, model.frames_of(saved))
  })
}

test "two rests give frames in turn, the longer first" with scenarios {
  check_in_sync(
    "--from 6 --to 7 --length 4",
    [
      "sit | | | | R1 R2 look | | | T1 | stand | | | | talk |",
      ". . . . . . . . . . . . . . . . . . bá |",
    ],
    [
      "sit | | | | R1 | R2 | look | | T1 | stand | | | talk |",
      ". . . . . . . . . . . . . . . . . . bá |",
    ],
    "frames 8 to 11 now last 3\nframes 14 to 18 now last 4\n",
  )
}

test "the side before gives what the side after can't" with scenarios {
  check_in_sync(
    "--from 7 --to 8 --length 10",
    [
      "sit | | | | | R1 R2 look | | | T1 | stand | | | | talk |",
      ". . . . . . . . . . . . . . . . . . . bá |",
    ],
    [
      "sit | | R1 | | | | R2 | | | | look | T1 | stand | talk |",
      ". . . . . . . . . . . . . . . . . . . bá |",
    ],
    "frames 1 to 6 now last 3\nframes 9 to 12 now last 2\nframes 15 to 19 now last 2\n",
  )
}

test "the side before takes the frames when only a cycle follows" with scenarios {
  check_in_sync(
    "--from 5 --to 10 --length 4",
    [
      "sit | | | R1 | | R2 | | [W1 W2] : : : : talk wait | | |",
      ". . . . . . . . . . . . . . . . bá . . . .",
    ],
    [
      "sit | | | | | R1 | R2 | [W1 W2] : : : : talk wait | | |",
      ". . . . . . . . . . . . . . . . bá . . . .",
    ],
    "frames 1 to 4 now last 6\n",
  )
}

test "a lead-in and a tail each take frames from their own side" with scenarios {
  check_in_sync(
    "--from 6 --to 12 --length 10",
    ["sit | | | | R1 | talk | | W1 | stand | | | |", ". . . . . . . bá . wo . . . . . . ."],
    ["sit | | | R1 | | talk | | W1 | | | stand | |", ". . . . . . . bá . wo . . . . . . ."],
    "frames 1 to 5 now last 4\nframes 13 to 17 now last 3\n",
  )
}

test "a lead-in gives every frame when the tail would lose a picture" with scenarios {
  check_in_sync(
    "--from 4 --to 12 --length 7",
    [
      "sit | | R1 | | | talk a | b | stand | | |",
      "wait | | | | | | nod | x | y | z | |",
      ". . . . . . . bá . . . . . . . .",
    ],
    [
      "sit | | | | R1 | talk a | b | stand | | |",
      "wait | | | | | | nod | x | y | z | |",
      ". . . . . . . bá . . . . . . . .",
    ],
    "frames 1 to 3 now last 5\n",
  )
}
