// These tests run the real main on a simulated machine.
import server/scenarios {
  CommandResult, check_all_or_nothing, check_concurrent, read_file, run_command, start_command,
}
import ./model
import ./samples { Ends, Sample, silence, text_of }
import ./sync_model

const greeting = """
  frame BG Ada speech
  1 street A1 .
  2 | | .
  3 | A2 ba
  4 | | |
  5 | A3 .
  6 | | .

  """

fn with_tool(scene: fn()) {
  scenarios.run(main, autostart: false, files: [("shot", greeting)], scene)
}

fn not_replaced(name: Str) -> CommandResult {
  failure(
    2,
    "{name} already exists, "
      + "and --out replaces no file when the sheet is - or isn't an ordinary file",
  )
}

fn failure(exit_code: Int, message: Str) -> CommandResult {
  CommandResult { exit_code, stderr: "xsheet: {message}\n" }
}

test "expand prints every frame's stack, from a file or standard input" with scenarios {
  stdout = """
    frame  BG      Ada  speech
        1  street  A1   .
        2  street  A1   .
        3  street  A2   ba
        4  street  A2   ba
        5  street  A3   .
        6  street  A3   .

    """
  with_tool(() => {
    expect run_command("expand shot") == CommandResult { stdout }
    expect run_command("expand -", input: greeting) == CommandResult { stdout }
  })
}

test "expand reads a Windows file whose layers have cycles of different lengths" with scenarios {
  input = "\u{feff}FRAME BG Rain Ada Speech\r\n1 street [r1 [W1 .\r\n2 | r2 | .\r\n"
    + "3 | r3] W2 ba\r\n4 | : |] |\r\n5 | : : ba\r\n6 . : : .\r\n7 | : : .\r\n"
  stdout = """
    frame  BG      Rain  Ada  speech
        1  street  r1    W1   .
        2  street  r2    W1   .
        3  street  r3    W2   ba
        4  street  r1    W2   ba
        5  street  r2    W1   ba
        6  .       r3    W1   .
        7  .       r1    W2   .

    """
  with_tool(() => {
    scenarios.write_file("saved", input)
    expect run_command("expand saved") == CommandResult { stdout }
  })
}

test "a sheet that can't be read is reported, and nothing is printed" with scenarios {
  with_tool(() => {
    expect run_command("expand lost") == failure(2, "lost: no such file or folder")
    expect run_command("expand -", input: greeting + "8 | | .")
      == failure(2, "standard input:8: expected the row to begin with frame number 7")
    scenarios.write_file("empty", "")
    expect run_command("expand empty") == failure(2, "empty:1: the sheet has no frames")
  })
}

test "a pasted stroke is reported, and isn't taken for a drawing" with scenarios {
  command = each("expand pasted", "retime pasted --length 3")
  with_tool(() => {
    scenarios.write_file(
      "pasted",
      "frame Ada speech\n1 stand . # a │ is fine here\n2 │ .\n3 wave .\n",
    )
    expect run_command(command)
      == failure(2, "pasted:3: '│' only looks like a stroke: type '|' instead")
  })
}

test "a sound with a space isn't read as a drawing, beside a spreadsheet's empty cell"
    with scenarios {
  command = each("expand saved", "retime saved --length 3")
  with_tool(() => {
    scenarios.write_file("saved", "frame\tAda\tMouth\tspeech\n1\tstand\tM\t.\n2\tturn\t\tba wo\n")
    expect run_command(command) == failure(
      2,
      "saved:3: don't mix tabs and spaces between a row's cells: "
        + "a name has no spaces, and an empty cell needs a '.'",
    )
  })
}

test "a sung C#4 is reported, and isn't taken for a C with a note" with scenarios {
  command = each("expand song", "retime song --length 6")
  with_tool(() => {
    scenarios.write_file("song", text_of(["stand | sing |", ". . C#4 |"]))
    expect run_command(command) == failure(
      2,
      "song:4: a '#' touches the sound 'C': a name can't contain '#', "
        + "and a note needs a space before it",
    )
  })
}

test "a sheet with tabs may have a row of spaces, and notes that touch its marks" with scenarios {
  input = "frame\tAdaeze\tspeech\n1\tsit\t\t.# settles\n2\t|\t\t.\n3 | .\n"
    + "4\ttalk \t\tba # C#4\n5\t|\t\t|# fades\n"
  stdout = """
    frame  Adaeze  speech
        1  sit     .
        2  sit     .
        3  sit     .
        4  talk    ba
        5  talk    ba

    """
  with_tool(() => {
    expect run_command("expand -", input: input) == CommandResult { stdout }
  })
}

test "a reader that goes away ends the tool with 141" with scenarios {
  with_tool(() => {
    process = start_command("expand shot")
    process.close_output()
    expect process.wait_for_exit(1m) == 141
  })
}

const shortened = """
  frame  BG      Ada  speech
      1  street  A1   .
      2  |       A2   ba
      3  |       |    |
      4  |       A3   .

  """

test "retime prints the revised sheet, or saves it" with scenarios {
  with_tool(() => {
    expect run_command("retime shot --length 4") == CommandResult { stdout: shortened }
    expect run_command("retime - --length 4 -o new", input: greeting) == CommandResult {}
    expect read_file("new") == shortened
    expect read_file("shot") == greeting
  })
}

test "a passage includes both of its ends" with scenarios {
  stdout = """
    frame  BG      Ada  speech
        1  street  A1   .
        2  |       |    .
        3  |       |    .
        4  |       A2   ba
        5  |       |    |
        6  |       A3   .
        7  |       |    .
        8  |       |    .

    """
  with_tool(() => {
    expect run_command("retime shot --from 2 --to 5 --length 6") == CommandResult { stdout }
  })
}

test "a whole sheet is lengthened around its speech, and its notes move too" with scenarios {
  drawn = """
    frame Ada speech
    1 sit .
    2 | . # blink
    3 | .
    4 R1 .
    # she speaks
    5 talk ba
    6 | |
    7 rest .
    8 | .

    """
  stdout = """
    frame  Ada   speech
        1  sit   .
        2  |     .
        3  |     .       # blink
        4  |     .
        5  |     .
        6  |     .
        7  R1    .
        8  |     .
    # she speaks
        9  talk  ba
       10  |     |
       11  rest  .
       12  |     .
       13  |     .
       14  |     .

    """
  with_tool(() => {
    scenarios.write_file("drawn", drawn)
    expect run_command("retime drawn --length 14") == CommandResult { stdout }
    expect run_command("retime drawn --from 5 --to 6 --length 3")
      == failure(1, "can't lengthen frames 5 to 6: they're all tied to speech")
  })
}

test "the saved file keeps the rules, or the old one is left alone" (
  sample: Sample,
  ends: Ends,
  choice: u8,
) with scenarios {
  before = model.frames_of(sample.text())
  (start, end) = ends.within(before.size)
  length = 1 + Int(choice) % (2 * (end - start))
  with_tool(() => {
    scenarios.write_file("drawn", sample.text())
    scenarios.write_file("new", "old")
    result = run_command("retime drawn --from {start + 1} --to {end} --length {length} -o new")
    saved = read_file("new") else panic("the file is gone")
    expect result.stdout == "" and read_file("drawn") == sample.text()
    if result.exit_code != 0 {
      expect result.exit_code == 1 and saved == "old"
      return
    }

    after = model.frames_of(saved)
    expect after.size == before.size - (end - start) + length
    expect model.keeps_the_rules(before, after, start, end)
  })
}

test "a refusal says why, and writes nothing" with scenarios {
  with_tool(() => {
    expect run_command("retime shot --length 3 -o new") == failure(
      1,
      "can't shorten frames 1 to 6 to 3: their drawings and speech need at least 4 frames",
    )
    expect run_command("retime shot --from 3 --to 4 --length 3 -o new")
      == failure(1, "can't lengthen frames 3 to 4: they're all tied to speech")
    expect run_command("retime shot --to 7 --length 3 -o new")
      == failure(1, "there's no frame 7: the sheet ends at frame 6")
    expect run_command("retime shot --from 9 --length 3 -o new")
      == failure(1, "there's no frame 9: the sheet ends at frame 6")
    expect read_file("new") is none
  })
}

test "a wrong command line is rejected" with scenarios {
  options =
    each("", "--length 0", "--length -1", "--length 2 --from 0", "--length 2 --from 3 --to 2")
  with_tool(() => {
    result = run_command("retime shot {options}".trim())
    expect result.exit_code == 2 and result.stdout == ""
  })
}

test "a number that's out of range is explained" with scenarios {
  length = each("0", "-1", "9223372036854775807")
  with_tool(() => {
    expect run_command("retime shot --length {length}")
      == failure(2, "--length: must be at least 1, and not too large (see --help)")
  })
}

test "a length above a million is a mistake, and nothing is written" with scenarios {
  length = each(1_000_001, 10_000_000, 4_294_967_297, 999_999_999_999)
  with_tool(() => {
    expect run_command("retime shot --length {length} -o new")
      == failure(2, "--length: can't be more than 1000000 (see --help)")
    expect read_file("new") is none
  })
}

test "the original is never replaced, and a failed save is reported" with scenarios {
  with_tool(() => {
    expect run_command("retime shot --length 4 -o ./shot")
      == failure(2, "--out is the sheet that's being read")
    expect read_file("shot") == greeting
    expect run_command("retime shot --length 4 -o lost/new")
      == failure(3, "can't write lost/new: no such file or folder")
  })
}

const stand_and_wave = "frame Ada speech\n1 stand .\n2 | .\n3 | .\n4 wave .\n5 | .\n6 | .\n"

test "a sheet that's an ordinary file may replace another, if its folder is there" with scenarios {
  with_tool(() => {
    scenarios.write_file("shot", stand_and_wave)
    scenarios.write_file("draft", "an older draft\n")
    expect run_command("retime shot --length 4 -o draft") == CommandResult {}
    expect run_command("expand draft").stdout == """
      frame  Ada    speech
          1  stand  .
          2  stand  .
          3  wave   .
          4  wave   .

      """
    expect run_command("retime shot --length 4 -o lost/new")
      == failure(3, "can't write lost/new: no such file or folder")
  })
}

test "a mistake in the sheet is reported before a wrong -o, and that before a refusal"
    with scenarios {
  mistaken = "frame\tAda\tspeech\n1\tstand\t.\n3\tsing high\tC#4\n"
  with_tool(() => {
    scenarios.write_file("shot", stand_and_wave)
    expect run_command("retime shot --length 1 -o ./shot")
      == failure(2, "--out is the sheet that's being read")
    expect read_file("shot") == stand_and_wave

    scenarios.write_file("shot", mistaken)
    expect run_command("retime shot --length 3 -o shot") == failure(
      2,
      "shot:3: don't mix tabs and spaces between a row's cells: "
        + "a name has no spaces, and an empty cell needs a '.'",
    )
    expect read_file("shot") == mistaken
  })
}

test "a sheet that's piped in doesn't replace the file that it came from" with scenarios {
  original = "frame Ada speech\n1 stand .\n2 | .\n3 wave .\n"
  with_tool(() => {
    scenarios.write_file("shot", original)
    expect run_command("retime - --length 2 -o shot", input: original) == not_replaced("shot")
    expect read_file("shot") == original
    expect run_command("expand shot").stdout
      == "frame  Ada    speech\n    1  stand  .\n    2  stand  .\n    3  wave   .\n"
  })
}

test "a sheet that's read from a device replaces no file either" with scenarios {
  with_tool(() => {
    scenarios.write_file("/dev/scanner", greeting)
    expect run_command("retime /dev/scanner --length 4 -o shot") == not_replaced("shot")
    expect read_file("shot") == greeting
    expect run_command("retime /dev/scanner --length 4 -o new") == CommandResult {}
    expect read_file("new") == shortened
  })
}

test "whatever fails, the output file is the old one or the whole new one" with scenarios {
  with_tool(() => {
    scenarios.write_file("new", shortened)
    check_all_or_nothing("retime shot --length 9 -o new", reads: ["expand new"])
  })
}

test "whatever fails, a piped sheet's new file is missing or whole" with scenarios {
  with_tool(() => {
    check_all_or_nothing("retime - --length 9 -o new", input: greeting, reads: ["expand new"])
  })
}

test "of two piped sheets that are saved to one name at once, only one is" with scenarios {
  with_tool(
    () => check_concurrent(
      "retime - --length 4 -o new",
      "retime - --length 9 -o new",
      first_input: greeting,
      second_input: greeting,
    )
  )
}

table Concurrent | arguments: Str {
  shorten        | "retime shot --length 4 -o new"
  lengthen       | "retime shot --length 9 -o new"
  expand         | "expand new"
}

test "two commands at once act as if one ran after the other" (
  first: Concurrent,
  second: Concurrent,
) with scenarios {
  with_tool(() => check_concurrent(first.arguments, second.arguments))
}

const reach = """
  frame Ada speech
  1 R1 .
  2 | .
  3 R2 .
  4 | .
  5 T1 .
  6 | .
  7 T2 .
  8 | .
  9 stand . # settle
  10 | .
  11 | .
  12 | .
  13 | . # breathe in
  14 | .
  15 talk bá # she speaks
  16 | |
  17 | .
  18 | wo

  """

const slower_reach = """
  frame  Ada    speech
      1  R1     .
      2  |      .
      3  |      .
      4  |      .
      5  R2     .
      6  |      .
      7  |      .
      8  |      .
      9  T1     .
     10  |      .
     11  T2     .
     12  |      .
     13  stand  .       # settle
     14  |      .       # breathe in
     15  talk   bá      # she speaks
     16  |      |
     17  |      .
     18  |      wo

  """

fn with_reach(scene: fn()) {
  scenarios.run(main, autostart: false, files: [("reach", reach)], scene)
}

test "--keep-sync prints or saves the sheet, and then says which rests changed" with scenarios {
  stderr = "frames 9 to 14 now last 2\n"
  with_reach(() => {
    expect run_command("retime reach --from 1 --to 4 --length 8 --keep-sync")
      == CommandResult { stdout: slower_reach, stderr }
    expect run_command("retime - --to 4 --length 8 --keep-sync -o new", input: reach)
      == CommandResult { stderr }
    expect read_file("new") == slower_reach
    expect run_command("retime new --length 18 --keep-sync")
      == CommandResult { stdout: slower_reach }
  })
}

test "a --keep-sync refusal gives the possible lengths, and writes nothing" with scenarios {
  with_reach(() => {
    expect run_command("retime reach --from 1 --to 4 --length 9 --keep-sync") == failure(
      1,
      "can't retime frames 1 to 4 to 9 and keep sync: the passage can last between 2 and 8 frames",
    )
    expect run_command("retime reach --length 20 --keep-sync -o new") == failure(
      1,
      "can't retime frames 1 to 18 to 20 and keep sync: the passage must stay at 18 frames",
    )
    expect run_command("retime reach --from 19 --length 2 --keep-sync -o new")
      == failure(1, "there's no frame 19: the sheet ends at frame 18")
    expect read_file("new") is none
  })
}

test "no rest is reported if the sheet wasn't written" with scenarios {
  options = "--to 4 --length 8 --keep-sync"
  with_reach(() => {
    expect run_command("retime reach {options} -o lost/new")
      == failure(3, "can't write lost/new: no such file or folder")
    expect run_command("retime reach {options} -o reach")
      == failure(2, "--out is the sheet that's being read")
    expect run_command("retime - {options} -o reach", input: reach) == not_replaced("reach")
    expect run_command("retime reach --length 1000001 --keep-sync")
      == failure(2, "--length: can't be more than 1000000 (see --help)")
    expect read_file("reach") == reach
  })
}

test "with --keep-sync, the saved file is in sync, or the old one is left alone" (
  sample: Sample,
  ends: Ends,
  choice: u8,
) with scenarios {
  before = model.frames_of(sample.text())
  (start, end) = ends.within(before.size)
  length = max(end - start + Int(choice) % 5 - 2, 1)
  with_tool(() => {
    scenarios.write_file("drawn", sample.text())
    scenarios.write_file("new", "old")
    result =
      run_command("retime drawn --from {start + 1} --to {end} --length {length} --keep-sync -o new")
    saved = read_file("new") else panic("the file is gone")
    expected = sync_model.retimed(before, start, end, length) else {
      expect result.exit_code == 1 and saved == "old"
      return
    }

    lines =
      expected.changed.map(rest => "frames {rest.start + 1} to {rest.end} now last {rest.length}\n")
    expect result == CommandResult { stderr: lines.join("") }
    expect sync_model.is_in_sync(before, model.frames_of(saved))
  })
}

// Retimes a sheet. Both sheets are given as their columns, as `text_of` takes them.
fn check_retiming(options: Str, old_columns: [Str], new_columns: [Str], stderr: Str) {
  with_tool(() => {
    scenarios.write_file("drawn", text_of(old_columns))
    result = run_command("retime drawn {options}")
    expect result.exit_code == 0 and result.stderr == stderr
    expect cells_of(result.stdout) == cells_of(text_of(new_columns))
  })
}

fn check_in_sync(options: Str, old_columns: [Str], new_columns: [Str], stderr: Str) {
  check_retiming("{options} --keep-sync", old_columns, new_columns, stderr)
}

fn cells_of(text: Str) -> List<List<Str>> { text.lines().map(line => line.words().list()) }

test "two rests give frames in turn, the longer first" with scenarios {
  check_in_sync(
    "--from 6 --to 7 --length 4",
    [
      "sit | | | | R1 R2 look | | | T1 | stand | | | | talk |",
      ". . . . . . . . . . . . . . . . . . bá |",
    ],
    [
      "sit | | | | R1 | R2 | look | | T1 | stand | | | talk |",
      ". . . . . . . . . . . . . . . . . . bá |",
    ],
    "frames 8 to 11 now last 3\nframes 14 to 18 now last 4\n",
  )
}

test "the side before gives what the side after can't" with scenarios {
  check_in_sync(
    "--from 7 --to 8 --length 10",
    [
      "sit | | | | | R1 R2 look | | | T1 | stand | | | | talk |",
      ". . . . . . . . . . . . . . . . . . . bá |",
    ],
    [
      "sit | | R1 | | | | R2 | | | | look | T1 | stand | talk |",
      ". . . . . . . . . . . . . . . . . . . bá |",
    ],
    "frames 1 to 6 now last 3\nframes 9 to 12 now last 2\nframes 15 to 19 now last 2\n",
  )
}

test "the side before takes the frames when only a cycle follows" with scenarios {
  check_in_sync(
    "--from 5 --to 10 --length 4",
    [
      "sit | | | R1 | | R2 | | [W1 W2] : : : : talk wait | | |",
      ". . . . . . . . . . . . . . . . bá . . . .",
    ],
    [
      "sit | | | | | R1 | R2 | [W1 W2] : : : : talk wait | | |",
      ". . . . . . . . . . . . . . . . bá . . . .",
    ],
    "frames 1 to 4 now last 6\n",
  )
}

test "a lead-in and a tail each take frames from their own side" with scenarios {
  check_in_sync(
    "--from 6 --to 12 --length 10",
    ["sit | | | | R1 | talk | | W1 | stand | | | |", ". . . . . . . bá . wo . . . . . . ."],
    ["sit | | | R1 | | talk | | W1 | | | stand | |", ". . . . . . . bá . wo . . . . . . ."],
    "frames 1 to 5 now last 4\nframes 13 to 17 now last 3\n",
  )
}

test "a lead-in gives every frame when the tail would lose a picture" with scenarios {
  check_in_sync(
    "--from 4 --to 12 --length 7",
    [
      "sit | | R1 | | | talk a | b | stand | | |",
      "wait | | | | | | nod | x | y | z | |",
      ". . . . . . . bá . . . . . . . .",
    ],
    [
      "sit | | | | R1 | talk a | b | stand | | |",
      "wait | | | | | | nod | x | y | z | |",
      ". . . . . . . bá . . . . . . . .",
    ],
    "frames 1 to 3 now last 5\n",
  )
}

fn check_holds_first(options: Str, old_columns: [Str], new_columns: [Str]) {
  check_retiming("{options} --holds-first", old_columns, new_columns, "")
}

test "--holds-first takes a whole cut from the hold" with scenarios {
  check_holds_first(
    "--length 30",
    ["R1 | R2 | R3 | R4 | R5 | R6 | stand | | | | | | | | | | | | | | | | | | | | | | |", silence],
    ["R1 | R2 | R3 | R4 | R5 | R6 | stand | | | | | | | | | | | | | | | | |", silence],
  )
}

test "two holds give frames in turn, and a dropped frame's note stays with its hold"
    with scenarios {
  original = """
    frame  Ada    speech
        1  sit    .
        2  |      .
        3  |      .
        4  |      .
        5  |      .
        6  R1     .
        7  |      .
        8  stand  .
        9  |      .       # blink
       10  |      .
       11  |      .       # breathe
       12  |      .
       13  talk   bá
       14  talk2  wo

    """
  stdout = """
    frame  Ada    speech
        1  sit    .
        2  |      .
        3  |      .
        4  |      .
        5  R1     .
        6  |      .
        7  stand  .
        8  |      .       # blink
        9  |      .       # breathe
       10  talk   bá
       11  talk2  wo

    """
  with_tool(() => {
    expect run_command("retime - --from 1 --to 12 --length 9 --holds-first", input: original)
      == CommandResult { stdout }
  })
}

test "the later of two longest holds grows, counting only frames in the passage" with scenarios {
  original = """
    frame  Ada    speech
        1  sit    .
        2  |      .
        3  |      .
        4  |      .
        5  |      .
        6  |      .
        7  R1     .
        8  |      .
        9  look   .
       10  |      .
       11  |      .
       12  |      .
       13  R2     .
       14  stand  .
       15  |      .
       16  |      .
       17  |      .       # cut

    """
  stdout = """
    frame  Ada    speech
        1  sit    .
        2  |      .
        3  |      .
        4  |      .
        5  |      .
        6  |      .
        7  R1     .
        8  |      .
        9  look   .
       10  |      .
       11  |      .
       12  |      .
       13  R2     .
       14  stand  .
       15  |      .
       16  |      .
       17  |      .       # cut
       18  |      .
       19  |      .
       20  |      .

    """
  with_tool(() => {
    expect run_command("retime - --from 4 --to 17 --length 17 --holds-first", input: original)
      == CommandResult { stdout }
  })
}

test "extra frames go in the silence before a word, and not inside it" with scenarios {
  check_holds_first(
    "--length 23",
    ["walk1 | walk2 | stand | | | | | | | | | | turn |", ". . . . . . . . . . ba | . wo | . ."],
    [
      "walk1 | walk2 | stand | | | | | | | | | | | | | | | | turn |",
      ". . . . . . . . . . . . . . . . ba | . wo | . .",
    ],
  )
}

test "a cut comes from the long silences, and not from a pause inside a word" with scenarios {
  check_holds_first(
    "--length 10",
    ["talk | | | | | | | | rest | | |", "ba | . . wo | . . . . . . ."],
    ["talk | | | | | | | rest |", "ba | . . wo | . . . ."],
  )
}

test "the action gives what the hold can't" with scenarios {
  check_holds_first(
    "--length 7",
    ["R1 | R2 | R3 | stand | | | |", silence],
    ["R1 | R2 R3 | stand |", silence],
  )
}

test "a background that's held behind action isn't a long hold" with scenarios {
  check_holds_first(
    "--length 6",
    ["market | | |", "R1 | R2 |", silence],
    ["market | | | | |", "R1 | | R2 | |", silence],
  )
}

test "a cycle keeps its bracket while the hold after it grows" with scenarios {
  check_holds_first(
    "--length 19",
    ["[W1 | W2 |] : : : : : : : : stand | |", silence],
    ["[W1 | W2 |] : : : : : : : : stand | | | | | |", silence],
  )
}

test "with both options, the lead-in's hold takes the frames that the rest gives" with scenarios {
  check_in_sync(
    "--from 8 --to 16 --length 13 --holds-first",
    ["wait | | | | | | R1 | R2 | look | | talk talk2", ". . . . . . . . . . . . . . bá wo"],
    ["wait | | R1 | R2 | look | | | | | | talk talk2", ". . . . . . . . . . . . . . bá wo"],
    "frames 1 to 7 now last 3\n",
  )
}

test "--holds-first is refused in the same words, and writes nothing" with scenarios {
  option = each("", " --holds-first")
  with_tool(() => {
    scenarios.write_file("drawn", text_of(["R1 | R2 | stand | | | |", silence]))
    expect run_command("retime drawn --length 2 -o new{option}") == failure(
      1,
      "can't shorten frames 1 to 9 to 2: their drawings and speech need at least 3 frames",
    )
    expect read_file("new") is none
  })
}
