// The retime command with --holds-first.
import server/scenarios { CommandResult, read_file, run_command }
import ../samples { silence, text_of }
import ./tool { check_in_sync, check_retiming, failure, with_tool }

fn check_holds_first(options: Str, old_columns: [Str], new_columns: [Str]) {
  check_retiming("{options} --holds-first", old_columns, new_columns, "")
}

test "--holds-first takes a whole cut from the hold" with scenarios {
  check_holds_first(
    "--length 30",
    ["R1 | R2 | R3 | R4 | R5 | R6 | stand | | | | | | | | | | | | | | | | | | | | | | |", silence],
    ["R1 | R2 | R3 | R4 | R5 | R6 | stand | | | | | | | | | | | | | | | | |", silence],
  )
}

test "two holds give frames in turn, and a dropped frame's note stays with its hold"
    with scenarios {
  original = """
    frame  Ada    speech
        1  sit    .
        2  |      .
        3  |      .
        4  |      .
        5  |      .
        6  R1     .
        7  |      .
        8  stand  .
        9  |      .       # blink
       10  |      .
       11  |      .       # breathe
       12  |      .
       13  talk   bá
       14  talk2  wo

    """
  stdout = """
    frame  Ada    speech
        1  sit    .
        2  |      .
        3  |      .
        4  |      .
        5  R1     .
        6  |      .
        7  stand  .
        8  |      .       # blink
        9  |      .       # breathe
       10  talk   bá
       11  talk2  wo

    """
  with_tool(() => {
    expect run_command("retime - --from 1 --to 12 --length 9 --holds-first", input: original)
      == CommandResult { stdout }
  })
}

test "the later of two longest holds grows, counting only frames in the passage" with scenarios {
  original = """
    frame  Ada    speech
        1  sit    .
        2  |      .
        3  |      .
        4  |      .
        5  |      .
        6  |      .
        7  R1     .
        8  |      .
        9  look   .
       10  |      .
       11  |      .
       12  |      .
       13  R2     .
       14  stand  .
       15  |      .
       16  |      .
       17  |      .       # cut

    """
  stdout = """
    frame  Ada    speech
        1  sit    .
        2  |      .
        3  |      .
        4  |      .
        5  |      .
        6  |      .
        7  R1     .
        8  |      .
        9  look   .
       10  |      .
       11  |      .
       12  |      .
       13  R2     .
       14  stand  .
       15  |      .
       16  |      .
       17  |      .       # cut
       18  |      .
       19  |      .
       20  |      .

    """
  with_tool(() => {
    expect run_command("retime - --from 4 --to 17 --length 17 --holds-first", input: original)
      == CommandResult { stdout }
  })
}

test "extra frames go in the silence before a word, and not inside it" with scenarios {
  check_holds_first(
    "--length 23",
    ["walk1 | walk2 | stand | | | | | | | | | | turn |", ". . . . . . . . . . ba | . wo | . ."],
    [
      "walk1 | walk2 | stand | | | | | | | | | | | | | | | | turn |",
      ". . . . . . . . . . . . . . . . ba | . wo | . .",
    ],
  )
}

test "a cut comes from the long silences, and not from a pause inside a word" with scenarios {
  check_holds_first(
    "--length 10",
    ["talk | | | | | | | | rest | | |", "ba | . . wo | . . . . . . ."],
    ["talk | | | | | | | rest |", "ba | . . wo | . . . ."],
  )
}

test "the action gives what the hold can't" with scenarios {
  check_holds_first(
    "--length 7",
    ["R1 | R2 | R3 | stand | | | |", silence],
    ["R1 | R2 R3 | stand |", silence],
  )
}

test "a background that's held behind action isn't a long hold" with scenarios {
  check_holds_first(
    "--length 6",
    ["market | | |", "R1 | R2 |", silence],
    ["market | | | | |", "R1 | | R2 | |", silence],
  )
}

test "a cycle keeps its bracket while the hold after it grows" with scenarios {
  check_holds_first(
    "--length 19",
    ["[W1 | W2 |] : : : : : : : : stand | |", silence],
    ["[W1 | W2 |] : : : : : : : : stand | | | | | |", silence],
  )
}

test "with both options, the lead-in's hold takes the frames that the rest gives" with scenarios {
  check_in_sync(
    "--from 8 --to 16 --length 13 --holds-first",
    ["wait | | | | | | R1 | R2 | look | | talk talk2", ". . . . . . . . . . . . . . bá wo"],
    ["wait | | R1 | R2 | look | | | | | | talk talk2", ". . . . . . . . . . . . . . bá wo"],
    "frames 1 to 7 now last 3\n",
  )
}

test "--holds-first is refused in the same words, and writes nothing" with scenarios {
  option = each("", " --holds-first")
  with_tool(() => {
    scenarios.write_file("drawn", text_of(["R1 | R2 | stand | | | |", silence]))
    expect run_command("retime drawn --length 2 -o new{option}") == failure(
      1,
      "can't shorten frames 1 to 9 to 2: their drawings and speech need at least 3 frames",
    )
    expect read_file("new") is none
  })
}
