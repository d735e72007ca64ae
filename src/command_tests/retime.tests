// The retime command with neither option, and its command line.
import server/scenarios { CommandResult, read_file, run_command }
import ../model
import ../samples { Ends, Sample }
import ./tool { failure, greeting, shortened, with_tool }

test "retime prints the revised sheet, or saves it" with scenarios {
  with_tool(() => {
    expect run_command("retime shot --length 4") == CommandResult { stdout: shortened }
    expect run_command("retime - --length 4 -o new", input: greeting) == CommandResult {}
    expect read_file("new") == shortened
    expect read_file("shot") == greeting
  })
}

test "a passage includes both of its ends" with scenarios {
  stdout = """
    frame  BG      Ada  speech
        1  street  A1   .
        2  |       |    .
        3  |       |    .
        4  |       A2   ba
        5  |       |    |
        6  |       A3   .
        7  |       |    .
        8  |       |    .

    """
  with_tool(() => {
    expect run_command("retime shot --from 2 --to 5 --length 6") == CommandResult { stdout }
  })
}

test "a whole sheet is lengthened around its speech, and its notes move too" with scenarios {
  drawn = """
    frame Ada speech
    1 sit .
    2 | . # blink
    3 | .
    4 R1 .
    # she speaks
    5 talk ba
    6 | |
    7 rest .
    8 | .

    """
  stdout = """
    frame  Ada   speech
        1  sit   .
        2  |     .
        3  |     .       # blink
        4  |     .
        5  |     .
        6  |     .
        7  R1    .
        8  |     .
    # she speaks
        9  talk  ba
       10  |     |
       11  rest  .
       12  |     .
       13  |     .
       14  |     .

    """
  with_tool(() => {
    scenarios.write_file("drawn", drawn)
    expect run_command("retime drawn --length 14") == CommandResult { stdout }
    expect run_command("retime drawn --from 5 --to 6 --length 3")
      == failure(1, "can't lengthen frames 5 to 6: they're all tied to speech")
  })
}

test "the saved file keeps the rules, or the old one is left alone" (
  sample: Sample,
  ends: Ends,
  choice: u8,
) with scenarios {
  before = model.frames_of(sample.text())
  (start, end) = ends.within(before.size)
  length = 1 + Int(choice) % (2 * (end - start))
  with_tool(() => {
    scenarios.write_file("drawn", sample.text())
    scenarios.write_file("new", "old")
    result = run_command("retime drawn --from {start + 1} --to {end} --length {length} -o new")
    saved = read_file("new") else panic("the file is gone")
    expect result.stdout == "" and read_file("drawn") == sample.text()
    if result.exit_code != 0 {
      expect result.exit_code == 1 and saved == "old"
      return
    }

    after = model.frames_of(saved)
    expect after.size == before.size - (end - start) + length
    expect model.keeps_the_rules(before, after, start, end)
  })
}

test "a refusal says why, and writes nothing" with scenarios {
  with_tool(() => {
    expect run_command("retime shot --length 3 -o new") == failure(
      1,
      "can't shorten frames 1 to 6 to 3: their drawings and speech need at least 4 frames",
    )
    expect run_command("retime shot --from 3 --to 4 --length 3 -o new")
      == failure(1, "can't lengthen frames 3 to 4: they're all tied to speech")
    expect run_command("retime shot --to 7 --length 3 -o new")
      == failure(1, "there's no frame 7: the sheet ends at frame 6")
    expect run_command("retime shot --from 9 --length 3 -o new")
      == failure(1, "there's no frame 9: the sheet ends at frame 6")
    expect read_file("new") is none
  })
}

test "a wrong command line is rejected" with scenarios {
  options =
    each("", "--length 0", "--length -1", "--length 2 --from 0", "--length 2 --from 3 --to 2")
  with_tool(() => {
    result = run_command("retime shot {options}".trim())
    expect result.exit_code == 2 and result.stdout == ""
  })
}

test "a number that's out of range is explained" with scenarios {
  length = each("0", "-1", "9223372036854775807")
  with_tool(() => {
    expect run_command("retime shot --length {length}")
      == failure(2, "--length: must be at least 1, and not too large (see --help)")
  })
}

test "a length above a million is a mistake, and nothing is written" with scenarios {
  length = each(1_000_001, 10_000_000, 4_294_967_297, 999_999_999_999)
  with_tool(() => {
    expect run_command("retime shot --length {length} -o new")
      == failure(2, "--length: can't be more than 1000000 (see --help)")
    expect read_file("new") is none
  })
}
