// What -o may replace, and what a crash or a second run leaves there.
import server/scenarios {
  CommandResult, check_all_or_nothing, check_concurrent, read_file, run_command,
}
import ./tool { failure, greeting, not_replaced, shortened, with_tool }

test "the original is never replaced, and a failed save is reported" with scenarios {
  with_tool(() => {
    expect run_command("retime shot --length 4 -o ./shot")
      == failure(2, "--out is the sheet that's being read")
    expect read_file("shot") == greeting
    expect run_command("retime shot --length 4 -o lost/new")
      == failure(3, "can't write lost/new: no such file or folder")
  })
}

const stand_and_wave = "frame Ada speech\n1 stand .\n2 | .\n3 | .\n4 wave .\n5 | .\n6 | .\n"

test "a sheet that's an ordinary file may replace another, if its folder is there" with scenarios {
  with_tool(() => {
    scenarios.write_file("shot", stand_and_wave)
    scenarios.write_file("draft", "an older draft\n")
    expect run_command("retime shot --length 4 -o draft") == CommandResult {}
    expect run_command("expand draft").stdout == """
      frame  Ada    speech
          1  stand  .
          2  stand  .
          3  wave   .
          4  wave   .

      """
    expect run_command("retime shot --length 4 -o lost/new")
      == failure(3, "can't write lost/new: no such file or folder")
  })
}

test "a mistake in the sheet is reported before a wrong -o, and that before a refusal"
    with scenarios {
  mistaken = "frame\tAda\tspeech\n1\tstand\t.\n3\tsing high\tC#4\n"
  with_tool(() => {
    scenarios.write_file("shot", stand_and_wave)
    expect run_command("retime shot --length 1 -o ./shot")
      == failure(2, "--out is the sheet that's being read")
    expect read_file("shot") == stand_and_wave

    scenarios.write_file("shot", mistaken)
    expect run_command("retime shot --length 3 -o shot") == failure(
      2,
      "shot:3: don't mix tabs and spaces between a row's cells: "
        + "a name has no spaces, and an empty cell needs a '.'",
    )
    expect read_file("shot") == mistaken
  })
}

test "a sheet that's piped in doesn't replace the file that it came from" with scenarios {
  original = "frame Ada speech\n1 stand .\n2 | .\n3 wave .\n"
  with_tool(() => {
    scenarios.write_file("shot", original)
    expect run_command("retime - --length 2 -o shot", input: original) == not_replaced("shot")
    expect read_file("shot") == original
    expect run_command("expand shot").stdout
      == "frame  Ada    speech\n    1  stand  .\n    2  stand  .\n    3  wave   .\n"
  })
}

test "a sheet that's read from a device replaces no file either" with scenarios {
  with_tool(() => {
    scenarios.write_file("/dev/scanner", greeting)
    expect run_command("retime /dev/scanner --length 4 -o shot") == not_replaced("shot")
    expect read_file("shot") == greeting
    expect run_command("retime /dev/scanner --length 4 -o new") == CommandResult {}
    expect read_file("new") == shortened
  })
}

test "whatever fails, the output file is the old one or the whole new one" with scenarios {
  with_tool(() => {
    scenarios.write_file("new", shortened)
    check_all_or_nothing("retime shot --length 9 -o new", reads: ["expand new"])
  })
}

test "whatever fails, a piped sheet's new file is missing or whole" with scenarios {
  with_tool(() => {
    check_all_or_nothing("retime - --length 9 -o new", input: greeting, reads: ["expand new"])
  })
}

test "of two piped sheets that are saved to one name at once, only one is" with scenarios {
  with_tool(
    () => check_concurrent(
      "retime - --length 4 -o new",
      "retime - --length 9 -o new",
      first_input: greeting,
      second_input: greeting,
    )
  )
}

table Concurrent | arguments: Str {
  shorten        | "retime shot --length 4 -o new"
  lengthen       | "retime shot --length 9 -o new"
  expand         | "expand new"
}

test "two commands at once act as if one ran after the other" (
  first: Concurrent,
  second: Concurrent,
) with scenarios {
  with_tool(() => check_concurrent(first.arguments, second.arguments))
}
