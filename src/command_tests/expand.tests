// Reading a sheet, and the expand command.
import server/scenarios { CommandResult, run_command, start_command }
import ../samples { text_of }
import ./tool { failure, greeting, with_tool }

test "expand prints every frame's stack, from a file or standard input" with scenarios {
  stdout = """
    frame  BG      Ada  speech
        1  street  A1   .
        2  street  A1   .
        3  street  A2   ba
        4  street  A2   ba
        5  street  A3   .
        6  street  A3   .

    """
  with_tool(() => {
    expect run_command("expand shot") == CommandResult { stdout }
    expect run_command("expand -", input: greeting) == CommandResult { stdout }
  })
}

test "expand reads a Windows file whose layers have cycles of different lengths" with scenarios {
  input = "\u{feff}FRAME BG Rain Ada Speech\r\n1 street [r1 [W1 .\r\n2 | r2 | .\r\n"
    + "3 | r3] W2 ba\r\n4 | : |] |\r\n5 | : : ba\r\n6 . : : .\r\n7 | : : .\r\n"
  stdout = """
    frame  BG      Rain  Ada  speech
        1  street  r1    W1   .
        2  street  r2    W1   .
        3  street  r3    W2   ba
        4  street  r1    W2   ba
        5  street  r2    W1   ba
        6  .       r3    W1   .
        7  .       r1    W2   .

    """
  with_tool(() => {
    scenarios.write_file("saved", input)
    expect run_command("expand saved") == CommandResult { stdout }
  })
}

test "a sheet that can't be read is reported, and nothing is printed" with scenarios {
  with_tool(() => {
    expect run_command("expand lost") == failure(2, "lost: no such file or folder")
    expect run_command("expand -", input: greeting + "8 | | .")
      == failure(2, "standard input:8: expected the row to begin with frame number 7")
    scenarios.write_file("empty", "")
    expect run_command("expand empty") == failure(2, "empty:1: the sheet has no frames")
  })
}

test "a pasted stroke is reported, and isn't taken for a drawing" with scenarios {
  command = each("expand pasted", "retime pasted --length 3")
  with_tool(() => {
    scenarios.write_file(
      "pasted",
      "frame Ada speech\n1 stand . # a │ is fine here\n2 │ .\n3 wave .\n",
    )
    expect run_command(command)
      == failure(2, "pasted:3: '│' only looks like a stroke: type '|' instead")
  })
}

test "a sound with a space isn't read as a drawing, beside a spreadsheet's empty cell"
    with scenarios {
  command = each("expand saved", "retime saved --length 3")
  with_tool(() => {
    scenarios.write_file("saved", "frame\tAda\tMouth\tspeech\n1\tstand\tM\t.\n2\tturn\t\tba wo\n")
    expect run_command(command) == failure(
      2,
      "saved:3: don't mix tabs and spaces between a row's cells: "
        + "a name has no spaces, and an empty cell needs a '.'",
    )
  })
}

test "a sung C#4 is reported, and isn't taken for a C with a note" with scenarios {
  command = each("expand song", "retime song --length 6")
  with_tool(() => {
    scenarios.write_file("song", text_of(["stand | sing |", ". . C#4 |"]))
    expect run_command(command) == failure(
      2,
      "song:4: a '#' touches the sound 'C': a name can't contain '#', "
        + "and a note needs a space before it",
    )
  })
}

test "a sheet with tabs may have a row of spaces, and notes that touch its marks" with scenarios {
  input = "frame\tAdaeze\tspeech\n1\tsit\t\t.# settles\n2\t|\t\t.\n3 | .\n"
    + "4\ttalk \t\tba # C#4\n5\t|\t\t|# fades\n"
  stdout = """
    frame  Adaeze  speech
        1  sit     .
        2  sit     .
        3  sit     .
        4  talk    ba
        5  talk    ba

    """
  with_tool(() => {
    expect run_command("expand -", input: input) == CommandResult { stdout }
  })
}

test "a reader that goes away ends the tool with 141" with scenarios {
  with_tool(() => {
    process = start_command("expand shot")
    process.close_output()
    expect process.wait_for_exit(1m) == 141
  })
}
