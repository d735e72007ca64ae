// These tests run the real main on a simulated machine.
import server/scenarios { CommandResult, run_command, start_command }

const greeting = """
  frame BG Ada speech
  1 street A1 .
  2 | | .
  3 | A2 ba
  4 | | |
  5 | A3 .
  6 | | .

  """

fn with_tool(scene: fn()) {
  scenarios.run(main, autostart: false, files: [("shot", greeting)], scene)
}

fn failure(exit_code: Int, message: Str) -> CommandResult {
  CommandResult { exit_code, stderr: "xsheet: {message}\n" }
}

test "expand prints every frame's stack, from a file or standard input" with scenarios {
  stdout = """
    frame  BG      Ada  speech
        1  street  A1   .
        2  street  A1   .
        3  street  A2   ba
        4  street  A2   ba
        5  street  A3   .
        6  street  A3   .

    """
  with_tool(() => {
    expect run_command("expand shot") == CommandResult { stdout }
    expect run_command("expand -", input: greeting) == CommandResult { stdout }
  })
}

test "a sheet that can't be read is reported, and nothing is printed" with scenarios {
  with_tool(() => {
    expect run_command("expand lost") == failure(2, "lost: no such file or folder")
    expect run_command("expand -", input: greeting + "8 | | .")
      == failure(2, "standard input:8: expected the row to begin with frame number 7")
    scenarios.write_file("empty", "")
    expect run_command("expand empty") == failure(2, "empty:1: the sheet has no frames")
  })
}

test "a reader that goes away ends the tool with 141" with scenarios {
  with_tool(() => {
    process = start_command("expand shot")
    process.close_output()
    expect process.wait_for_exit(1m) == 141
  })
}
