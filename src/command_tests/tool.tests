// Helpers for the tests in this folder, which run the real main on a simulated machine.
import server/scenarios { CommandResult, run_command }
import ../main
import ../samples { text_of }

pub const greeting = """
  frame BG Ada speech
  1 street A1 .
  2 | | .
  3 | A2 ba
  4 | | |
  5 | A3 .
  6 | | .

  """

pub const shortened = """
  frame  BG      Ada  speech
      1  street  A1   .
      2  |       A2   ba
      3  |       |    |
      4  |       A3   .

  """

// Runs `scene` on a machine that has the tool, and one sheet.
pub fn with_tool(name: Str = "shot", sheet: Str = greeting, scene: fn()) {
  scenarios.run(main.main, autostart: false, files: [(name, sheet)], scene)
}

pub fn failure(exit_code: Int, message: Str) -> CommandResult {
  CommandResult { exit_code, stderr: "xsheet: {message}\n" }
}

pub fn not_replaced(name: Str) -> CommandResult {
  failure(
    2,
    "{name} already exists, "
      + "and --out replaces no file when the sheet is - or isn't an ordinary file",
  )
}

// Retimes a sheet. Both sheets are given as their columns, as `text_of` takes them.
pub fn check_retiming(options: Str, old_columns: [Str], new_columns: [Str], stderr: Str) {
  with_tool(() => {
    scenarios.write_file("drawn", text_of(old_columns))
    result = run_command("retime drawn {options}")
    expect result.exit_code == 0 and result.stderr == stderr
    expect cells_of(result.stdout) == cells_of(text_of(new_columns))
  })
}

pub fn check_in_sync(options: Str, old_columns: [Str], new_columns: [Str], stderr: Str) {
  check_retiming("{options} --keep-sync", old_columns, new_columns, stderr)
}

fn cells_of(text: Str) -> List<List<Str>> { text.lines().map(line => line.words().list()) }
