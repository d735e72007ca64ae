// The xsheet command. This is the only module that touches files and streams.
import cli
import io
import system
import ./reader
import ./sheet { Sheet }
import ./writer

// Reads an animator's exposure sheet. A SHEET of - is standard input.
type Command =
  | expand(sheet: cli.FileOrDash)  // print the drawings that show on every frame

Command is cli.Cli

table Outcome  | exit_code: u8 {
  bad_input    | 2
  write_failed | 3
}

data Failure { outcome: Outcome, message: Text }

fn load(file: cli.FileOrDash) -> Sheet {
  contents = io.reader_or_stdin(file.path()).read_all() catch e {
    fail Failure { outcome: :bad_input, message: e.unquoted() }
  }

  reader.parse(contents) catch mistake {
    name = file.file()?.text() else "standard input"
    message = "{name}:{mistake.line_number}: {mistake.problem.message()}"
    fail Failure { outcome: :bad_input, message }
  }
}

fn write(text: Str) {
  io.with_stdout(add => add(text)) catch e {
    fail Failure { outcome: :write_failed, message: "can't write {e.unquoted()}" }
  }
}

fn run(command: Command) {
  match command {
    :expand(file) => write(writer.expanded(load(file)))
  }
}

fn main() -> u8 {
  command = cli.read<Command>("xsheet") catch e { return cli.report(e) }
  run(command) catch failure {
    return io.report(failure.outcome.exit_code, "xsheet: {system.unquoted_line(failure.message)}")
  }

  0
}
