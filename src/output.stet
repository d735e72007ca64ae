// Decides what -o may replace, and writes there. Dropped frames can't be recovered, so the original
// is never replaced. Only an ordinary file shows which file that is, since a pipe hides it.
import cli
import io
import system { Stdin }
import ./failure { Failure }

// What's known of where the sheet comes from.
pub type Origin =
  | ordinary_file(Path)
  | stream(Path)  // any other name, such as a pipe's or a device's
  | standard_input(Stdin.stat_file)

pub type Destination =
  | standard_output
  | new_file(Path)  // The save refuses a file that has appeared since the disk was asked.
  | overwrite(Path)

// Call this before the sheet is read. After that, a pipe's name may be gone, or lead elsewhere.
pub fn origin_of(file: cli.FileOrDash) -> Origin {
  source = file.path() else return :standard_input(Stdin.stat_file())

  // If the disk can't say, the safe answer is a stream. Reading the sheet then reports why.
  found = io.stat(source) catch _ { return :stream(source) }
  if found?.kind == :file { :ordinary_file(source) } else { :stream(source) }
}

// A sheet that's an ordinary file may replace any file but itself. Any other sheet may replace no
// ordinary file.
pub fn choose(origin: Origin, out: Path?) -> Destination {
  target = out else return :standard_output
  {
    if origin is :ordinary_file(source) {
      if io.is_same_file(source, target) { fail out_is_the_sheet() }
      return :overwrite(target)
    }

    // This is asked first, so that a file that appears later is refused below, or by the save.
    is_new = not io.exists(target)
    if origin is :stream(source) and io.is_same_file(source, target) { fail out_is_the_sheet() }
    if io.stat(target) is some(found) {
      if found.kind == :file and not is_standard_stream(target) { fail already_exists(target) }
      if origin is :standard_input(:ok(input)) and found.is_same_file(input) {
        fail out_is_the_sheet()
      }
    }

    if is_new { :new_file(target) } else { :overwrite(target) }
  } catch io.Error(e) {
    fail write_failure(e)
  }
}

// These only add to what's printed, though they lead to a file if the shell has sent it to one.
fn is_standard_stream(target: Path) -> Bool {
  target.display() is "/dev/stdout" | "/dev/stderr" | "/dev/fd/1" | "/dev/fd/2"
}

pub fn write(text: Str, destination: Destination) {
  // So a claim about `io.save_or_print` covers every way that this can replace a file.
  claim never uses files except [io.save_new, io.save_or_print]

  if destination is :new_file(target) {
    io.save_new(target, text) catch e {
      fail if e.reason is :exists { already_exists(target) } else { write_failure(e) }
    }
  } else {
    io.save_or_print(destination.path(), add => add(text)) catch e { fail write_failure(e) }
  }
}

pub fn Destination.path(self) -> Path? {
  match self {
    :standard_output => none
    :new_file(target) | :overwrite(target) => target
  }
}

// Whether the disk has said that `target` isn't the sheet, or the file that standard input is.
pub spec fn is_not_the_sheet(target: Path, file: cli.FileOrDash) -> Bool {
  if file.path() is some(source) {
    last io.is_same_file(source, target) returned false
  } else {
    any Stdin.stat_file returned input {
      if input is :ok(source) {
        last io.stat(target) returned found
          and not (found is some(other) and other.is_same_file(source))
      }
    }
  }
}

// Whether `target` is a standard stream, or the disk has said that it isn't an ordinary file, or
// else that the sheet is one.
pub spec fn may_be_replaced(target: Path, file: cli.FileOrDash) -> Bool {
  is_standard_stream(target)
    or (last io.stat(target) returned found and not (found is some(other) and other.kind == :file))
    or (file.path() is some(source) and io.stat(source) returned some(io.Stat { kind: :file, .. }))
}

fn out_is_the_sheet() -> Failure {
  Failure { outcome: :bad_input, message: "--out is the sheet that's being read" }
}

fn already_exists(target: Path) -> Failure {
  message = "{target.display()} already exists, "
    + "and --out replaces no file when the sheet is - or isn't an ordinary file"
  Failure { outcome: :bad_input, message }
}

fn write_failure(error: io.Error) -> Failure {
  Failure { outcome: :write_failed, message: "can't write {error.unquoted()}" }
}
