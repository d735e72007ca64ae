// The xsheet command. This is the only module that touches files and streams.
import cli
import io
import system { Stdin }
import ./reader
import ./rests { Change }
import ./retime { retime, retime_in_sync }
import ./sheet { Sheet }
import ./sync
import ./timing { Refusal, Request }
import ./writer

// Reads an animator's exposure sheet. A SHEET of - is standard input.
type Command =
  | expand(sheet: cli.FileOrDash)  // print the drawings that show on every frame
  // change a passage's length, and write the revised sheet
  | retime(sheet: cli.FileOrDash, Retiming)

data Retiming {
  from: Frames = 1,   // the passage's first frame
  to: Frames?,        // its last frame, if that isn't the sheet's last
  length: Length,     // how many frames it should last
  keep_sync: Bool,    // keep each sound on its frames, and let nearby holds make up the difference
  holds_first: Bool,  // take the change from the longest holds, and leave the action alone
  out: cli.File?,     // save the revised sheet here, in place of printing it
} where from <= (to else from), "--from is after --to"

type Frames = Int where 1 <= it <= Size.largest(), "must be at least 1, and not too large"

// That's over eleven hours of film, so any more is a slip, and one that would take gigabytes.
type Length = Frames where it <= 1_000_000, "can't be more than 1000000"

Command is cli.Cli

Retiming is cli.Cli {
  from as "--from FRAME",
  to as "--to FRAME",
  length as "--length FRAMES",
  keep_sync as "--keep-sync",
  holds_first as "--holds-first",
  out as "-o --out FILE"
}

table Outcome  | exit_code: u8 {
  refused      | 1
  bad_input    | 2
  write_failed | 3
}

data Failure { outcome: Outcome, message: Text }

fn load(file: cli.FileOrDash) -> Sheet {
  contents = io.reader_or_stdin(file.path()).read_all() catch e {
    fail Failure { outcome: :bad_input, message: e.unquoted() }
  }

  reader.parse(contents) catch mistake {
    name = file.file()?.text() else "standard input"
    message = "{name}:{mistake.line_number}: {mistake.problem.message()}"
    fail Failure { outcome: :bad_input, message }
  }
}

// With `must_be_new`, the save itself refuses a file that has appeared since the disk was asked.
fn write(text: Str, out: Path?, must_be_new: Bool = false) {
  if must_be_new and out is some(target) {
    io.save_new(target, text) catch e {
      fail if e.reason is :exists { already_exists(target) } else { write_failure(e) }
    }
  } else {
    io.save_or_print(out, add => add(text)) catch e { fail write_failure(e) }
  }
}

fn write_failure(error: io.Error) -> Failure {
  Failure { outcome: :write_failed, message: "can't write {error.unquoted()}" }
}

fn already_exists(target: Path) -> Failure {
  message = "{target.display()} already exists, "
    + "and --out replaces no file when the sheet is - or isn't an ordinary file"
  Failure { outcome: :bad_input, message }
}

fn out_is_the_sheet() -> Failure {
  Failure { outcome: :bad_input, message: "--out is the sheet that's being read" }
}

// Whether the sheet is named, and its name leads to an ordinary file. If the disk can't say, the
// safe answer is no, and it's left to `load` to report why.
fn is_ordinary_file(file: cli.FileOrDash) -> Bool {
  source = file.path() else return false
  found = io.stat(source) catch _ { return false }
  found is some(origin) and origin.kind == :file
}

// Dropped frames can't be recovered, so the original is never replaced. A pipe hides which file
// that is, so only a sheet that's an ordinary file `may_replace` any.
fn check_target(target: Path, file: cli.FileOrDash, input: Stdin.stat_file, may_replace: Bool) {
  if file.path() is some(source) and io.is_same_file(source, target) { fail out_is_the_sheet() }
  if may_replace { return }
  found = io.stat(target) else return
  if found.kind == :file and not is_standard_stream(target) { fail already_exists(target) }
  if file.path() is none and input is :ok(source) and found.is_same_file(source) {
    fail out_is_the_sheet()
  }
}

// These only add to what's printed, though they lead to a file if the shell has sent it to one.
fn is_standard_stream(target: Path) -> Bool {
  target.display() is "/dev/stdout" | "/dev/stderr" | "/dev/fd/1" | "/dev/fd/2"
}

fn run_retime(file: cli.FileOrDash, retiming: Retiming) {
  // Nothing is written unless the request was met, and then it's the revised sheet.
  claim before write(text, _, _) {
    if retiming.keep_sync {
      last retime_in_sync returned synced and text == writer.shorthand(synced.sheet)
    } else {
      last retime returned revised and text == writer.shorthand(revised)
    }
  }

  // The rests are reported only once the sheet is written.
  claim before report(changes) {
    write returned _ and last retime_in_sync returned synced and changes == synced.changes
  }

  claim if succeeds { write returned _ }
  claim never uses files except [load, io.exists, io.is_same_file, io.stat, write]

  // A save goes ahead only once the disk has said that its target isn't the original.
  claim before write(_, destination, _) {
    if file.path() is some(source) and destination is some(saved) {
      last io.is_same_file(source, saved) returned false
    }
  }

  // The same goes for a file that standard input comes from, which is only known until it's read.
  claim before load(_) { file.path() is not none or Stdin.stat_file called }
  claim before write(_, destination, _) {
    if file.path() is none and destination is some(saved) {
      any Stdin.stat_file returned input {
        if input is :ok(source) {
          last io.stat(saved) returned found
            and not (found is some(target) and target.is_same_file(source))
        }
      }
    }
  }

  // A pipe hides its file, so only a sheet that the disk has said is an ordinary file is saved over
  // one. For any other, the one call that can replace a file gets only a standard stream, or a name
  // that the disk has said isn't an ordinary file.
  claim never uses files except [load, files.read, io.save_new, io.save_or_print]
  claim before io.save_or_print(destination, _) {
    if destination is some(saved) {
      is_standard_stream(saved)
        or (last io.stat(saved) returned found
          and not (found is some(target) and target.kind == :file))
        or (file.path() is some(source)
          and io.stat(source) returned some(io.Stat { kind: :file, .. }))
    }
  }

  // What's retimed is the sheet that was read, and the passage, length and way that were asked for.
  claim before retime(given, asked) {
    last load returned loaded and given == loaded and is_as_asked(asked, retiming, given)
  }

  claim before retime_in_sync(given, asked) {
    last load returned loaded and given == loaded and is_as_asked(asked, retiming, given)
  }

  // A mistyped length never reaches the work that would take its memory.
  claim before retime(_, asked) { asked.length <= 1_000_000 }
  claim before retime_in_sync(_, asked) { asked.length <= 1_000_000 }

  // These come first, since a pipe's name may be gone, or lead elsewhere, once it has been read.
  input = Stdin.stat_file()
  may_replace = is_ordinary_file(file)
  sheet = load(file)
  out = retiming.out?.path()
  var must_be_new = false
  if out is some(target) {
    {
      must_be_new = not may_replace and not io.exists(target)
      check_target(target, file, input, may_replace)
    } catch io.Error(e) {
      fail write_failure(e)
    }
  }

  // With no --to, a --from that's past the end makes a passage that's refused for that reason.
  end = retiming.to else max(sheet.frames.size, retiming.from)
  request = Request {
    start: retiming.from - 1,
    end,
    length: retiming.length,
    holds_first: retiming.holds_first,
  }

  (retimed, changed_rests) = if retiming.keep_sync {
    synced = retime_in_sync(sheet, request) catch refusal {
      fail Failure { outcome: :refused, message: explain_sync(refusal, request, sheet.frames.size) }
    }

    (synced.sheet, synced.changes)
  } else {
    revised = retime(sheet, request) catch refusal {
      fail Failure { outcome: :refused, message: explain(refusal, request, sheet.frames.size) }
    }

    (revised, List<Change>())
  }

  // This comes after the `if`, so that the old sheet's memory is free by the time the text is made.
  write(writer.shorthand(retimed), out, must_be_new)
  if not changed_rests.is_empty() { report(changed_rests) }
}

spec fn is_as_asked(request: Request, retiming: Retiming, sheet: Sheet) -> Bool {
  request.start + 1 == retiming.from
    and request.length == retiming.length
    and request.holds_first == retiming.holds_first
    and if retiming.to is some(to) {
      request.end == to
    } else {
      request.end == sheet.frames.size or retiming.from > sheet.frames.size
    }
}

fn report(changes: [Change]) {
  lines = changes.map(rest => "frames {rest.start + 1} to {rest.end} now last {rest.length}")
  io.print_error(lines.join("\n"))
}

fn explain(refusal: Refusal, request: Request, frame_count: Size) -> Text {
  passage = "frames {request.start + 1} to {request.end}"
  match refusal {
    :past_the_end => "there's no frame {request.end}: the sheet ends at frame {frame_count}"
    :all_spoken => "can't lengthen {passage}: they're all tied to speech"
    :too_short(shortest) => "can't shorten {passage} to {request.length}: "
      + "their drawings and speech need at least {shortest} frames"
  }
}

fn explain_sync(refusal: sync.Refusal, request: Request, frame_count: Size) -> Text {
  match refusal {
    :past_the_end => explain(:past_the_end, request, frame_count)
    :out_of_range(least, greatest) => {
      lengths = if least == greatest {
        "must stay at {least}"
      } else {
        "can last between {least} and {greatest}"
      }

      "can't retime frames {request.start + 1} to {request.end} to {request.length} and keep sync: "
        + "the passage {lengths} frames"
    }
  }
}

fn run(command: Command) {
  match command {
    :expand(file) => write(writer.expanded(load(file)), none)
    :retime(file, retiming) => run_retime(file, retiming)
  }
}

fn main() -> u8 {
  command = cli.read<Command>("xsheet") catch e { return cli.report(e) }
  run(command) catch failure {
    return io.report(failure.outcome.exit_code, "xsheet: {system.unquoted_line(failure.message)}")
  }

  0
}
