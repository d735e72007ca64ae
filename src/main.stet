// The xsheet command. Only this module and output.stet touch files and streams.
import cli
import io
import system { Stdin }
import ./failure { Failure }
import ./output
import ./reader
import ./rests { Change }
import ./retime { Revision, retime, retime_in_sync }
import ./sheet { Sheet }
import ./sync
import ./timing { Refusal, Request }
import ./writer

// Reads an animator's exposure sheet. A SHEET of - is standard input.
type Command =
  | expand(sheet: cli.FileOrDash)  // print the drawings that show on every frame
  // change a passage's length, and write the revised sheet
  | retime(sheet: cli.FileOrDash, Retiming)

data Retiming {
  from: Frames = 1,   // the passage's first frame
  to: Frames?,        // its last frame, if that isn't the sheet's last
  length: Length,     // how many frames it should last
  keep_sync: Bool,    // keep each sound on its frames, and let nearby holds make up the difference
  holds_first: Bool,  // take the change from the longest holds, and leave the action alone
  out: cli.File?,     // save the revised sheet here, in place of printing it
} where from <= (to else from), "--from is after --to"

type Frames = Int where 1 <= it <= Size.largest(), "must be at least 1, and not too large"

// That's over eleven hours of film, so any more is a slip, and one that would take gigabytes.
type Length = Frames where it <= 1_000_000, "can't be more than 1000000"

Command is cli.Cli

Retiming is cli.Cli {
  from as "--from FRAME",
  to as "--to FRAME",
  length as "--length FRAMES",
  keep_sync as "--keep-sync",
  holds_first as "--holds-first",
  out as "-o --out FILE"
}

fn load(file: cli.FileOrDash) -> Sheet {
  contents = io.reader_or_stdin(file.path()).read_all() catch e {
    fail Failure { outcome: :bad_input, message: e.unquoted() }
  }

  reader.parse(contents) catch mistake {
    name = file.file()?.text() else "standard input"
    message = "{name}:{mistake.line_number}: {mistake.problem.message()}"
    fail Failure { outcome: :bad_input, message }
  }
}

fn run_retime(file: cli.FileOrDash, retiming: Retiming) {
  // Nothing is written unless the request was met, and then it's the revised sheet.
  claim before revise_as_asked(given, asked) {
    last load returned loaded and given == loaded and identical(asked, retiming)
  }

  claim before output.write(text, _) {
    last revise_as_asked returned revised and text == writer.shorthand(revised.sheet)
  }

  claim if succeeds { output.write returned _ }

  // The rests are reported only once the sheet is written.
  claim before report(changes) {
    output.write returned _ and last revise_as_asked returned revised and changes == revised.changes
  }

  // The original is never replaced. A file that comes in by `<` is only known until it's read.
  claim never uses files except [load, io.exists, io.is_same_file, io.stat, output.write]
  claim before load(_) { file.path() is not none or Stdin.stat_file called }
  claim before output.write(_, saved) {
    if saved.path() is some(target) { output.is_not_the_sheet(target, file) }
  }

  claim before io.save_or_print(out, _) {
    if out is some(target) { output.may_be_replaced(target, file) }
  }

  origin = output.origin_of(file)
  sheet = load(file)
  destination = output.choose(origin, retiming.out?.path())

  // This is the old sheet's last use, so its memory is free by the time that the text is made.
  revision = revise_as_asked(sheet, retiming)
  output.write(writer.shorthand(revision.sheet), destination)
  if not revision.changes.is_empty() { report(revision.changes) }
}

fn revise_as_asked(sheet: Sheet, retiming: Retiming) -> Revision {
  // What's retimed is this sheet, with the passage, the length and the options that were asked for.
  claim before retime(given, asked) { given == sheet and is_as_asked(asked, retiming, sheet) }
  claim before retime_in_sync(given, asked) {
    given == sheet and is_as_asked(asked, retiming, sheet)
  }

  claim if succeeds {
    if retiming.keep_sync {
      last retime_in_sync returned synced and result == synced
    } else {
      last retime returned revised and result.sheet == revised and result.changes.is_empty()
    }
  }

  // With no --to, a --from that's past the end makes a passage that's refused for that reason.
  end = retiming.to else max(sheet.frames.size, retiming.from)
  request = Request {
    start: retiming.from - 1,
    end,
    length: retiming.length,
    holds_first: retiming.holds_first,
  }

  if retiming.keep_sync {
    return retime_in_sync(sheet, request) catch refusal {
      fail Failure { outcome: :refused, message: explain_sync(refusal, request, sheet.frames.size) }
    }
  }

  revised = retime(sheet, request) catch refusal {
    fail Failure { outcome: :refused, message: explain(refusal, request, sheet.frames.size) }
  }

  Revision { sheet: revised, changes: [] }
}

spec fn is_as_asked(request: Request, retiming: Retiming, sheet: Sheet) -> Bool {
  request.start + 1 == retiming.from
    and request.length == retiming.length
    and request.length <= 1_000_000  // A mistyped length never reaches the work that takes memory.
    and request.holds_first == retiming.holds_first
    and if retiming.to is some(to) {
      request.end == to
    } else {
      request.end == sheet.frames.size or retiming.from > sheet.frames.size
    }
}

fn report(changes: [Change]) {
  lines = changes.map(rest => "frames {rest.start + 1} to {rest.end} now last {rest.length}")
  io.print_error(lines.join("\n"))
}

fn explain(refusal: Refusal, request: Request, frame_count: Size) -> Text {
  passage = "frames {request.start + 1} to {request.end}"
  match refusal {
    :past_the_end => "there's no frame {request.end}: the sheet ends at frame {frame_count}"
    :all_spoken => "can't lengthen {passage}: they're all tied to speech"
    :too_short(shortest) => "can't shorten {passage} to {request.length}: "
      + "their drawings and speech need at least {shortest} frames"
  }
}

fn explain_sync(refusal: sync.Refusal, request: Request, frame_count: Size) -> Text {
  match refusal {
    :past_the_end => explain(:past_the_end, request, frame_count)
    :out_of_range(least, greatest) => {
      lengths = if least == greatest {
        "must stay at {least}"
      } else {
        "can last between {least} and {greatest}"
      }

      "can't retime frames {request.start + 1} to {request.end} to {request.length} and keep sync: "
        + "the passage {lengths} frames"
    }
  }
}

fn run(command: Command) {
  match command {
    :expand(file) => output.write(writer.expanded(load(file)), :standard_output)
    :retime(file, retiming) => run_retime(file, retiming)
  }
}

fn main() -> u8 {
  command = cli.read<Command>("xsheet") catch e { return cli.report(e) }
  run(command) catch failure {
    return io.report(failure.outcome.exit_code, "xsheet: {system.unquoted_line(failure.message)}")
  }

  0
}
