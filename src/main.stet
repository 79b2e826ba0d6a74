// The command: it reads the arguments and the files, and leaves the rest to the other modules.
import cli
import file_details
import io
import json
import system
import ./groom { Groom }
import ./report
import ./rounding { Decimals }
import ./solver { CorrectedGroom }
import ./stability { Degrees, Tolerance }

// Finds the rest shape that gravity pulls into each sculpted strand.
data Options {
  groom: cli.FileOrDash,         // the sculpted strands, as JSON, or - for standard input
  out: cli.File,                 // where to write the corrected strands
  nudge: Degrees = 5.0,          // how far the stability test turns each tip
  tolerance: Tolerance = 0.001,  // how far a point may settle from its place, in strand lengths
  decimals: Decimals?,           // round the rest points to N places, from 0 to 15
}

Options is cli.Cli {
  groom as "GROOM",
  out as "-o --out FILE",
  nudge as "--nudge DEGREES",
  tolerance as "--tolerance FRACTION",
  decimals as "--decimals N"
}

// The ways that a run can fail. Each one holds the message for the user.
type Failure = bad_input(Text) | write_failed(Text)

// Nothing is written but the output, and only after the check that it isn't the sculpted groom.
claim before io.save_or_print(path, _) {
  any refuse_to_overwrite(_, out) returned _ { path == out }
}

claim never uses files except [files.read, io.save_or_print, io.save_with]
claim never uses io.save_with except [io.save_or_print, rehearse_save]
claim never uses io.save_or_print except [write_line]
claim never uses write_line except [write_groom]

data Input {
  bytes: List<u8>,
  file: io.Stat?,  // the file that they were read from, if that's known
  // Whether they may have come from some other file, as through a pipe or a temporary copy.
  is_secondhand: Bool = true,
}

fn read_input(path: Path?) -> Input {
  named = path else {
    redirected = io.open_stdin() else return Input { bytes: io.read_stdin(), file: none }
    return Input { bytes: redirected.read_all(), file: redirected.stat() }
  }

  var reader = io.reader(named)

  // /dev/stdin can name a pipe, or a shell's temporary file, which is in no folder.
  is_ordinary = file_details.metadata(named, follow: true) is some(details)
    and details.kind is :file
    and details.links > 0
  Input { bytes: reader.read_all(), file: io.stat(named), is_secondhand: not is_ordinary }
}

fn is_empty_or_earlier_output(path: Path) -> Bool {
  claim if succeeds { io.read returned _ }  // A file that can't be read isn't taken to be safe.

  contents = io.read(path) catch e { fail Failure.write_failed("{e}") }
  if contents.is_empty() { return true }
  _ = json.decode_strict<CorrectedGroom>(contents) catch _ { return false }
  true
}

const standard_streams: List<Text> = [
  "/dev/stdout", "/dev/stderr", "/dev/fd/1", "/dev/fd/2", "/proc/self/fd/1", "/proc/self/fd/2",
]

// These look like files when they're redirected to one, but they're printed to, and not replaced.
fn is_standard_stream(path: Path) -> Bool {
  if standard_streams.has(path.display()) { return true }
  target = file_details.link_target(path) catch _ { return false }
  standard_streams.has(target.utf8_lossy())
}

fn stat_of_output(out: Path) -> io.Stat? {
  io.stat(out) catch e { fail Failure.write_failed("{e}") }
}

fn refuse_to_replace(out: Path) {
  if stat_of_output(out)?.kind != :file or is_standard_stream(out) { return }
  if not is_empty_or_earlier_output(out) {
    fail Failure.bad_input("--out has to be new, empty or an earlier output")
  }
}

data Abandoned {}

// Begins a save and abandons it, so that a bad folder fails now just as it would after solving. The
// limits in package.stet don't allow a look at the folder itself.
fn rehearse_save(out: Path) {
  claim io.save_with never returned _

  io.save_with(out, _ => fail Abandoned {}) catch e {
    if e is io.Error(cause) { fail Failure.write_failed("{cause}") }
  }
}

fn refuse_to_overwrite(input: Input, out: Path) {
  target = stat_of_output(out) else return
  if input.file is some(sculpted) and sculpted.is_same_file(target) {
    fail Failure.bad_input("--out is the sculpted groom itself")
  }

  if not input.is_secondhand { return refuse_to_replace(out) }

  // A filter could have made the input from any file, as in `convert groom | hair-rest - -o groom`.
  if target.kind is :file and not is_empty_or_earlier_output(out) {
    fail Failure.bad_input("--out isn't an earlier output, and may be where the input came from")
  }
}

fn read_groom(path: Path?, out: Path) -> Groom {
  input = read_input(path) catch e { fail Failure.bad_input("{e}") }
  sculpted = groom.parse(input.bytes) catch e { fail Failure.bad_input("{e}") }
  refuse_to_overwrite(input, out)  // Only now, since `tee` may fill --out while the input is read.
  if stat_of_output(out)?.kind is none | some(:folder) { rehearse_save(out) }
  sculpted
}

fn write_line(path: Path, line: Str) {
  // With the line ready, the path is looked at afresh. A file there is empty or an earlier output,
  // unless it's only printed to.
  claim before io.save_or_print(to, _) {
    to == path and any io.stat(looked) returned found {
      looked == path
        and (found?.kind != :file
          or is_standard_stream(path) returned true
          or is_empty_or_earlier_output(path) returned true)
    }
  }

  refuse_to_replace(path)
  io.save_or_print(path, add => add(line + "\n")) catch e { fail Failure.write_failed("{e}") }
}

fn write_groom(path: Path, corrected: CorrectedGroom) {
  // What's written is JSON that means just this value.
  claim before write_line(to, line) { to == path and json.spells(line, corrected) }
  claim if succeeds { write_line returned _ and io.save_or_print returned _ }

  write_line(path, json.encode(corrected))
}

fn run(options: Options) -> u8 {
  // One groom is written: the one that was read, corrected with the options that were given.
  claim read_groom.calls.size <= 1 and write_groom.calls.size <= 1
  claim before write_groom(path, written) {
    path == options.out.path() and any read_groom(_, _) returned sculpted {
      exact = solver.correct(sculpted, options.nudge, options.tolerance)
      identical(written, match options.decimals {
        some(decimals) =>
          rounding.round(sculpted, exact, decimals, options.nudge, options.tolerance)
        none => exact
      })
    }
  }

  // Nothing is solved until --out has been seen to exist, or a save to it has been tried.
  claim before solver.correct(_, _, _) {
    any io.stat(looked) returned found { looked == options.out.path() and found is not none }
      or any io.save_with(tried, _, _) failed { tried == options.out.path() }
  }

  // The exit code is 1 if a strand in the file is flagged, and otherwise 0.
  claim if succeeds {
    any write_groom(_, written) returned _ {
      result == if any strand in written.strands { strand.status is :unstable } { 1 } else { 0 }
    }
  }

  // The list is printed once. It's the list for that file as it would be without --decimals, which
  // differs only in its rest points.
  claim if succeeds {
    io.write_stdout.calls.size == 1 and io.write_stdout returned _
  }

  claim before io.write_stdout(text) {
    any read_groom(_, _) returned sculpted {
      exact = solver.correct(sculpted, options.nudge, options.tolerance)
      text == report.list(sculpted, exact) and any write_groom(_, written) returned _ {
        rounding.differs_only_in_rest_points(exact, written)
      }
    }
  }

  sculpted = read_groom(options.groom.path(), options.out.path())
  corrected = solver.correct(sculpted, options.nudge, options.tolerance)
  list = report.list(sculpted, corrected)
  output = match options.decimals {
    some(places) => rounding.round(sculpted, corrected, places, options.nudge, options.tolerance)
    none => corrected
  }

  write_groom(options.out.path(), output)
  io.write_stdout(list) catch e { fail Failure.write_failed("{e}") }
  if output.strands.any(strand => strand.status is :unstable) { 1 } else { 0 }
}

// Prints the message on standard error, with any control characters escaped, and returns the code.
fn report_error(exit_code: u8, message: Str) -> u8 {
  io.report(exit_code, "hair-rest: {system.unquoted_line(message)}")
}

fn main() -> u8 {
  // The command exits with the code of a finished run, and never with 0 or 1 after a failed one.
  claim every run(_) returned code { result == code }
  claim if run failed _ { result == 2 or result == 3 }

  options = cli.read<Options>("hair-rest") catch e { return cli.report(e) }
  run(options) catch failure {
    match failure {
      :bad_input(message) => report_error(2, message)
      :write_failed(message) => report_error(3, message)
    }
  }
}
