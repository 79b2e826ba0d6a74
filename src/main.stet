// The command: it reads the arguments and the files, and leaves the rest to the other modules.
import cli
import io
import json
import system
import ./groom { Groom }
import ./report
import ./solver { CorrectedGroom }
import ./stability { Degrees, Tolerance }

// Finds the rest shape that gravity pulls into each sculpted strand.
data Options {
  groom: cli.FileOrDash,         // the sculpted strands, as JSON, or - for standard input
  out: cli.File,                 // where to write the corrected strands
  nudge: Degrees = 5.0,          // how far the stability test turns each tip
  tolerance: Tolerance = 0.001,  // how far a point may settle from its place, in strand lengths
}

Options is cli.Cli {
  groom as "GROOM",
  out as "-o --out FILE",
  nudge as "--nudge DEGREES",
  tolerance as "--tolerance FRACTION"
}

// The ways that a run can fail. Each one holds the message for the user.
type Failure = bad_input(Text) | write_failed(Text)

// Nothing is written but the output, and only after the check that it isn't the sculpted groom.
claim before io.save_or_print(path, _) {
  any refuse_to_overwrite(_, out) returned _ { path == out }
}

claim never uses files except [files.read, io.save_or_print]
claim never uses io.save_or_print except [write_groom]

// A groom with no strands doesn't count, since its output would read as a groom too.
fn holds_sculpted_strands(path: Path) -> Bool {
  claim if succeeds { io.read returned _ }  // A file that can't be read isn't taken to be safe.

  contents = io.read(path) catch e { fail Failure.write_failed("{e}") }
  held = groom.parse(contents) catch _ { return false }
  not held.strands.is_empty()
}

fn refuse_to_overwrite(input: io.Stat?, out: Path) {
  output = io.stat(out) catch e { fail Failure.write_failed("{e}") }
  target = output else return
  if input is some(sculpted) and sculpted.is_same_file(target) {
    fail Failure.bad_input("--out is the sculpted groom itself")
  }

  // A pipe doesn't say where its bytes came from, as in `cat groom | hair-rest - -o groom`.
  if input?.kind != some(:file) and target.kind is :file and holds_sculpted_strands(out) {
    fail Failure.bad_input("--out holds a sculpted groom, which may be the input")
  }
}

// Reads the input, unless it's the file that the output would replace.
fn read_input(path: Path?, out: Path) -> List<u8> {
  if path is some(named) {
    var input = io.reader(named)  // First, so that a missing input is reported as missing.
    refuse_to_overwrite(io.stat(named), out)
    return input.read_all()
  }

  redirected = io.open_stdin() else {
    refuse_to_overwrite(none, out)
    return io.read_stdin()
  }

  refuse_to_overwrite(redirected.stat(), out)
  redirected.read_all()
}

fn read_groom(path: Path?, out: Path) -> Groom {
  source = read_input(path, out) catch io.Error(e) { fail Failure.bad_input("{e}") }
  groom.parse(source) catch e { fail Failure.bad_input("{e}") }
}

fn write_line(path: Path, line: Str) {
  io.save_or_print(path, add => add(line + "\n")) catch e { fail Failure.write_failed("{e}") }
}

fn write_groom(path: Path, corrected: CorrectedGroom) {
  // What's written is JSON that means just this value.
  claim before write_line(to, line) { to == path and json.spells(line, corrected) }
  claim if succeeds { write_line returned _ and io.save_or_print returned _ }

  write_line(path, json.encode(corrected))
}

fn run(options: Options) -> u8 {
  // One groom is written: the one that was read, corrected with the options that were given.
  claim read_groom.calls.size <= 1 and write_groom.calls.size <= 1
  claim before write_groom(path, written) {
    path == options.out.path() and any read_groom(_, _) returned sculpted {
      identical(written, solver.correct(sculpted, options.nudge, options.tolerance))
    }
  }

  // The exit code is 1 if a strand in the file is flagged, and otherwise 0.
  claim if succeeds {
    any write_groom(_, written) returned _ {
      result == if any strand in written.strands { strand.status is :unstable } { 1 } else { 0 }
    }
  }

  // The list is printed once, and is the list for that file.
  claim if succeeds {
    io.write_stdout.calls.size == 1 and io.write_stdout returned _
  }

  claim before io.write_stdout(text) {
    any read_groom(_, _) returned sculpted {
      any write_groom(_, written) returned _ { text == report.list(sculpted, written) }
    }
  }

  sculpted = read_groom(options.groom.path(), options.out.path())
  corrected = solver.correct(sculpted, options.nudge, options.tolerance)
  write_groom(options.out.path(), corrected)
  io.write_stdout(report.list(sculpted, corrected)) catch e { fail Failure.write_failed("{e}") }
  if corrected.strands.any(strand => strand.status is :unstable) { 1 } else { 0 }
}

// Prints the message on standard error, with any control characters escaped, and returns the code.
fn report_error(exit_code: u8, message: Str) -> u8 {
  io.report(exit_code, "hair-rest: {system.unquoted_line(message)}")
}

fn main() -> u8 {
  // The command exits with the code of a finished run, and never with 0 or 1 after a failed one.
  claim every run(_) returned code { result == code }
  claim if run failed _ { result == 2 or result == 3 }

  options = cli.read<Options>("hair-rest") catch e { return cli.report(e) }
  run(options) catch failure {
    match failure {
      :bad_input(message) => report_error(2, message)
      :write_failed(message) => report_error(3, message)
    }
  }
}
