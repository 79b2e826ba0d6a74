// The command: its arguments, the steps of a run and its exit codes.
import cli
import io
import system
import ./failure { Failure }
import ./input { Input, read_groom }
import ./output { write_groom }
import ./report
import ./rounding { Decimals }
import ./solver
import ./stability { Degrees, Tolerance }

// Finds the rest shape that gravity pulls into each sculpted strand.
data Options {
  groom: cli.FileOrDash,         // the sculpted strands, as JSON, or - for standard input
  out: cli.File,                 // where to write the corrected strands
  nudge: Degrees = 5.0,          // how far the stability test turns each tip
  tolerance: Tolerance = 0.001,  // how far a point may settle from its place, in strand lengths
  decimals: Decimals?,           // round the rest points to N places, from 0 to 15
}

Options is cli.Cli {
  groom as "GROOM",
  out as "-o --out FILE",
  nudge as "--nudge DEGREES",
  tolerance as "--tolerance FRACTION",
  decimals as "--decimals N"
}

// Nothing is written but the output, and only after the check that it isn't the sculpted groom.
claim before io.save_or_print(path, _) {
  any output.check_before_solving(out, _) returned _ { path == out }
}

claim never uses files except [files.read, io.save_or_print, io.save_with]
claim never uses io.save_with except [io.save_or_print, output.rehearse_save]
claim never uses io.save_or_print except [output.write_line]
claim never uses output.write_line except [write_groom]

fn run(options: Options) -> u8 {
  // One groom is written: the one that was read, corrected with the options that were given.
  claim read_groom.calls.size <= 1 and write_groom.calls.size <= 1
  claim before write_groom(path, written) {
    path == options.out.path() and any read_groom(_) returned given {
      exact = solver.correct(given.sculpted, options.nudge, options.tolerance)
      identical(written, match options.decimals {
        some(decimals) =>
          rounding.round(given.sculpted, exact, decimals, options.nudge, options.tolerance)
        none => exact
      })
    }
  }

  // Nothing is solved until --out has been seen to exist, or a save to it has been tried.
  claim before solver.correct(_, _, _) {
    any io.stat(looked) returned found { looked == options.out.path() and found is not none }
      or any io.save_with(tried, _, _) failed { tried == options.out.path() }
  }

  // The exit code is 1 if a strand in the file is flagged, and otherwise 0.
  claim if succeeds {
    any write_groom(_, written) returned _ {
      result == if any strand in written.strands { strand.status is :unstable } { 1 } else { 0 }
    }
  }

  // The list is printed once. It's the list for that file as it would be without --decimals, which
  // differs only in its rest points.
  claim if succeeds {
    io.write_stdout.calls.size == 1 and io.write_stdout returned _
  }

  claim before io.write_stdout(text) {
    any read_groom(_) returned given {
      exact = solver.correct(given.sculpted, options.nudge, options.tolerance)
      text == report.list(given.sculpted, exact) and any write_groom(_, written) returned _ {
        rounding.differs_only_in_rest_points(exact, written)
      }
    }
  }

  // The groom is read first, since `tee` may fill --out in the meantime.
  Input { sculpted, source } = read_groom(options.groom.path())
  output.check_before_solving(options.out.path(), source)

  corrected = solver.correct(sculpted, options.nudge, options.tolerance)
  list = report.list(sculpted, corrected)
  to_write = match options.decimals {
    some(places) => rounding.round(sculpted, corrected, places, options.nudge, options.tolerance)
    none => corrected
  }

  write_groom(options.out.path(), to_write)
  io.write_stdout(list) catch e { fail Failure.write_failed("{e}") }
  if to_write.strands.any(strand => strand.status is :unstable) { 1 } else { 0 }
}

// Prints the message on standard error, with any control characters escaped, and returns the code.
fn report_error(exit_code: u8, message: Str) -> u8 {
  io.report(exit_code, "hair-rest: {system.unquoted_line(message)}")
}

fn main() -> u8 {
  // The command exits with the code of a finished run, and never with 0 or 1 after a failed one.
  claim every run(_) returned code { result == code }
  claim if run failed _ { result == 2 or result == 3 }

  options = cli.read<Options>("hair-rest") catch e { return cli.report(e) }
  run(options) catch e {
    match e {
      :bad_input(message) => report_error(2, message)
      :write_failed(message) => report_error(3, message)
    }
  }
}
