// The command: it reads the arguments and the files, and leaves the rest to the other modules.
import cli
import io
import system
import ./groom { Groom }

// Finds the rest shape that gravity pulls into each sculpted strand.
data Options {
  groom: cli.FileOrDash,  // the sculpted strands, as JSON, or - for standard input
}

Options is cli.Cli { groom as "GROOM" }

// The ways that a run can fail. Each one holds the message for the user.
type Failure = bad_input(Text) | write_failed(Text)

fn read_groom(file: cli.FileOrDash) -> Groom {
  groom.parse(io.reader_or_stdin(file.path()).read_all()) catch e { fail Failure.bad_input("{e}") }
}

fn run(options: Options) -> u8 {
  sculpted = read_groom(options.groom)
  io.write_stdout("{sculpted.strands.size.with_noun("strand", "strands")}\n") catch e {
    fail Failure.write_failed("{e}")
  }

  0
}

// Prints the message on standard error, with any control characters escaped, and returns the code.
fn report_error(exit_code: u8, message: Str) -> u8 {
  io.report(exit_code, "hair-rest: {system.unquoted_line(message)}")
}

fn main() -> u8 {
  options = cli.read<Options>("hair-rest") catch e { return cli.report(e) }
  run(options) catch failure {
    match failure {
      :bad_input(message) => report_error(2, message)
      :write_failed(message) => report_error(3, message)
    }
  }
}
