// Reads the sculpted groom, and notes where it came from so that --out can't destroy it.
import file_details
import io
import ./failure { Failure }
import ./groom { Groom }

pub data Source {
  file: io.Stat?,  // the file that was read, if that's known
  // Whether the groom may have been made from some other file, as in `convert a | hair-rest -`.
  // That's so of anything but an ordinary file that's given by name.
  is_secondhand: Bool,
}

pub data Input { sculpted: Groom, source: Source }

fn read_bytes(path: Path?) -> (List<u8>, Source) {
  named = path else {
    redirected =
      io.open_stdin() else return (io.read_stdin(), Source { file: none, is_secondhand: true })
    return (redirected.read_all(), Source { file: redirected.stat(), is_secondhand: true })
  }

  var reader = io.reader(named)

  // /dev/stdin can name a pipe, or a shell's temporary file, which is in no folder.
  is_ordinary = file_details.metadata(named, follow: true) is some(details)
    and details.kind is :file
    and details.links > 0
  (reader.read_all(), Source { file: io.stat(named), is_secondhand: not is_ordinary })
}

// Reads standard input if there's no path.
pub fn read_groom(path: Path?) -> Input {
  (bytes, source) = read_bytes(path) catch e { fail Failure.bad_input("{e}") }
  sculpted = groom.parse(bytes) catch e { fail Failure.bad_input("{e}") }
  Input { sculpted, source }
}
