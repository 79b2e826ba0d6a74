// Writes the corrected groom to --out, without destroying anyone's work. A file that's there has to
// be empty or an earlier output, which is checked before solving, and again before writing.
import file_details
import io
import json
import ./failure { Failure }
import ./input { Source }
import ./solver { CorrectedGroom }

fn stat_of(out: Path) -> io.Stat? {
  io.stat(out) catch e { fail Failure.write_failed("{e}") }
}

fn is_empty_or_earlier_output(path: Path) -> Bool {
  claim if succeeds { io.read returned _ }  // A file that can't be read isn't taken to be safe.

  contents = io.read(path) catch e { fail Failure.write_failed("{e}") }
  if contents.is_empty() { return true }
  _ = json.decode_strict<CorrectedGroom>(contents) catch _ { return false }
  true
}

const standard_streams: List<Text> = [
  "/dev/stdout", "/dev/stderr", "/dev/fd/1", "/dev/fd/2", "/proc/self/fd/1", "/proc/self/fd/2",
]

// These look like files when they're redirected to one, but they're printed to, and not replaced.
fn is_standard_stream(path: Path) -> Bool {
  if standard_streams.has(path.display()) { return true }
  target = file_details.link_target(path) catch _ { return false }
  standard_streams.has(target.utf8_lossy())
}

// Fails if `out` is a file that's neither empty nor an earlier output. If the groom may have been
// made from that file, the message says so, and not even a standard stream may add to it.
fn check_contents(out: Path, may_be_source: Bool) {
  if stat_of(out)?.kind != :file { return }
  if not may_be_source and is_standard_stream(out) { return }
  if is_empty_or_earlier_output(out) { return }

  message = if may_be_source {
    "--out isn't an earlier output, and may be where the input came from"
  } else {
    "--out has to be new, empty or an earlier output"
  }

  fail Failure.bad_input(message)
}

data Abandoned {}

// Begins a save and abandons it, so that a bad folder fails now just as it would after solving. The
// limits in package.stet don't allow a look at the folder itself.
fn rehearse_save(out: Path) {
  claim io.save_with never returned _

  io.save_with(out, _ => fail Abandoned {}) catch e {
    if e is io.Error(cause) { fail Failure.write_failed("{cause}") }
  }
}

// Fails if `out` mustn't or can't be written, before any time has gone to solving.
pub fn check_before_solving(out: Path, source: Source) {
  target = stat_of(out) else return rehearse_save(out)
  if source.file is some(sculpted) and sculpted.is_same_file(target) {
    fail Failure.bad_input("--out is the sculpted groom itself")
  }

  if target.kind is :folder { return rehearse_save(out) }
  check_contents(out, may_be_source: source.is_secondhand)
}

fn write_line(path: Path, line: Str) {
  // With the line ready, the path is looked at afresh. A file there is empty or an earlier output,
  // unless it's only printed to.
  claim before io.save_or_print(to, _) {
    to == path and any io.stat(looked) returned found {
      looked == path
        and (found?.kind != :file
          or is_standard_stream(path) returned true
          or is_empty_or_earlier_output(path) returned true)
    }
  }

  check_contents(path, may_be_source: false)  // `check_before_solving` has ruled that out.
  io.save_or_print(path, add => add(line + "\n")) catch e { fail Failure.write_failed("{e}") }
}

pub fn write_groom(path: Path, corrected: CorrectedGroom) {
  // What's written is JSON that means just this value.
  claim before write_line(to, line) { to == path and json.spells(line, corrected) }
  claim if succeeds { write_line returned _ and io.save_or_print returned _ }

  write_line(path, json.encode(corrected))
}
