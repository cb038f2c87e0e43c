// Prints the slips to a file.
import io
import ./archive_file { Problem }

// A write that reports a failure may still have got through.
pub type Outcome = written | doubtful(Text)

// Fails only if these slips weren't written.
pub fn write(path: Path, lines: [Text]) -> Outcome {
  bytes = (lines.join("\n") + "\n").into_bytes()
  var has_begun_writing = false
  io.update(path, wait: 2s, f: _ => {
    has_begun_writing = true
    copy bytes
  }) catch io.Error(e) {
    if has_begun_writing and may_hold(path, bytes) { return :doubtful("{e}") }
    fail Problem { message: "{e}" }
  }

  :written
}

fn may_hold(path: Path, bytes: [u8]) -> Bool {
  as_cleanup(() => io.read(path) == bytes) catch e { e.reason is not :missing }
}
