// Prints the slips to a file, and replaces nothing but an empty file or slips just as they were
// printed.
import codec
import io
import sha256
import ./archive_file { Problem }
import ./slips

// A write that reports a failure may still have got through.
pub type Outcome = written | doubtful(Text)

// A file ends with a digest of the rest, so that any edit shows, whoever printed it and whenever.
fn check_code(body: [u8]) -> Text { "\nCheck code: {codec.hex(sha256.sha256(body)[..8])}\n" }

fn printout(lines: [Text]) -> List<u8> {
  body = lines.join("\n") + "\n"
  concat([body, check_code(body)])
}

fn is_replaceable(found: [u8]) -> Bool {
  end = Size.of(found.size - check_code([]).size) else return found.is_empty()
  found[end..] == check_code(found[..end]).bytes
}

fn in_the_way(path: Path) -> Problem {
  Problem {
    message: "they would overwrite {path.display()}, which isn't earlier slips. Choose another --slips.",
  }
}

// Fails if something else is at this path. A device, a pipe or a huge file is refused unread.
pub fn check_replaceable(path: Path) {
  {
    stat = io.stat(path) else return
    is_allowed = stat.kind is :file
      and (stat.size == 0 or io.open(path).read_exact(0, slips.opening.size) == slips.opening.bytes)
      and is_replaceable(io.read(path))
    if not is_allowed { fail in_the_way(path) }
  } catch io.Error(e) {
    fail Problem { message: "{e}" }
  }
}

// Fails only if these slips weren't written.
pub fn write(path: Path, lines: [Text]) -> Outcome {
  bytes = printout(lines)
  var has_begun_writing = false
  io.update(path, wait: 2s, f: found => {
    if found is some(current) and not is_replaceable(current) { fail in_the_way(path) }
    has_begun_writing = true
    copy bytes
  }) catch io.Error(e) {
    if has_begun_writing and may_hold(path, bytes) { return :doubtful("{e}") }
    fail Problem { message: "{e}" }
  }

  :written
}

fn may_hold(path: Path, bytes: [u8]) -> Bool {
  as_cleanup(() => io.read(path) == bytes) catch e { e.reason is not :missing }
}
