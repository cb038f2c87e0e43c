// Keeps an archive in a JSON file.
import io
import json { Json }
import sha256
import system
import time { Date }
import ./archive { Archive, Listing }
import ./billing { Rates }
import ./standing { Mismatch }

data Saved { rates: Rates, slips_out_since: Date? = none, boxes: List<Listing> }

Saved is Json { is_saved = true }

pub data Problem { message: Text }

pub type ArchiveFile {
  path: Path,
  // Digests of what the file may hold if nobody else has changed it. There are several only if a
  // save failed partway, and the file couldn't be read to see whether it got through.
  expected: List<[u8; 32]> = [],
  // Whether the file held someone else's change when it was last read. Removing it doesn't clear
  // this, since making it again would lose that change.
  is_overtaken: Bool = false,
  // How the file looked when it was last checked, so that it needn't be read every time.
  checked: system.Stat? = none,
}

pub fn encode(records: Archive) -> Text {
  saved = Saved {
    rates: records.rates,
    slips_out_since: records.slips_out_since,
    boxes: records.listings(),
  }

  json.pretty(json.encode(saved), " ") + "\n"
}

// A file that isn't there yet is an empty archive.
pub fn open(path: Path) -> (ArchiveFile, Archive) {
  bytes = io.read(path) catch e {
    if e.reason is :missing { return (ArchiveFile { path }, Archive.empty()) }
    fail Problem { message: "{e}" }
  }

  saved = json.decode_saved<Saved>(bytes) catch e { fail Problem { message: "{e}" } }
  records = Archive.new(saved.boxes, saved.rates, saved.slips_out_since) catch e {
    fail Problem { message: "{e}" }
  }

  (ArchiveFile { path, expected: [sha256.sha256(bytes)] }, records)
}

// Refuses to overwrite what someone else has saved, which might be a legal hold.
pub fn ArchiveFile.save(edit self, records: Archive) {
  bytes = encode(records).into_bytes()
  digest = sha256.sha256(bytes)
  var has_begun_writing = false
  @checked = none
  io.update(copy @path, wait: 2s, f: found => {
    if found is some(current) { @is_overtaken = current != bytes and not @expects(current) }
    @check_not_overtaken()
    has_begun_writing = true
    copy bytes
  }) catch io.Error(e) {
    if has_begun_writing { @note_failed_write(digest) }
    fail @mismatch("{e}")
  }

  @expected = [digest]
}

// Fails if someone else has changed the file, or if there's no telling.
pub fn ArchiveFile.check_current(edit self) {
  {
    stat = io.stat(@path) else {
      @check_not_overtaken()
      if @expected.is_empty() { return }
      fail @mismatch("the file has gone, and your next change will make it again")
    }

    if stat != @checked {
      @is_overtaken = not @expects(io.read(@path))
      @checked = stat
    }

    @check_not_overtaken()
  } catch io.Error(e) {
    fail @mismatch("{e}")
  }
}

pub fn ArchiveFile.is_current(edit self) -> Bool {
  @check_current() catch _ { return false }
  true
}

fn ArchiveFile.mismatch(self, message: Str) -> Mismatch {
  Mismatch { message, is_overtaken: @is_overtaken }
}

fn ArchiveFile.expects(self, current: [u8]) -> Bool { @expected.has(sha256.sha256(current)) }

fn ArchiveFile.check_not_overtaken(self) {
  if @is_overtaken { fail @mismatch("someone else has changed the file") }
}

// A write that reports a failure may still have got through. One that didn't mustn't be expected,
// or the same work by another clerk would pass for ours.
fn ArchiveFile.note_failed_write(edit self, digest: [u8; 32]) {
  current = io.read(@path) catch e {
    if e.reason is not :missing { @expected.push_unique(digest) }
    return
  }

  if sha256.sha256(current) == digest { @expected = [digest] }
}
