import random
import system { FakeDisk, FakeLog }
import tasks
import ./samples { BoxNumber, Sketch, SmallRates, Span, contents, kept, shelved, today }

with Fs, Disk, FileInfo, FileControl = FakeDisk.new(), Log = FakeLog.new()

fn saved_contents() -> Text { contents(open("a.json").1) }

test "an archive and its plan read back as they were" (
  sketches: List<Sketch>,
  prices: SmallRates,
  steps: List<(BoxNumber, Span, BoxNumber)>,
  printed_on: Date?,
) {
  var records = samples.sketched(sketches, prices)
  samples.shuffle(edit records, steps)
  if printed_on is some(day) and records.boxes.any(box => box.needs_repacking()) {
    records.mark_printed(day)
  }

  var file = open("a.json").0
  file.save(records)
  expect open("a.json").1 == records
}

test "an archive that was saved before printings were recorded has its plan, and no slips out" {
  Fs.files["a.json"] = concat([
    `{"rates": {"monthly": 0.60, "box_fee": 5.00, "folder_fee": 1.50, "wait_years": 5}, "boxes": [`,
    `{"label": "A", "capacity": 100, "folders": []}, {"label": "B", "capacity": 100, "folders": [`,
    `{"id": "1", "title": "", "thickness": 10, "retention": 84, "event": "", "home": "A"}]}]}`,
  ])
  records = open("a.json").1
  expect records.handling_fees() == 11.50 and records.slips_out_since is none
}

test "a file that was edited into nonsense is refused" {
  text = encode(shelved(["A"], [kept("1", "A", 7, 60)]))
  Fs.files["a.json"] = each(
    "shopping list",
    "",
    text.replace("100", "59"),
    text.replace("2020-01-15", "2020-02-30"),
    text.replace(`"home": "A"`, `"home": "Z"`),
    text.replace(`"home"`, `"hodl": "audit", "home"`),
    text.replace(`"boxes"`, `"slips_out_since": "2027-01-06", "boxes"`),
  ).into_bytes()
  expect open("a.json") fails Problem { .. }
}

test "of two clerks who save at once, one is told, and the other's work is kept" {
  (is_first_saved, is_second_saved) =
    tasks.all(() => opens_and_saves("A"), () => opens_and_saves("B"))
  expect is_first_saved != is_second_saved
  expect saved_contents() == if is_first_saved { "A:" } else { "B:" }
}

fn opens_and_saves(label: Str) -> Bool {
  var file = open("a.json").0
  _ = tasks.sleep(1s)
  is_saved(edit file, label)
}

fn is_saved(edit file: ArchiveFile, label: Str) -> Bool {
  file.save(shelved([label], [])) catch _ { return false }
  true
}

test "a save that fails leaves the file, and can be tried again" {
  var file = open("a.json").0
  expect is_saved(edit file, "A")
  Fs.free_bytes = 0
  expect not is_saved(edit file, "B") and saved_contents() == "A:"
  Fs.free_bytes = 1_000_000
  expect is_saved(edit file, "B") and saved_contents() == "B:"
}

test "a save that got through, though it reported a failure, isn't taken for someone else's" {
  var file = open("a.json").0
  expect is_saved(edit file, "A")
  Fs.syncs_before_failure = 1  // The new file is synced, and its folder isn't.
  expect not is_saved(edit file, "B") and saved_contents() == "B:"
  Fs.syncs_before_failure = none
  expect is_saved(edit file, "C") and saved_contents() == "C:"
}

test "a file that someone else has put back as it once was isn't overwritten" {
  var file = open("a.json").0
  expect is_saved(edit file, "A") and is_saved(edit file, "B") and opens_and_saves("A")
  expect not is_saved(edit file, "C") and saved_contents() == "A:"
}

test "a file that can't be read isn't taken for an empty archive" {
  expect opens_and_saves("A")
  Fs.denied.push("a.json")
  expect open("a.json") fails Problem { .. }
}

type Trouble = no_trouble | full_disk | late_failure | locked_out

fn with_trouble(trouble: Trouble, work: fn() -> Bool) -> Bool {
  match trouble {
    :no_trouble => {}
    :full_disk => Fs.free_bytes = 0
    :late_failure => Fs.syncs_before_failure = 1
    :locked_out => Fs.denied.push("a.json")
  }

  answer = work()
  (Fs.free_bytes, Fs.syncs_before_failure, Fs.denied) = (1_000_000, none, [])
  answer
}

// A clerk's file, and the version that they last read from it or got into it.
type Window { file: ArchiveFile, known: Text }

fn new_window() -> Window { Window { file: open("a.json").0, known: saved_contents() } }

test "whatever was tried before, a save replaces only what that clerk last read or wrote" {
  var rng = random.new(8), windows = [new_window(), new_window(), new_window()]
  for _ in 0..3000 {
    edit window = windows[rng.below(3)]
    if rng.below(6) == 0 { window = new_window() }

    // There are few versions, so that clerks often arrive at the same one.
    label = ["A", "B", "C"][rng.below(3)]
    trouble: Trouble = if rng.below(2) == 0 { :no_trouble } else { Trouble.all[rng.below(4)] }
    (before, wanted) = (saved_contents(), "{label}:")
    was_saved = with_trouble(trouble, () => is_saved(edit window.file, label))
    after = saved_contents()

    may_save = before == window.known or before == wanted
    expect after == before or may_save and after == wanted
    if was_saved { expect after == wanted }
    if trouble is :no_trouble { expect was_saved == may_save }
    if after == wanted and trouble is not :locked_out { window.known = wanted }
  }
}

test "a save that got through unseen, since the file couldn't be read back, is still ours" {
  var file = open("a.json").0
  expect is_saved(edit file, "A")
  Fs.files["a.json"] = encode(shelved(["B"], [])).into_bytes()
  Fs.denied.push("a.json")
  file.note_failed_write(sha256.sha256(Fs.files["a.json"]))
  Fs.denied.clear()
  expect is_saved(edit file, "C") and saved_contents() == "C:"
}

test "a changed file that can't be read isn't taken for unchanged" {
  expect opens_and_saves("A")
  var file = open("a.json").0
  file.check_current()
  expect opens_and_saves("B")
  Fs.denied.push("a.json")
  expect file.check_current() fails Mismatch { .. }
}
