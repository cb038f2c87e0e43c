import random { Rng }
import system { FakeDisk, FakeLog }
import ./archive_file
import ./samples { kept, shelved, today }
import ./slips

with Fs, Disk, FileInfo, FileControl = FakeDisk.new(), Log = FakeLog.new()

fn random_slips(edit rng: Rng) -> List<Text> {
  loop {
    lines = slips.all(samples.tangled(edit rng), samples.Occasion.all[rng.below(8)].date())
    if not lines.is_empty() { return lines }
  }
}

fn text_of(lines: [Text]) -> Text { lines.join("\n") + "\n" }

// Returns the file that printing these lines makes.
fn printed(lines: [Text]) -> List<u8> {
  _ = Fs.files.swap_remove("out")
  expect write("out", lines) is :written
  Fs.files["out"]
}

// Prints over a file that has these bytes, and checks what becomes of it.
fn expect_printing(found: [u8], is_replaced: Bool, edit rng: Rng) {
  lines = random_slips(edit rng)
  Fs.files["out"] = copy found
  if is_replaced {
    check_replaceable("out")
    expect write("out", lines) is :written
    (body, code) = Fs.files["out"].cut_bytes("\nCheck code: ")
    expect body == text_of(lines) and code?.size == 17
  } else {
    expect check_replaceable("out") fails Problem { .. }
    expect write("out", lines) fails Problem { .. }
    expect Fs.files["out"] == found
  }
}

test "of files that aren't slips, only an empty one is replaced" (found: List<u8>) {
  var rng = random.new(1)
  expect_printing(found, found.is_empty(), edit rng)
}

test "any slips are replaced, unless something else has been put in their file" {
  var rng = random.new(5)
  other_archive = archive_file.encode(shelved(["A"], [kept("1", "A", 7)]))
  others: List<Text> = [other_archive, samples.headings, "Ring Jo about B-103", "  [x] F2 for C"]
  for _ in 0..300 {
    original = printed(random_slips(edit rng))
    expect_printing(original, true, edit rng)
    var earlier: List<Text> = original.utf8_lossy().lines().map(line => copy line)
    earlier.insert(rng.below(earlier.size + 1), others[rng.below(others.size)])
    expect_printing(text_of(earlier), false, edit rng)
  }
}

// Returns the items with one typed in, cut out, typed over or moved, or with their end cut off.
fn edited<T: Copy>(items: [T], edit rng: Rng) -> List<T> {
  var changed = copy items
  (at, other) = (rng.below(items.size), rng.below(items.size))
  match rng.below(6) {
    0 => changed.insert(at, items[other])
    1 => changed.push(items[other])
    2 => _ = changed.remove(at)
    3 => changed[at] = items[other]
    4 => changed.swap(at, other)
    else => changed.truncate(at)
  }

  changed
}

test "slips that have been edited in any way are kept, unless nothing is left of them" {
  var rng = random.new(6)
  for _ in 0..3000 {
    original = printed(random_slips(edit rng))
    found: List<u8> = if rng.below(2) == 0 {
      edited(original, edit rng)
    } else {
      edited(original.split('\n').map(line => copy line), edit rng).join("\n")
    }

    expect_printing(found, found == original or found.is_empty(), edit rng)
  }
}

test "slips are replaced whatever their boxes and folders are called" (name: Text) {
  var rng = random.new(2), records = shelved(["A{name}", "B"], [kept("1{name}", "A{name}", 7)])
  samples.shuffle(edit records, [(0, 0, 1)])
  expect_printing(printed(slips.all(records, today)), true, edit rng)
}

test "a file that can't be read, a folder and a device are refused" {
  Fs.files["locked"] = copy "shopping list".bytes
  Fs.denied.push("locked")
  Fs.files["folder/inner"] = []
  Fs.files["/dev/disk"] = []
  path = each<Path>("locked", "folder", "/dev/disk")
  expect check_replaceable(path) fails Problem { .. }
}
