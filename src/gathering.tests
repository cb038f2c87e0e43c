import random { Rng }
import ./archive { Listing, Quote }
import ./folder { Folder }
import ./model { Model, bill }
import ./samples {
  archive_of, awaiting, contents, day, full_box, full_boxes, held, kept_from, today, undated_boxes,
}
import ./boxes
import ./advice

fn terms_of(capacity: Millimetres = 100, limit: BoxLimit? = none, label: Str = "G-1") -> Terms {
  Terms { capacity, limit, labels: Series.starting_at(label) else panic("{label} has no number") }
}

// Returns the archive after a gathering that has to be found, and its quote.
fn gathered(take records: Archive, terms: Terms = terms_of()) -> (Archive, Quote) {
  found = plan(records, terms, today) else panic("no gathering was found")
  records.gather(found, today)
  (records, found.quote)
}

test "a box that wouldn't pay is left alone, and under a limit those that save most are taken" {
  (capacity, limit, expected, saving): (Millimetres, BoxLimit?, Str, Money) = each(
    (100, none, "D: D1 D2; A: A1; B: B1; C: C1; G-1: A2 B2 C2", 307.30),
    (120, none, "D: D1; A: A1; B: B1; C: C1; G-1: A2 B2 C2 D2", 326.00),
    (120, 3, "D: D1 D2; A: A1; B: B1; C: C1; G-1: A2 B2 C2", 307.30),
  )
  (after, quote) = gathered(archive_of(full_boxes("DABC")), terms_of(capacity, limit))
  expect contents(after) == expected and quote.net() == saving
}

test "no gathering pays from one box, into boxes that are too small, or with no boxes" {
  records = archive_of(full_boxes("DABC"))
  expect plan(records, each(terms_of(limit: 1), terms_of(29)), today) is none
  expect plan(archive_of([]), terms_of(), today) is none
}

test "folders with near dates share a box, and labels in use are skipped" {
  records = archive_of(full_boxes("ADBEC") + [full_box("G-010", 10)])
  (after, quote) = gathered(records, terms_of(label: "G-009"))
  expect contents(after).ends_with("G-010: G-0101; G-009: A2 B2 C2; G-011: D2 E2 G-0102")
  expect quote.net() == 326.60 and quote.fees == 49.00
}

test "a thin folder stays with those of its date, though a later box has a gap for it" {
  var listings = full_boxes("ABCDEF")
  listings[5].folders[1].thickness = 10
  expect contents(gathered(archive_of(listings)).0).ends_with("G-1: A2 B2 C2; G-2: D2 E2 F2")
}

test "held and awaiting folders get a box of their own" {
  (after, quote) = gathered(archive_of(full_boxes("AB") + undated_boxes()), terms_of(120))
  expect contents(after).ends_with("G-1: A2 B2; G-2: H2 K2")
  expect quote.net() == 149.40 and quote.fees == 36.00
  expect after.boxes[2..].map(box => boxes.disposal(box.folders, today))
    == [:on(day("2027-12-31")), :on(day("2027-12-31")), :on(day("2051-06-18")), :held]
}

test "an empty box is used if it holds the folders, whatever a new one would" {
  (empty, new, expected): (Millimetres, Millimetres, Str) = each(
    (90, 100, "C: C1; E: A2 B2 C2"),
    (89, 100, "C: C1; E:; G-1: A2 B2 C2"),
    (90, 29, "C: C1; E: A2 B2 C2"),
  )
  records = archive_of(full_boxes("ABC") + [Listing { label: "E", capacity: empty }])
  (after, quote) = gathered(records, terms_of(new))
  expect contents(after).ends_with(expected) and quote.net() == 307.30
  expect after.boxes.last()?.capacity == if empty == 89 { new } else { empty }
}

test "thousands of boxes are gathered with no room to spare" {
  set_time_limit(120s)
  var listings = List<Listing>()
  for number in 0..4560 {
    label = "B{number}"
    var folders =
      List.filled_by(9, slot => kept_from("{number}-{slot}", label, 7, 40, "2020-12-31"))
    folders.push(kept_from("{number}", label, 10 + number % 3 * 10, 20, "2021-06-18"))
    listings.push(Listing { label, capacity: 380, folders })
  }

  records = archive_of(listings)
  expect records.storage_cost(today) == 473_328.00 and advice.suggestions(records, today).is_empty()
  (after, quote) = gathered(records, terms_of(380))
  expect after.boxes.size == 4560 + 240 and quote.net() == 387_480.00
}

test "the commonest capacity is the larger on a tie" {
  (capacities, expected): (List<Millimetres>, Millimetres?) =
    each(([], none), ([90, 380, 90], 90), ([90, 380, 380, 90, 500], 380))
  var records = archive_of([])
  for number, capacity in capacities { records.add_box("{number}", capacity) }
  expect commonest_capacity(records) == expected
}

// Returns a plan under way, with some empty boxes, and perhaps a gathering in it already.
fn random_job(edit rng: Rng) -> (Archive, Terms) {
  var records = samples.tangled(edit rng)
  if rng.below(4) == 0 and plan(records, terms_of(50), today) is some(found) {
    records.gather(found, today)
  }

  for number in 0..rng.below(4) { records.add_box("E{number}", rng.between(1, 16) * 10) }
  limit: BoxLimit? = if rng.below(2) == 0 { none } else { rng.between(1, 4) }
  (records, terms_of(rng.between(1, 20) * 10, limit))
}

fn is_dated(item: Folder) -> Bool {
  item.hold is none and item.event_date is some(start) and start <= today
}

// Returns the position of each folder's box, by its id.
fn positions(records: Archive) -> Map<Text, Size> {
  var found = Map<Text, Size>()
  for at, box in records.boxes {
    for item in box.folders { found[item.id] = at }
  }

  found
}

fn all_folders(records: Archive) -> List<Folder> {
  records.boxes.flat_map(box => copy box.folders).sorted_by(item => item.id[..])
}

// Checks that a gathering loses nothing, saves its quote, keeps to its terms, uses empty boxes
// first, keeps near dates together and wastes nothing. It goes by the two archives and the model's
// bill, and by nothing of the search's.
fn expect_rules_kept(before: Archive, after: Archive, terms: Terms, quote: Quote) {
  expect all_folders(after) == all_folders(before)
  expect Archive.new(after.listings(), after.rates) == after
  expect bill(before, today) - bill(after, today) == quote.net() and quote.net() > 0

  (from, to) = (positions(before), positions(after))
  moved = all_folders(before).filter(item => from[item.id] != to[item.id])
  givers = Set.of(moved.map(item => from[item.id]))
  filled = Set.of(moved.map(item => to[item.id]))
  if terms.limit is some(limit) { expect givers.size <= limit }

  var unused = List<Int>()
  for at, box in before.boxes {
    is_empty = box.folders.is_empty() and all_folders(before).all(item => item.home != box.label)
    if filled.has(at) { expect is_empty } else if is_empty { unused.push(box.capacity) }
  }

  for at in before.boxes.size..after.boxes.size {
    box = after.boxes[at]
    expect filled.has(at) and box.capacity == terms.capacity
    expect unused.all(capacity => capacity < box.folders.sum(item => item.thickness))
  }

  var groups = moved.map(item => List.filled(1, item))
  for at in givers { groups.push(moved.filter(item => from[item.id] == at)) }
  for at in filled {
    folders = after.boxes[at].folders
    expect folders.all(is_dated) or not folders.any(is_dated)
    groups.push(folders)
  }

  // No folder is kept longer than it would be in another of the boxes that has room for it.
  for item in moved {
    for at in filled {
      other = after.boxes[at]
      if other.room() < item.thickness or is_dated(other.folders[0]) != is_dated(item) { continue }
      months = billing.box_months(other.folders, after.rates, today)
      expect months < billing.months_left(item, after.rates, today)
        or months >= billing.box_months(after.boxes[to[item.id]].folders, after.rates, today)
    }
  }

  plain = Model.new(after, today)
  for group in groups {
    var layout = plain.layout()
    for item in group {
      layout[to[item.id]].retain(other => other.id != item.id)
      layout[from[item.id]].push(item)
    }

    expect plain.bill(layout) > plain.bill(plain.layout())
  }
}

test "whatever the plan, the empty boxes and the answers, a gathering keeps to the rules" {
  set_time_limit(120s)
  var rng = random.new(14), found_count = 0
  for _ in 0..3000 {
    (records, terms) = random_job(edit rng)
    expected = best_packing(stock_of(records, terms.capacity, today), terms.limit).saving
    found = plan(records, terms, today) else {
      expect expected == 0
      continue
    }

    (after, quote) = gathered(records, terms)
    expect quote == found.quote and quote.net() == expected
    expect_rules_kept(records, after, terms, quote)
    found_count += 1
  }

  expect found_count > 500
}

// Returns nearly full boxes of 380 mm, in which about one folder in twelve is long-lived.
fn realistic(edit rng: Rng, box_count: Size) -> Archive {
  var listings = List<Listing>()
  for number in 0..box_count {
    var listing = Listing { label: "B{number}", capacity: 380 }
    for slot in 0..10 {
      years = if rng.below(12) == 0 { rng.between(2, 6) * 5 } else { rng.between(1, 3) * 2 + 1 }
      start = "{rng.between(2019, 2022)}-{rng.between(1, 12).zero_pad(2)}-15"
      var item = kept_from("{number}-{slot}", listing.label, years, rng.between(34, 38), start)
      if rng.below(100) == 0 { item = held(item) }
      if rng.below(100) == 0 { item = awaiting(item) }
      listing.folders.push(item)
    }

    listings.push(listing)
  }

  archive_of(listings)
}

// Returns what a clerk would save by a simple method: from the boxes that save most, put every
// folder that outlasts this many months in new boxes, in order of expiry.
fn saving_by_hand(records: Archive, terms: Terms, months: Int) -> Money {
  rates = records.rates
  life = Map.of(all_folders(records), item => (item.id, billing.months_left(item, rates, today)))
  var sources = List<(Money, List<Folder>)>()
  for box in records.boxes {
    long = box.folders.filter(item => life[item.id] > months)
    longest = long.map(item => life[item.id]).max() else continue
    rest = box.folders.map(item => life[item.id]).filter(left => left <= months).max() else 0
    gain = rates.monthly * (longest - rest) - rates.box_fee - rates.folder_fee * long.size
    if gain > 0 { sources.push((gain, long)) }
  }

  sources.sort_by(((gain, _)) => -gain)
  if terms.limit is some(limit) { sources.truncate(limit) }
  moved = sources.flat_map(((_, long)) => copy long).sorted_by(item => -life[item.id])
  var saving = sources.sum(((gain, _)) => gain)
  for _, folders in moved.group_by(is_dated) {
    var room = 0
    for item in folders {
      if item.thickness > room {
        room = terms.capacity
        saving -= rates.box_fee + rates.monthly * life[item.id]
      }

      room -= item.thickness
    }
  }

  saving
}

test "a gathering does at least as well as packing all the long-lived folders in order of expiry" {
  set_time_limit(120s)
  var rng = random.new(each(1, 2))
  records = realistic(edit rng, 300)
  terms = terms_of(each<Millimetres>(100, 380), each<BoxLimit?>(none, 3, 12, 60))
  (after, quote) = gathered(records, terms)
  expect bill(records, today) - bill(after, today) == quote.net()
  for months in [0, 12, 24, 36, 60, 120, 180, 240] {
    expect quote.net() >= saving_by_hand(records, terms, months)
  }
}

// Returns the lowest bill for any way of leaving these folders, or putting them in new boxes.
fn lowest_bill(
  plain: Model,
  edit layout: List<List<Folder>>,
  movable: [(Size, Folder)],
  terms: Terms,
  givers: Set<Size>,
) -> Money {
  (from, item) = movable.first() else return plain.bill(layout)
  layout[from].push(item)
  var lowest = lowest_bill(plain, edit layout, movable[1..], terms, givers)
  _ = layout[from].pop()
  more_givers = givers.union(Set.of([from]))
  if terms.limit is some(limit) and more_givers.size > limit { return lowest }
  for to in 5..layout.size {
    is_first = layout[to].is_empty()
    if layout[to].sum(other => other.thickness) + item.thickness <= terms.capacity
        and layout[to].all(other => is_dated(other) == is_dated(item)) {
      layout[to].push(item)
      lowest = min(lowest, lowest_bill(plain, edit layout, movable[1..], terms, more_givers))
      _ = layout[to].pop()
    }

    if is_first { break }
  }

  lowest
}

test "in small archives, a gathering is nearly always the best there is" {
  set_time_limit(120s)
  var rng = random.new(5), possible: Money = 0, achieved: Money = 0, short_count = 0
  for _ in 0..1000 {
    var listings = ["A", "B", "C", "D", "E"].map(label => Listing {
      label,
      capacity: 500,
      folders: [samples.kept(label, label, 8, 300)],
    })

    staying = listings.map(listing => listing.folders)
    var movable = List<(Size, Folder)>()
    for number in 0..7 {
      from = if number < 5 { number } else { rng.below(5) }
      var item =
        samples.kept("{number}", listings[from].label, rng.between(9, 40), rng.between(1, 6) * 10)
      if rng.below(5) == 0 { item = held(item) }
      listings[from].folders.push(item)
      movable.push((from, item))
    }

    records = archive_of(listings)
    limit: BoxLimit? = if rng.below(2) == 0 { none } else { rng.between(2, 4) }
    terms = terms_of(rng.between(6, 12) * 10, limit)
    var roomy = copy records, layout = staying + List.filled(4, List<Folder>())
    for number in 0..4 { roomy.add_box("G{number}", terms.capacity) }
    best = bill(records, today)
      - lowest_bill(Model.new(roomy, today), edit layout, movable, terms, Set())
    saving: Money = plan(records, terms, today)?.quote.net() else 0
    (possible, achieved) = (possible + best, achieved + saving)
    if saving < best { short_count += 1 }
  }

  // The search isn't exhaustive. Its first guesses alone fall short in about one archive in ten.
  expect achieved * 100 >= possible * 99 and short_count <= 30
}
