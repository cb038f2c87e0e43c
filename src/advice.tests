import random
import ./archive { Listing }
import ./folder { Folder, Millimetres }
import ./model { Model, bill }
import ./samples {
  BoxNumber, Occasion, Sketch, SmallRates, Span, awaiting, contents, expired_but_held, held, kept,
  kept_from, shelved, sketched, today,
}

fn repacked(take records: Archive) -> Text {
  _ = accept_all(edit records, suggestions(records, today), today)
  contents(records)
}

test "the long-lived folder joins others like it" {
  records = shelved(["A", "B"], [kept("1", "A", 3, 80), kept("2", "A", 30), kept("3", "B", 30, 90)])
  expect suggestions(records, today).map(found => found.quote)
    == [Quote { storage_saved: 165.60, fees: 11.50 }]
  expect repacked(records) == "A: 1; B: 3 2"
}

test "nothing is suggested if it's a millimetre too thick" {
  records =
    shelved(["A", "B"], [kept("1", "A", 3, 80), kept("2", "A", 30, 11), kept("3", "B", 30, 90)])
  expect suggestions(records, today).is_empty()
}

test "the savings have to exceed the fees, and not just equal them" {
  var records =
    shelved(["A", "B"], [kept("1", "A", 3, 80), kept("2", "A", 8), kept("3", "B", 8, 90)])
  records.rates = Rates { monthly: 1.00, box_fee: 5.00, folder_fee: 2.00 }
  expect suggestions(records, today).is_empty()
  records.rates.folder_fee = 1.99
  expect suggestions(records, today).map(found => found.quote.net()) == [0.01]
}

test "two folders that expire together move together" {
  folders = [kept("1", "A", 3, 70), kept("2", "A", 30), kept("3", "A", 30), kept("4", "B", 30, 80)]
  expect repacked(shelved(["A", "B"], folders)) == "A: 1; B: 4 2 3"
}

test "of two equally cheap boxes, a dated folder goes to the dated one" {
  folders = [
    kept("1", "A", 3, 80),
    kept("2", "A", 30),
    held(kept("3", "B", 30, 90)),
    kept("4", "C", 30, 90),
  ]
  expect repacked(shelved(["A", "B", "C"], folders)) == "A: 1; B: 3; C: 4 2"
}

test "a suggestion that still fits, but no longer pays, is passed over" {
  var records = shelved(
    ["A", "B", "C"],
    [
      kept("1", "A", 3, 90),
      kept("2", "A", 30),
      kept("3", "B", 3, 90),
      kept("4", "B", 20),
      kept("5", "C", 30, 80),
    ],
  )
  found = suggestions(records, today)
  expect found.map(suggestion => suggestion.move.from) == [0, 1]
  records.edit_folder(0, 0, kept("1", "A", 30, 90))
  expect accept_all(edit records, found, today) == 1
  expect contents(records) == "A: 1 2; B: 3; C: 5 4"
}

test "an archive with no boxes has no suggestions" {
  expect suggestions(shelved([], []), today).is_empty()
}

test "the bill and each suggestion agree with the model" (
  sketches: List<Sketch>,
  prices: SmallRates,
  steps: List<(BoxNumber, Span, BoxNumber)>,
  occasion: Occasion,
) {
  now = occasion.date()
  var records = sketched(sketches, prices)
  untouched = bill(records, now)
  samples.shuffle(edit records, steps)
  expect records.shelved_storage_cost(now) == untouched
  expect records.storage_cost(now) + records.handling_fees() == bill(records, now)

  found = suggestions(records, now)
  expect found.size == proposals(records, now).size
  for suggestion in found {
    var after = copy records
    after.make_move(suggestion.move)
    expect bill(records, now) - bill(after, now) == suggestion.quote.net()
      and bill(after, now) < bill(records, now)
  }
}

test "suggestions can all be taken, in either order" (
  sketches: List<Sketch>,
  prices: SmallRates,
  is_reversed: Bool,
  occasion: Occasion,
) {
  now = occasion.date()
  var records = sketched(sketches, prices)
  before = bill(records, now)
  var found = suggestions(records, now)
  if is_reversed { found.reverse() }
  expect accept_all(edit records, found, now) == found.size
  expect before - bill(records, now) >= found.sum(suggestion => suggestion.quote.net())
}

test "a box isn't both spared its opening fee and given another folder" {
  // Folder 2 would save more by going home to A than folder 5 would by joining it, or else less.
  (years, expected): (Int, Str) = each((20, "A: 1 2; B: 3; C: 4 5"), (40, "A: 1 5; B: 3 2; C: 4"))
  var records = shelved(
    ["A", "B", "C"],
    [
      kept("1", "A", 40, 80),
      kept("2", "A", 30),
      kept("3", "B", 3, 90),
      kept("4", "C", 3, 90),
      kept("5", "C", years),
    ],
  )
  samples.shuffle(edit records, [(0, 1, 1)])
  expect repacked(records) == expected
}

test "nor is a box that two suggestions would restore between them" {
  folders = [
    kept("1", "A", 40, 70),
    kept("2", "A", 30),
    kept("3", "A", 30),
    kept("4", "B", 3, 90),
    kept("5", "C", 3, 90),
    kept("6", "D", 3, 90),
    kept("7", "D", 20),
  ]
  var records = shelved(["A", "B", "C", "D"], folders)
  samples.shuffle(edit records, [(0, 1, 1), (0, 1, 2)])
  expect suggestions(records, today).map(found => found.move.from) == [1, 2]
}

fn has_date(folders: [Folder], now: Date) -> Bool {
  not folders.is_empty()
    and folders.all(item => item.hold is none and item.event_date is some(start) and start <= now)
}

test "with a plan under way, no suggestion spoils another or takes a box's date away" {
  set_time_limit(120s)
  var rng = random.new(71)
  for _ in 0..10_000 {
    var records = samples.tangled(edit rng)
    var found = suggestions(records, today)
    expect found.size == proposals(records, today).size
    rng.shuffle(edit found)
    for suggestion in found {
      expect records.quote(suggestion.move, today) is some(quote)
        and quote.net() >= suggestion.quote.net()
      had_date = has_date(records.boxes[suggestion.move.to].folders, today)
      records.make_move(suggestion.move)
      if had_date {
        expect has_date(records.boxes[suggestion.move.to].folders, today)
      }
    }
  }
}

// Tries every set of folders in every other box, unless that box would lose its date.
fn expect_no_move_pays(records: Archive, now: Date) {
  plain = Model.new(records, now)
  current = bill(records, now)
  for from, source in records.boxes {
    for to, target in records.boxes {
      if from == to { continue }
      for chosen in 1..(1 << source.folders.size) {
        var layout = plain.layout()
        layout[from].clear()
        for slot, item in source.folders {
          layout[if (chosen >> slot) % 2 == 1 { to } else { from }].push(item)
        }

        if layout[to].sum(item => item.thickness) > target.capacity { continue }
        if has_date(target.folders, now) and not has_date(layout[to], now) { continue }
        expect plain.bill(layout) >= current
      }
    }
  }
}

test "if moving any set of folders would pay, something is suggested" (
  sketches: List<Sketch>,
  prices: SmallRates,
  steps: List<(BoxNumber, Span, BoxNumber)>,
  occasion: Occasion,
) {
  now = occasion.date()
  var records = sketched(sketches, prices)
  if suggestions(records, now).is_empty() { expect_no_move_pays(records, now) }
  samples.shuffle(edit records, steps)
  if suggestions(records, now).is_empty() { expect_no_move_pays(records, now) }
}

test "whatever has been planned, the suggestions run out only when no move pays" {
  set_time_limit(120s)
  var rng = random.new(2)
  for _ in 0..2000 {
    var records = samples.tangled(edit rng)
    loop {
      found = suggestions(records, today)
      expect found.size == proposals(records, today).size
      suggestion = rng.choice(found) else break
      records.make_move(suggestion.move)
    }

    expect_no_move_pays(records, today)
  }
}

test "a move that achieved nothing is suggested for taking back" {
  var records =
    shelved(["A", "B"], [kept("1", "A", 30, 80), kept("2", "A", 30), kept("3", "B", 30, 80)])
  samples.shuffle(edit records, [(0, 1, 1)])
  expect suggestions(records, today).map(found => found.quote)
    == [Quote { storage_saved: 0, fees: -11.50 }]
  expect repacked(records) == "A: 1 2; B: 3"
}

test "a folder is sent on to a box that's open anyway, to spare another from being opened" {
  var records = shelved(
    ["A", "B", "C"],
    [
      kept("1", "A", 3, 80),
      kept("2", "A", 30),
      kept("3", "A", 30),
      kept("4", "B", 30, 90),
      kept("5", "C", 30, 80),
    ],
  )
  samples.shuffle(edit records, [(0, 1, 1), (0, 1, 2)])
  expect suggestions(records, today).map(found => found.quote)
    == [Quote { storage_saved: 0, fees: -5.00 }]
  expect repacked(records) == "A: 1; B: 4; C: 5 3 2"
}

test "folders are sent home along with the longest-lived, where neither would pay alone" {
  crowded: List<Folder> = [
    kept("1", "C", 30),
    kept("2", "A", 30),
    kept("3", "B", 8),
    kept("4", "A", 8),
    kept("5", "C", 1),
  ]
  listings = [
    archive.Listing { label: "A", capacity: 30 },
    archive.Listing { label: "B", capacity: 50, folders: crowded },
    archive.Listing { label: "C", capacity: 40, folders: [kept("6", "B", 1, 40)] },
  ]
  expect repacked(Archive.new(listings, Rates { monthly: 0.20 })) == "A: 1 2 4; B: 3 5; C: 6"
}

test "a first move into an empty box is built on, and not taken back" {
  var records = shelved(
    ["A", "B", "C"],
    [kept("1", "A", 3, 90), kept("2", "A", 30), kept("3", "B", 3, 90), kept("4", "B", 9)],
  )
  samples.shuffle(edit records, [(0, 1, 2)])
  expect repacked(records) == "A: 1; B: 3; C: 2 4"
}

fn box_of(capacity: Millimetres, take folders: List<Folder>) -> Listing {
  Listing { label: folders[0].home, capacity, folders }
}

test "a held folder isn't sent back to the box that was given a date by taking it out" {
  var records = Archive.new(
    [
      box_of(60, [kept_from("F1", "A", 7, 30, "2025-12-31"), expired_but_held("F2", "A")]),
      box_of(80, [awaiting(kept("F3", "B", 10, 50))]),
    ],
    Rates {},
  )
  samples.shuffle(edit records, [(0, 1, 1)])
  expect boxes.disposal(records.boxes[0].folders, today) == :on(samples.day("2032-12-31"))
  expect suggestions(records, today).is_empty()
}

test "a held folder is suggested only for a box with no date, but can go in any by hand" {
  var records = Archive.new(
    [
      box_of(60, [kept_from("F4", "C", 3, 30, "2020-12-31"), expired_but_held("F5", "C")]),
      box_of(80, [kept_from("F6", "D", 30, 50, "2022-03-04")]),
    ],
    Rates {},
  )
  to_dated = Move { from: 0, to: 1, ids: Set.of(["F5"]) }
  expect suggestions(records, today).is_empty()
  expect contents(archive.moved(records, to_dated)) == "C: F4; D: F6 F5"

  records.add_box("E", 80)
  records.add_folder(awaiting(kept("F7", "E", 10, 50)))
  expect suggestions(records, today).map(found => (found.move, found.quote.net()))
    == [(Move { ..to_dated, to: 2 }, 24.50)]
}

test "an empty box isn't offered both a held folder and one that would give it a date" {
  // Both folders would be spared their fees by going home, in either order.
  (first, second) = each((0, 1), (1, 0))
  leaving: List<Folder> = [kept("1", "A", 1), expired_but_held("2", "A")]
  folders: List<Folder> = [leaving[first], leaving[second], kept("3", "B", 1), kept("4", "C", 1)]
  var records = shelved(["A", "B", "C"], folders)
  samples.shuffle(edit records, [(0, 0, 1), (0, 0, 2)])
  expect suggestions(records, today).size == 1
}

test "a suggestion is passed over if its box has gained a date since it was made" {
  var records = shelved(
    ["A", "B"],
    [kept("1", "A", 3, 70), expired_but_held("2", "A"), awaiting(kept("3", "B", 10, 70))],
  )
  found = suggestions(records, today)
  records.edit_folder(1, 0, kept("3", "B", 30, 70))
  expect found.size == 1 and accept_all(edit records, found, today) == 0
}
