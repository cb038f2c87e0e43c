import ./folder { Folder }
import ./samples { BoxNumber, Sketch, SmallRates, Span, contents, kept, shelved, sketched, today }

fn repacked(take records: Archive) -> Text {
  _ = accept_all(edit records, suggestions(records, today), today)
  contents(records)
}

// This is the bill in the spec's words. It uses nothing of the program's but the folders' details,
// and relies on `kept` for their dates. `layout` has the folders that each box would hold.
fn model_bill(records: Archive, layout: [List<Folder>]) -> Money {
  rates = records.rates
  var total: Money = 0, opened = Set<Text>()
  for at, folders in layout {
    // Each folder's last charge is in a January, and the next charge is in February 2027.
    var charges = 0
    while folders.any(item => last_year(item) * 12 > 2027 * 12 + charges) { charges += 1 }
    total += rates.monthly * charges
    for item in folders {
      if item.home == records.boxes[at].label { continue }
      total += rates.folder_fee
      opened.extend([item.home, records.boxes[at].label])
    }
  }

  total + rates.box_fee * opened.size
}

fn last_year(item: Folder) -> Int {
  year = (if item.event_date is none { 2032 } else { 2020 }) + item.retention / 12
  if item.hold is none { year } else { max(year, 2032) }
}

fn layout_of(records: Archive) -> List<List<Folder>> { records.boxes.map(box => box.folders) }
fn bill(records: Archive) -> Money { model_bill(records, layout_of(records)) }

test "the long-lived folder joins others like it" {
  records = shelved(["A", "B"], [kept("1", "A", 3, 80), kept("2", "A", 30), kept("3", "B", 30, 90)])
  expect suggestions(records, today).map(found => found.quote)
    == [Quote { storage_saved: 165.60, fees: 11.50 }]
  expect repacked(records) == "A: 1; B: 3 2"
}

test "nothing is suggested if it's a millimetre too thick" {
  records =
    shelved(["A", "B"], [kept("1", "A", 3, 80), kept("2", "A", 30, 11), kept("3", "B", 30, 90)])
  expect suggestions(records, today).is_empty()
}

test "the savings have to exceed the fees, and not just equal them" {
  var records =
    shelved(["A", "B"], [kept("1", "A", 3, 80), kept("2", "A", 8), kept("3", "B", 8, 90)])
  records.rates = Rates { monthly: 1.00, box_fee: 5.00, folder_fee: 2.00 }
  expect suggestions(records, today).is_empty()
  records.rates.folder_fee = 1.99
  expect suggestions(records, today).map(found => found.quote.net()) == [0.01]
}

test "two folders that expire together move together" {
  folders = [kept("1", "A", 3, 70), kept("2", "A", 30), kept("3", "A", 30), kept("4", "B", 30, 80)]
  expect repacked(shelved(["A", "B"], folders)) == "A: 1; B: 4 2 3"
}

test "of two equally cheap boxes, a dated folder goes to the dated one" {
  held = Folder { ..kept("3", "B", 30, 90), hold: "audit" }
  folders = [kept("1", "A", 3, 80), kept("2", "A", 30), held, kept("4", "C", 30, 90)]
  expect repacked(shelved(["A", "B", "C"], folders)) == "A: 1; B: 3; C: 4 2"
}

test "an archive with no boxes has no suggestions" {
  expect suggestions(shelved([], []), today).is_empty()
}

test "the bill and each suggestion agree with the model" (
  sketches: List<Sketch>,
  prices: SmallRates,
  steps: List<(BoxNumber, Span, BoxNumber)>,
) {
  var records = sketched(sketches, prices)
  untouched = bill(records)
  samples.shuffle(edit records, steps)
  expect records.shelved_storage_cost(today) == untouched
  expect records.storage_cost(today) + records.handling_fees() == bill(records)

  found = suggestions(records, today)
  expect found.size == proposals(records, today).size
  for suggestion in found {
    var after = copy records
    after.make_move(suggestion.move)
    expect bill(records) - bill(after) == suggestion.quote.net() and bill(after) < bill(records)
  }
}

test "suggestions can all be taken, in either order" (
  sketches: List<Sketch>,
  prices: SmallRates,
  is_reversed: Bool,
) {
  var records = sketched(sketches, prices)
  before = bill(records)
  var found = suggestions(records, today)
  if is_reversed { found.reverse() }
  expect accept_all(edit records, found, today) == found.size
  expect before - bill(records) >= found.sum(suggestion => suggestion.quote.net())
}

test "if moving any set of folders would pay, something is suggested" (
  sketches: List<Sketch>,
  prices: SmallRates,
) {
  records = sketched(sketches, prices)
  if not suggestions(records, today).is_empty() { return }
  for from, source in records.boxes {
    for to, target in records.boxes {
      if from == to { continue }
      for chosen in 1..(1 << source.folders.size) {
        var layout = layout_of(records)
        layout[from].clear()
        for slot, item in source.folders {
          layout[if (chosen >> slot) % 2 == 1 { to } else { from }].push(item)
        }

        if layout[to].sum(item => item.thickness) > target.capacity { continue }
        expect model_bill(records, layout) >= bill(records)
      }
    }
  }
}
