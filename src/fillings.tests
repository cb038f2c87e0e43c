import ./model
import ./samples { contents, held, kept, kept_from, shelved, today }

// A and B are each kept by one folder, H has one on hold, and E is empty.
fn four_boxes() -> Archive {
  folders: List<Folder> = [
    kept("A1", "A", 8, 50),
    kept("A2", "A", 30, 50),
    kept("B1", "B", 8, 50),
    kept("B2", "B", 30, 50),
    held(kept("H1", "H", 30)),
    kept_from("H2", "H", 30, 10, "2027-01-07"),
  ]
  shelved(["A", "B", "H", "E"], folders)
}

fn pick(from: Size, id: Text) -> Pick { Pick { from, ids: Set.of([id]) } }

fn long_lived_into(take target: Target) -> List<Filling> {
  [Filling { target, picks: [pick(0, "A2"), pick(1, "B2")] }]
}

test "a gathering fills an empty box or a new one, and the bill falls by its quote" {
  (target, expected): (Target, Str) = each(
    (:empty_box(3), "A: A1; B: B1; H: H1 H2; E: A2 B2"),
    (:new_box("G", 100), "A: A1; B: B1; H: H1 H2; E:; G: A2 B2"),
  )
  var records = four_boxes()
  gathering = records.quote_gathering(long_lived_into(target), today)
  expect gathering.quote == Quote { storage_saved: 151.20, fees: 18.00 }
  records.gather(gathering, today)
  expect contents(records) == expected
  expect model.bill(four_boxes(), today) - model.bill(records, today) == 133.20
}

test "a gathering that breaks a rule is refused, and changes nothing" {
  var records = four_boxes()
  gathering = records.quote_gathering(long_lived_into(:empty_box(3)), today)
  (fillings, refusal): (List<Filling>, Refusal) = each(
    (long_lived_into(:new_box("G", 99)), :too_full("G", 1)),
    (long_lived_into(:new_box("A", 100)), :box_exists("A")),
    (long_lived_into(:empty_box(2)), :not_vacant("H")),
    (gathering.fillings + gathering.fillings, :not_vacant("E")),
    ([Filling { target: :empty_box(3), picks: [pick(0, "A2"), pick(2, "H1")] }], :mixed("E")),
    ([Filling { target: :empty_box(3), picks: [pick(2, "H2"), pick(0, "A2")] }], :mixed("E")),
  )
  var found: Refusal? = none
  records.gather(Gathering { ..gathering, fillings }, today) catch e { found = e }
  expect found == refusal and records == four_boxes()
}

test "a box that's empty only as planned, or only as shelved, isn't filled" {
  var records = four_boxes()
  records.make_move(Move { from: 2, to: 3, ids: Set.of(["H1", "H2"]) })
  expect records.quote_gathering(long_lived_into(:empty_box(each(2, 3))), today) fails :not_vacant(
    _
  )
}

test "a gathering is refused if it doesn't pay, if its quote is stale, or while slips are out" {
  var records = four_boxes()
  expect records.gather(records.quote_gathering([], today), today) fails :no_saving
  gathering = records.quote_gathering(long_lived_into(:empty_box(3)), today)
  expect records.gather(gathering, samples.day("2028-03-01")) fails :stale_quote
  records.mark_printed(today)
  expect records.gather(gathering, today) fails :slips_out(_)
  expect records.listings() == four_boxes().listings()
}
