import random
import ./samples { awaiting, contents, held, kept, shelved, today }

fn two_boxes() -> Archive {
  shelved(["A", "B"], [kept("1", "A", 8), kept("2", "A", 30), kept("3", "B", 30)])
}

fn one_box(take folders: List<Folder>) -> Archive {
  Archive.new([Listing { label: "A", capacity: 100, folders }], Rates {})
}

test "listings that make no sense are refused" {
  box = Listing { label: "A", capacity: 100 }
  expect Archive.new([box, box], Rates {}) fails :box_exists("A")
  expect Archive.new([Listing { ..box, label: " " }], Rates {}) fails :blank_name
  expect one_box([kept("", "A", 1)]) fails :blank_name
  expect one_box([kept("1", "A", 1), kept("1", "A", 2)]) fails :folder_exists("1")
  expect one_box([kept("1", "Z", 1)]) fails :unknown_box("Z")
  expect one_box([kept("1", "A", 1, 103)]) fails :too_full("A", 3)
}

test "boxes and folders are added, edited and removed with no fee" {
  var records = two_boxes()
  records.add_box("C", 50)
  records.add_folder(kept("4", "C", 8, 50))
  records.resize_box(2, 60)
  records.edit_folder(2, 0, kept("5", "elsewhere", 9, 60))
  records.remove_folder(0, 1)
  expect contents(records) == "A: 1; B: 3; C: 5"
  expect records.boxes[2].folders[0] == kept("5", "C", 9, 60)
  expect records.handling_fees() == 0
}

test "a change that's refused changes nothing" {
  var records = two_boxes()
  records.edit_folder(1, 0, held(kept("3", "B", 30)))
  before = records.listings()
  expect records.add_box("A", 10) fails :box_exists("A")
  expect records.add_box("", 10) fails :blank_name
  expect records.resize_box(0, 19) fails :too_full("A", 1)
  expect records.add_folder(kept(" ", "A", 1)) fails :blank_name
  expect records.edit_folder(0, 0, kept("", "A", 1)) fails :blank_name
  expect records.add_folder(kept("3", "A", 1)) fails :folder_exists("3")
  expect records.add_folder(kept("4", "A", 1, 81)) fails :too_full("A", 1)
  expect records.edit_folder(0, 0, kept("2", "A", 1)) fails :folder_exists("2")
  expect records.edit_folder(0, 0, kept("1", "A", 1, 91)) fails :too_full("A", 1)
  expect records.remove_folder(1, 0) fails :on_hold("3")
  expect records.listings() == before
}

test "the bill is for the plan, and can be compared with leaving things as they are" {
  var records = Archive.new(
    [
      Listing { label: "A", capacity: 100, folders: [kept("1", "A", 8)] },
      Listing { label: "B", capacity: 100, folders: [kept("3", "B", 30), kept("2", "A", 30)] },
    ],
    Rates {},
  )
  expect records.shelved_storage_cost(today) == 331.20
  expect records.storage_cost(today) == 172.80
  expect records.handling_fees() == 11.50
  expect records.remove_folder(1, 1) fails :being_moved("2")
}

fn move_of(id: Str, from: Size, to: Size) -> Move { Move { from, to, ids: Set.of(["{id}"]) } }

test "moving the long-lived folder brings its box's date forward" {
  var records = two_boxes()
  expect records.quote(move_of("2", 0, 1), today) == Quote { storage_saved: 158.40, fees: 11.50 }
  records.make_move(move_of("2", 0, 1))
  expect contents(records) == "A: 1; B: 3 2"
  expect boxes.disposal(records.boxes[0].folders, today) == :on(samples.day("2028-01-15"))
}

test "taking a move back refunds its fees" {
  var records = two_boxes()
  records.make_move(move_of("2", 0, 1))
  expect records.quote(move_of("2", 1, 0), today) == Quote { storage_saved: -158.40, fees: -11.50 }
  records.make_move(move_of("2", 1, 0))
  expect records.handling_fees() == 0
}

test "a folder that doesn't fit stays where it is" {
  var records = shelved(["A", "B"], [kept("1", "A", 8, 41), kept("2", "B", 8, 60)])
  expect records.quote(move_of("1", 0, 1), today) is none
  expect records.make_move(move_of("1", 0, 1)) fails :too_full("B", 1)
  expect contents(records) == "A: 1; B: 2"
}

test "a box is destroyed on its disposal date, and not the day before" {
  var records = two_boxes()
  expect records.destroy_box(0, samples.day("2050-01-14")) fails :not_expired("2", _)
  records.destroy_box(0, samples.day("2050-01-15"))
  expect contents(records) == "B: 3"
}

test "a hold or an awaited event stops destruction, however old the folder is" {
  var with_hold = one_box([kept("1", "A", 0), held(kept("2", "A", 0))])
  expect with_hold.destroy_box(0, samples.day("9000-01-01")) fails :on_hold("2")
  var with_wait = one_box([awaiting(kept("1", "A", 0))])
  expect with_wait.destroy_box(0, samples.day("9000-01-01")) fails :awaiting_event("1")
}

test "a held folder that has left only on paper still protects its box" {
  var records = shelved(["A", "B"], [kept("1", "A", 1), held(kept("2", "A", 1))])
  records.make_move(move_of("2", 0, 1))
  expect records.destroy_box(0, today) fails :being_moved("2")
  records.mark_printed(today)
  records.finish_repacking()
  records.destroy_box(0, today)
  expect contents(records) == "B: 2"
}

test "several boxes are destroyed together, or none is" {
  var records = shelved(["A", "B", "C"], [kept("1", "A", 1), kept("2", "B", 8), kept("3", "C", 1)])
  expect records.destroy_boxes(Set.of(["A", "B"]), today) fails :not_expired("2", _)
  expect contents(records) == "A: 1; B: 2; C: 3"
  records.destroy_boxes(Set.of(["A", "C"]), today)
  expect contents(records) == "B: 2"
}

test "together, just the boxes can go that could go alone, and those with folders are the due ones" {
  var rng = random.new(17), due_count = 0, left_count = 0
  for _ in 0..3000 {
    start = samples.tangled(edit rng)
    now = today.plus_days(rng.below(20_000)) else panic("that's in the calendar")
    var free = Set<Text>()
    for at, box in start.boxes {
      if start.obstacle(at, now) is none { free.add(box.label) }
    }

    due = start.due_boxes(now)
    expect due == start.boxes.filter(box => free.has(box.label) and not box.folders.is_empty())
    due_count += due.size
    left_count += start.boxes.count(box => box.is_due(now)) - due.size

    labels = Set.of(start.boxes.filter(_ => rng.below(3) == 0).map(box => box.label))
    var records = copy start
    if free.has_all(labels) {
      records.destroy_boxes(labels, now)
      expect records.listings() == start.listings().filter(box => not labels.has(box.label))
      expect Archive.new(records.listings(), start.rates) == records
    } else {
      expect records.destroy_boxes(labels, now) fails _
      expect records == start
    }
  }

  expect due_count > 100 and left_count > 100
}

test "recording a repacking keeps the holds, on folders that moved and on those that stayed" {
  moving = Folder { ..held(kept("1", "A", 1)), title: "Harlow", event: "closed" }
  staying = held(kept("2", "A", 1), "subpoena")
  var records = shelved(["A", "B"], [moving, staying])
  records.make_move(move_of("1", 0, 1))
  records.mark_printed(today)
  records.finish_repacking()
  expect records == shelved(["A", "B"], [Folder { ..moving, home: "B" }, staying])
  expect records.destroy_box(0, today) fails :on_hold("2")
  expect records.destroy_box(1, today) fails :on_hold("1")
}

test "a folder that has left only on paper still takes up its room" {
  var records = shelved(["A", "B"], [kept("1", "A", 8, 40), kept("2", "A", 8, 50)])
  records.make_move(move_of("2", 0, 1))
  expect records.add_folder(kept("3", "A", 8, 11)) fails :too_full_now("A", 1)
  expect records.edit_folder(0, 0, kept("1", "A", 8, 51)) fails :too_full_now("A", 1)
  expect records.edit_folder(1, 0, kept("2", "A", 8, 61)) fails :too_full_now("A", 1)
  expect records.resize_box(0, 89) fails :too_full_now("A", 1)
  match each(0..4) {
    0 => records.add_folder(kept("3", "A", 8, 10))
    1 => records.edit_folder(0, 0, kept("1", "A", 8, 50))
    2 => records.edit_folder(1, 0, kept("2", "A", 8, 60))
    else => records.resize_box(0, 90)
  }
}

test "a box that an older file has overfilled can still have a hold put on it, and be repacked" {
  var records = Archive.new(
    [
      Listing { label: "A", capacity: 100, folders: [kept("1", "A", 8, 60)] },
      Listing { label: "B", capacity: 100, folders: [kept("2", "A", 8, 60)] },
    ],
    Rates {},
  )
  item = held(kept("1", "A", 8, 60))
  records.edit_folder(0, 0, item)
  records.mark_printed(today)
  records.finish_repacking()
  expect records == shelved(["A", "B"], [item, kept("2", "B", 8, 60)])
}

test "while slips are out, a folder that's on them keeps its id, and anything else can be edited" {
  var records = two_boxes()
  records.make_move(move_of("2", 0, 1))
  records.mark_printed(today)
  expect records.edit_folder(1, 1, kept("9", "A", 30)) fails :named_on_slips("2")
  records.edit_folder(1, 1, Folder { ..held(kept("2", "A", 31, 20)), title: "Harlow" })
  records.edit_folder(1, 0, kept("8", "B", 30))
  records.cancel_slips()
  records.edit_folder(1, 1, kept("9", "A", 30))
  expect contents(records) == "A: 1; B: 8 9"
}
