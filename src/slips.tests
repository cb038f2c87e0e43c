import ./archive { Move }
import ./samples { BoxNumber, Sketch, SmallRates, Span, held, kept, shelved, today }

test "each box that's opened gets a slip" {
  item = Folder { ..held(kept("F2", "A", 30)), title: "Harlow" }
  var records = shelved(["A", "B", "C"], [kept("F1", "A", 8), item, kept("F3", "C", 30)])
  expect all(records, today).is_empty()
  records.make_move(Move { from: 0, to: 2, ids: Set.of([item.id]) })
  expect all(records, today).join("\n") == """
    Repacking slips, 2027-01-06. Take every folder out before you put any in.

    - - - - - - - - - - - - - - - - - - - - - - - - - - - - - - - - - - - -
    BOX A  (slip 1 of 2)
    Take out:
      [ ] F2 for C  (Harlow, 10 mm)  LEGAL HOLD
    Afterwards: 1 folder, 10 of 100 mm
    Old disposal date: none, LEGAL HOLD
    New disposal date: 2028-01-15

    Repacked by ____________________ on ____________

    - - - - - - - - - - - - - - - - - - - - - - - - - - - - - - - - - - - -
    BOX C  (slip 2 of 2)
    Put in:
      [ ] F2 from A  (Harlow, 10 mm)  LEGAL HOLD
    Afterwards: 2 folders, 20 of 100 mm
    Old disposal date: 2050-01-15
    New disposal date: none, LEGAL HOLD

    Repacked by ____________________ on ____________
    """
}

test "the slip for a box that's empty as shelved says to start with one" {
  // A is empty only as planned, and C only as shelved.
  var records = shelved(["A"], [kept("F1", "A", 8)])
  records.add_box("C", 90)
  records.make_move(Move { from: 0, to: 1, ids: Set.of(["F1"]) })
  text = all(records, today).join("\n")
  expect text.contains(
    "BOX C  (slip 2 of 2)\nStart with an empty box of 90 mm, and label it C.\nPut in:"
  )
  expect text.count("Start with") == 1
}

// Returns the label of the box that each folder is in, by its id.
fn places(records: Archive) -> Map<Text, Text> {
  Map.of_pairs(records.boxes.flat_map(box => box.folders.map(item => (item.id, box.label))))
}

test "following the slips leaves every folder where the plan has it" (
  sketches: List<Sketch>,
  prices: SmallRates,
  steps: List<(BoxNumber, Span, BoxNumber)>,
) {
  var records = samples.sketched(sketches, prices)
  var paper = places(records)
  samples.shuffle(edit records, steps)
  lines = all(records, today)

  for direction in ["for", "from"] {
    var box = ""
    for line in lines {
      match line.words().list() {
        ["BOX", label, ..] => box = label
        ["[", "]", id, word, other, ..] if word == direction => if direction == "for" {
          expect paper[id] == box
          paper[id] = "carried from {box} to {other}"
        } else {
          expect paper[id] == "carried from {other} to {box}"
          paper[id] = box
        }
        else => {}
      }
    }
  }

  expect paper == places(records)

  records.mark_printed(today)
  records.finish_repacking()
  expect places(records) == paper
    and all(records, today).is_empty()
    and records.handling_fees() == 0
  expect records.shelved_storage_cost(today) == records.storage_cost(today)
}
