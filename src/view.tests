// The outline, finding and the legend, and whatever a clerk might type.
import ./desk { busy_desk, small_desk }
import ./keys { clear, down, escape, left, right, to_end, to_hold, up }
import ./samples { contents, day }

test "the first screen has the bill, and says what keeps the first box" {
  var clerk = small_desk()
  screen = clerk.press("")
  expect screen.contains("Future storage: $331.20 as shelved, $331.20 as planned")
  expect screen.contains("A2 alone keeps A 22 years longer, which costs $158.40.")
  expect screen.contains("due now")
}

test "the list of keys wraps only between its entries" {
  var clerk = small_desk()
  screen = clerk.press("").replace("\u{a0}", " ")
  for (key, action) in outline_keys {
    expect screen.contains("{key} {action}".replace("\u{a0}", " "))
  }
}

test "boxes fold and unfold" {
  var clerk = small_desk()
  expect not clerk.press(down + left).contains("A1") and clerk.state.selected == 0
  expect clerk.press(right).contains("A1")
  expect not clerk.press("z").contains("B1")
  expect clerk.press("z").contains("B1")
}

test "the bill falls when a new month begins" {
  var clerk = small_desk()
  clerk.state.set_today(day("2027-02-01"))
  expect clerk.press("").contains("$330.00 as shelved")
}

test "a screen of any size can be drawn" (columns: u8, rows: u8) {
  var clerk = small_desk()
  clerk.session.resize((Int(columns), Int(rows)))
  _ = clerk.press("")
}

test "d, x and e act on the highlighted line" {
  var clerk = busy_desk()
  expect clerk.press("/B2\rx").contains("Remove B2 from")
  expect clerk.press("y/C2\rxy/C1\rd").contains("Record box C as destroyed")
  _ = clerk.press("y/A2\re{clear}A3\r")
  expect contents(clerk.state.records) == "A: A1 A3; B: B1; D: D1; E: E1"
}

test "a search looks inside folded boxes, and goes round" {
  var clerk = small_desk()
  _ = clerk.press("z/1\r")
  expect clerk.state.current_row() == Row { box: 0, slot: 0 }
  _ = clerk.press("n")
  expect clerk.state.current_row() == Row { box: 1, slot: 0 }
  _ = clerk.press("nn")
  expect clerk.state.current_row() == Row { box: 0, slot: 0 }
  expect clerk.press("/quilt\r").contains("Nothing matches quilt.")
}

test "the legend says what an estimate assumes" {
  var clerk = small_desk()
  expect clerk.press("?").contains("ended in 5 years")
  expect not clerk.press(escape).contains("Legend")
}

const phrases: List<Text> = [
  "m",
  "m\r",
  "s",
  "s\r",
  "sA",
  "g",
  "g{clear}200\r",
  "g{clear}200\r\r",
  "p",
  "pfy",
  "pcy",
  "dy",
  "Dy",
  "D",
  "xy",
  "d",
  "u",
  "z",
  "n",
  "?",
  "/1\r",
  "e",
  "\r",
  "y",
  "bD\r",
  "aN\t\t5\t1\t\t2001-01-01\r",
  "e{to_hold}held\r",
  "r{clear}0\r",
  down,
  down,
  down,
  up,
  to_end,
  left,
  right,
  escape,
  escape,
  escape,
]

test "whatever is typed, the books stay sound, and it can all be undone" (
  choices: List<u8>,
  are_slips_out: Bool,
) {
  var clerk = small_desk()
  if are_slips_out {
    _ = clerk.press("s\r{escape}")
    clerk.state.mark_printed()
  }

  start = copy clerk.state.records
  for choice in choices.first_items(40) {
    _ = clerk.press(phrases[choice % phrases.size])
    records = clerk.state.records.value
    expect Archive.new(records.listings(), records.rates, records.slips_out_since) == records
    expect clerk.state.current_row() is not none or records.boxes.is_empty()
  }

  for _ in 0..3 { _ = clerk.press(escape) }
  while not clerk.press("u").contains("nothing to undo") {}
  expect clerk.state.records == start
}
