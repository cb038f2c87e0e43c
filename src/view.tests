// The outline and the legend, and whatever a clerk might type.
import ./archive { Listing }
import ./billing { Rates }
import ./desk { busy_desk, desk_importing, desk_with, small_desk, words_of }
import ./keys { clear, down, escape, left, put_on_hold, right, to_end, to_event_date, to_hold, up }
import ./samples { archive_of, awaiting, contents, day, full_boxes, held, kept, sample, shelved }

test "the first screen has the bill, and says what keeps the first box" {
  var clerk = small_desk()
  screen = clerk.press("")
  expect screen.contains("Future storage: $331.20 as shelved, $331.20 as planned")
  expect screen.contains("A2 alone keeps A 22 years longer, which costs $158.40.")
  expect screen.contains("due now")
}

test "the list of keys wraps only between its entries" {
  var clerk = small_desk()
  screen = clerk.press("").replace("\u{a0}", " ")
  for (key, action) in outline_keys {
    expect screen.contains("{key} {action}".replace("\u{a0}", " "))
  }
}

test "boxes fold and unfold" {
  var clerk = small_desk()
  expect not clerk.press(down + left).contains("A1") and clerk.state.selected == 0
  expect clerk.press(right).contains("A1")
  expect not clerk.press("z").contains("B1")
  expect clerk.press("z").contains("B1")
}

test "the bill falls when a new month begins" {
  var clerk = small_desk()
  clerk.state.set_today(day("2027-02-01"))
  expect clerk.press("").contains("$330.00 as shelved")
}

test "a screen of any size can be drawn" (columns: u8, rows: u8) {
  var clerk = small_desk()
  clerk.session.resize((Int(columns), Int(rows)))
  _ = clerk.press("")
}

test "a folder is moved by hand, after a look at what each box would save" {
  var clerk = small_desk()
  expect clerk.press("m").contains("Select a folder to move.")
  targets = clerk.press(down + down + "m")
  expect targets.contains("A: 2050-01-15 → 2028-01-15   B stays 2050-01-15")
  expect targets.contains("$146.90") and targets.contains("doesn't fit")

  screen = clerk.press("\r")
  expect contents(clerk.state.records) == "A: A1; B: B1 A2; C: C1"
  expect screen.contains("$331.20 as shelved, $172.80 as planned")
  expect screen.contains("The plan saves $146.90 after $11.50 in fees.")
  expect clerk.state.current_row() == Row { box: 1, slot: 1 }

  expect clerk.press("u").contains("Undone: Moved A2 from A to B.")
  expect clerk.state.records == small_desk().state.records
}

test "a move that doesn't fit is refused" {
  var clerk = small_desk()
  expect clerk.press(down + down + "m" + down + "\r").contains("That's 5 mm more than fits in C.")
  expect clerk.press(escape).contains("Box and folder") and clerk.state.revision == 0
}

test "a suggestion is accepted, alone or with all the rest" {
  var clerk = small_desk()
  screen = clerk.press("s")
  expect screen.contains("1 move could save $146.90 more.") and screen.contains("A → B  A2")
  expect clerk.press(each("\r", "A")).contains("No move was found")
  expect contents(clerk.state.records) == "A: A1; B: B1 A2; C: C1"
}

test "Enter accepts the highlighted suggestion, and the bill falls by what it shows" {
  (row, route, saving, filled): (Int, Str, Money, Str) = each(
    (0, "A → D A2", 154.10, "D: D1 A2;"),
    (1, "B → D B2", 82.10, "D: D1 B2;"),
    (2, "C → D C2", 10.10, "D: D1 C2;"),
  )
  var clerk = busy_desk()
  before = clerk.bill()
  expect clerk.press("s" + down.repeat(row))
    .contains("Storage saved: {dollars(saving + 11.50)}   Fees: $11.50")
  expect clerk.selected_words() == "{route} {dollars(saving)}"
  expect clerk.press("\r").contains("The plan saves {dollars(saving)} after")
  expect contents(clerk.state.records).contains(filled) and before - clerk.bill() == saving
}

test "A accepts every suggestion, whichever is highlighted, and one undo takes them back" {
  var clerk = busy_desk()
  expect clerk.press("s" + down).contains("3 moves could save $246.30 more.")
  expect clerk.press("A").contains("Accepted 3 suggestions.")
  expect contents(clerk.state.records) == "A: A1; B: B1; C: C1; D: D1 A2 B2 C2; E: E1"
  expect clerk.press("u").contains("3 moves could save $246.30 more.")
  expect clerk.state.records == busy_desk().state.records
}

test "Enter moves a folder to the highlighted box, and the bill falls by what it shows" {
  (row, words, saving, filled): (Int, Str, Money, Str) = each(
    (0, "D 30 mm 2060-01-15", 82.10, "D: D1 B2;"),
    (1, "E 30 mm 2035-01-15", 46.10, "E: E1 B2"),
  )
  var clerk = busy_desk()
  before = clerk.bill()
  _ = clerk.press("/B2\rm" + down.repeat(row))
  expect clerk.selected_words() == "{words} {dollars(saving)}"
  _ = clerk.press("\r")
  expect contents(clerk.state.records).contains(filled) and before - clerk.bill() == saving
}

test "d, x and e act on the highlighted line" {
  var clerk = busy_desk()
  expect clerk.press("/B2\rx").contains("Remove B2 from")
  expect clerk.press("y/C2\rxy/C1\rd").contains("Record box C as destroyed")
  _ = clerk.press("y/A2\re{clear}A3\r")
  expect contents(clerk.state.records) == "A: A1 A3; B: B1; D: D1; E: E1"
}

test "a box and a folder are entered by hand" {
  var clerk = small_desk()
  expect clerk.press("bD\r").contains("Added box D.")
  expect clerk.press("aD1\tquarterly\t25\t18m\tpaid off\t2026-08-31\r").contains("Added D1 to D.")
  screen = clerk.press(right)
  expect screen.contains("D1: Keep 18 months from paid off (2026-08-31).")
  expect screen.contains("25/100  2028-03-01") and not clerk.session.has_quit()
}

test "a form that's refused stays open, and Esc drops it" {
  var clerk = small_desk()
  expect clerk.press("aA3\r").contains("The thickness has to be")
  expect clerk.press(down + down + "11\t7\r").contains("That's 1 mm more than fits in A.")
  expect not clerk.press(escape).contains("New folder") and clerk.state.revision == 0
}

test "the form refuses an event before 1920, and stays open" {
  var clerk = small_desk()
  screen =
    clerk.press("{each<Text>("aA3\t\t5\t7\t\t", "/A1\re{to_event_date}")}{clear}1919-12-31\r")
  expect screen.contains("can't be before 1920-01-01") and clerk.state.revision == 0
  _ = clerk.press("{clear}1920-01-01\r")
  expect clerk.press(right).contains("(1920-01-01)")
}

test "a hold takes away the box's date, and lifting it brings it back" {
  var clerk = small_desk()
  screen = clerk.press(down + "e{to_hold}audit\r")
  expect screen.contains("Put A1 on legal hold.") and screen.contains("90/100  on hold")
  expect clerk.press("e{to_hold}{clear}\r").contains("Lifted the legal hold on A1.")
  expect clerk.state.records == small_desk().state.records
}

test "new rates change the bill and the suggestions" {
  var clerk = small_desk()
  screen = clerk.press("r{clear}1\t{clear}200\r")
  expect screen.contains("$552.00 as shelved") and not screen.contains("could save")
}

test "each rate is set by its own field, and the wait prices a hold" {
  var clerk = desk_with(shelved(["A"], [held(kept("A1", "A", 1))]))
  expected = Rates { monthly: 1, box_fee: 2, folder_fee: 3, wait_years: 40 }
  expect clerk.press("r{clear}1\t{clear}2\t{clear}3\t{clear}40\r")
    .contains("~$480.00 as shelved, ~$480.00 as planned")
  expect clerk.state.records.rates == expected
  expect clerk.press("r\r?").contains("ended in 40 years") and clerk.state.records.rates == expected
}

test "a saving that rests on the assumed wait is marked wherever it's shown" {
  (held_id, storage, net): (Str, Str, Str) = each(
    ("A1", "~$129.60", "~$118.10"),
    ("A2", "~$158.40", "~$146.90"),
    ("B1", "~$158.40", "~$146.90"),
  )
  var clerk = small_desk()
  _ = clerk.press(put_on_hold(held_id))
  expect clerk.press("/A2\rm").contains("Storage saved: {storage}")
  expect clerk.selected_words().ends_with(" {net}")

  // With A2 on hold, the move would take away B's date, so it can only be made by hand.
  if held_id != "A2" {
    expect clerk.press("{escape}s").contains("could save {net}")
    expect clerk.selected_words() == "A → B A2 {net}"
  }

  expect clerk.press("\r").contains("The plan saves {net}")
}

test "a box can be made larger, but not smaller than its folders" {
  var clerk = small_desk()
  expect clerk.press("e{clear}89\r").contains("That's 1 mm more than fits in A.")
  expect clerk.press("{clear}120\r").contains("90/120")
}

test "the slips are shown, and the repacking counts as done only after y" {
  var clerk = small_desk()
  expect clerk.press("p").contains("No moves are planned")
  expect clerk.press("s\r{escape}p").contains("[ ] A2 for B")
  clerk.state.mark_printed()
  expect clerk.press("f\rn").contains("after $11.50 in fees")
  screen = clerk.press("fy")
  expect screen.contains("$172.80 as shelved") and not screen.contains("to repack")
}

test "the plan can't be undone from under the slips or the list of boxes" {
  var clerk = small_desk()
  _ = clerk.press("s\r{escape}{each("p", "m")}u")
  expect contents(clerk.state.records) == "A: A1; B: B1 A2; C: C1"
}

test "a move shows that a folder awaiting its event would take away its new box's date" {
  var clerk = desk_with(shelved(["A", "B"], [awaiting(kept("A1", "A", 1)), kept("B1", "B", 8)]))
  screen = clerk.press("/A1\rm")
  expect screen.contains("A: awaiting → empty   B: 2028-01-15 → awaiting")
  expect screen.contains("~$50.40 as shelved")
}

test "a folder that was entered by mistake is removed" {
  var clerk = small_desk()
  expect clerk.press("x").contains("Select a folder to remove.")
  expect clerk.press(down + "xy").contains("Removed A1")
  expect contents(clerk.state.records) == "A: A2; B: B1; C: C1"
}

test "a search looks inside folded boxes, and goes round" {
  var clerk = small_desk()
  _ = clerk.press("z/1\r")
  expect clerk.state.current_row() == Row { box: 0, slot: 0 }
  _ = clerk.press("n")
  expect clerk.state.current_row() == Row { box: 1, slot: 0 }
  _ = clerk.press("nn")
  expect clerk.state.current_row() == Row { box: 0, slot: 0 }
  expect clerk.press("/quilt\r").contains("Nothing matches quilt.")
}

test "a search picks the box to move to" {
  var clerk = small_desk()
  expect clerk.press("/a2\rm/c\r\r").contains("more than fits in C")
}

test "the legend says what an estimate assumes" {
  var clerk = small_desk()
  expect clerk.press("?").contains("ended in 5 years")
  expect not clerk.press(escape).contains("Legend")
}

test "a gathering is previewed, accepted as a whole and undone as a whole" {
  start = archive_of(full_boxes("ABC"))
  var clerk = desk_with(start)
  outline_text = clerk.press("")
  expect outline_text.contains("$527.40 as shelved") and outline_text.contains("g\u{a0}gather")
  expect clerk.press("s").contains("No move was found") and clerk.press("").contains("g to gather")

  screen = words_of(clerk.press("{escape}g\r"))
  expect screen.contains("Gather 3 folders from 3 boxes into 1 box?")
  expect screen.contains("Storage saved: $331.80 Fees: $24.50 Net saving: $307.30")
  expect screen.contains(
    "G-1 (new box) 90/100 2051-06-18 / A2 30 2051-06-18 A / B2 30 2051-06-18 B / C2 30 2051-06-18 C"
  )
  expect clerk.press(escape).contains("3 boxes on") and clerk.state.revision == 0

  accepted = clerk.press("g\r\r")
  expect accepted.contains("The plan saves $307.30 after $24.50 in fees.")
  expect accepted.count("70/100  2027-12-31") == 3 and clerk.state.overview.suggestions.is_empty()
  expect contents(clerk.state.records) == "A: A1; B: B1; C: C1; G-1: A2 B2 C2"
  expect clerk.press("u").contains("Undone: Gathered 3 folders")
    and clerk.state.records.value == start
}

test "each answer in the gathering's form counts" {
  (keys, expected): (Text, Str) = each(
    ("{clear}120", "Net saving: $326.00"),
    ("{clear}120\t\t3", "Net saving: $307.30"),
    ("\t{clear} X-07 ", "X-07 (new box)"),
    ("\t\t1", "No gathering was found"),
    ("{clear}29", "No gathering was found"),
  )
  var clerk = desk_with(archive_of(full_boxes("DABC")))
  expect clerk.press("g{keys}\r").contains(expected)
  expect clerk.state.form is none and clerk.state.revision == 0
}

test "the gathering's form stays open if an answer is wrong" {
  (keys, expected): (Text, Str) = each(
    ("\t\t0", "The most boxes has to be"),
    ("\t\tall", "The most boxes has to be"),
    ("{clear}0", "The capacity has to be"),
    ("\t{clear}NEW", "has to end in a number"),
  )
  var clerk = desk_with(archive_of(full_boxes("DABC")))
  expect clerk.press("g{keys}\r").contains(expected) and clerk.state.form is not none
}

test "a preview says which boxes aren't new, which have no date, and what's an estimate" {
  empty = Listing { label: "E", capacity: 60 }
  var clerk = desk_with(archive_of(full_boxes("AB") + samples.undated_boxes() + [empty]))
  screen = words_of(clerk.press("g{clear}120\r"))
  expect screen.contains("Storage saved: ~$185.40 Fees: $36.00 Net saving: ~$149.40")
  expect screen.contains("E (empty box) 60/60 2051-06-18 / A2")
  expect screen.contains("G-1 (new box) 60/120 on hold / H2 30 awaiting H / K2 30 on hold K")
  expect clerk.press("\r").contains("The plan saves ~$149.40")
}

test "a gathering sends on a folder that's being moved, and is quoted at what it adds" {
  var listings = full_boxes("ABC")
  listings[2].capacity = 130
  var clerk = desk_with(archive_of(listings))
  expect clerk.press("/A2\rm\r").contains("The plan saves $157.70")
  screen = words_of(clerk.press("g\r"))
  expect screen.contains("Net saving: $149.60") and screen.contains("3 folders from 2 boxes")
  expect screen.contains("G-1 (new box) 90/100") and screen.contains("A2 30 2051-06-18 C ←A")
  expect clerk.press("\r").contains("The plan saves $307.30")
  expect clerk.press("p").contains("BOX A  (slip 1 of 4)")
    and clerk.press("").contains("A2 for G-1")
}

test "a preview that's left open is planned again when the date changes" {
  var clerk = desk_with(archive_of(full_boxes("ABC")))
  _ = clerk.press("g\r")
  clerk.state.set_today(day("2028-02-01"))
  screen = clerk.press("")
  expect screen.contains("planned again") and screen.contains("Net saving: $311.50")
  before = clerk.bill()
  _ = clerk.press("\r")
  expect before - clerk.bill() == 311.50

  _ = clerk.press("ug\r")
  clerk.state.set_today(day("2051-01-01"))
  expect clerk.press("").contains("No gathering was found") and clerk.state.screen is :outline
}

test "b refuses a label that's in use in another case" {
  var clerk = desk_importing(sample)
  expect clerk.press("bb-104\r").contains("There's already a box B-104, and b-104 differs")
  expect clerk.state.revision == 0
  expect clerk.press("{clear}b-108\r").contains("Added box b-108.")
}

test "a gathering skips a label that's in use in another case" {
  var clerk = desk_importing(sample.replace("B-104", "g-1"))
  clerk.state.set_today(day("2027-01-07"))
  screen = clerk.press("g\r")
  expect screen.contains("G-2 (new box)") and screen.contains("G-3 (new box)")
  expect screen.contains("Net saving: ~$374.30") and not screen.contains("G-1")
}

const phrases: List<Text> = [
  "m",
  "m\r",
  "s",
  "s\r",
  "sA",
  "g",
  "g{clear}200\r",
  "g{clear}200\r\r",
  "p",
  "pfy",
  "pcy",
  "dy",
  "Dy",
  "D",
  "xy",
  "d",
  "u",
  "z",
  "n",
  "?",
  "/1\r",
  "e",
  "\r",
  "y",
  "bD\r",
  "aN\t\t5\t1\t\t2001-01-01\r",
  "e{to_hold}held\r",
  "r{clear}0\r",
  down,
  down,
  down,
  up,
  to_end,
  left,
  right,
  escape,
  escape,
  escape,
]

test "whatever is typed, the books stay sound, and it can all be undone" (
  choices: List<u8>,
  are_slips_out: Bool,
) {
  var clerk = small_desk()
  if are_slips_out {
    _ = clerk.press("s\r{escape}")
    clerk.state.mark_printed()
  }

  start = copy clerk.state.records
  for choice in choices.first_items(40) {
    _ = clerk.press(phrases[choice % phrases.size])
    records = clerk.state.records.value
    expect Archive.new(records.listings(), records.rates, records.slips_out_since) == records
    expect clerk.state.current_row() is not none or records.boxes.is_empty()
  }

  for _ in 0..3 { _ = clerk.press(escape) }
  while not clerk.press("u").contains("nothing to undo") {}
  expect clerk.state.records == start
}
