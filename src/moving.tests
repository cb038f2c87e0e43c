// Moving folders by hand and by suggestion, and the slips' screen.
import ./app { Row }
import ./billing { Money, dollars }
import ./desk { busy_desk, desk_importing, desk_with, small_desk }
import ./keys { clear, down, escape, put_on_hold }
import ./samples { awaiting, contents, day, kept, sample, shelved }

test "a folder is moved by hand, after a look at what each box would save" {
  var clerk = small_desk()
  expect clerk.press("m").contains("Select a folder to move.")
  targets = clerk.press(down + down + "m")
  expect targets.contains("A: 2050-01-15 → 2028-01-15   B stays 2050-01-15")
  expect targets.contains("$146.90") and targets.contains("doesn't fit")

  screen = clerk.press("\r")
  expect contents(clerk.state.records) == "A: A1; B: B1 A2; C: C1"
  expect screen.contains("$331.20 as shelved, $172.80 as planned")
  expect screen.contains("The plan saves $146.90 after $11.50 in fees.")
  expect clerk.state.current_row() == Row { box: 1, slot: 1 }

  expect clerk.press("u").contains("Undone: Moved A2 from A to B.")
  expect clerk.state.records == small_desk().state.records
}

test "a move that doesn't fit is refused" {
  var clerk = small_desk()
  expect clerk.press(down + down + "m" + down + "\r").contains("That's 5 mm more than fits in C.")
  expect clerk.press(escape).contains("Box and folder") and clerk.save_count == 0
}

test "a move shows that a folder awaiting its event would take away its new box's date" {
  var clerk = desk_with(shelved(["A", "B"], [awaiting(kept("A1", "A", 1)), kept("B1", "B", 8)]))
  screen = clerk.press("/A1\rm")
  expect screen.contains("A: awaiting → empty   B: 2028-01-15 → awaiting")
  expect screen.contains("~$50.40 as shelved")
}

test "Enter moves a folder to the highlighted box, and the bill falls by what it shows" {
  (row, words, saving, filled): (Int, Str, Money, Str) = each(
    (0, "D 30 mm 2060-01-15", 82.10, "D: D1 B2;"),
    (1, "E 30 mm 2035-01-15", 46.10, "E: E1 B2"),
  )
  var clerk = busy_desk()
  before = clerk.bill()
  _ = clerk.press("/B2\rm" + down.repeat(row))
  expect clerk.selected_words() == "{words} {dollars(saving)}"
  _ = clerk.press("\r")
  expect contents(clerk.state.records).contains(filled) and before - clerk.bill() == saving
}

test "a search picks the box to move to" {
  var clerk = small_desk()
  expect clerk.press("/a2\rm/c\r\r").contains("more than fits in C")
}

test "a suggestion is accepted, alone or with all the rest" {
  var clerk = small_desk()
  screen = clerk.press("s")
  expect screen.contains("1 move could save $146.90 more.") and screen.contains("A → B  A2")
  expect clerk.press(each("\r", "A")).contains("No move was found")
  expect contents(clerk.state.records) == "A: A1; B: B1 A2; C: C1"
}

test "Enter accepts the highlighted suggestion, and the bill falls by what it shows" {
  (row, route, saving, filled): (Int, Str, Money, Str) = each(
    (0, "A → D A2", 154.10, "D: D1 A2;"),
    (1, "B → D B2", 82.10, "D: D1 B2;"),
    (2, "C → D C2", 10.10, "D: D1 C2;"),
  )
  var clerk = busy_desk()
  before = clerk.bill()
  expect clerk.press("s" + down.repeat(row))
    .contains("Storage saved: {dollars(saving + 11.50)}   Fees: $11.50")
  expect clerk.selected_words() == "{route} {dollars(saving)}"
  expect clerk.press("\r").contains("The plan saves {dollars(saving)} after")
  expect contents(clerk.state.records).contains(filled) and before - clerk.bill() == saving
}

test "A accepts every suggestion, whichever is highlighted, and one undo takes them back" {
  var clerk = busy_desk()
  expect clerk.press("s" + down).contains("3 moves could save $246.30 more.")
  expect clerk.press("A").contains("Accepted 3 suggestions.")
  expect contents(clerk.state.records) == "A: A1; B: B1; C: C1; D: D1 A2 B2 C2; E: E1"
  expect clerk.press("u").contains("3 moves could save $246.30 more.")
  expect clerk.state.records == busy_desk().state.records
}

test "a saving that rests on the assumed wait is marked wherever it's shown" {
  (held_id, storage, net): (Str, Str, Str) = each(
    ("A1", "~$129.60", "~$118.10"),
    ("A2", "~$158.40", "~$146.90"),
    ("B1", "~$158.40", "~$146.90"),
  )
  var clerk = small_desk()
  _ = clerk.press(put_on_hold(held_id))
  expect clerk.press("/A2\rm").contains("Storage saved: {storage}")
  expect clerk.selected_words().ends_with(" {net}")

  // With A2 on hold, the move would take away B's date, so it can only be made by hand.
  if held_id != "A2" {
    expect clerk.press("{escape}s").contains("could save {net}")
    expect clerk.selected_words() == "A → B A2 {net}"
  }

  expect clerk.press("\r").contains("The plan saves {net}")
}

test "the slips are shown, and the repacking counts as done only after y" {
  var clerk = small_desk()
  expect clerk.press("p").contains("No moves are planned")
  expect clerk.press("s\r{escape}p").contains("[ ] A2 for B")
  clerk.state.mark_printed()
  expect clerk.press("f\rn").contains("after $11.50 in fees")
  screen = clerk.press("fy")
  expect screen.contains("$172.80 as shelved") and not screen.contains("to repack")
}

test "the plan can't be undone from under the slips or the list of boxes" {
  var clerk = small_desk()
  _ = clerk.press("s\r{escape}{each("p", "m")}u")
  expect contents(clerk.state.records) == "A: A1; B: B1 A2; C: C1"
}

test "a folder needs another box to go to, and can go there at a loss" {
  var clerk =
    desk_importing("{samples.headings}A,100,F1,Deed,30,30,sold,2022-01-01,", day("2027-01-07"))
  expect clerk.press("/F1\rm").contains("There's no other box. Press b to add one.")
  expect clerk.press("bB\t{clear}100\r/F1\rm/zz\r").contains("No box matches zz.")
  expect clerk.press("\r").contains("The plan saves -$11.50 after $11.50 in fees.")
  slip = clerk.press("p").cut_text("BOX B").0
  expect slip.contains("Old disposal date: 2052-01-01")
  expect slip.contains("New disposal date: none, the box is empty")
}

test "two folders that keep a box are pointed out, and suggested together" {
  var clerk = desk_importing(sample, day("2027-01-07"))
  expect clerk.press("/B-107\r")
    .contains("◆ F-1063 and 1 more keep B-107 20 years 3 months longer, which costs $145.80.")
  _ = clerk.press("s{down}")
  expect clerk.highlighted().contains("B-107 → B-102  F-1063, F-1064")
  screen = clerk.press("\r")
  expect screen.contains("Moved 2 folders from B-107 to B-102.")
  expect screen.contains("The plan saves $132.80 after $13.00 in fees.")
}
