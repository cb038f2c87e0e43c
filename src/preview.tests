// A gathering's form and its preview, on the screen.
import ./archive { Listing }
import ./desk { desk_importing, desk_with, words_of }
import ./keys { clear, escape }
import ./samples { archive_of, contents, day, full_boxes, sample }

test "a gathering is previewed, accepted as a whole and undone as a whole" {
  start = archive_of(full_boxes("ABC"))
  var clerk = desk_with(start)
  outline_text = clerk.press("")
  expect outline_text.contains("$527.40 as shelved") and outline_text.contains("g\u{a0}gather")
  expect clerk.press("s").contains("No move was found") and clerk.press("").contains("g to gather")

  screen = words_of(clerk.press("{escape}g\r"))
  expect screen.contains("Gather 3 folders from 3 boxes into 1 box?")
  expect screen.contains("Storage saved: $331.80 Fees: $24.50 Net saving: $307.30")
  expect screen.contains(
    "G-1 (new box) 90/100 2051-06-18 / A2 30 2051-06-18 A / B2 30 2051-06-18 B / C2 30 2051-06-18 C"
  )
  expect clerk.press(escape).contains("3 boxes on") and clerk.save_count == 0

  accepted = clerk.press("g\r\r")
  expect accepted.contains("The plan saves $307.30 after $24.50 in fees.")
  expect accepted.count("70/100  2027-12-31") == 3 and clerk.state.overview.suggestions.is_empty()
  expect contents(clerk.state.records) == "A: A1; B: B1; C: C1; G-1: A2 B2 C2"
  expect clerk.press("u").contains("Undone: Gathered 3 folders")
    and clerk.state.records.value == start
}

test "each answer in the gathering's form counts" {
  (keys, expected): (Text, Str) = each(
    ("{clear}120", "Net saving: $326.00"),
    ("{clear}120\t\t3", "Net saving: $307.30"),
    ("\t{clear} X-07 ", "X-07 (new box)"),
    ("\t\t1", "No gathering was found"),
    ("{clear}29", "No gathering was found"),
  )
  var clerk = desk_with(archive_of(full_boxes("DABC")))
  expect clerk.press("g{keys}\r").contains(expected)
  expect clerk.state.form is none and clerk.save_count == 0
}

test "the gathering's form stays open if an answer is wrong" {
  (keys, expected): (Text, Str) = each(
    ("\t\t0", "The most boxes has to be"),
    ("\t\tall", "The most boxes has to be"),
    ("{clear}0", "The capacity has to be"),
    ("\t{clear}NEW", "has to end in a number"),
  )
  var clerk = desk_with(archive_of(full_boxes("DABC")))
  expect clerk.press("g{keys}\r").contains(expected) and clerk.state.form is not none
}

test "a preview says which boxes aren't new, which have no date, and what's an estimate" {
  empty = Listing { label: "E", capacity: 60 }
  var clerk = desk_with(archive_of(full_boxes("AB") + samples.undated_boxes() + [empty]))
  screen = words_of(clerk.press("g{clear}120\r"))
  expect screen.contains("Storage saved: ~$185.40 Fees: $36.00 Net saving: ~$149.40")
  expect screen.contains("E (empty box) 60/60 2051-06-18 / A2")
  expect screen.contains("G-1 (new box) 60/120 on hold / H2 30 awaiting H / K2 30 on hold K")
  expect clerk.press("\r").contains("The plan saves ~$149.40")
}

test "a gathering sends on a folder that's being moved, and is quoted at what it adds" {
  var listings = full_boxes("ABC")
  listings[2].capacity = 130
  var clerk = desk_with(archive_of(listings))
  expect clerk.press("/A2\rm\r").contains("The plan saves $157.70")
  screen = words_of(clerk.press("g\r"))
  expect screen.contains("Net saving: $149.60") and screen.contains("3 folders from 2 boxes")
  expect screen.contains("G-1 (new box) 90/100") and screen.contains("A2 30 2051-06-18 C ←A")
  expect clerk.press("\r").contains("The plan saves $307.30")
  expect clerk.press("p").contains("BOX A  (slip 1 of 4)")
    and clerk.press("").contains("A2 for G-1")
}

test "a preview that's left open is planned again when the date changes" {
  var clerk = desk_with(archive_of(full_boxes("ABC")))
  _ = clerk.press("g\r")
  clerk.state.set_today(day("2028-02-01"))
  screen = clerk.press("")
  expect screen.contains("planned again") and screen.contains("Net saving: $311.50")
  before = clerk.bill()
  _ = clerk.press("\r")
  expect before - clerk.bill() == 311.50

  _ = clerk.press("ug\r")
  clerk.state.set_today(day("2051-01-01"))
  expect clerk.press("").contains("No gathering was found") and clerk.state.screen is :outline
}

test "a gathering skips a label that's in use in another case" {
  var clerk = desk_importing(sample.replace("B-104", "g-1"), day("2027-01-07"))
  screen = clerk.press("g\r")
  expect screen.contains("G-2 (new box)") and screen.contains("G-3 (new box)")
  expect screen.contains("Net saving: ~$374.30") and not screen.contains("G-1")
}
