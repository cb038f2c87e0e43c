// Adding, editing and removing boxes and folders, and setting the rates.
import ./billing { Rates }
import ./desk { desk_importing, desk_with, small_desk }
import ./keys { clear, down, escape, right, to_event_date, to_hold }
import ./samples { contents, day, held, kept, sample, shelved }

test "a box and a folder are entered by hand" {
  var clerk = small_desk()
  expect clerk.press("bD\r").contains("Added box D.")
  expect clerk.press("aD1\tquarterly\t25\t18m\tpaid off\t2026-08-31\r").contains("Added D1 to D.")
  screen = clerk.press(right)
  expect screen.contains("D1: Keep 18 months from paid off (2026-08-31).")
  expect screen.contains("25/100  2028-03-01") and not clerk.session.has_quit()
}

test "a form that's refused stays open, and Esc drops it" {
  var clerk = small_desk()
  expect clerk.press("aA3\r").contains("The thickness has to be")
  expect clerk.press(down + down + "11\t7\r").contains("That's 1 mm more than fits in A.")
  expect not clerk.press(escape).contains("New folder") and clerk.save_count == 0
}

test "the form refuses an event before 1920, and stays open" {
  var clerk = small_desk()
  screen =
    clerk.press("{each<Text>("aA3\t\t5\t7\t\t", "/A1\re{to_event_date}")}{clear}1919-12-31\r")
  expect screen.contains("can't be before 1920-01-01") and clerk.save_count == 0
  _ = clerk.press("{clear}1920-01-01\r")
  expect clerk.press(right).contains("(1920-01-01)")
}

test "b refuses a label that's in use in another case" {
  var clerk = desk_importing(sample)
  expect clerk.press("bb-104\r").contains("There's already a box B-104, and b-104 differs")
  expect clerk.save_count == 0
  expect clerk.press("{clear}b-108\r").contains("Added box b-108.")
}

test "a hold takes away the box's date, and lifting it brings it back" {
  var clerk = small_desk()
  screen = clerk.press(down + "e{to_hold}audit\r")
  expect screen.contains("Put A1 on legal hold.") and screen.contains("90/100  on hold")
  expect clerk.press("e{to_hold}{clear}\r").contains("Lifted the legal hold on A1.")
  expect clerk.state.records == small_desk().state.records
}

test "a box can be made larger, but not smaller than its folders" {
  var clerk = small_desk()
  expect clerk.press("e{clear}89\r").contains("That's 1 mm more than fits in A.")
  expect clerk.press("{clear}120\r").contains("90/120")
}

test "a folder that was entered by mistake is removed" {
  var clerk = small_desk()
  expect clerk.press("x").contains("Select a folder to remove.")
  expect clerk.press(down + "xy").contains("Removed A1")
  expect contents(clerk.state.records) == "A: A2; B: B1; C: C1"
}

test "new rates change the bill and the suggestions" {
  var clerk = small_desk()
  screen = clerk.press("r{clear}1\t{clear}200\r")
  expect screen.contains("$552.00 as shelved") and not screen.contains("could save")
}

test "each rate is set by its own field, and the wait prices a hold" {
  var clerk = desk_with(shelved(["A"], [held(kept("A1", "A", 1))]))
  expected = Rates { monthly: 1, box_fee: 2, folder_fee: 3, wait_years: 40 }
  expect clerk.press("r{clear}1\t{clear}2\t{clear}3\t{clear}40\r")
    .contains("~$480.00 as shelved, ~$480.00 as planned")
  expect clerk.state.records.rates == expected
  expect clerk.press("r\r?").contains("ended in 40 years") and clerk.state.records.rates == expected
}

test "a rate is in whole cents, and may have a dollar sign" {
  var clerk = desk_importing(sample, day("2027-01-07"))
  screen = clerk.press("r{clear}1.005\r")
  expect clerk.state.form?.problem
    == "The storage rate has to be dollars and cents, from 0 to 10000."
  expect screen.contains("The storage rate has to be dollars and cents")
  expect clerk.press("{clear}$1\r").contains("Changed the rates.")
  expect clerk.press("").contains("~$1,292.00 as shelved")
}
