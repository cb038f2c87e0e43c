// Recording boxes as destroyed, with d and with D.
import server/scenarios { move_clock, wait, write_file }
import ./desk { Desk, desk_importing, desk_with, small_desk, words_of }
import ./keys { clear, down, escape, left, open_hold, to_end }
import ./machine { press, quit, refusal, saved, screen_of, sit_at, sit_down, write_archive }
import ./main
import ./samples { archive_of, box_from, contents, day, kept, sample, seven_boxes }

test "only a box that's due can be destroyed" {
  var clerk = small_desk()
  expect clerk.press("d").contains("A1 has to be kept until 2028-01-15.")
  expect clerk.press("{to_end}d").contains("Record box C as destroyed")
  expect clerk.press("y").contains("2 boxes")
  expect contents(clerk.state.records) == "A: A1 A2; B: B1"
}

test "a box whose held folder has left only on paper is due once repacked, and not before" {
  var clerk = desk_importing(sample, day("2027-01-07"))
  _ = clerk.press("sA{escape}/B-103\r")
  expect clerk.selected_words().ends_with("320/380 2024-12-31 once repacked $0.00")
  expect clerk.press("d").contains("F-1023 has a planned move. Finish it or take it back first.")
}

test "no key but y confirms a destruction" {
  var clerk = small_desk()
  expect clerk.press("/C1\rd").contains("Record box C as destroyed")
  _ = clerk.press(each("n", escape, "\r", " ", "d"))
  expect clerk.state.records == small_desk().state.records
}

fn Desk.labels(self) -> Text { @state.records.boxes.map(box => box.label).join(" ") }

// Types the keys, and returns the lines of the question on the screen with " / " between them.
fn Desk.question_after(edit self, keys: Str) -> Text {
  inside = @press(keys)
    .lines()
    .filter_map(text => text.split_text("│").get(1).map(cell => copy cell.trim()))
  inside.filter(text => not text.is_empty() and not text.contains("y\u{a0}yes")).join(" / ")
}

test "D asks once about all the due boxes, and only y says yes" {
  var clerk = desk_with(seven_boxes())
  expect clerk.press("").contains("D\u{a0}destroy\u{a0}all\u{a0}due")
  for keys in ["D", "\r", " ", "D", "Y"] {
    expect clerk.question_after(keys) == "Record 2 boxes and 3 folders as destroyed? / P, Q"
  }

  expect clerk.question_after(each("n", escape)) == ""
  expect clerk.state.records.value == seven_boxes() and clerk.save_count == 0
}

test "D takes folded boxes too, leaves the selection and the bill, and is undone as a whole" {
  var clerk = desk_with(seven_boxes())
  bill = "~$154.20 as shelved, ~$154.20 as planned"
  expect clerk.press("{left}/S-2\r").contains(bill)
  screen = clerk.press("Dy")
  expect screen.contains("Recorded 2 boxes and 3 folders as destroyed.") and screen.contains(bill)
  expect clerk.labels() == "R S H W E" and clerk.selected_words().contains("S-2")
  expect clerk.press("D").contains("There's no box to destroy.") and clerk.state.question is none
  expect clerk.press("u").contains("Undone: Recorded 2 boxes and 3 folders as destroyed.")
  expect clerk.state.records.value == seven_boxes()
}

test "after D, the selection stays on any line that's left, or else goes to the first" {
  var clerk = desk_with(seven_boxes())
  _ = clerk.press(each("", "z") + down.repeat(each(0..15)))
  before = clerk.selected_words()
  is_going = clerk.state.current_row()?.box is some(0 | 2)
  _ = clerk.press("Dy")
  if is_going {
    expect clerk.state.selected == 0 and clerk.selected_words().contains(" R 30/300")
  } else {
    expect clerk.selected_words() == before
  }
}

test "D takes a box once its hold is lifted" {
  var clerk = desk_with(seven_boxes())
  expect clerk.question_after("{open_hold("H-1")}{clear}\rD")
    == "Record 3 boxes and 4 folders as destroyed? / P, Q, H"
}

test "D leaves alone a plan for other boxes, and its slips" {
  var clerk = desk_with(seven_boxes())
  expect clerk.press("/H-1\rm/W\r\r").contains("Moved H-1 from H to W.")
  clerk.state.mark_printed()
  screen = clerk.press("Dy")
  expect clerk.labels() == "R S H W E"
  expect screen.contains("Slips have been out") and screen.contains("The plan saves ~$24.50")
  expect clerk.press("pfy").contains("~$118.20 as shelved, ~$118.20 as planned")
}

test "D leaves a box that's due only as planned until it's repacked, and says so" {
  (id, to, question, left_now, left_later): (Str, Str, Str, Str, Str) = each(
    ("S-2", "W", "2 boxes and 3 folders as destroyed? / P, Q", "R S H W E", "R H W E"),
    ("S-1", "P", "1 box and 1 folder as destroyed? / Q", "P R S H W E", "R S H W E"),
    ("P-1", "S", "1 box and 1 folder as destroyed? / Q", "P R S H W E", "R S H W E"),
  )
  var clerk = desk_with(seven_boxes())
  _ = clerk.press("/{id}\rm/{to}\r\r")
  if each(false, true) { clerk.state.mark_printed() }
  expect clerk.question_after("D") == "Record {question} / Left out until repacked: 1 box."
  _ = clerk.press("y")
  expect clerk.labels() == left_now
  clerk.state.mark_printed()
  _ = clerk.press("pfyDy")
  expect clerk.labels() == left_later
}

test "D doesn't ask if every due box is still to be repacked" {
  var clerk = desk_with(seven_boxes())
  expect words_of(clerk.press("/P-1\rm/Q\r\rD"))
    .contains("There's no box to destroy. / Left out until repacked: 2 boxes.")
  expect clerk.state.question is none
}

test "D names the first five boxes, and can empty the archive" {
  (count, rest): (Size, Str) = each((5, ""), (6, " and 1 more"), (8, " and 3 more"))
  start = archive_of(List.filled_by(count, at => box_from("K{at + 1}", ["2018-12-31"])))
  var clerk = desk_with(start)
  expect clerk.question_after("D")
    == "Record {count} boxes and {count} folders as destroyed? / K1, K2, K3, K4, K5{rest}"
  expect clerk.press("y").contains("0 boxes on")
  expect clerk.press("D").contains("There's no box to destroy.")
  _ = clerk.press("u")
  expect clerk.state.records.value == start
}

test "D takes half of 5,000 boxes" {
  set_time_limit(120s)
  listings = List.filled_by(5000, at => {
    start: Str = if at % 2 == 0 { "2018-12-31" } else { "2020-12-31" }
    box_from("B{at + 1}", List.filled(10, start))
  })

  var clerk = desk_with(archive_of(listings))
  expect clerk.question_after("D")
    == "Record 2,500 boxes and 25,000 folders as destroyed? / B1, B3, B5, B7, B9 and 2,495 more"
  expect clerk.press("y").contains("$16,500.00 as shelved, $16,500.00 as planned")
  expect clerk.state.records.listings() == List.filled_by(2500, at => listings[2 * at + 1])
}

test "the boxes that D took are still gone after a restart" with scenarios {
  run_as_written()
  scenarios.run(main.main, autostart: false, () => {
    clerk = sit_at(seven_boxes(), "2027-01-06")
    press(clerk, "/Q\r", "Q has 1 folder")
    press(clerk, "Dy", "Recorded 2 boxes and 3 folders as destroyed.")
    press(clerk, " ", "R has 1 folder")  // Any key uncovers the selection's summary.
    quit(clerk)

    move_clock(24h)
    next_day = sit_down()
    press(next_day, "", "5 boxes on 2027-01-07")
    press(next_day, "D", "Record 1 box and 1 folder as destroyed?")
    expect screen_of(next_day).contains("│ R ")
  })
}

type Trouble = changed | removed | damaged | unsaved

test "a box is offered and recorded as destroyed only while the file has what's on the screen"
    with scenarios {
  run_as_written()

  // The key may come before the program has had time to notice, or while it's asking.
  (trouble, pause, is_asking) = (each(Trouble.all), each(0s, 1s), each(false, true))
  (key, subject): (Str, Str) = each(("d", "box A"), ("D", "1 box and 1 folder"))
  scenarios.run(main.main, autostart: false, () => {
    write_archive([kept("A1", "A", 1)])
    shown = saved()
    clerk = sit_down()
    if trouble is :unsaved {
      scenarios.set_disk_fault(:full)
      clerk.type_text("r{clear}1\r")
    } else if is_asking {
      press(clerk, key, "Record {subject} as destroyed")
    }

    match trouble {
      :changed => write_file("a.json", shown.replace(`"home"`, `"hold": "audit", "home"`))
      :removed => scenarios.remove_file("a.json")
      :damaged => write_file("a.json", "")
      :unsaved => {}
    }

    if pause > 0s { wait(pause) }
    press(
      clerk,
      if is_asking and trouble is not :unsaved { "y" } else { key },
      if trouble is :changed | :damaged { refusal } else { "No box can be destroyed" },
    )
    expect screen_of(clerk).contains("2 boxes")
      and not screen_of(clerk).contains("Record {subject}")

    scenarios.set_disk_fault(:ok)
    write_file("a.json", shown)
    press(clerk, "{key}y", "Recorded {subject} as destroyed.")
  })
}
