// Recording boxes as destroyed, with d and with D.
import server/scenarios { move_clock, wait, write_file }
import ./keys { clear }
import ./machine { press, quit, refusal, saved, screen_of, sit_at, sit_down, write_archive }
import ./main
import ./samples { kept, seven_boxes }

test "the boxes that D took are still gone after a restart" with scenarios {
  run_as_written()
  scenarios.run(main.main, autostart: false, () => {
    clerk = sit_at(seven_boxes(), "2027-01-06")
    press(clerk, "/Q\r", "Q has 1 folder")
    press(clerk, "Dy", "Recorded 2 boxes and 3 folders as destroyed.")
    press(clerk, " ", "R has 1 folder")  // Any key uncovers the selection's summary.
    quit(clerk)

    move_clock(24h)
    next_day = sit_down()
    press(next_day, "", "5 boxes on 2027-01-07")
    press(next_day, "D", "Record 1 box and 1 folder as destroyed?")
    expect screen_of(next_day).contains("│ R ")
  })
}

type Trouble = changed | removed | damaged | unsaved

test "a box is offered and recorded as destroyed only while the file has what's on the screen"
    with scenarios {
  run_as_written()

  // The key may come before the program has had time to notice, or while it's asking.
  (trouble, pause, is_asking) = (each(Trouble.all), each(0s, 1s), each(false, true))
  (key, subject): (Str, Str) = each(("d", "box A"), ("D", "1 box and 1 folder"))
  scenarios.run(main.main, autostart: false, () => {
    write_archive([kept("A1", "A", 1)])
    shown = saved()
    clerk = sit_down()
    if trouble is :unsaved {
      scenarios.set_disk_fault(:full)
      clerk.type_text("r{clear}1\r")
    } else if is_asking {
      press(clerk, key, "Record {subject} as destroyed")
    }

    match trouble {
      :changed => write_file("a.json", shown.replace(`"home"`, `"hold": "audit", "home"`))
      :removed => scenarios.remove_file("a.json")
      :damaged => write_file("a.json", "")
      :unsaved => {}
    }

    if pause > 0s { wait(pause) }
    press(
      clerk,
      if is_asking and trouble is not :unsaved { "y" } else { key },
      if trouble is :changed | :damaged { refusal } else { "No box can be destroyed" },
    )
    expect screen_of(clerk).contains("2 boxes")
      and not screen_of(clerk).contains("Record {subject}")

    scenarios.set_disk_fault(:ok)
    write_file("a.json", shown)
    press(clerk, "{key}y", "Recorded {subject} as destroyed.")
  })
}
