// These tests run main on a simulated machine, whose clock starts at 09:00 UTC on 2027-03-01.
import extra/tui
import server/scenarios { HostProcess, move_clock, read_file, start_command, wait, write_file }
import ./archive { Archive }
import ./archive_file
import ./folder { Folder }
import ./keys { clear, escape, open_hold, put_on_hold, to_event_date }
import ./main
import ./samples { day, held, kept, kept_from, sample, seven_boxes, shelved }

const first_day = day("2027-03-01")

pub const refusal = "Nothing was changed. You have to quit and start again"

pub fn screen_of(clerk: HostProcess) -> Text {
  var pane = tui.Pane.new(80, 24, 0)
  _ = pane.push(clerk.terminal_output().bytes)
  pane.frame(0).text()
}

pub fn press(clerk: HostProcess, keys: Str, expected: Str) {
  clerk.type_text(keys)
  wait(1s)
  expect screen_of(clerk).contains(expected)
}

pub fn sit_down(arguments: Str = "a.json") -> HostProcess {
  clerk = start_command(arguments, has_terminal: true)
  press(clerk, "", "Box and folder")
  clerk
}

// Sets the date of a machine that has just started.
fn start_on(date: Str) {
  move_clock(24h * (day(date).day_number() - first_day.day_number()))
}

pub fn sit_at(records: Archive, date: Str) -> HostProcess {
  start_on(date)
  write_file("a.json", archive_file.encode(records))
  sit_down()
}

pub fn sit_at_sample(date: Str, options: Str = "") -> HostProcess {
  start_on(date)
  write_file("in.csv", sample)
  sit_down("a.json --import in.csv {options}")
}

pub fn quit(clerk: HostProcess, exit_code: Int = 0) {
  clerk.type_text("q")
  expect clerk.wait_for_exit(5s) == exit_code
}

// Saves an archive with the boxes A and B, as someone else would.
pub fn write_archive(folders: [Folder]) {
  write_file("a.json", archive_file.encode(shelved(["A", "B"], folders)))
}

pub fn saved() -> Text { read_file("a.json") else panic("the archive was saved") }

test "a box falls due at local midnight, while the program is open" with scenarios {
  run_as_written()
  (setting, until_midnight): (Str, Duration) =
    each(("TZ=UTC", 15h), ("TZ=JST-9", 6h), ("TZ=EST5", 20h))
  scenarios.run(main.main, autostart: false, settings: [setting], () => {
    write_archive([kept_from("A1", "A", 7, 10, "2020-03-02")])
    clerk = sit_down()
    move_clock(until_midnight - 1m)
    press(clerk, "", "2 boxes on 2027-03-01")
    press(clerk, "d", "A1 has to be kept until 2027-03-02.")
    move_clock(1m)
    press(clerk, "", "2 boxes on 2027-03-02")
    press(clerk, "dy", "Recorded box A as destroyed.")
  })
}

test "a clock that's put back stops a destruction that was already being confirmed" with scenarios {
  run_as_written()
  scenarios.run(main.main, autostart: false, () => {
    write_archive([kept_from("A1", "A", 7, 10, "2020-03-01")])
    clerk = sit_down()
    press(clerk, "d", "Record box A as destroyed")
    move_clock(-24h)
    press(clerk, "", "2 boxes on 2027-02-28")
    press(clerk, "y", "A1 has to be kept until 2027-03-01.")
  })
}

test "the boxes that D took are still gone after a restart" with scenarios {
  run_as_written()
  scenarios.run(main.main, autostart: false, () => {
    clerk = sit_at(seven_boxes(), "2027-01-06")
    press(clerk, "/Q\r", "Q has 1 folder")
    press(clerk, "Dy", "Recorded 2 boxes and 3 folders as destroyed.")
    press(clerk, " ", "R has 1 folder")  // Any key uncovers the selection's summary.
    quit(clerk)

    move_clock(24h)
    next_day = sit_down()
    press(next_day, "", "5 boxes on 2027-01-07")
    press(next_day, "D", "Record 1 box and 1 folder as destroyed?")
    expect screen_of(next_day).contains("│ R ")
  })
}

test "a box that falls due while D is asking isn't destroyed with those it counted" with scenarios {
  run_as_written()
  scenarios.run(main.main, autostart: false, () => {
    clerk = sit_at(seven_boxes(), "2027-01-06")
    press(clerk, "D", "Record 2 boxes and 3 folders")
    move_clock(24h)
    press(clerk, "", "7 boxes on 2027-01-07")
    press(clerk, "", "Record 2 boxes and 3 folders")
    press(clerk, "y", "5 boxes on 2027-01-07")
    press(clerk, "D", "│ R ")
  })
}

test "D destroys nothing if the clock is put back before one of its boxes is due" with scenarios {
  run_as_written()
  scenarios.run(main.main, autostart: false, () => {
    clerk = sit_at(seven_boxes(), "2027-01-06")
    press(clerk, "D", "Record 2 boxes and 3 folders")
    move_clock(-24h)
    press(clerk, "", "7 boxes on 2027-01-05")
    press(clerk, "y", "Q-1 has to be kept until 2027-01-06.")
    expect read_file("a.json") == archive_file.encode(seven_boxes())
  })
}

test "slips that were left on the screen overnight are printed as of the new day" with scenarios {
  run_as_written()
  scenarios.run(main.main, autostart: false, () => {
    write_archive([kept_from("A1", "A", 7, 10, "2027-03-02"), kept("B1", "B", 30, 90)])
    clerk = sit_down()
    press(clerk, "/A1\rm\rp", "awaiting an event")
    move_clock(24h)
    press(clerk, "", "2 boxes on 2027-03-02")
    press(clerk, "p", "Printed the slips")
    printed = read_file("slips.txt") else ""
    expect printed.starts_with("Repacking slips, 2027-03-02.")
    expect printed.contains("New disposal date: 2050-01-15")
  })
}

test "a saved archive with an event before 1920 opens, takes an import, and can be corrected"
    with scenarios {
  run_as_written()
  scenarios.run(main.main, autostart: false, () => {
    write_archive([kept_from("A1", "A", 7, 10, "1900-01-01")])
    write_file("in.csv", "{samples.headings}B,,B1,,5,7,,,\n")
    clerk = sit_down("a.json --import in.csv")
    press(clerk, "/A1\r", "(1900-01-01)")
    press(clerk, "e{to_event_date}{clear}\rd", "A1 is awaiting its starting event.")
  })
}

test "a saved archive whose labels differ only in case opens, and each box takes rows and holds"
    with scenarios {
  run_as_written()
  scenarios.run(main.main, autostart: false, () => {
    labels: [Str] = ["B-104", "b-104"]
    write_file("a.json", archive_file.encode(shelved(labels, [])))
    write_file(
      "in.csv",
      "{samples.headings}b-104,,F2,,10,1,,2020-01-15,\nB-104,100,F1,,10,1,,2020-01-15,",
    )
    clerk = sit_down("a.json --import in.csv")
    for id in ["F1", "F2"] { press(clerk, put_on_hold(id), "Put {id} on legal hold.") }

    expect read_file("a.json") == archive_file.encode(shelved(labels, [
      held(kept("F1", "B-104", 1)),
      held(kept("F2", "b-104", 1)),
    ]))
  })
}

test "a hold isn't lost to a second clerk who has yet to see it" with scenarios {
  run_as_written()
  scenarios.run(main.main, autostart: false, () => {
    write_archive([kept("A1", "A", 1)])
    (first, second) = (sit_down(), sit_down())
    press(first, put_on_hold("A1"), "Put A1 on legal hold.")
    press(second, "/A1\rx", refusal)
    press(second, "y", "OUT OF DATE: someone else has changed the file")
    quit(second)
    press(sit_down(), "d", "A1 is on legal hold.")
  })
}

test "a full disk is reported, and the work is saved by itself once there's room" with scenarios {
  run_as_written()
  scenarios.run(main.main, autostart: false, () => {
    write_archive([kept("A1", "A", 30)])
    clerk = sit_down()
    scenarios.set_disk_fault(:full)
    press(clerk, "/A1\rm\r", "NOT SAVED")
    press(clerk, "pp", "Can't print the slips")
    scenarios.set_disk_fault(:ok)
    wait(1s)
    expect not screen_of(clerk).contains("NOT SAVED")
    scenarios.power_loss()
    press(sit_down(), "p", "[ ] A1 for B")
  })
}

test "whatever fails, the archive is the old one or the new, and a clean exit means the new"
    with scenarios {
  scenarios.run(main.main, autostart: false, () => {
    write_archive([kept("A1", "A", 1)])
    before = read_file("a.json")
    after = archive_file.encode(shelved(["A", "B"], [held(kept("A1", "A", 1))]))
    clerk = sit_down()
    press(clerk, "{open_hold("A1")}audit", "audit")
    simulate(() => {
      clerk.type_text("\r")
      wait(1s)
      clerk.type_text("q")
      _ = clerk.wait_for_exit(10s)
    })

    is_clean = clerk.exit_code() == 0
    scenarios.power_loss()
    expect read_file("a.json") == after or read_file("a.json") == before and not is_clean
  })
}

test "a clerk whose save was refused doesn't later wipe out the same holds set by another"
    with scenarios {
  run_as_written()
  scenarios.run(main.main, autostart: false, () => {
    write_archive([kept("A1", "A", 1), kept("B1", "B", 1)])
    clerk = sit_down()

    // The clerk sets both holds, sees the warning, and takes one back.
    scenarios.set_disk_fault(:full)
    press(clerk, "{put_on_hold("B1")}{put_on_hold("A1")}", "NOT SAVED")
    press(clerk, "u", "Undone: Put A1")

    // Someone else sets one, and then both.
    write_archive([held(kept("A1", "A", 1)), kept("B1", "B", 1)])
    scenarios.set_disk_fault(:ok)
    press(clerk, "", "NOT SAVED: someone else has changed the file")
    write_archive([held(kept("A1", "A", 1)), held(kept("B1", "B", 1))])
    wait(1s)
    press(sit_down(), "d", "A1 is on legal hold.")
  })
}

test "a box isn't shown as due, with no warning, after another clerk has put it on hold"
    with scenarios {
  run_as_written()
  scenarios.run(main.main, autostart: false, () => {
    write_archive([kept("A1", "A", 1)])
    (first, second) = (sit_down(), sit_down())
    press(second, "", "due now")
    press(first, put_on_hold("A1"), "Put A1 on legal hold.")
    press(second, "", "OUT OF DATE: someone else has changed the file")
    expect not screen_of(first).contains("OUT OF DATE")

    // Nothing of theirs is unsaved.
    quit(second)
  })
}

test "on any screen, there's a warning just while the file differs from what's shown"
    with scenarios {
  run_as_written()
  keys = each("", "s", "/B1\rm", "/B1\rm\rp", "d", "e", "bC\ru")
  scenarios.run(main.main, autostart: false, () => {
    write_archive([kept("A1", "A", 1), kept("B1", "B", 30)])
    clerk = sit_down()
    clerk.type_text(keys)
    wait(1s)
    shown = saved()
    versions: List<Text> = [
      shown,
      shown.replace(`"home"`, `"hold": "audit", "home"`),
      shown.replace("2020-01-15", "2026-01-15"),  // This one is the same size.
      shown,
      "",
      shown,
    ]
    for version in versions {
      write_file("a.json", version)
      wait(1s)
      expect screen_of(clerk).contains("OUT OF DATE") == (version != shown)
    }
  })
}

test "slips aren't printed for a plan that the archive will never have" with scenarios {
  run_as_written()
  scenarios.run(main.main, autostart: false, () => {
    write_archive([kept("A1", "A", 30)])
    clerk = sit_down()
    scenarios.set_disk_fault(:full)
    press(clerk, "/A1\rm\r", "NOT SAVED")
    write_archive([held(kept("A1", "A", 1))])
    scenarios.set_disk_fault(:ok)
    press(clerk, "pp", "NOT SAVED")
    expect read_file("slips.txt") is none
    expect screen_of(clerk).contains("Can't print the slips")
  })
}

test "slips aren't printed for a plan that another clerk has since taken back" with scenarios {
  run_as_written()
  scenarios.run(main.main, autostart: false, () => {
    write_archive([kept("A1", "A", 30)])
    first = sit_down()
    press(first, "/A1\rm\rp", "[ ] A1 for B")
    press(sit_down(), "/A1\rm\r", "Moved A1 from B to A.")
    press(first, "p", "OUT OF DATE")
    expect read_file("slips.txt") is none
  })
}

test "an archive that's removed while it's open is missed, until the next change" with scenarios {
  run_as_written()
  scenarios.run(main.main, autostart: false, () => {
    clerk = sit_down()
    expect not screen_of(clerk).contains("OUT OF DATE")
    press(clerk, "bA\t100\raA1\t\t5\t7\rbB\r/A1\rm\rp", "[ ] A1 for B")
    scenarios.remove_file("a.json")
    press(clerk, "p", "OUT OF DATE: the file has gone")
    expect read_file("slips.txt") is none
    press(clerk, "{escape}bC\rpp", "Printed the slips")
    press(sit_down(), "p", "[ ] A1 for B")
  })
}

test "an out-of-date window doesn't offer a box that's been put on hold for destruction"
    with scenarios {
  run_as_written()
  scenarios.run(main.main, autostart: false, () => {
    write_archive([kept("A1", "A", 1)])
    (first, second) = (sit_down(), sit_down())
    press(second, put_on_hold("A1"), "Put A1 on legal hold.")
    press(first, "", "OUT OF DATE")
    press(first, "d", refusal)
    press(first, "y", "2 boxes")
  })
}

type Trouble = changed | removed | damaged | unsaved

test "a box is offered and recorded as destroyed only while the file has what's on the screen"
    with scenarios {
  run_as_written()

  // The key may come before the program has had time to notice, or while it's asking.
  (trouble, pause, is_asking) = (each(Trouble.all), each(0s, 1s), each(false, true))
  (key, subject): (Str, Str) = each(("d", "box A"), ("D", "1 box and 1 folder"))
  scenarios.run(main.main, autostart: false, () => {
    write_archive([kept("A1", "A", 1)])
    shown = saved()
    clerk = sit_down()
    if trouble is :unsaved {
      scenarios.set_disk_fault(:full)
      clerk.type_text("r{clear}1\r")
    } else if is_asking {
      press(clerk, key, "Record {subject} as destroyed")
    }

    match trouble {
      :changed => write_file("a.json", shown.replace(`"home"`, `"hold": "audit", "home"`))
      :removed => scenarios.remove_file("a.json")
      :damaged => write_file("a.json", "")
      :unsaved => {}
    }

    if pause > 0s { wait(pause) }
    press(
      clerk,
      if is_asking and trouble is not :unsaved { "y" } else { key },
      if trouble is :changed | :damaged { refusal } else { "No box can be destroyed" },
    )
    expect screen_of(clerk).contains("2 boxes")
      and not screen_of(clerk).contains("Record {subject}")

    scenarios.set_disk_fault(:ok)
    write_file("a.json", shown)
    press(clerk, "{key}y", "Recorded {subject} as destroyed.")
  })
}
