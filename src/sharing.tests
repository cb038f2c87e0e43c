// Two windows on one archive, through main on a simulated machine.
import server/scenarios { HostProcess, read_file, wait, write_file }
import ./keys { clear, escape, open_hold, put_on_hold }
import ./machine { press, quit, refusal, saved, screen_of, sit_at_sample, sit_down, write_archive }
import ./main
import ./samples { held, kept, sample }

fn expect_refused(clerk: HostProcess, keys: Str) {
  press(clerk, keys, refusal)
  expect screen_of(clerk).contains("OUT OF DATE") and not screen_of(clerk).contains("NOT SAVED")
}

test "a window that's out of date doesn't say that it has set a hold" with scenarios {
  run_as_written()
  scenarios.run(main.main, autostart: false, () => {
    (first, second) = (sit_at_sample("2027-01-07"), sit_down())
    press(second, "{open_hold("F-1031")}audit", "audit")
    press(first, "bN-1\r", "Added box N-1.")
    theirs = read_file("a.json")
    expect_refused(second, "\r")
    for keys in ["/F-1003\rm\r", "{escape}sA", "{escape}bN-2\r", "x", "r{clear}1\r"] {
      expect_refused(second, keys)
    }

    press(second, "z/Elm\r", "F-1063: Keep 25 years")
    quit(second)
    expect read_file("a.json") == theirs
    expect not ["NOT SAVED", "Put F-1031", `"boxes"`].any(
      text => second.terminal_output().contains(text)
    )

    press(sit_down(), put_on_hold("F-1031"), "Put F-1031 on legal hold.")
    for key in ["D", "u"] { expect_refused(first, key) }
    expect screen_of(first).contains("8 boxes")
  })
}

// The keys that lead up to each kind of change, and the one that makes it.
const changes: List<(Text, Text)> = [
  ("bN-1", "\r"),
  ("aN-1\t\t5\t7", "\r"),
  ("{open_hold("F-1031")}audit", "\r"),
  ("e{clear}400", "\r"),
  ("r{clear}1", "\r"),
  ("/F-1003\rm", "\r"),
  ("s", "\r"),
  ("s", "A"),
  ("g\r", "\r"),
  ("/B-104\rd", "y"),
  ("D", "y"),
  ("/F-1001\rx", "y"),
  ("bN-1\r", "u"),
  ("sA", "u"),
  ("sA{escape}p", "p"),
  ("sA{escape}ppf", "y"),
  ("sA{escape}ppc", "y"),
]

test "every kind of change is refused just when someone else has changed the archive"
    with scenarios {
  run_as_written()
  set_time_limit(120s)

  // If there's another's change, the key may come before the window has had time to notice.
  ((lead_up, key), pause) = (each(changes), each<Duration?>(none, 0s, 1s))
  scenarios.run(main.main, autostart: false, () => {
    clerk = sit_at_sample("2027-01-07")
    press(clerk, lead_up, "boxes on 2027-01-07")
    (shown, slips) = (saved(), read_file("slips.txt"))
    delay = pause else {
      press(clerk, key, "boxes on 2027-01-07")
      expect saved() != shown and not screen_of(clerk).contains(refusal)
      return
    }

    theirs = shown.replace("Harlow v. Bank", "audit")
    write_file("a.json", theirs)
    if delay > 0s { wait(delay) }
    expect_refused(clerk, key)
    expect saved() == theirs and read_file("slips.txt") == slips

    // A change that was made only in the window would be saved now.
    write_file("a.json", shown)
    wait(1s)
    expect saved() == shown
  })
}

test "of two clerks who change the archive at once, one's change is saved and the other is told"
    with scenarios {
  run_as_written()
  gap = each(0ms, 1ms, 100ms, 300ms)
  scenarios.run(main.main, autostart: false, () => {
    clerks = [sit_at_sample("2027-01-07"), sit_down()]
    for at, clerk in clerks { press(clerk, "bN-{at}", "N-{at}") }
    clerks[0].type_text("\r")
    if gap > 0ms { wait(gap) }
    clerks[1].type_text("\r")
    wait(3s)

    expect saved().count(`"N-`) == 1
    loser = screen_of(clerks[if saved().contains("N-0") { 1 } else { 0 }])

    // A save takes a few milliseconds, so only within that time can two of them cross.
    expect loser.contains(refusal) or gap <= 1ms and loser.contains("NOT SAVED")
  })
}

test "a window with unsaved work makes no more changes once someone else has made one"
    with scenarios {
  run_as_written()
  scenarios.run(main.main, autostart: false, () => {
    clerk = sit_at_sample("2027-01-07")
    theirs = saved().replace("Harlow v. Bank", "audit")
    scenarios.set_disk_fault(:full)
    press(clerk, "bN-1\r", "NOT SAVED")
    press(clerk, "bN-2\r", "Added box N-2.")
    write_file("a.json", theirs)
    scenarios.set_disk_fault(:ok)
    for keys in ["u", "bN-3\r"] { press(clerk, keys, refusal) }
    expect screen_of(clerk).contains("NOT SAVED") and screen_of(clerk).contains("9 boxes")

    quit(clerk, exit_code: 1)
    expect saved() == theirs
    expect clerk.terminal_output().contains(`"label": "N-2"`)
  })
}

test "an archive that someone changed before it went isn't made again without their change"
    with scenarios {
  run_as_written()
  scenarios.run(main.main, autostart: false, () => {
    clerk = sit_at_sample("2027-01-07")
    press(sit_down(), put_on_hold("F-1031"), "Put F-1031 on legal hold.")
    scenarios.remove_file("a.json")
    expect_refused(clerk, "bN-1\r")
    expect read_file("a.json") is none and not screen_of(clerk).contains("make it again")
  })
}

test "an import is refused if someone else saves while the spreadsheet is being read"
    with scenarios {
  run_as_written()
  scenarios.run(main.main, autostart: false, () => {
    write_file("in.csv", sample)
    scenarios.set_disk_fault(:stalled("in.csv"))
    importer = scenarios.start_command("a.json --import in.csv", has_terminal: true)
    wait(1s)
    press(sit_down(), "bN-1\t100\r", "Added box N-1.")
    scenarios.set_disk_fault(:ok)
    expect importer.wait_for_exit(5s) == 1 and not saved().contains("B-101")
    expect importer.terminal_output().contains("nothing was imported: {refusal}")
  })
}

test "a hold isn't lost to a second clerk who has yet to see it" with scenarios {
  run_as_written()
  scenarios.run(main.main, autostart: false, () => {
    write_archive([kept("A1", "A", 1)])
    (first, second) = (sit_down(), sit_down())
    press(first, put_on_hold("A1"), "Put A1 on legal hold.")
    press(second, "/A1\rx", refusal)
    press(second, "y", "OUT OF DATE: someone else has changed the file")
    quit(second)
    press(sit_down(), "d", "A1 is on legal hold.")
  })
}

test "a clerk whose save was refused doesn't later wipe out the same holds set by another"
    with scenarios {
  run_as_written()
  scenarios.run(main.main, autostart: false, () => {
    write_archive([kept("A1", "A", 1), kept("B1", "B", 1)])
    clerk = sit_down()

    // The clerk sets both holds, sees the warning, and takes one back.
    scenarios.set_disk_fault(:full)
    press(clerk, "{put_on_hold("B1")}{put_on_hold("A1")}", "NOT SAVED")
    press(clerk, "u", "Undone: Put A1")

    // Someone else sets one, and then both.
    write_archive([held(kept("A1", "A", 1)), kept("B1", "B", 1)])
    scenarios.set_disk_fault(:ok)
    press(clerk, "", "NOT SAVED: someone else has changed the file")
    write_archive([held(kept("A1", "A", 1)), held(kept("B1", "B", 1))])
    wait(1s)
    press(sit_down(), "d", "A1 is on legal hold.")
  })
}

test "a box isn't shown as due, with no warning, after another clerk has put it on hold"
    with scenarios {
  run_as_written()
  scenarios.run(main.main, autostart: false, () => {
    write_archive([kept("A1", "A", 1)])
    (first, second) = (sit_down(), sit_down())
    press(second, "", "due now")
    press(first, put_on_hold("A1"), "Put A1 on legal hold.")
    press(second, "", "OUT OF DATE: someone else has changed the file")
    expect not screen_of(first).contains("OUT OF DATE")

    // Nothing of theirs is unsaved.
    quit(second)
  })
}

test "on any screen, there's a warning just while the file differs from what's shown"
    with scenarios {
  run_as_written()
  keys = each("", "s", "/B1\rm", "/B1\rm\rp", "d", "e", "bC\ru")
  scenarios.run(main.main, autostart: false, () => {
    write_archive([kept("A1", "A", 1), kept("B1", "B", 30)])
    clerk = sit_down()
    clerk.type_text(keys)
    wait(1s)
    shown = saved()
    versions: List<Text> = [
      shown,
      shown.replace(`"home"`, `"hold": "audit", "home"`),
      shown.replace("2020-01-15", "2026-01-15"),  // This one is the same size.
      shown,
      "",
      shown,
    ]
    for version in versions {
      write_file("a.json", version)
      wait(1s)
      expect screen_of(clerk).contains("OUT OF DATE") == (version != shown)
    }
  })
}

test "slips aren't printed for a plan that the archive will never have" with scenarios {
  run_as_written()
  scenarios.run(main.main, autostart: false, () => {
    write_archive([kept("A1", "A", 30)])
    clerk = sit_down()
    scenarios.set_disk_fault(:full)
    press(clerk, "/A1\rm\r", "NOT SAVED")
    write_archive([held(kept("A1", "A", 1))])
    scenarios.set_disk_fault(:ok)
    press(clerk, "pp", "NOT SAVED")
    expect read_file("slips.txt") is none
    expect screen_of(clerk).contains("Can't print the slips")
  })
}

test "slips aren't printed for a plan that another clerk has since taken back" with scenarios {
  run_as_written()
  scenarios.run(main.main, autostart: false, () => {
    write_archive([kept("A1", "A", 30)])
    first = sit_down()
    press(first, "/A1\rm\rp", "[ ] A1 for B")
    press(sit_down(), "/A1\rm\r", "Moved A1 from B to A.")
    press(first, "p", "OUT OF DATE")
    expect read_file("slips.txt") is none
  })
}

test "an out-of-date window doesn't offer a box that's been put on hold for destruction"
    with scenarios {
  run_as_written()
  scenarios.run(main.main, autostart: false, () => {
    write_archive([kept("A1", "A", 1)])
    (first, second) = (sit_down(), sit_down())
    press(second, put_on_hold("A1"), "Put A1 on legal hold.")
    press(first, "", "OUT OF DATE")
    press(first, "d", refusal)
    press(first, "y", "2 boxes")
  })
}
