// Two windows on one archive, through main on a simulated machine.
import server/scenarios { HostProcess, read_file, wait, write_file }
import ./keys { clear, escape, open_hold, put_on_hold }
import ./machine { press, quit, refusal, saved, screen_of, sit_at_sample, sit_down }
import ./main
import ./samples { sample }

fn expect_refused(clerk: HostProcess, keys: Str) {
  press(clerk, keys, refusal)
  expect screen_of(clerk).contains("OUT OF DATE") and not screen_of(clerk).contains("NOT SAVED")
}

test "a window that's out of date doesn't say that it has set a hold" with scenarios {
  run_as_written()
  scenarios.run(main.main, autostart: false, () => {
    (first, second) = (sit_at_sample("2027-01-07"), sit_down())
    press(second, "{open_hold("F-1031")}audit", "audit")
    press(first, "bN-1\r", "Added box N-1.")
    theirs = read_file("a.json")
    expect_refused(second, "\r")
    for keys in ["/F-1003\rm\r", "{escape}sA", "{escape}bN-2\r", "x", "r{clear}1\r"] {
      expect_refused(second, keys)
    }

    press(second, "z/Elm\r", "F-1063: Keep 25 years")
    quit(second)
    expect read_file("a.json") == theirs
    expect not ["NOT SAVED", "Put F-1031", `"boxes"`].any(
      text => second.terminal_output().contains(text)
    )

    press(sit_down(), put_on_hold("F-1031"), "Put F-1031 on legal hold.")
    for key in ["D", "u"] { expect_refused(first, key) }
    expect screen_of(first).contains("8 boxes")
  })
}

// The keys that lead up to each kind of change, and the one that makes it.
const changes: List<(Text, Text)> = [
  ("bN-1", "\r"),
  ("aN-1\t\t5\t7", "\r"),
  ("{open_hold("F-1031")}audit", "\r"),
  ("e{clear}400", "\r"),
  ("r{clear}1", "\r"),
  ("/F-1003\rm", "\r"),
  ("s", "\r"),
  ("s", "A"),
  ("g\r", "\r"),
  ("/B-104\rd", "y"),
  ("D", "y"),
  ("/F-1001\rx", "y"),
  ("bN-1\r", "u"),
  ("sA", "u"),
  ("sA{escape}p", "p"),
  ("sA{escape}ppf", "y"),
  ("sA{escape}ppc", "y"),
]

test "every kind of change is refused just when someone else has changed the archive"
    with scenarios {
  run_as_written()
  set_time_limit(120s)

  // If there's another's change, the key may come before the window has had time to notice.
  ((lead_up, key), pause) = (each(changes), each<Duration?>(none, 0s, 1s))
  scenarios.run(main.main, autostart: false, () => {
    clerk = sit_at_sample("2027-01-07")
    press(clerk, lead_up, "boxes on 2027-01-07")
    (shown, slips) = (saved(), read_file("slips.txt"))
    delay = pause else {
      press(clerk, key, "boxes on 2027-01-07")
      expect saved() != shown and not screen_of(clerk).contains(refusal)
      return
    }

    theirs = shown.replace("Harlow v. Bank", "audit")
    write_file("a.json", theirs)
    if delay > 0s { wait(delay) }
    expect_refused(clerk, key)
    expect saved() == theirs and read_file("slips.txt") == slips

    // A change that was made only in the window would be saved now.
    write_file("a.json", shown)
    wait(1s)
    expect saved() == shown
  })
}

test "of two clerks who change the archive at once, one's change is saved and the other is told"
    with scenarios {
  run_as_written()
  gap = each(0ms, 1ms, 100ms, 300ms)
  scenarios.run(main.main, autostart: false, () => {
    clerks = [sit_at_sample("2027-01-07"), sit_down()]
    for at, clerk in clerks { press(clerk, "bN-{at}", "N-{at}") }
    clerks[0].type_text("\r")
    if gap > 0ms { wait(gap) }
    clerks[1].type_text("\r")
    wait(3s)

    expect saved().count(`"N-`) == 1
    loser = screen_of(clerks[if saved().contains("N-0") { 1 } else { 0 }])

    // A save takes a few milliseconds, so only within that time can two of them cross.
    expect loser.contains(refusal) or gap <= 1ms and loser.contains("NOT SAVED")
  })
}

test "a window with unsaved work makes no more changes once someone else has made one"
    with scenarios {
  run_as_written()
  scenarios.run(main.main, autostart: false, () => {
    clerk = sit_at_sample("2027-01-07")
    theirs = saved().replace("Harlow v. Bank", "audit")
    scenarios.set_disk_fault(:full)
    press(clerk, "bN-1\r", "NOT SAVED")
    press(clerk, "bN-2\r", "Added box N-2.")
    write_file("a.json", theirs)
    scenarios.set_disk_fault(:ok)
    for keys in ["u", "bN-3\r"] { press(clerk, keys, refusal) }
    expect screen_of(clerk).contains("NOT SAVED") and screen_of(clerk).contains("9 boxes")

    quit(clerk, exit_code: 1)
    expect saved() == theirs
    expect clerk.terminal_output().contains(`"label": "N-2"`)
  })
}

test "an archive that someone changed before it went isn't made again without their change"
    with scenarios {
  run_as_written()
  scenarios.run(main.main, autostart: false, () => {
    clerk = sit_at_sample("2027-01-07")
    press(sit_down(), put_on_hold("F-1031"), "Put F-1031 on legal hold.")
    scenarios.remove_file("a.json")
    expect_refused(clerk, "bN-1\r")
    expect read_file("a.json") is none and not screen_of(clerk).contains("make it again")
  })
}

test "an import is refused if someone else saves while the spreadsheet is being read"
    with scenarios {
  run_as_written()
  scenarios.run(main.main, autostart: false, () => {
    write_file("in.csv", sample)
    scenarios.set_disk_fault(:stalled("in.csv"))
    importer = scenarios.start_command("a.json --import in.csv", has_terminal: true)
    wait(1s)
    press(sit_down(), "bN-1\t100\r", "Added box N-1.")
    scenarios.set_disk_fault(:ok)
    expect importer.wait_for_exit(5s) == 1 and not saved().contains("B-101")
    expect importer.terminal_output().contains("nothing was imported: {refusal}")
  })
}
