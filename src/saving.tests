// What becomes of a change when the disk fails, or the file goes.
import server/scenarios { read_file, wait }
import ./archive_file
import ./keys { clear, escape, open_hold }
import ./machine { press, quit, saved, screen_of, sit_at_sample, sit_down, write_archive }
import ./main
import ./samples { held, kept, shelved }

test "a full disk is reported, and the work is saved by itself once there's room" with scenarios {
  run_as_written()
  scenarios.run(main.main, autostart: false, () => {
    write_archive([kept("A1", "A", 30)])
    clerk = sit_down()
    scenarios.set_disk_fault(:full)
    press(clerk, "/A1\rm\r", "NOT SAVED")
    press(clerk, "pp", "Can't print the slips")
    scenarios.set_disk_fault(:ok)
    wait(1s)
    expect not screen_of(clerk).contains("NOT SAVED")
    scenarios.power_loss()
    press(sit_down(), "p", "[ ] A1 for B")
  })
}

test "whatever fails, the archive is the old one or the new, and a clean exit means the new"
    with scenarios {
  scenarios.run(main.main, autostart: false, () => {
    write_archive([kept("A1", "A", 1)])
    before = read_file("a.json")
    after = archive_file.encode(shelved(["A", "B"], [held(kept("A1", "A", 1))]))
    clerk = sit_down()
    press(clerk, "{open_hold("A1")}audit", "audit")
    simulate(() => {
      clerk.type_text("\r")
      wait(1s)
      clerk.type_text("q")
      _ = clerk.wait_for_exit(10s)
    })

    is_clean = clerk.exit_code() == 0
    scenarios.power_loss()
    expect read_file("a.json") == after or read_file("a.json") == before and not is_clean
  })
}

test "an archive that's removed while it's open is missed, until the next change" with scenarios {
  run_as_written()
  scenarios.run(main.main, autostart: false, () => {
    clerk = sit_down()
    expect not screen_of(clerk).contains("OUT OF DATE")
    press(clerk, "bA\t100\raA1\t\t5\t7\rbB\r/A1\rm\rp", "[ ] A1 for B")
    scenarios.remove_file("a.json")
    press(clerk, "p", "OUT OF DATE: the file has gone")
    expect read_file("slips.txt") is none
    press(clerk, "{escape}bC\rpp", "Printed the slips")
    press(sit_down(), "p", "[ ] A1 for B")
  })
}

test "a change is in the file from the first moment that it's on the screen" with scenarios {
  run_as_written()
  scenarios.run(main.main, autostart: false, () => {
    clerk = sit_at_sample("2027-01-07")
    for number in 1..=20 {
      press(clerk, "bN-{number}", "New box")

      // Each Enter comes at a different point between the timer's beats.
      wait(13ms * number)
      drawn = clerk.terminal_output().size
      clerk.type_text("\r")
      while clerk.terminal_output().size == drawn { wait(1ms) }
      expect screen_of(clerk).contains("Added box N-{number}.")
      expect saved().contains("\"N-{number}\"")
    }
  })
}

test "a clerk who looks around an empty archive is told what to do, and leaves no file"
    with scenarios {
  run_as_written()
  scenarios.run(main.main, autostart: false, () => {
    clerk = sit_down()
    press(
      clerk,
      "",
      "There are no boxes yet. Press b to add one, or start again with --import FILE.",
    )
    press(clerk, "a", "A folder needs a box. Press b to add one.")
    press(clerk, "n", "Press / and type what to find.")
    quit(clerk)
    expect read_file("a.json") is none
  })
}

test "a question and its answer don't wait for the timer to retry a save that failed"
    with scenarios {
  run_as_written()
  (lead_up, key, expected): (Str, Str, Str) = each(
    ("", "d", "Record box A as destroyed"),
    ("", "D", "Record 1 box and 1 folder as destroyed"),
    ("/A1\rx", "y", "Removed A1"),
  )
  pause = each(0ms, 125ms)
  scenarios.run(main.main, autostart: false, () => {
    write_archive([kept("A1", "A", 1)])
    clerk = sit_down()
    scenarios.set_disk_fault(:full)
    press(clerk, "r{clear}1\r{lead_up}", "NOT SAVED")
    wait(pause)
    scenarios.set_disk_fault(:ok)
    clerk.type_text(key)
    wait(50ms)
    expect screen_of(clerk).contains(expected) and not screen_of(clerk).contains("NOT SAVED")
  })
}
