// What happens when the date changes while the program is open.
import server/scenarios { move_clock, read_file }
import ./archive_file
import ./machine { press, sit_at, sit_down, write_archive }
import ./main
import ./samples { kept, kept_from, seven_boxes }

test "a box falls due at local midnight, while the program is open" with scenarios {
  run_as_written()
  (setting, until_midnight): (Str, Duration) =
    each(("TZ=UTC", 15h), ("TZ=JST-9", 6h), ("TZ=EST5", 20h))
  scenarios.run(main.main, autostart: false, settings: [setting], () => {
    write_archive([kept_from("A1", "A", 7, 10, "2020-03-02")])
    clerk = sit_down()
    move_clock(until_midnight - 1m)
    press(clerk, "", "2 boxes on 2027-03-01")
    press(clerk, "d", "A1 has to be kept until 2027-03-02.")
    move_clock(1m)
    press(clerk, "", "2 boxes on 2027-03-02")
    press(clerk, "dy", "Recorded box A as destroyed.")
  })
}

test "a clock that's put back stops a destruction that was already being confirmed" with scenarios {
  run_as_written()
  scenarios.run(main.main, autostart: false, () => {
    write_archive([kept_from("A1", "A", 7, 10, "2020-03-01")])
    clerk = sit_down()
    press(clerk, "d", "Record box A as destroyed")
    move_clock(-24h)
    press(clerk, "", "2 boxes on 2027-02-28")
    press(clerk, "y", "A1 has to be kept until 2027-03-01.")
  })
}

test "a box that falls due while D is asking isn't destroyed with those it counted" with scenarios {
  run_as_written()
  scenarios.run(main.main, autostart: false, () => {
    clerk = sit_at(seven_boxes(), "2027-01-06")
    press(clerk, "D", "Record 2 boxes and 3 folders")
    move_clock(24h)
    press(clerk, "", "7 boxes on 2027-01-07")
    press(clerk, "", "Record 2 boxes and 3 folders")
    press(clerk, "y", "5 boxes on 2027-01-07")
    press(clerk, "D", "│ R ")
  })
}

test "D destroys nothing if the clock is put back before one of its boxes is due" with scenarios {
  run_as_written()
  scenarios.run(main.main, autostart: false, () => {
    clerk = sit_at(seven_boxes(), "2027-01-06")
    press(clerk, "D", "Record 2 boxes and 3 folders")
    move_clock(-24h)
    press(clerk, "", "7 boxes on 2027-01-05")
    press(clerk, "y", "Q-1 has to be kept until 2027-01-06.")
    expect read_file("a.json") == archive_file.encode(seven_boxes())
  })
}

test "slips that were left on the screen overnight are printed as of the new day" with scenarios {
  run_as_written()
  scenarios.run(main.main, autostart: false, () => {
    write_archive([kept_from("A1", "A", 7, 10, "2027-03-02"), kept("B1", "B", 30, 90)])
    clerk = sit_down()
    press(clerk, "/A1\rm\rp", "awaiting an event")
    move_clock(24h)
    press(clerk, "", "2 boxes on 2027-03-02")
    press(clerk, "p", "Printed the slips")
    printed = read_file("slips.txt") else ""
    expect printed.starts_with("Repacking slips, 2027-03-02.")
    expect printed.contains("New disposal date: 2050-01-15")
  })
}
