// Archives that were saved with something that can no longer be entered.
import server/scenarios { read_file, write_file }
import ./archive_file
import ./keys { clear, put_on_hold, to_event_date }
import ./machine { press, sit_down, write_archive }
import ./main
import ./samples { held, kept, kept_from, shelved }

test "a saved archive with an event before 1920 opens, takes an import, and can be corrected"
    with scenarios {
  run_as_written()
  scenarios.run(main.main, autostart: false, () => {
    write_archive([kept_from("A1", "A", 7, 10, "1900-01-01")])
    write_file("in.csv", "{samples.headings}B,,B1,,5,7,,,\n")
    clerk = sit_down("a.json --import in.csv")
    press(clerk, "/A1\r", "(1900-01-01)")
    press(clerk, "e{to_event_date}{clear}\rd", "A1 is awaiting its starting event.")
  })
}

test "a saved archive whose labels differ only in case opens, and each box takes rows and holds"
    with scenarios {
  run_as_written()
  scenarios.run(main.main, autostart: false, () => {
    labels: [Str] = ["B-104", "b-104"]
    write_file("a.json", archive_file.encode(shelved(labels, [])))
    write_file(
      "in.csv",
      "{samples.headings}b-104,,F2,,10,1,,2020-01-15,\nB-104,100,F1,,10,1,,2020-01-15,",
    )
    clerk = sit_down("a.json --import in.csv")
    for id in ["F1", "F2"] { press(clerk, put_on_hold(id), "Put {id} on legal hold.") }

    expect read_file("a.json") == archive_file.encode(shelved(labels, [
      held(kept("F1", "B-104", 1)),
      held(kept("F2", "b-104", 1)),
    ]))
  })
}
