// What printing the slips does, through main on a simulated machine.
import json { Json }
import random { Rng }
import server/scenarios { HostProcess, move_clock, read_file, wait, write_file }
import ./archive { Listing }
import ./archive_file
import ./keys { clear, escape, put_on_hold }
import ./machine { press, quit, saved, screen_of, sit_at, sit_at_sample, sit_down }
import ./main
import ./samples

// Accepts the sample's first suggestion, and shows its slips.
fn plan_one_move(options: Str = "") -> HostProcess {
  clerk = sit_at_sample("2027-01-06", options)
  press(clerk, "s\r", "Moved F-1003 from B-101 to B-102.")
  press(clerk, "{escape}p", "(slip 1 of 2)")
  clerk
}

fn print_one_move() -> HostProcess {
  clerk = plan_one_move()
  press(clerk, "p", "Printed the slips")
  clerk
}

test "a held folder's box can't be destroyed on the strength of a move that was never printed"
    with scenarios {
  run_as_written()
  scenarios.run(main.main, autostart: false, () => {
    clerk = print_one_move()
    press(clerk, "{escape}sA{escape}pfy", "Recorded the repacking as done.")
    press(clerk, "/B-103\rd", "F-1023 is on legal hold.")
    expect screen_of(clerk).contains("~$606.00 as shelved, ~$606.00 as planned")
  })
}

const out_notice = "Slips have been out since 2027-01-06."

test "while slips are out the plan can't change, even after a restart" with scenarios {
  run_as_written()
  scenarios.run(main.main, autostart: false, () => {
    clerk = print_one_move()
    for keys in ["s\r", "sA", "/F-1023\rm"] {
      press(clerk, "{escape}{keys}", "The plan can't change while its slips are out")
    }

    press(clerk, "u", "There's nothing to undo since the slips were printed.")
    expect screen_of(clerk).contains("The plan saves $157.70")
    quit(clerk)

    move_clock(24h)
    next_day = sit_down()
    expect screen_of(next_day).contains(out_notice)
    press(next_day, "sA", "The plan can't change while its slips are out")
    press(next_day, "{escape}pfy", "~$606.00 as shelved, ~$606.00 as planned")
    expect saved_boxes()[1].folders.last() is some(item)
      and item.id == "F-1003"
      and item.home == "B-102"
    press(next_day, "/B-103\rd", "F-1023 is on legal hold.")
  })
}

test "slips that haven't been printed can't be finished or cancelled" with scenarios {
  run_as_written()
  key = each("f", "c")
  scenarios.run(main.main, autostart: false, () => {
    clerk = plan_one_move()
    before = read_file("a.json")
    press(clerk, key, "No slips are out")
    press(clerk, "y", "The plan saves $157.70")
    expect read_file("a.json") == before
  })
}

test "cancelling the slips keeps the plan, which can change and then has to be printed again"
    with scenarios {
  run_as_written()
  scenarios.run(main.main, autostart: false, () => {
    clerk = print_one_move()
    press(clerk, "c", "Is every folder still in its old box?")
    press(clerk, "n", out_notice)
    press(clerk, "cy", "F-1003 ←B-101")
    expect not are_saved_as_out()
    press(clerk, "u", out_notice)
    press(clerk, "pcysA", "Accepted 3 suggestions.")
    expect screen_of(clerk).contains("The plan saves ~$393.30 after $37.50 in fees.")
    press(clerk, "{escape}pf", "No slips are out")
    press(clerk, "p", "Printed the slips")
    expect read_file("slips.txt")?.count("\nBOX ") == 6
    press(clerk, "fy", "Recorded the repacking as done.")
  })
}

test "slips can be printed again, and undo stops at the latest printing" with scenarios {
  run_as_written()
  scenarios.run(main.main, autostart: false, () => {
    clerk = print_one_move()
    expect screen_of(clerk).contains(out_notice)
    press(clerk, "{escape}{put_on_hold("F-1003")}", "Put F-1003 on legal hold.")
    move_clock(24h)
    press(clerk, "pp", "Printed the slips")
    expect read_file("slips.txt")?.count("35 mm)  LEGAL HOLD") == 2

    press(clerk, "fy", "Recorded the repacking as done.")
    expect saved_boxes()[1].folders.last() is some(item)
      and item.id == "F-1003"
      and item.home == "B-102"
      and item.hold == "audit"
    expect not screen_of(clerk).contains("Slips have been out")
    press(clerk, "u", "F-1003 ←B-101")
    expect screen_of(clerk).contains(out_notice)
    press(clerk, "u", "There's nothing to undo since the slips were printed.")
  })
}

test "a gathering is printed, stops another while its slips are out, and is finished"
    with scenarios {
  run_as_written()
  scenarios.run(main.main, autostart: false, () => {
    clerk = sit_at(samples.archive_of(samples.full_boxes("ABC")), "2027-01-06")
    press(clerk, "g\r\rpp", "Printed the slips")
    printed = read_file("slips.txt") else panic("the slips were printed")
    expect printed.contains(
      "BOX G-1  (slip 4 of 4)\nStart with an empty box of 100 mm, and label it"
    )
    press(clerk, "{escape}g", "The plan can't change while its slips are out")
    quit(clerk)

    move_clock(24h)
    next_day = sit_down()
    press(next_day, "g", "The plan can't change while its slips are out")
    press(next_day, "/G-1\rd", "A2 has a planned move.")
    press(next_day, "pp", "Printed the slips")
    expect slips_text().cut_text("Check code").0
      == printed.cut_text("Check code").0.replace("2027-01-06", "2027-01-07")
    press(next_day, "fy", "$195.60 as shelved, $195.60 as planned")
    press(next_day, "g\r", "No gathering was found")
  })
}

test "a printing that fails leaves the archive, and undo, as they were" with scenarios {
  run_as_written()
  (options, fault): (Str, scenarios.DiskFault) =
    each(("--slips nowhere/slips.txt", :ok), ("", :full))
  scenarios.run(main.main, autostart: false, () => {
    clerk = plan_one_move(options)
    before = read_file("a.json")
    scenarios.set_disk_fault(fault)
    press(clerk, "p", "Can't print the slips")
    expect read_file("a.json") == before and read_file("slips.txt") is none
    expect not ["Slips have been out", "NOT SAVED", "OUT OF DATE"].any(
      text => screen_of(clerk).contains(text)
    )
    press(clerk, "{escape}u", "Undone: Moved F-1003")
  })
}

test "printing over another archive is refused, and no slips are out" with scenarios {
  run_as_written()
  scenarios.run(main.main, autostart: false, () => {
    other = archive_file.encode(samples.shelved(["A"], [samples.kept("1", "A", 7)]))
    write_file("b.json", other)
    clerk = plan_one_move("--slips b.json")
    press(clerk, "p", "would overwrite")
    expect read_file("b.json") == other and not are_saved_as_out()
    press(clerk, "f", "No slips are out")
  })
}

// Slips of another archive and day, without their check code.
const earlier_slips = """
  Repacking slips, 2026-11-30. Take every folder out before you put any in.

  - - - - - - - - - - - - - - - - - - - - - - - - - - - - - - - - - - - -
  BOX A  (slip 1 of 2)
  Take out:
    [ ] F2 for C  (Harlow, 10 mm)  LEGAL HOLD
  Afterwards: 1 folder, 10 of 100 mm
  Old disposal date: none, LEGAL HOLD
  New disposal date: 2028-01-15

  Repacked by ____________________ on ____________

  - - - - - - - - - - - - - - - - - - - - - - - - - - - - - - - - - - - -
  BOX C  (slip 2 of 2)
  Put in:
    [ ] F2 from A  (Harlow, 10 mm)  LEGAL HOLD
  Afterwards: 2 folders, 20 of 100 mm
  Old disposal date: 2050-01-15
  New disposal date: none, LEGAL HOLD

  Repacked by ____________________ on ____________

  """

test "printing replaces an empty file, or earlier slips" with scenarios {
  run_as_written()
  found = each<Text>("", "{earlier_slips}\nCheck code: ab3e4914e72d5e53\n")
  scenarios.run(main.main, autostart: false, () => {
    write_file("slips.txt", found)
    _ = print_one_move()
    expect printed_moves() == ["F-1003 B-101 B-102"]
  })
}

test "slips with no check code are kept, since there's no telling if they were edited"
    with scenarios {
  run_as_written()
  scenarios.run(main.main, autostart: false, () => {
    write_file("slips.txt", earlier_slips)
    press(plan_one_move(), "p", "would overwrite")
    expect read_file("slips.txt") == earlier_slips and not are_saved_as_out()
  })
}

fn print_all_suggestions() -> HostProcess {
  clerk = sit_at_sample("2027-01-07")
  press(clerk, "sA{escape}pp", "Printed the slips")
  clerk
}

fn slips_text() -> Text { read_file("slips.txt") else panic("the slips were printed") }

test "a folder on the slips keeps its id, and the slips stay out if it's edited" with scenarios {
  run_as_written()
  scenarios.run(main.main, autostart: false, () => {
    clerk = print_all_suggestions()
    press(
      clerk,
      "{escape}/F-1003\re{clear}F-9\r",
      "F-1003 is on the slips that are out, so its id can't change",
    )
    expect screen_of(clerk).contains("yet.") and screen_of(clerk).contains("Starting event")
    press(clerk, "{clear}F-1003\t{clear}Okafor loan\r", "Edited F-1003.")
    expect screen_of(clerk).contains("Slips have been out since 2027-01-07.") and are_saved_as_out()
  })
}

test "printing again doesn't erase what was written on the slips" with scenarios {
  run_as_written()
  folder = "F-1003 for B-102  (Okafor mortgage, 35 mm)"
  date = "New disposal date: 2027-12-31"
  (before, after): (Text, Text) = each(
    (folder, "{folder}  NOT FOUND, ask Dana"),
    (folder, "{folder} (really 45 mm)"),
    (folder, folder.replace("35 mm", "45 mm")),
    (date, "{date}\nBOX B-101 is water-damaged, do not move"),
    (date, "{date} (check)"),
    ("{date}\n", ""),
  )
  scenarios.run(main.main, autostart: false, () => {
    clerk = print_all_suggestions()
    edited = slips_text().replace(before, after)
    write_file("slips.txt", edited)
    press(clerk, "p", "would overwrite")
    expect slips_text() == edited and are_saved_as_out()
    expect screen_of(clerk).contains("Slips have been out since 2027-01-07.")
  })
}

test "untouched slips are replaced after a hold, a restart, a new day, and c or f" with scenarios {
  run_as_written()
  key = each("c", "f")
  scenarios.run(main.main, autostart: false, () => {
    clerk = print_all_suggestions()
    press(clerk, "{escape}{put_on_hold("F-1022")}", "Put F-1022 on legal hold.")
    quit(clerk)

    move_clock(24h)
    next_day = sit_down()
    press(next_day, "pp", "Printed the slips")
    expect slips_text().starts_with("Repacking slips, 2027-01-08.")
    expect slips_text()
      .split_text("BOX ")
      .any(
        slip => slip.starts_with("B-103") and slip.contains("New disposal date: none, LEGAL HOLD")
      )

    press(next_day, "{key}y/F-1044\rm\rpp", "Printed the slips")
    expect slips_text().contains("F-1044")
  })
}

test "slips stay out if printing them again fails" with scenarios {
  run_as_written()
  scenarios.run(main.main, autostart: false, () => {
    clerk = print_one_move()
    before = read_file("a.json")
    move_clock(24h)
    scenarios.set_disk_fault(:full)
    press(clerk, "", "on 2027-01-07")
    press(clerk, "p", "Can't print the slips")
    expect screen_of(clerk).contains(out_notice) and read_file("a.json") == before
  })
}

test "whatever fails, there are slips only if the archive says that they're out" with scenarios {
  scenarios.run(main.main, autostart: false, () => {
    clerk = plan_one_move()
    simulate(() => {
      clerk.type_text("p")
      wait(1s)
      clerk.type_text("q")
      _ = clerk.wait_for_exit(10s)
    })

    // A crash or a panic between the two writes leaves them out but unwritten, which is safe.
    if read_file("slips.txt") is not none { expect are_saved_as_out() }
    if clerk.terminal_output().contains("Can't print") and clerk.exit_code() == 0 {
      expect not are_saved_as_out()
    }

    scenarios.power_loss()
    if read_file("slips.txt") is not none { expect are_saved_as_out() }
  })
}

fn are_saved_as_out() -> Bool { read_file("a.json")?.contains("slips_out_since") == true }

data Books { boxes: List<Listing> }

Books is Json

fn saved_boxes() -> List<Listing> { json.decode<Books>(saved()).boxes }

// Returns lines such as "F-1003 B-101 B-102", for the paper that's in a different box afterwards.
fn recorded_moves(before: [Listing], after: [Listing]) -> List<Text> {
  homes = Map.of(before.flat_map(box => copy box.folders), item => (item.id, item.home))
  moved = after.flat_map(box => box.folders.filter(item => homes[item.id] != item.home))
  moved.map(item => "{item.id} {homes[item.id]} {item.home}").sorted()
}

// Returns the same kind of lines, for what slips.txt says to do.
fn printed_moves() -> List<Text> {
  var moves = List<Text>(), box = ""
  for line in (read_file("slips.txt") else "").lines() {
    match line.words().list() {
      ["BOX", label, ..] => box = label
      ["[", "]", id, "for", to, ..] => moves.push("{id} {box} {to}")
      else => {}
    }
  }

  moves.sorted()
}

// Returns the keys for a job, which starts from the outline.
fn random_keys(edit rng: Rng, new_name: Str) -> Text {
  ids = saved_boxes().flat_map(box => box.folders.map(item => item.id))
  id = rng.choice(ids) else panic("not every folder can go")
  match rng.below(18) {
    0 | 1 => "/{id}\rm\r"
    2 => "s\r"
    3 => "sA"
    4..=6 => "pp"
    7 | 8 => "pfy"
    9 => "pcy"
    10 | 11 => "u"
    12 => "/{id}\re{clear}{new_name}\r"
    13 => put_on_hold(id)
    14 => "/{id}\r{if rng.below(2) == 0 { "d" } else { "x" }}y"
    15 | 16 => "g\r\r"
    else => "q"
  }
}

test "whatever is pressed, f records just the moves on the slips that are out" with scenarios {
  run_as_written()
  set_time_limit(120s)
  var rng = random.new(each(0..8))
  scenarios.run(main.main, autostart: false, () => {
    var clerk = print_one_move(), are_out = true
    for step in 0..60 {
      press(clerk, escape, "Box and folder")
      keys = random_keys(edit rng, "N{step}")
      (before, at_warehouse) = (saved_boxes(), if are_out { printed_moves() } else { List<Text>() })
      clerk.type_text(keys)
      wait(1s)
      screen = screen_of(clerk)
      if keys == "pfy" { expect recorded_moves(before, saved_boxes()) == at_warehouse }
      if keys == "pp" and are_out { expect printed_moves() == at_warehouse }
      if keys == "pfy" or keys == "pcy" { are_out = false }
      if ["Printed the slips", "Undone: Recorded the repacking", "Undone: Cancelled the slips"].any(
        notice => screen.contains(notice)
      ) {
        are_out = true
      }

      if keys == "q" {
        write_file("in.csv", "{samples.headings}B-{step},50,N{step},,10,7,,2020-01-15,\n")
        clerk = sit_down(if rng.below(2) == 0 { "a.json" } else { "a.json --import in.csv" })
      }
    }
  })
}
