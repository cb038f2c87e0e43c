// The example in README.md runs as it's shown there.
import server/scenarios { HostProcess }
import ./keys { escape }
import ./machine { press, quit, screen_of, sit_at_sample, sit_down }
import ./main

const readme: Str = embed "../README.md"

// Checks that the screen has the README's indented lines, from the one that starts with this text.
fn expect_as_shown(clerk: HostProcess, opening: Str) {
  (_, some(rest)) = readme.cut_text("    {opening}") else panic("README.md has no {opening}")
  for line in (opening + rest.cut_text("\n\n").0).lines() {
    expect screen_of(clerk).contains(line.trim())
  }
}

fn press_as_quoted(clerk: HostProcess, keys: Str, quoted: Str) {
  press(clerk, keys, quoted)
  expect readme.contains("\"{quoted}\"")
}

test "the sample goes from its import to destroying the due boxes" with scenarios {
  run_as_written()
  scenarios.run(main.main, autostart: false, () => {
    clerk = sit_at_sample("2027-01-07")
    expect_as_shown(clerk, "Future storage:")
    press(clerk, "g\r", "Gather")
    expect_as_shown(clerk, "Gather")
    press(clerk, "{escape}s", "Suggested move")
    expect_as_shown(clerk, "Suggested move")
    press_as_quoted(clerk, "A{escape}", "The plan saves ~$393.30 after $37.50 in fees.")
    press_as_quoted(clerk, "pp", "Printed the slips to slips.txt.")
    press(clerk, "", "(slip 1 of 6)")
    press_as_quoted(clerk, "fy", "Recorded the repacking as done.")
    press_as_quoted(clerk, "", "~$344.40 as shelved")
    press_as_quoted(clerk, "D", "Record 2 boxes and 6 folders as destroyed?")
    press(clerk, "", "B-103, B-104")
    press(clerk, "y", "Recorded 2 boxes and 6 folders as destroyed.")
    quit(clerk)
    press(sit_down(), "", "5 boxes on 2027-01-07")
  })
}
