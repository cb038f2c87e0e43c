// Two windows on one archive, through main on a simulated machine.
import server/scenarios { HostProcess, move_clock, read_file, wait, write_file }
import ./machine { press, screen_of, sit_down }
import ./main
import ./samples { sample }

const refusal = "Nothing was changed. You have to quit and start again"
const type_hold = "/F-1031\re\t\t\t\t\t\taudit"

// Imports the sample on 2027-01-07.
fn sit_at_sample() -> HostProcess {
  move_clock(-24h * 53)
  write_file("in.csv", sample)
  sit_down("a.json --import in.csv")
}

fn expect_refused(clerk: HostProcess, keys: Str) {
  press(clerk, keys, refusal)
  expect screen_of(clerk).contains("OUT OF DATE") and not screen_of(clerk).contains("NOT SAVED")
}

test "a window that's out of date doesn't say that it has set a hold" with scenarios {
  run_as_written()
  scenarios.run(main.main, autostart: false, () => {
    (first, second) = (sit_at_sample(), sit_down())
    press(second, type_hold, "audit")
    press(first, "bN-1\r", "Added box N-1.")
    saved = read_file("a.json")
    expect_refused(second, "\r")
    for keys in ["/F-1003\rm\r", "\x1bsA", "\x1bbN-2\r", "x", "r\x151\r"] {
      expect_refused(second, keys)
    }

    press(second, "z/Elm\r", "F-1063: Keep 25 years")
    second.type_text("q")
    expect second.wait_for_exit(5s) == 0 and read_file("a.json") == saved
    expect not ["NOT SAVED", "Put F-1031", `"boxes"`].any(
      text => second.terminal_output().contains(text)
    )

    press(sit_down(), "{type_hold}\r", "Put F-1031 on legal hold.")
    for key in ["D", "u"] { expect_refused(first, key) }
    expect screen_of(first).contains("8 boxes")
  })
}
