// What printing the slips does, through main on a simulated machine.
import server/scenarios { HostProcess, move_clock, write_file }
import ./machine { press, screen_of, sit_down }
import ./main

const sample: [u8] = embed "../sample/folders.csv"

// Imports the sample on 2027-01-06, accepts the first suggestion, and shows its slips.
fn plan_one_move() -> HostProcess {
  move_clock(-24h * 54)
  write_file("in.csv", sample)
  clerk = sit_down("a.json --import in.csv")
  press(clerk, "s\r", "Moved F-1003 from B-101 to B-102.")
  press(clerk, "\x1bp", "(slip 1 of 2)")
  clerk
}

fn print_one_move() -> HostProcess {
  clerk = plan_one_move()
  press(clerk, "p", "Printed the slips")
  clerk
}

test "a held folder's box can't be destroyed on the strength of a move that was never printed"
    with scenarios {
  run_as_written()
  scenarios.run(main.main, autostart: false, () => {
    clerk = print_one_move()
    press(clerk, "\x1bsA\x1bpfy", "Recorded the repacking as done.")
    press(clerk, "/B-103\rd", "F-1023 is on legal hold.")
    expect screen_of(clerk).contains("~$606.00 as shelved, ~$606.00 as planned")
  })
}
