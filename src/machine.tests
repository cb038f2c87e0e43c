// Helpers for the tests that run main on a simulated machine, with a terminal, a disk and a clock.
import extra/tui
import server/scenarios { HostProcess, move_clock, read_file, start_command, wait, write_file }
import ./archive { Archive }
import ./archive_file
import ./folder { Folder }
import ./samples { day, sample, shelved }

// The machine's clock starts at 09:00 UTC on this day.
const first_day = day("2027-03-01")

// What a window says to a change once someone else has changed the archive.
pub const refusal = "Nothing was changed. You have to quit and start again"

pub fn screen_of(clerk: HostProcess) -> Text {
  var pane = tui.Pane.new(80, 24, 0)
  _ = pane.push(clerk.terminal_output().bytes)
  pane.frame(0).text()
}

// Types the keys, and checks that the text is on the screen a second later.
pub fn press(clerk: HostProcess, keys: Str, expected: Str) {
  clerk.type_text(keys)
  wait(1s)
  expect screen_of(clerk).contains(expected)
}

pub fn sit_down(arguments: Str = "a.json") -> HostProcess {
  clerk = start_command(arguments, has_terminal: true)
  press(clerk, "", "Box and folder")
  clerk
}

// Sets the date of a machine that has just started.
fn start_on(date: Str) {
  move_clock(24h * (day(date).day_number() - first_day.day_number()))
}

pub fn sit_at(records: Archive, date: Str) -> HostProcess {
  start_on(date)
  write_file("a.json", archive_file.encode(records))
  sit_down()
}

pub fn sit_at_sample(date: Str, options: Str = "") -> HostProcess {
  start_on(date)
  write_file("in.csv", sample)
  sit_down("a.json --import in.csv {options}")
}

pub fn quit(clerk: HostProcess, exit_code: Int = 0) {
  clerk.type_text("q")
  expect clerk.wait_for_exit(5s) == exit_code
}

// Saves an archive with the boxes A and B, as someone else would.
pub fn write_archive(folders: [Folder]) {
  write_file("a.json", archive_file.encode(shelved(["A", "B"], folders)))
}

pub fn saved() -> Text { read_file("a.json") else panic("the archive was saved") }
