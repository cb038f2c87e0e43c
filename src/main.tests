// These tests run the real main on a fake terminal. Time is simulated, so waiting takes no time.
import sockets { FakeSignals }
import system { FakeDisk, FakeEnv, FakeLog, FakeStdin, FakeStdout }
import unix { FakeTerminal }
import ./keys { escape }
import ./samples { contents }

const spreadsheet = """
  box,capacity_mm,folder,title,thickness_mm,retention,event,event_date,hold
  A,100,A1,,80,1,,1960-01-15,
  A,,A2,,10,200,,1960-01-15,
  B,100,B1,,90,200,,1960-01-15,
  """

fn disk() -> FakeDisk {
  var fake = FakeDisk.new()
  fake.files["in.csv"] = copy spreadsheet.bytes
  fake
}

with Env = FakeEnv { vars: Map(), arguments: ["a.json", "--import", "in.csv"] },
  Fs, Disk, FileInfo, FileControl = disk(),
  Log = FakeLog.new(),
  Signals = FakeSignals.new(),
  Stdin = FakeStdin { input: [], stays_open: true },
  Stdout, Console = FakeStdout.new(),
  Terminal = FakeTerminal.new()

fn saved() -> Text { contents(archive_file.open("a.json").1) }
fn has_logged(text: Str) -> Bool { Log.lines.any(line => line.contains(text)) }

test "an import is saved, q quits, and the terminal is put back" {
  // If the q were lost, the program would rightly keep running.
  run_as_written()
  Stdin.after(2s, "q")
  expect main() == 0 and Terminal.mode is :normal
  expect saved() == "A: A1 A2; B: B1"
}

test "importing twice is refused" {
  run_as_written()
  Stdin.after(1s, "q")
  expect main() == 0 and main() == 1
  expect has_logged("nothing was imported: There's already a folder A1.")
}

test "Ctrl-C isn't a success, but the last change is saved" {
  run_as_written()
  Stdin.after(1100ms, "u\x03")
  expect main() == 130 and saved() == ""
}

test "after SIGTERM the terminal is put back, and the work is saved" {
  run_as_written()
  Signals.after(100ms, :term)
  _ = main()
  expect Terminal.mode is :normal and Signals.exit_signal == :term
  expect saved() == "A: A1 A2; B: B1"
}

test "an archive that can't be saved is printed at the end" {
  run_as_written()
  Fs.free_bytes = 0
  Stdin.after(1s, "q")
  expect main() == 1
  expect Stdout.out.contains("NOT SAVED") and Stdout.out.contains(`"id": "A2"`)
}

test "a file that isn't an archive is left alone" {
  run_as_written()
  Fs.files["a.json"] = copy "shopping list".bytes
  expect main() == 1 and Fs.files["a.json"] == "shopping list"
}

test "it says so if there's no terminal, and imports nothing" {
  Terminal.attached = false
  expect main() == 1 and has_logged("can't use the terminal") and not Fs.files.has("a.json")
}

test "a suggestion is accepted and its slips are printed" {
  run_as_written()
  Stdin.after(1s, "s\r{escape}ppq")
  expect main() == 0 and saved() == "A: A1; B: B1 A2"
  expect Fs.files["slips.txt"].contains("[ ] A2 for B")
}

test "slips are never printed over the records" {
  run_as_written()
  Env.arguments.append(["--slips", each("a.json", "in.csv")])
  Stdin.after(100ms, "s\r{escape}pp")
  Stdin.after(1s, "q")
  expect main() == 0 and Stdout.out.contains("would overwrite")
  expect saved() == "A: A1; B: B1 A2" and Fs.files["in.csv"] == spreadsheet
}

test "slips that can't be written are reported, though the plan is saved" {
  run_as_written()
  Env.arguments.append(["--slips", "nowhere/slips.txt"])
  Stdin.after(100ms, "s\r{escape}pp")
  Stdin.after(1s, "q")
  expect main() == 0 and saved() == "A: A1; B: B1 A2"
  expect Stdout.out.contains("nowhere/slips.txt") and not Stdout.out.contains("Printed")
}
