// repacker ARCHIVE [--import CSV] [--slips FILE]
//
// Shows the archive on the terminal until the clerk quits, and saves it as it changes.
import cli
import io
import screen_io { ScreenIo }
import system
import terminal
import time { Date }
import zone { Zone }
import extra/term_ui as ui
import extra/tui { Style }
import ./app { App }
import ./archive_file { ArchiveFile }
import ./importing
import ./printing
import ./saving
import ./view

// Shows which folders keep boxes in storage, and plans their repacking.
// ARCHIVE is a JSON file, which is created at the first change.
data Options {
  archive: cli.File,
  spreadsheet: cli.File?,  // first add the folders in this CSV file
  slips: cli.File?,        // print slips to this file, and not to slips.txt
}

Options is cli.Cli {
  archive as "ARCHIVE", spreadsheet as "--import CSV", slips as "--slips FILE"
}

// How long the program has to finish after a signal such as SIGTERM.
const time_to_stop = 5s
const save_interval = 250ms
const warning = Style { color: :red, bold: true, reverse: true }

type Failure { message: Text }

type State { app: App, file: ArchiveFile }

fn today_in(local: Zone) -> Date { local.to_local(Clock.now()).date }

fn load(options: Options, today: Date) -> State {
  (file, records) = archive_file.open(options.archive.path()) catch e {
    fail Failure { message: "can't read the archive: {e.message}" }
  }

  var state = State { app: App.new(records, today), file }
  spreadsheet = options.spreadsheet else return state
  text = io.read_text(spreadsheet.path()) catch e {
    fail Failure { message: "nothing was imported: {e}" }
  }

  enlarged = importing.with_rows(state.app.records, text) catch e {
    fail Failure { message: "nothing was imported: {e.message}" }
  }

  saving.look(edit state.app, edit state.file)
  state.app.make(:imported(enlarged)) catch e {
    fail Failure { message: "nothing was imported: {e}" }
  }

  state
}

// Each check of the file here guards one rule, which its comment gives.
fn show(edit state: App, edit file: ArchiveFile, options: Options, local: Zone) {
  // A change is saved before it's shown, so that no other window can start from the old file after
  // that.
  if state.standing is :just_changed { saving.save(edit state, edit file) }

  // Any key may make a change, which has to be refused if someone else has made one, however
  // lately.
  ui.intercept_keys(_ => {
    saving.look(edit state, edit file)
    false
  })

  match state.standing {
    :in_step | :just_changed => {}
    :not_saved(mismatch) => ui.label("NOT SAVED: {mismatch.message}", style: warning)
    :out_of_date(mismatch) => ui.label("OUT OF DATE: {mismatch.message}", style: warning)
  }

  // A destruction is refused while there's unsaved work, but not for a failure that's over.
  view.show(edit state, sync_file: (edit current) => saving.sync(edit current, edit file))
  if copy state.screen is :slips(lines) and ui.is_pressed(:char('p')) {
    path: Path = options.slips?.path() else "slips.txt"
    state.notice = printing.print_slips(edit state, edit file, path, lines)
  }

  // With no key pressed, a save that failed is still tried again, and a warning comes and goes.
  if ui.every("save", save_interval) {
    saving.sync(edit state, edit file)
    today = today_in(local)
    if today != state.today { state.set_today(today) }
  }
}

fn run(options: Options) -> ui.Ending {
  local = zone.local(system.time_zone()) catch e {
    fail Failure { message: "can't tell the date: {e}" }
  }

  var state = load(options, today_in(local))
  (ending, received) = terminal.full_screen(time_to_stop, screen => with ScreenIo = screen.io() {
    ui.run(
      edit state,
      ui.Options { uses_alt: false },
      (edit draft, edit provider) => with ui.View = edit provider {
        show(edit draft.app, edit draft.file, options, local)
      },
    )
  }) catch e {
    fail Failure { message: "can't use the terminal: {e}" }
  }

  // If a signal stopped the program, it exits by that signal once main has returned.
  if received is some(signal) { Signals.exit_with_signal(signal) }

  saving.sync(edit state.app, edit state.file)
  if state.app.standing is :not_saved(mismatch) {
    Console.print(archive_file.encode(state.app.records))
    fail Failure { message: "can't save the archive, so it's printed above: {mismatch.message}" }
  }

  ending
}

fn main() -> u8 {
  options = cli.read<Options>("repacker") catch e { return cli.report(e) }
  ending = run(options) catch failure {
    return io.report(1, "repacker: {system.unquoted_line(failure.message)}")
  }

  match ending {
    :quit => 0
    :interrupted => 130  // as a shell reports Ctrl-C
  }
}
