// repacker ARCHIVE [--import CSV] [--slips FILE]
//
// Shows the archive on the terminal until the clerk quits, and saves it as it changes.
import cli
import io
import screen_io { ScreenIo }
import system
import terminal
import time { Date }
import zone { Zone }
import extra/term_ui as ui
import extra/tui { Style }
import ./app { App, Notice }
import ./archive_file { ArchiveFile, Problem }
import ./importing
import ./slips_file
import ./standing { Mismatch }
import ./view

// Shows which folders keep boxes in storage, and plans their repacking.
// ARCHIVE is a JSON file, which is created at the first change.
data Options {
  archive: cli.File,
  spreadsheet: cli.File?,  // first add the folders in this CSV file
  slips: cli.File?,        // print slips to this file, and not to slips.txt
}

Options is cli.Cli {
  archive as "ARCHIVE", spreadsheet as "--import CSV", slips as "--slips FILE"
}

// How long the program has to finish after a signal such as SIGTERM.
const time_to_stop = 5s
const save_interval = 250ms
const warning = Style { color: :red, bold: true, reverse: true }

type Failure { message: Text }

type State { app: App, file: ArchiveFile }

fn today_in(local: Zone) -> Date { local.to_local(Clock.now()).date }

fn load(options: Options, today: Date) -> State {
  (file, records) = archive_file.open(options.archive.path()) catch e {
    fail Failure { message: "can't read the archive: {e.message}" }
  }

  var state = State { app: App.new(records, today), file }
  spreadsheet = options.spreadsheet else return state
  text = io.read_text(spreadsheet.path()) catch e {
    fail Failure { message: "nothing was imported: {e}" }
  }

  enlarged = importing.with_rows(state.app.records, text) catch e {
    fail Failure { message: "nothing was imported: {e.message}" }
  }

  state.look()
  state.app.check_can_change() catch e { fail Failure { message: "nothing was imported: {e}" } }
  state.app.commit(enlarged, "Imported the spreadsheet")
  state
}

// Looks for someone else's change.
fn State.look(edit self) {
  @file.check_current() catch found { return @app.note_look(found) }
  @app.note_look(none)
}

fn State.save(edit self) {
  @file.save(@app.records) catch failure { return @app.note_save(failure) }
  @app.note_save(none)
}

// Saves the clerk's changes. If there are none, it looks for someone else's.
fn State.sync(edit self) {
  if @app.standing.has_unsaved_work() { @save() } else { @look() }
}

// Saves that the slips are out, and then writes them. If either fails, they're out only if they
// were before.
fn State.hand_out(edit self, path: Path, lines: [Text]) -> Notice {
  proved require not @app.standing.is_overtaken()

  // No slip is written until the archive's file says that they're out.
  claim before slips_file.write(_, _) {
    last ArchiveFile.save(_, saved) returned _ and saved.slips_out_since is not none
  }

  var printed = copy @app, earlier_file = copy @file
  printed.mark_printed()
  outcome = {
    @file.save(printed.records)
    slips_file.write(path, lines)
  } catch e {
    // The archive is saved again only if the first save got through, since it may be read-only.
    if earlier_file.is_current() { @look() } else { @save() }
    reason = match e {
      Mismatch(mismatch) => mismatch.message
      Problem(problem) => problem.message
    }

    return :refused("Can't print the slips: {reason}")
  }

  printed.note_save(none)
  @app = printed
  match outcome {
    :written => :done("Printed the slips to {path.display()}.")
    :doubtful(problem) =>
      :refused("The slips count as out, but may not be in the file, so print them again: {problem}")
  }
}

fn State.print_slips(edit self, options: Options, lines: [Text]) -> Notice {
  // No paper is moved for a plan that the archive's file doesn't have.
  claim before slips_file.write(_, _) {
    last ArchiveFile.save returned _ or last ArchiveFile.check_current returned _
  }

  @sync()
  @app.check_can_change() catch e { return :refused("Can't print the slips. {e}") }
  if @app.standing is :not_saved(mismatch) | :out_of_date(mismatch) {
    return :refused(
      "Can't print the slips, since the archive may not have this plan: {mismatch.message}"
    )
  }

  path: Path = options.slips?.path() else "slips.txt"
  slips_file.check_replaceable(path) catch e {
    return :refused("Can't print the slips: {e.message}")
  }

  @hand_out(path, lines)
}

fn show(edit state: State, options: Options, local: Zone) {
  // A change is saved before it's shown, so that no other window can start from the old file after
  // that. If the save fails, the timer tries again.
  if state.app.standing is :just_changed { state.sync() }

  // Any key may make a change, which can't go by the timer's last look at the file. A destruction
  // also needs any unsaved work to be saved.
  ui.intercept_keys(event => {
    if event is :key(:char('d' | 'D' | 'y'), _) and state.app.form is none { state.sync() }
    state.look()
    false
  })

  match state.app.standing {
    :in_step | :just_changed => {}
    :not_saved(mismatch) => ui.label("NOT SAVED: {mismatch.message}", style: warning)
    :out_of_date(mismatch) => ui.label("OUT OF DATE: {mismatch.message}", style: warning)
  }

  view.show(edit state.app)
  if copy state.app.screen is :slips(lines) and ui.is_pressed(:char('p')) {
    state.app.notice = state.print_slips(options, lines)
  }

  if ui.every("save", save_interval) {
    state.sync()
    today = today_in(local)
    if today != state.app.today { state.app.set_today(today) }
  }
}

fn run(options: Options) -> ui.Ending {
  local = zone.local(system.time_zone()) catch e {
    fail Failure { message: "can't tell the date: {e}" }
  }

  var state = load(options, today_in(local))
  (ending, received) = terminal.full_screen(time_to_stop, screen => with ScreenIo = screen.io() {
    ui.run(
      edit state,
      ui.Options { uses_alt: false },
      (edit draft, edit provider) => with ui.View = edit provider {
        show(edit draft, options, local)
      },
    )
  }) catch e {
    fail Failure { message: "can't use the terminal: {e}" }
  }

  // If a signal stopped the program, it exits by that signal once main has returned.
  if received is some(signal) { Signals.exit_with_signal(signal) }

  state.sync()
  if state.app.standing is :not_saved(mismatch) {
    Console.print(archive_file.encode(state.app.records))
    fail Failure { message: "can't save the archive, so it's printed above: {mismatch.message}" }
  }

  ending
}

fn main() -> u8 {
  options = cli.read<Options>("repacker") catch e { return cli.report(e) }
  ending = run(options) catch failure {
    return io.report(1, "repacker: {system.unquoted_line(failure.message)}")
  }

  match ending {
    :quit => 0
    :interrupted => 130  // as a shell reports Ctrl-C
  }
}
