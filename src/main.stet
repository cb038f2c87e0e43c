// repacker ARCHIVE [--import CSV] [--slips FILE]
//
// Shows the archive on the terminal until the clerk quits, and saves it as it changes.
import cli
import io
import screen_io { ScreenIo }
import system
import terminal
import time { Date }
import zone { Zone }
import extra/term_ui as ui
import extra/tui { Style }
import ./app { App, Notice, Standing }
import ./archive_file { ArchiveFile }
import ./importing
import ./slips_file
import ./view

// Shows which folders keep boxes in storage, and plans their repacking.
// ARCHIVE is a JSON file, which is created at the first change.
data Options {
  archive: cli.File,
  spreadsheet: cli.File?,  // first add the folders in this CSV file
  slips: cli.File?,        // print slips to this file, and not to slips.txt
}

Options is cli.Cli {
  archive as "ARCHIVE", spreadsheet as "--import CSV", slips as "--slips FILE"
}

// How long the program has to finish after a signal such as SIGTERM.
const time_to_stop = 5s
const save_interval = 250ms
const warning = Style { color: :red, bold: true, reverse: true }

type Failure { message: Text }

type State {
  app: App,
  file: ArchiveFile,
  // This is none if the file has a printing that failed, and so has to be put back.
  saved_revision: Int? = 0,
}

fn today_in(local: Zone) -> Date { local.to_local(Clock.now()).date }

fn load(options: Options, today: Date) -> State {
  (file, records) = archive_file.open(options.archive.path()) catch e {
    fail Failure { message: "can't read the archive: {e.message}" }
  }

  var state = State { app: App.new(records, today), file }
  spreadsheet = options.spreadsheet else return state
  text = io.read_text(spreadsheet.path()) catch e {
    fail Failure { message: "nothing was imported: {e}" }
  }

  enlarged = importing.with_rows(state.app.records, text) catch e {
    fail Failure { message: "nothing was imported: {e.message}" }
  }

  state.look()
  state.app.check_can_change() catch e { fail Failure { message: "nothing was imported: {e}" } }
  state.app.commit(enlarged, "Imported the spreadsheet")
  state
}

fn State.is_saved(self) -> Bool { @app.revision == @saved_revision }

// Looks for someone else's change. While there's unsaved work, that stays the warning.
fn State.look(edit self) {
  var standing: Standing = :in_step
  @file.check_current() catch e { standing = :out_of_date(e.message) }
  @app.set_overtaken(@file.is_overtaken)
  if @is_saved() { @app.standing = standing }
}

// Saves the clerk's changes. If there are none, it looks for someone else's.
fn State.sync(edit self) {
  if @is_saved() { return @look() }
  @app.standing = :in_step
  @file.save(@app.records) catch e { @app.standing = :not_saved(e.message) }
  @app.set_overtaken(@file.is_overtaken)
  if @app.standing is :in_step { @saved_revision = @app.revision }
}

// Saves that the slips are out, and then writes them. If either fails, they're out only if they
// were before.
fn State.hand_out(edit self, path: Path, lines: [Text]) -> Notice {
  proved require not @app.is_overtaken

  // No slip is written until the archive's file says that they're out.
  claim before slips_file.write(_, _) {
    last ArchiveFile.save(_, saved) returned _ and saved.slips_out_since is not none
  }

  var printed = copy @app, earlier_file = copy @file
  printed.mark_printed()
  outcome = {
    @file.save(printed.records)
    slips_file.write(path, lines)
  } catch e {
    // The archive is saved again only if the first save got through, since it may be read-only.
    earlier_file.check_current() catch _ { @saved_revision = none }
    @sync()
    return :refused("Can't print the slips: {e.message}")
  }

  @saved_revision = printed.revision
  @app = printed
  match outcome {
    :written => :done("Printed the slips to {path.display()}.")
    :doubtful(problem) =>
      :refused("The slips count as out, but may not be in the file, so print them again: {problem}")
  }
}

fn State.print_slips(edit self, options: Options, lines: [Text]) -> Notice {
  // No paper is moved for a plan that the archive's file doesn't have.
  claim before slips_file.write(_, _) {
    last ArchiveFile.save returned _ or last ArchiveFile.check_current returned _
  }

  @sync()
  @app.check_can_change() catch e { return :refused("Can't print the slips. {e}") }
  if @app.standing is :not_saved(problem) | :out_of_date(problem) {
    return :refused("Can't print the slips, since the archive may not have this plan: {problem}")
  }

  path: Path = options.slips?.path() else "slips.txt"
  slips_file.check_replaceable(path) catch e {
    return :refused("Can't print the slips: {e.message}")
  }

  @hand_out(path, lines)
}

fn show(edit state: State, options: Options, local: Zone) {
  // A change is saved before it's shown, so that no other window can start from the old file after
  // that. If the save fails, the timer tries again.
  if not state.is_saved() and state.app.standing is not :not_saved(_) { state.sync() }

  // Any key may make a change, which can't go by the timer's last look at the file. A destruction
  // also needs any unsaved work to be saved.
  ui.intercept_keys(event => {
    if event is :key(:char('d' | 'D' | 'y'), _) and state.app.form is none { state.sync() }
    state.look()
    false
  })

  match state.app.standing {
    :in_step => {}
    :not_saved(problem) => ui.label("NOT SAVED: {problem}", style: warning)
    :out_of_date(problem) => ui.label("OUT OF DATE: {problem}", style: warning)
  }

  view.show(edit state.app)
  if copy state.app.screen is :slips(lines) and ui.is_pressed(:char('p')) {
    state.app.notice = state.print_slips(options, lines)
  }

  if ui.every("save", save_interval) {
    state.sync()
    today = today_in(local)
    if today != state.app.today { state.app.set_today(today) }
  }
}

fn run(options: Options) -> ui.Ending {
  local = zone.local(system.time_zone()) catch e {
    fail Failure { message: "can't tell the date: {e}" }
  }

  var state = load(options, today_in(local))
  (ending, received) = terminal.full_screen(time_to_stop, screen => with ScreenIo = screen.io() {
    ui.run(
      edit state,
      ui.Options { uses_alt: false },
      (edit draft, edit provider) => with ui.View = edit provider {
        show(edit draft, options, local)
      },
    )
  }) catch e {
    fail Failure { message: "can't use the terminal: {e}" }
  }

  // If a signal stopped the program, it exits by that signal once main has returned.
  if received is some(signal) { Signals.exit_with_signal(signal) }

  state.sync()
  if state.app.standing is :not_saved(problem) {
    Console.print(archive_file.encode(state.app.records))
    fail Failure { message: "can't save the archive, so it's printed above: {problem}" }
  }

  ending
}

fn main() -> u8 {
  options = cli.read<Options>("repacker") catch e { return cli.report(e) }
  ending = run(options) catch failure {
    return io.report(1, "repacker: {system.unquoted_line(failure.message)}")
  }

  match ending {
    :quit => 0
    :interrupted => 130  // as a shell reports Ctrl-C
  }
}
