// Helpers for the tests that type keys at the view and read its screen, with no terminal or files.
import time { Date }
import extra/term_ui as ui
import extra/tui
import ./app { App }
import ./archive { Archive }
import ./billing { Money }
import ./importing
import ./model
import ./samples { kept, shelved, today }
import ./view

// A desk has no file, so it just counts the changes that a window would have saved.
pub data Desk { state: App, session: ui.Session, save_count: Int = 0 }

pub fn desk_with(take records: Archive, date: Date = today) -> Desk {
  Desk { state: App.new(records, date), session: ui.Session.new((80, 24)) }
}

pub fn desk_importing(spreadsheet: Str, date: Date = today) -> Desk {
  desk_with(importing.with_rows(Archive.empty(), spreadsheet), date)
}

// A is kept by one folder, B is long-lived and has room for it, and C is due.
pub fn small_desk() -> Desk {
  records = shelved(
    ["A", "B", "C"],
    [kept("A1", "A", 8, 80), kept("A2", "A", 30), kept("B1", "B", 30, 90), kept("C1", "C", 3, 95)],
  )
  desk_with(records)
}

// A, B and C are full, and each is kept by one folder. D outlasts them all, and E only some.
pub fn busy_desk() -> Desk {
  folders = [
    kept("A1", "A", 3, 90),
    kept("A2", "A", 30),
    kept("B1", "B", 3, 90),
    kept("B2", "B", 20),
    kept("C1", "C", 3, 90),
    kept("C2", "C", 10),
    kept("D1", "D", 40, 70),
    kept("E1", "E", 15, 70),
  ]
  desk_with(shelved(["A", "B", "C", "D", "E"], folders))
}

fn Desk.render(edit self) -> tui.Frame {
  @session.render((edit provider) => with ui.View = edit provider {
    if @state.standing is :just_changed {
      @state.note_save(none)
      @save_count += 1
    }

    view.show(edit @state, sync_file: (edit _) => {})
  })
}

// Types the keys, and returns the text on the screen.
pub fn Desk.press(edit self, keys: Str) -> Text {
  @session.send_keys(keys, uses_alt: false)
  @render().text()
}

pub fn Desk.highlighted(edit self) -> Text { ui.highlighted_text(@render()) }

// Returns the words of the row that's highlighted.
pub fn Desk.selected_words(edit self) -> Text { @highlighted().words().list().join(" ") }

pub fn Desk.bill(self) -> Money { model.bill(@state.records, @state.today) }

// Returns the screen with single spaces, and " / " between its lines.
pub fn words_of(screen: Str) -> Text {
  screen.lines().map(text => text.words().list().join(" ")).join(" / ")
}
