// Compares a window with its archive's file, and saves it there. `show` in main.stet says when.
import ./app { App }
import ./archive_file { ArchiveFile }

// Looks for someone else's change. This is quick, and saves nothing.
pub fn look(edit state: App, edit file: ArchiveFile) {
  file.check_current() catch found { return state.note_look(found) }
  state.note_look(none)
}

pub fn save(edit state: App, edit file: ArchiveFile) {
  file.save(state.records) catch failure { return state.note_save(failure) }
  state.note_save(none)
}

// Saves any unsaved work, or else looks. Either way, the window's standing is then up to date.
pub fn sync(edit state: App, edit file: ArchiveFile) {
  if state.standing.has_unsaved_work() {
    save(edit state, edit file)
  } else {
    look(edit state, edit file)
  }
}
