// How the records in a window compare with the archive's file. This is all that a window knows of
// it.

// Why the file may not have the window's records. The window is overtaken if the file was last seen
// with someone else's change, and not if it has merely gone, or can't be read or written.
pub data Mismatch { message: Text, is_overtaken: Bool }

pub type Standing =
  | in_step
  // There's a change that no save has been tried for. This is never on the screen.
  | just_changed
  // Nothing of the clerk's is unsaved, but the file has changed, has gone or can't be read.
  | out_of_date(Mismatch)
  // The latest save failed.
  | not_saved(Mismatch)

pub fn Standing.is_overtaken(self) -> Bool {
  self is :out_of_date(mismatch) | :not_saved(mismatch) and mismatch.is_overtaken
}

pub fn Standing.has_unsaved_work(self) -> Bool { self is :just_changed | :not_saved(_) }

// While saves are failing, a further change waits for the next retry.
pub fn Standing.note_change(edit self) {
  if self is not :not_saved(_) { self = :just_changed }
}

pub fn Standing.note_save(edit self, failure: Mismatch?) {
  self = if failure is some(mismatch) { :not_saved(mismatch) } else { :in_step }
}

// While there's unsaved work, that stays the warning.
pub fn Standing.note_look(edit self, found: Mismatch?) {
  // Only a save can make work count as saved.
  claim @has_unsaved_work() == (old self).has_unsaved_work()

  // Someone else's change is never passed over, unless a save is about to find it.
  claim self is :just_changed or @is_overtaken() == (found?.is_overtaken == true)

  self = match self {
    :in_step | :out_of_date(_) => if found is some(mismatch) {
      :out_of_date(mismatch)
    } else {
      :in_step
    }
    :just_changed => :just_changed
    :not_saved(failure) =>
      :not_saved(Mismatch { ..failure, is_overtaken: found?.is_overtaken == true })
  }
}
