// A box of folders: what fits in it, and when it may be destroyed.
import time { Date }
import ./folder { Folder, Millimetres }

pub type RecordsBox {
  pub readonly label: Text,
  pub readonly capacity: Millimetres,
  // What the box will hold once the planned moves have been made.
  pub readonly folders: List<Folder>,
  // How many folders it holds now, before those moves.
  pub readonly shelved_count: Size,
}
  // A box never holds more than fits in it.
  claim @folders.sum(item => item.thickness) <= @capacity

pub type Disposal = on(Date) | held | awaiting_event | empty

pub fn thickness(folders: [Folder]) -> Int { folders.sum(item => item.thickness) }

// Returns true if a box of these folders would have no disposal date, though it isn't empty.
pub fn has_undated(folders: [Folder], today: Date) -> Bool {
  folders.any(item => item.is_undated(today))
}

// Returns none if the folders don't fit.
pub fn RecordsBox.new(
  label: Str,
  capacity: Millimetres,
  take folders: List<Folder>,
  shelved_count: Size,
) -> RecordsBox? {
  claim (result is none) == (thickness(old folders) > capacity)

  if thickness(folders) > capacity { return none }
  RecordsBox { label, capacity, folders, shelved_count }
}

// Returns how many folders are to be moved into this box.
pub fn RecordsBox.arrival_count(self) -> Size { @folders.count(item => item.home != @label) }

// Returns true if any folder is to be moved into this box or out of it.
pub fn RecordsBox.needs_repacking(self) -> Bool {
  @arrival_count() > 0 or @folders.size != @shelved_count
}

// Returns true if the box is empty both as shelved and as planned.
pub fn RecordsBox.is_vacant(self) -> Bool { @shelved_count == 0 and @folders.is_empty() }

// Returns true if the box's disposal date, as planned, is today or earlier.
pub fn RecordsBox.is_due(self, today: Date) -> Bool {
  disposal(@folders, today) is :on(day) and day <= today
}

pub fn RecordsBox.room(self) -> Int { @capacity - thickness(@folders) }

pub fn disposal(folders: [Folder], today: Date) -> Disposal {
  // There's no date while any folder is on hold or awaiting its event.
  claim (result is :on(_))
    == (folders.size > 0
      and every item in folders { item.hold is none and not item.is_awaiting_event(today) })

  // Otherwise it's the date of the latest folder.
  claim if result is :on(day) {
    (every item in folders { item.expiry(today) is some(end) and end <= day })
      and any item in folders { item.expiry(today) == day }
  }

  if folders.any(item => item.hold is not none) { return :held }
  var latest: Date? = none
  for item in folders {
    end = item.expiry(today) else return :awaiting_event
    if not (latest is some(day) and end <= day) { latest = end }
  }

  if latest is some(day) { :on(day) } else { :empty }
}
