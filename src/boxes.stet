// A box of folders: what fits in it, and when it may be destroyed.
import time { Date }
import ./folder { Folder, Millimetres }

pub type RecordsBox {
  pub readonly label: Text,
  pub readonly capacity: Millimetres,
  pub readonly folders: List<Folder> = [],
}
  // A box never holds more than fits in it.
  claim @folders.sum(item => item.thickness) <= @capacity

pub type Disposal = on(Date) | held | awaiting_event | empty

pub fn thickness(folders: [Folder]) -> Int { folders.sum(item => item.thickness) }

// Returns none if the folders don't fit.
pub fn RecordsBox.new(
  label: Str,
  capacity: Millimetres,
  take folders: List<Folder>,
) -> RecordsBox? {
  claim (result is none) == (thickness(old folders) > capacity)

  if thickness(folders) > capacity { return none }
  RecordsBox { label, capacity, folders }
}

pub fn RecordsBox.room(self) -> Int { @capacity - thickness(@folders) }

pub fn disposal(folders: [Folder], today: Date) -> Disposal {
  // There's no date while any folder is on hold or awaiting its event.
  claim (result is :on(_))
    == (folders.size > 0
      and every item in folders { item.hold is none and not item.is_awaiting_event(today) })

  // Otherwise it's the date of the latest folder.
  claim if result is :on(day) {
    (every item in folders { item.expiry(today) is some(end) and end <= day })
      and any item in folders { item.expiry(today) == day }
  }

  if folders.any(item => item.hold is not none) { return :held }
  var latest: Date? = none
  for item in folders {
    end = item.expiry(today) else return :awaiting_event
    if not (latest is some(day) and end <= day) { latest = end }
  }

  if latest is some(day) { :on(day) } else { :empty }
}
