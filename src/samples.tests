// Helpers that the tests share.
import time { Date }
import ./archive { Archive, Listing }
import ./billing { Rates }
import ./folder { EventDate, Folder, Millimetres, Retention }

pub const today = Date { year: 2027, month: 1, day: 6 }

pub fn day(text: Str) -> EventDate {
  EventDate.of(Date.read(text) else panic("{text} isn't a date")) else panic("{text} is too late")
}

// Returns a folder whose event was on 2020-01-15, and which is kept for this many years.
pub fn kept(id: Str, home: Str, years: Int, thickness: Millimetres = 10) -> Folder {
  retention = Retention.of(years * 12) else panic("that's too long")
  Folder { id, home, thickness, retention, event_date: day("2020-01-15") }
}

// Returns an archive of 100 mm boxes, in which each folder is at home.
pub fn shelved(labels: [Str], folders: [Folder]) -> Archive {
  listings = labels.map(label => Listing {
    label,
    capacity: 100,
    folders: folders.filter(item => item.home == label),
  })

  Archive.new(listings, Rates {}) catch e { panic("{e}") }
}

// Returns text such as "A: 1 2; B: 3".
pub fn contents(records: Archive) -> Text {
  records.boxes
    .map(box => "{box.label}:" + box.folders.map(item => " {item.id}").join(""))
    .join("; ")
}
