// Helpers that the tests share.
import time { Date }
import ./folder { EventDate, Folder, Millimetres, Retention }

pub const today = Date { year: 2027, month: 1, day: 6 }

pub fn day(text: Str) -> EventDate {
  EventDate.of(Date.read(text) else panic("{text} isn't a date")) else panic("{text} is too late")
}

// Returns a folder whose event was on 2020-01-15, and which is kept for this many years.
pub fn kept(id: Str, home: Str, years: Int, thickness: Millimetres = 10) -> Folder {
  retention = Retention.of(years * 12) else panic("that's too long")
  Folder { id, home, thickness, retention, event_date: day("2020-01-15") }
}
