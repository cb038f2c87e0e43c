// Reads what a clerk types, whether that's in a form or in a spreadsheet.
import time { Date }
import unicode
import ./billing { Money, Price, WaitYears }
import ./folder { EventDate, Folder, Millimetres, Retention }
import ./gathering { BoxLimit }
import ./labels { Series }

pub data Invalid { message: Text }

pub data FolderFields {
  id: Text = "",
  title: Text = "",
  thickness: Text = "",
  retention: Text = "",
  event: Text = "",
  event_date: Text = "",
  hold: Text = "",
}

// A name has to be on one line of the screen or of a slip.
pub fn name(text: Str) -> Text {
  trimmed = unicode.trim(text)
  if trimmed.chars.any(char => char.is_unsafe_to_print()) {
    fail Invalid { message: "Text can't have a line break or another control character." }
  }

  trimmed
}

pub fn millimetres(what: Str, text: Str) -> Millimetres {
  if text.trim().to_int() is some(number) and Millimetres.of(number) is some(size) { return size }
  fail Invalid { message: "The {what} has to be a whole number of mm, from 1 to 99,999." }
}

pub fn price(what: Str, text: Str) -> Price {
  if Money.read(text.trim().trim_prefix("$")) is some(amount) and Price.of(amount) is some(valid) {
    return valid
  }

  fail Invalid { message: "The {what} has to be dollars and cents, from 0 to 10000." }
}

pub fn wait_years(text: Str) -> WaitYears {
  if text.trim().to_int() is some(number) and WaitYears.of(number) is some(years) { return years }
  fail Invalid { message: "The wait has to be a whole number of years, from 1 to 999." }
}

pub fn first_label(text: Str) -> Series {
  Series.starting_at(name(text))
    else fail Invalid { message: "The first new label has to end in a number, as G-1 does." }
}

pub fn box_limit(text: Str) -> BoxLimit? {
  if text.is_blank() { return none }
  if text.trim().to_int() is some(number) and BoxLimit.of(number) is some(limit) { return limit }
  fail Invalid { message: "The most boxes has to be a whole number from 1 up, or blank." }
}

table months_in(unit: Str) -> Int? {
  "" or "y" or "year" or "years" => 12
  "m" or "month" or "months"     => 1
  else                           => none
}

// Reads a period such as "7", "7y" or "25 months". A bare number is years.
fn retention(text: Str) -> Retention? {
  (digits, unit) = split_number(text.trim())
  months = try (try digits.to_int()).checked_mul(try months_in(unit.trim().lower_ascii()))
  Retention.of(months)
}

fn split_number(text: Str) -> (Str, Str) {
  end = text.bytes.find_where(byte => not byte.is_digit()) else text.size
  (text[..end], text[end..])
}

// This has to read back, so it has no comma after the thousands.
pub fn retention_text(months: Retention) -> Text {
  if months % 12 == 0 { return (months / 12).with_noun("year", "years") }
  if months == 1 { "1 month" } else { "{months} months" }
}

// An earlier date is a slip, or another system's "no date". This isn't in EventDate, because a
// saved archive that has one still has to open.
const first_event_year = 1920

fn event_date(text: Str) -> EventDate? {
  if text.is_blank() { return none }
  if Date.read(text.trim()) is some(date) and EventDate.of(date) is some(valid) {
    if valid.year >= first_event_year { return valid }
    fail Invalid {
      message: "The event's date can't be before {first_event_year}-01-01. If the event is awaited, leave its date blank.",
    }
  }

  fail Invalid { message: "The event's date has to be like 2024-03-31, or blank if it's awaited." }
}

// Anything but a plain "no" is the reason for a hold, so that a doubtful entry keeps the folder.
fn hold(text: Str) -> Text? {
  reason = name(text)
  if reason.lower_ascii() is "" | "no" | "n" | "none" | "false" { none } else { reason }
}

pub fn FolderFields.read(self, home: Str) -> Folder {
  // No placeholder for "no date" gets in, to make a folder look long expired.
  claim if succeeds and result.event_date is some(start) { start.year >= 1920 }

  Folder {
    id: name(@id),
    title: name(@title),
    thickness: millimetres("thickness", @thickness),
    retention: retention(@retention) else fail Invalid {
      message: "The retention has to be like 7 years or 25 months, up to 999 years.",
    },
    event: name(@event),
    event_date: event_date(@event_date),
    hold: hold(@hold),
    home,
  }
}

pub fn FolderFields.of(item: Folder) -> FolderFields {
  FolderFields {
    id: item.id,
    title: item.title,
    thickness: "{item.thickness}",
    retention: retention_text(item.retention),
    event: item.event,
    event_date: if item.event_date is some(date) { "{date}" } else { "" },
    hold: item.hold else "",
  }
}
