// What a box will cost from today on: its storage, and the fees for repacking it.
import time { Date }
import ./boxes { RecordsBox }
import ./folder { Folder, month_number, period_end }

pub type Money = Decimal(2)
pub type Price = Money where 0 <= it <= 10_000
pub type WaitYears = Int where 1 <= it <= 999

pub data Rates {
  // The charge for one box, which is made on the first of each month.
  monthly: Price = 0.60,
  box_fee: Price = 5.00,
  folder_fee: Price = 1.50,
  // The bill assumes that holds are lifted, and undated events happen, this long from today.
  wait_years: WaitYears = 5,
}

// Counts the firsts of the month that are after today, and no later than this day.
spec fn charges_through(day: Date, today: Date) -> Int {
  max(12 * (day.year - today.year) + day.month - today.month, 0)
}

// Returns how many more monthly charges there will be before this folder may be destroyed.
pub fn months_left(item: Folder, rates: Rates, today: Date) -> Int {
  claim result >= 0

  // It's paid for through the month of the date that the clerk is shown.
  claim if item.expiry(today) is some(day) { result == charges_through(day, today) }

  // A folder with no such date is priced by the wait that the clerk has set.
  spec hold_months = if item.hold is none { 0 } else { 12 * rates.wait_years }
  claim result == match item.event_date {
    some(day) => max(charges_through(period_end(day, item.retention), today), hold_months)
    none => 12 * rates.wait_years + item.retention
  }

  wait = rates.wait_years * 12
  start = item.event_date else return wait + item.retention
  until_expiry = month_number(period_end(start, item.retention)) - month_number(today)
  max(until_expiry, if item.hold is none { 0 } else { wait })
}

// Returns how many more monthly charges there will be for a box of these folders.
pub fn box_months(folders: [Folder], rates: Rates, today: Date) -> Int {
  // A box is paid for as long as its longest-lived folder, and an empty one isn't paid for.
  claim every item in folders { months_left(item, rates, today) <= result }
  claim result == 0 or any item in folders { months_left(item, rates, today) == result }

  var longest = 0
  for item in folders { longest = max(longest, months_left(item, rates, today)) }
  longest
}

pub fn storage_cost(box: RecordsBox, rates: Rates, today: Date) -> Money {
  // The bank isn't billed for a month after the box's disposal date, and no month before is missed.
  claim if boxes.disposal(box.folders, today) is :on(day) {
    result == rates.monthly * charges_through(day, today)
  }

  rates.monthly * box_months(box.folders, rates, today)
}

// The fees are for where the folders end up, so a move that's taken back costs nothing.
pub fn handling_fees(box: RecordsBox, rates: Rates) -> Money {
  if box.needs_repacking() { rates.box_fee + rates.folder_fee * box.arrival_count() } else { 0 }
}

pub fn dollars(amount: Money) -> Text {
  sign = if amount < 0 { "-" } else { "" }
  "{sign}${amount.abs().text().with_commas()}"
}

// Returns true if the box's cost rests on the assumed wait.
pub fn is_estimate(box: RecordsBox, today: Date) -> Bool { boxes.has_undated(box.folders, today) }

// Returns what goes before a figure to show whether it rests on the assumed wait.
pub fn estimate_mark(is_estimated: Bool) -> Str {
  if is_estimated { "~" } else { "" }
}
