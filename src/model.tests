// The bill in the words of README.md and NOTES.md, worked out by turning a calendar's pages. It
// uses nothing of the program's but the rates and the folders' details.
import time { Date }
import ./archive { Archive }
import ./billing { Money }
import ./folder { Folder }

// A year, a month and a day, which the month may be too short to have.
type Day = (Int, Int, Int)

fn months_later(start: Day, count: Int) -> Day {
  var year = start.0 + count / 12, month = start.1
  for _ in 0..count % 12 {
    (year, month) = if month == 12 { (year + 1, 1) } else { (year, month + 1) }
  }

  (year, month, start.2)
}

fn next_first(day: Day) -> Day { months_later((day.0, day.1, 1), 1) }

fn last_day(item: Folder, end_of_wait: Day) -> Day {
  start = item.event_date else return months_later(end_of_wait, item.retention)
  var end = months_later((start.year, start.month, start.day), item.retention)
  if Date.of(end.0, end.1, end.2) is none { end = next_first(end) }
  if item.hold is not none and end < end_of_wait { end_of_wait } else { end }
}

pub type Model { records: Archive, charges_by_id: Map<Text, Int> }

pub fn Model.new(records: Archive, today: Date) -> Model {
  now: Day = (today.year, today.month, today.day)
  end_of_wait: Day = (now.0 + records.rates.wait_years, now.1, now.2)
  var charges_by_id = Map<Text, Int>()
  for item in records.boxes.flat_map(box => copy box.folders) {
    end = last_day(item, end_of_wait)
    var charges = 0, charge_day = next_first(now)
    while charge_day <= end {
      (charges, charge_day) = (charges + 1, next_first(charge_day))
    }

    charges_by_id[item.id] = charges
  }

  Model { records, charges_by_id }
}

// Returns the folders that each box is planned to hold.
pub fn Model.layout(self) -> List<List<Folder>> { @records.boxes.map(box => box.folders) }

// Returns the storage and the fees if the boxes were to hold these folders.
pub fn Model.bill(self, layout: [List<Folder>]) -> Money {
  rates = @records.rates
  var total: Money = 0, opened = Set<Text>()
  for at, folders in layout {
    total += rates.monthly * (folders.map(item => @charges_by_id[item.id]).max() else 0)
    for item in folders {
      if item.home == @records.boxes[at].label { continue }
      total += rates.folder_fee
      opened.extend([item.home, @records.boxes[at].label])
    }
  }

  total + rates.box_fee * opened.size
}

pub fn bill(records: Archive, today: Date) -> Money {
  model = Model.new(records, today)
  model.bill(model.layout())
}
