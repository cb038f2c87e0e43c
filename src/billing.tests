import ./model
import ./samples { Occasion, awaiting, day, held, kept, kept_from, today }

const rates = Rates {}

fn box_a(take folders: List<Folder>, shelved_count: Size) -> RecordsBox {
  RecordsBox.new("A", 100, folders, shelved_count) else panic("they fit")
}

test "a folder is paid for on the first of each month until it expires" {
  expect months_left(kept("F", "A", 8), rates, today) == 12
  expect months_left(kept("F", "A", 8), rates, day("2027-12-31")) == 1
  expect months_left(kept("F", "A", 8), rates, day("2028-01-01")) == 0
  expect months_left(kept("F", "A", 1), rates, today) == 0
}

test "holds and undated events are assumed to last for the wait" {
  expect months_left(held(kept("F", "A", 1)), rates, today) == 60
  expect months_left(held(kept("F", "A", 30)), rates, today) == 276
  expect months_left(awaiting(kept("F", "A", 7)), rates, today) == 60 + 84
  expect months_left(kept_from("F", "A", 1, 10, "2028-01-06"), rates, today) == 24
}

test "the wait is the one that the clerk has set" {
  years = each(1, 6, 999)
  chosen = Rates { wait_years: years }
  expired = kept("F", "A", 1)
  expect months_left(held(expired), chosen, today) == years * 12
  expect months_left(awaiting(expired), chosen, today) == years * 12 + 12
}

test "a folder's charges agree with the model, at the ends of months and years" {
  hold: Text? = each(none, "audit")
  now = each(Occasion.all).date()
  var starts: List<folder.EventDate?> = [none]
  for occasion in Occasion.all { starts.push(occasion.date()) }
  for event_date in starts {
    for retention in 0..=25 {
      var records =
        samples.shelved(["A"], [Folder { ..kept("F", "A", 0), retention, event_date, hold }])
      records.rates.wait_years = 1
      expect records.storage_cost(now) == model.bill(records, now)
    }
  }
}

test "a hold never makes a folder look cheaper" (item: Folder, any_rates: Rates, now: Date) {
  expect months_left(held(item), any_rates, now)
    >= months_left(Folder { ..item, hold: none }, any_rates, now)
}

test "one long-lived folder sets the cost of the whole box" {
  expect storage_cost(box_a([kept("1", "A", 8), kept("2", "A", 30)], 2), rates, today) == 165.60
  expect storage_cost(box_a([kept("1", "A", 8)], 1), rates, today) == 7.20
  expect storage_cost(box_a([], 0), rates, today) == 0
}

test "there's a fee for opening a box, and one for each folder that arrives" {
  expect handling_fees(box_a([kept("1", "A", 8)], 1), rates) == 0
  expect handling_fees(box_a([kept("1", "A", 8)], 2), rates) == 5.00
  expect handling_fees(box_a([kept("1", "B", 8), kept("2", "C", 8)], 2), rates) == 8.00
}

expect dollars(1234.5) == "$1,234.50"
expect dollars(-0.05) == "-$0.05"
