import ./samples { awaiting, day, held, kept, today }

test "a period ends on its anniversary" {
  expect period_end(day("2020-03-15"), 84) == day("2027-03-15")
  expect period_end(day("2020-12-31"), 25) == day("2023-01-31")
  expect period_end(day("2020-03-15"), 0) == day("2020-03-15")
  expect "{period_end(day("9000-12-31"), 999 * 12)}" == "9999-12-31"
}

test "a short month doesn't cut a period short" {
  expect period_end(day("2020-02-29"), 12) == day("2021-03-01")
  expect period_end(day("2020-02-29"), 48) == day("2024-02-29")
  expect period_end(day("2020-08-31"), 1) == day("2020-10-01")
}

test "every period has an end" (start: EventDate, retention: Retention) {
  expect start.months_until(period_end(start, retention)) == retention
}

test "a folder has no expiry on hold, or until the day of its event" {
  ledger = kept("F", "A", 7)
  expect ledger.expiry(today) == day("2027-01-15")
  expect held(ledger, "Smith v. Bank").expiry(today) is none
  expect awaiting(ledger).expiry(today) is none
  expect ledger.expiry(day("2020-01-14")) is none
  expect ledger.expiry(day("2020-01-15")) == day("2027-01-15")
}
