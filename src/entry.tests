test "a retention is in years unless it says months" {
  expect retention(each("7", "7y", " 7 Years ", "84m", "84 months")) == 84
  expect retention("0") == 0
  expect retention(retention_text(1000)) == 1000
  expect retention(each("", "y", "-1", "1.5", "7 days", "1000", "999999999999999999")) is none
}

test "numbers and dates are checked" {
  expect millimetres("size", each("0", "100000", "2.5", "")) fails Invalid { .. }
  expect price("fee", "$1.5") == 1.50
  expect price("fee", each("-1", "0.005", "10000.01", "")) fails Invalid { .. }
  expect wait_years(each("0", "1000")) fails Invalid { .. }
  expect event_date(each("2023-02-29", "3/4/2020", "9001-01-01")) fails Invalid { .. }
  expect name("a\nb") fails Invalid { .. }
}

test "a doubtful hold is a hold" {
  expect hold(each("", " ", "No", "FALSE")) is none
  expect hold("no idea") == "no idea" and hold("?") == "?"
  expect hold(each("yes", "Y", "TRUE", "1", "x")) is not none
}

test "a folder's fields read back as they were, unless its event is before 1920" (
  thickness: Millimetres,
  months: Retention,
  start: EventDate?,
  is_held: Bool,
) {
  item = Folder {
    id: "F-1",
    title: "Prêts, 2019",
    thickness,
    retention: months,
    event: "loan repaid",
    event_date: start,
    hold: if is_held { "audit" } else { none },
    home: "A",
  }

  if start is some(day) and day < Date { year: 1920, month: 1, day: 1 } {
    expect FolderFields.of(item).read("A") fails Invalid { .. }
  } else {
    expect FolderFields.of(item).read("A") == item
  }
}
