import ./samples { held, kept, kept_from, shelved, today }

const rates = Rates {}

const layout = Layout {
  name_width: 12,
  size_width: 9,
  bar_width: 10,
  cost_width: 10,
  scale_months: 276,
}

fn box_of(folders: [Folder]) -> RecordsBox { shelved(["A"], folders).boxes[0] }

fn box_with_years(years: [Int]) -> RecordsBox {
  box_of(years.map(span => kept("F{span}", "A", span)))
}

fn plain(runs: [Run]) -> Text { runs.map(run => run.text).join("") }

test "the outline shows which folder keeps the box, and for how long" {
  box = box_with_years([3, 30, 9])
  expect plain(box_line(box, false, layout, rates, today))
    == "▾ A            30/100  2050-01-15  ━═════════   $165.60"
  expect plain(folder_line(box, 0, layout, rates, today))
    == "    F3             10  2023-01-15  expired   "
  expect plain(folder_line(box, 1, layout, rates, today))
    == "  ◆ F30            10  2050-01-15  ━═════════"
  expect box_summary(box, rates, today)
    == "◆ F30 alone keeps A 21 years longer, which costs $151.20."
}

test "stragglers are those beyond the longest gap" {
  expect stragglers(box_with_years([8, 9, 29, 30]), rates, today)
    == Stragglers { count: 2, rest_months: 24, extra_months: 252 }
  expect stragglers(box_with_years([30]), rates, today) is none
  expect stragglers(box_with_years([1, 2, 3]), rates, today) is none
  expect stragglers(box_with_years([]), rates, today) is none
}

test "a box on hold shows no date, and its cost is an estimate" {
  item = held(kept("F", "A", 1))
  expect plain(box_line(box_of([item]), true, layout, rates, today))
    == "▸ A            10/100  on hold     ━━━?         ~$36.00"
  expect folder_summary(item, today)
    == "F: LEGAL HOLD (audit). Keep 1 year from its event (2020-01-15)."
}

test "a box isn't due while a folder has left it only on paper" {
  expired: List<Folder> = [kept("F", "A", 1)]
  expect plain(box_line(box_of(expired), true, layout, rates, today)).contains("due now")
  unfinished = RecordsBox.new("A", 100, expired, 2) else panic("it fits")
  expect not plain(box_line(unfinished, true, layout, rates, today)).contains("due now")
}

test "nothing is shown as due or expired before its day, even when no more charges are left" {
  box = box_with_years([7])
  (now, is_due) = each((samples.day("2027-01-14"), false), (samples.day("2027-01-15"), true))
  expect plain(box_line(box, false, layout, rates, now)).contains("due now") == is_due
  expect plain(folder_line(box, 0, layout, rates, now)).contains("expired") == is_due
}

test "a box that awaits an event shows no date, even if the event has one" {
  item = kept_from("F", "A", 0, 10, "2027-01-07")
  expect plain(box_line(box_of([kept("E", "A", 1), item]), true, layout, rates, today))
    == "▸ A            20/100  awaiting                  ~$0.00"
  expect folder_summary(item, today) == "F: Keep 0 years from its event (awaited on 2027-01-07)."
}
