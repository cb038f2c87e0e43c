// That the lists keep their figures whole and in line on a terminal of 80 columns.
import random { Rng }
import extra/tui
import ./archive { Archive, Listing }
import ./billing { Price, Rates, dollars }
import ./boxes
import ./desk { Desk, desk_importing, desk_with }
import ./folder { Folder }
import ./keys { clear, down, escape }
import ./samples { archive_of, day, kept, today }

// Returns the column at which this text ends, if the row has it as whole words.
fn end_of(text: Str, row: Str) -> Int? {
  (before, some(_)) = " {row.replace("┃", " ")} ".cut_text(" {text} ") else return none
  tui.display_width(before) + tui.display_width(text)
}

fn line_with(screen: Str, text: Str) -> Text {
  screen.lines().first_where(row => row.contains(text)) else panic("no line has {text}")
}

// Checks that the text is whole, has a space on each side, and ends where its heading does.
fn expect_under(heading: Str, text: Str, row: Str, screen: Str) {
  expect end_of(text, row) is some(end) and end == end_of(heading, line_with(screen, "  {heading}"))
}

test "large boxes and costs are shown whole, in their columns" {
  rows = "A,12000,F1,Deed,11000,30,sold,2022-01-01,\nB,300,F2,Loans,30,7,repaid,2020-12-31,\n"
  (more, keys, expected): (Str, Text, List<(Str, Str, Str)>) = each(
    ("", "", [("11000/12000", "2052-01-01", "$180.00"), ("30/300", "2027-12-31", "$6.60")]),
    (
      "C,99999,F3,Charter,99999,999,founded,9000-01-01,",
      "r{clear}10000\r",
      [
        ("11000/12000", "2052-01-01", "$3,000,000.00"),
        ("30/300", "2027-12-31", "$110,000.00"),
        ("99999/99999", "awaiting", "~$956,640,000.00"),
      ],
    ),
  )
  var clerk = desk_importing(samples.headings + rows + more)
  screen = clerk.press(keys)
  for (size, date, cost) in expected {
    row = line_with(screen, size)
    expect_under("mm", size, row, screen)
    expect_under("Storage", cost, row, screen)
    expect row.contains("{size}  {date} ") and screen.contains("mm  Disposal")
  }
}

fn any_price(edit rng: Rng) -> Price {
  prices: [Price] = [0, 0.60, 5, 99.99, 1000, 10_000]
  prices[rng.below(prices.size)]
}

// Returns five boxes with numbers of every length, names that may be too long, and a move or two.
fn any_sizes(edit rng: Rng) -> Archive {
  tails: [Text] = ["", "-long".repeat(12), "箱".repeat(30)]
  var records = archive_of(List.filled_by(5, at => {
    (label, capacity) = ("B{at}{tails[rng.below(3)]}", [9, 380, 1000, 12_000, 99_999][rng.below(5)])
    folders = List.filled_by(rng.below(3), slot => Folder {
      ..kept("F{at}{slot}", label, [0, 8, 30, 999][rng.below(4)], rng.between(1, capacity / 2)),
      title: tails[rng.below(3)],
      event_date: if rng.below(5) == 0 {
        none
      } else {
        day(["2020-01-15", "9000-01-01"][rng.below(4) / 3])
      },
    })

    Listing { label, capacity, folders }
  }))

  records.rates = Rates {
    monthly: any_price(edit rng),
    box_fee: any_price(edit rng),
    folder_fee: any_price(edit rng),
  }

  samples.shuffle(edit records, List.filled_by(2, _ => (rng.below(4), 0, rng.below(4))))
  records
}

// Returns the mark for an amount that involves these boxes.
fn mark(records: Archive, involved: [Size]) -> Text {
  folders = involved.flat_map(at => copy records.boxes[at].folders)
  if folders.any(item => item.expiry(today) is none) { "~" } else { "" }
}

// Checks the highlighted row, whose figures are given with their headings.
fn Desk.expect_figures(edit self, figures: [(Str, Text)]) {
  screen = @press("")
  row = line_with(screen, @highlighted().trim())
  for (heading, text) in figures { expect_under(heading, text, row, screen) }
}

test "at 80 columns, every list shows each of its figures whole, under its heading" {
  set_time_limit(120s)
  var rng = random.new(9)
  for _ in 0..150 {
    records = any_sizes(edit rng)
    var clerk = desk_with(records)
    for at, row in copy clerk.state.rows.value {
      box = records.boxes[row.box]
      clerk.state.selected = at
      slot = row.slot else {
        cost = dollars(billing.storage_cost(box, records.rates, today))
        clerk.expect_figures([
          ("mm", "{boxes.thickness(box.folders)}/{box.capacity}"),
          ("Storage", mark(records, [row.box]) + cost),
        ])
        continue
      }

      clerk.expect_figures([("mm", "{box.folders[slot].thickness}")])
      _ = clerk.press("m")
      :targets(_, choices) = copy clerk.state.screen else panic("there are other boxes")
      for move in choices.value {
        saving = records.quote(move, today)
          .map(quote => mark(records, [move.from, move.to]) + dollars(quote.net()))
        clerk.expect_figures([
          ("Room", "{records.boxes[move.to].room()} mm"),
          ("Net saving", saving else "doesn't fit"),
        ])
        _ = clerk.press(down)
      }

      _ = clerk.press(escape)
    }

    _ = clerk.press("s")
    for found in copy clerk.state.overview.suggestions {
      saving = mark(records, [found.move.from, found.move.to]) + dollars(found.quote.net())
      clerk.expect_figures([("Net saving", saving)])
      _ = clerk.press(down)
    }

    screen = clerk.press("{escape}g{clear}99999\r")
    :gathering(_, shown) = copy clerk.state.screen else continue
    rows = screen.cut_text("  From").1 else panic("the preview has headings")
    var sizes = List<Text>()
    for filling in shown.gathering.fillings {
      folders = filling.picks.flat_map(pick => records.picked(pick))
      capacity = if filling.target is :empty_box(at) { records.boxes[at].capacity } else { 99_999 }
      sizes.push("{boxes.thickness(folders)}/{capacity}")
      sizes.append(folders.map(item => "{item.thickness}"))
    }

    for at, size in sizes.first_items(10) { expect_under("mm", size, rows.lines()[at + 1], screen) }
  }
}
