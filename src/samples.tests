// Helpers that the tests share.
import random { Rng }
import time { Date }
import ./archive { Archive, Listing, Move }
import ./billing { Price, Rates, WaitYears }
import ./folder { EventDate, Folder, Millimetres, Retention }

pub const today = Date { year: 2027, month: 1, day: 6 }
pub const headings = "box,capacity_mm,folder,title,thickness_mm,retention,event,event_date,hold\n"
pub const sample: Str = embed "../sample/folders.csv"

pub fn day(text: Str) -> EventDate {
  EventDate.of(Date.read(text) else panic("{text} isn't a date")) else panic("{text} is too late")
}

// Returns a folder whose event was on 2020-01-15, and which is kept for this many years.
pub fn kept(id: Str, home: Str, years: Int, thickness: Millimetres = 10) -> Folder {
  kept_from(id, home, years, thickness, "2020-01-15")
}

pub fn kept_from(id: Str, home: Str, years: Int, thickness: Millimetres, start: Str) -> Folder {
  retention = Retention.of(years * 12) else panic("that's too long")
  Folder { id, home, thickness, retention, event_date: day(start) }
}

pub fn held(item: Folder, reason: Str = "audit") -> Folder { Folder { ..item, hold: reason } }

pub fn awaiting(item: Folder) -> Folder { Folder { ..item, event_date: none } }

// Returns a 30 mm folder that's kept only for its hold.
pub fn expired_but_held(id: Str, home: Str) -> Folder {
  held(kept_from(id, home, 5, 30, "2018-02-09"))
}

// Returns an archive of 100 mm boxes, in which each folder is at home.
pub fn shelved(labels: [Str], folders: [Folder]) -> Archive {
  listings = labels.map(label => Listing {
    label,
    capacity: 100,
    folders: folders.filter(item => item.home == label),
  })

  Archive.new(listings, Rates {}) catch e { panic("{e}") }
}

// Returns text such as "A: 1 2; B: 3".
pub fn contents(records: Archive) -> Text {
  records.boxes
    .map(box => "{box.label}:" + box.folders.map(item => " {item.id}").join(""))
    .join("; ")
}

// Generated archives are made from these. There are few values, so that ties and full boxes are
// common.
pub type BoxNumber = Int where 0 <= it <= 3
pub type Status = dated | also_dated | held | awaiting
pub type Span = Int where 0 <= it <= 4
pub type OddMonths = Int where 0 <= it <= 13

pub table Occasion | text: Str {
  long_ago         | "2020-01-15"
  leap_day         | "2020-02-29"
  year_end         | "2026-12-31"
  usual_day        | "2027-01-06"
  next_day         | "2027-01-07"
  month_end        | "2027-01-31"
  month_start      | "2027-03-01"
  later_leap_day   | "2040-02-29"
}

pub fn Occasion.date(self) -> EventDate { day(@text) }

pub data Sketch {
  box: BoxNumber,
  start: Occasion,
  decades: Span,
  months: OddMonths,
  width: Span,
  status: Status,
}

pub type SmallPrice = Price where it <= 8
pub type ShortWait = WaitYears where it <= 50

pub data SmallRates {
  monthly: SmallPrice,
  box_fee: SmallPrice,
  folder_fee: SmallPrice,
  wait_years: ShortWait,
}

// Returns four boxes, with as many of the folders as fit.
pub fn sketched(sketches: [Sketch], prices: SmallRates) -> Archive {
  labels = ["A", "B", "C", "D"]
  var records = shelved(labels, [])
  records.rates = Rates {
    monthly: prices.monthly,
    box_fee: prices.box_fee,
    folder_fee: prices.folder_fee,
    wait_years: prices.wait_years,
  }

  for number, sketch in sketches {
    var item = Folder {
      id: "{number}",
      home: labels[sketch.box],
      thickness: 10 + sketch.width * 10,
      retention: sketch.decades * 120 + sketch.months,
      event_date: sketch.start.date(),
    }

    if sketch.status is :held { item = held(item) }
    if sketch.status is :awaiting { item = awaiting(item) }
    if item.thickness <= records.boxes[sketch.box].room() {
      records.add_folder(item) catch e { panic("{e}") }
    }
  }

  records
}

// Plans each of these moves of one folder that's possible.
pub fn shuffle(edit records: Archive, steps: [(BoxNumber, Span, BoxNumber)]) {
  for (from, slot, to) in steps {
    if from == to or slot >= records.boxes[from].folders.size { continue }
    move = Move { from, to, ids: Set.of([records.boxes[from].folders[slot].id]) }
    records.make_move(move) catch :too_full(_, _) {}
  }
}

fn pick<T: Copy>(edit rng: Rng, choices: [T]) -> T {
  rng.choice(choices) else panic("there's a choice")
}

// Returns an archive with a plan under way. Generated arguments lean toward short lists and free
// handling, so this is for the tests that need thousands of close decisions.
pub fn tangled(edit rng: Rng) -> Archive {
  prices = SmallRates {
    monthly: pick<SmallPrice>(edit rng, [0, 0.01, 0.05, 0.60]),
    box_fee: pick<SmallPrice>(edit rng, [0, 0.50, 5, 8]),
    folder_fee: pick<SmallPrice>(edit rng, [0, 0.50, 1.50, 8]),
    wait_years: pick<ShortWait>(edit rng, [1, 5, 30]),
  }

  most_decades = rng.below(5)
  most_width = rng.below(5)
  var sketches = List<Sketch>(), steps = List<(BoxNumber, Span, BoxNumber)>()
  for _ in 0..rng.below(20) {
    sketches.push(Sketch {
      box: rng.below(4),
      start: pick(edit rng, Occasion.all),
      decades: rng.between(0, most_decades),
      months: rng.below(2),
      width: rng.between(0, most_width),
      status: pick(edit rng, Status.all),
    })
  }

  for _ in 0..rng.below(24) { steps.push((rng.below(4), rng.below(5), rng.below(4))) }
  var records = sketched(sketches, prices)
  shuffle(edit records, steps)
  records
}

// Returns a full box with a short folder, such as A1, and a long one, A2, that's kept this long.
pub fn full_box(label: Str, years: Int) -> Listing {
  short = kept_from("{label}1", label, 7, 70, "2020-12-31")
  long = kept_from("{label}2", label, years, 30, "2021-06-18")
  Listing { label, capacity: 100, folders: [short, long] }
}

// Returns a full box for each letter. A, B and C are kept for 30 years, and the others for 10.
pub fn full_boxes(letters: Str) -> List<Listing> {
  letters.char_list().map(letter => full_box("{letter}", if letter <= 'C' { 30 } else { 10 }))
}

// Returns full boxes H and K, whose long folders are awaiting an event and on hold.
pub fn undated_boxes() -> List<Listing> {
  var listings = full_boxes("HK")
  listings[0].folders[1].event_date = none
  listings[1].folders[1] = expired_but_held("K2", "K")
  listings
}

pub fn archive_of(listings: [Listing]) -> Archive {
  Archive.new(listings, Rates {}) catch e { panic("{e}") }
}

// Returns a 300 mm box with a folder for each event, such as P-1, that's kept for 7 years.
pub fn box_from(label: Str, starts: [Str]) -> Listing {
  folders =
    List.filled_by(starts.size, at => kept_from("{label}-{at + 1}", label, 7, 30, starts[at]))
  Listing { label, capacity: 300, folders }
}

// P is overdue, Q is due today, R tomorrow and S in years. H is on hold, W is awaiting its event
// and E is empty.
pub fn seven_boxes() -> Archive {
  archive_of([
    box_from("P", ["2018-12-31", "2019-06-30"]),
    box_from("R", ["2020-01-07"]),
    box_from("Q", ["2020-01-06"]),
    box_from("S", ["2018-12-31", "2024-06-18"]),
    Listing {
      label: "H",
      capacity: 300,
      folders: [held(kept_from("H-1", "H", 7, 30, "2018-12-31"))],
    },
    Listing { label: "W", capacity: 300, folders: [awaiting(kept("W-1", "W", 7, 30))] },
    box_from("E", []),
  ])
}
