// What each box could give to a gathering, and what that would gain.
import time { Date }
import ./advice { Entry }
import ./billing { Money, Rates }
import ./boxes { RecordsBox }

// All that decides what a box costs, apart from its folders' fees. A folder counts as misplaced if
// it's to be moved into the box or out of it.
pub data Remains { months: Int, misplaced_count: Int }

pub fn Remains.cost(self, rates: Rates) -> Money {
  rates.monthly * @months + if @misplaced_count > 0 { rates.box_fee } else { 0 }
}

// Returns what it does to its box's count of misplaced folders if this one is taken out.
pub fn misplacement(entry: Entry) -> Int {
  if entry.is_at_home { 1 } else { -1 }
}

// A folder that's already being moved has had its fee counted.
pub fn moving_fee(entry: Entry, rates: Rates) -> Money {
  if entry.is_at_home { rates.folder_fee } else { 0 }
}

// Returns what a box costs to fill and to keep for this long.
pub fn filling_cost(months: Int, rates: Rates) -> Money { rates.box_fee + rates.monthly * months }

// Nothing else can be worth taking from a box: its few longest-lived folders, or all that was to be
// moved into it, so that it needn't be opened after all.
pub type Extent = longest(Size) | arrivals

pub data Cut { from: Size, extent: Extent }

// The entries are in order, with the longest-lived first.
pub data Donor { entries: List<Entry>, whole: Remains }

pub fn Donor.new(box: RecordsBox, rates: Rates, today: Date) -> Donor {
  entries = advice.longest_first(box, rates, today)
  departure_count = box.shelved_count - entries.count(entry => entry.is_at_home)
  whole = Remains {
    months: entries.first()?.months else 0,
    misplaced_count: box.arrival_count() + departure_count,
  }

  Donor { entries, whole }
}

pub fn Donor.leaving(self, extent: Extent) -> List<Entry> {
  match extent {
    :longest(count) => copy @entries[..count]
    :arrivals => @entries.filter(entry => not entry.is_at_home)
  }
}

// Returns how long the box is kept after a cut.
pub fn Donor.months_after(self, extent: Extent) -> Int {
  match extent {
    :longest(count) => @entries.get(count)?.months else 0
    :arrivals => @entries.first_where(entry => entry.is_at_home)?.months else 0
  }
}

// Totals for some folders that leave a box. `bulk` is the sum of each one's thickness times the
// cost of a box that's kept as long as it is.
pub data Load {
  fees: Money = 0,
  bulk: Money = 0,
  misplaced_count: Int = 0,
  has_dated: Bool = false,
  has_undated: Bool = false,
}

fn Load.add(edit self, entry: Entry, rates: Rates) {
  @fees += moving_fee(entry, rates)
  @bulk += filling_cost(entry.months, rates) * entry.thickness
  @misplaced_count += misplacement(entry)
  if entry.is_undated { @has_undated = true } else { @has_dated = true }
}

// The gain counts everything but the boxes that the folders go in.
pub data Offer { cut: Cut, load: Load, gain: Money }

// Estimates the net saving, if the folders share boxes that hold this many mm of others like them.
pub fn Offer.worth(self, fill: Int) -> Money { @gain - @load.bulk.div(fill, :half_even) }

fn Donor.offer(self, cut: Cut, load: Load, rates: Rates) -> Offer {
  after = Remains {
    months: @months_after(cut.extent),
    misplaced_count: @whole.misplaced_count + load.misplaced_count,
  }

  Offer { cut, load, gain: @whole.cost(rates) - after.cost(rates) - load.fees }
}

// Returns the cuts that could pay, and that have no folder thicker than `most_room`.
pub fn Donor.offers(self, from: Size, most_room: Int, rates: Rates) -> List<Offer> {
  var found = List<Offer>(), load = Load {}
  for at, entry in @entries {
    if entry.thickness > most_room { break }
    load.add(entry, rates)
    offer = @offer(Cut { from, extent: :longest(at + 1) }, load, rates)
    if offer.gain > (found.last()?.gain else 0) { found.push(offer) }
  }

  arrivals = @leaving(:arrivals)
  if arrivals.size == @whole.misplaced_count
      and arrivals.all(entry => entry.thickness <= most_room) {
    var returned = Load {}
    for entry in arrivals { returned.add(entry, rates) }
    offer = @offer(Cut { from, extent: :arrivals }, returned, rates)
    if offer.gain > 0 { found.push(offer) }
  }

  found
}
