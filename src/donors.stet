// What each box could give to a gathering, and what that would gain.
import time { Date }
import ./billing { Money, Rates }
import ./boxes { RecordsBox }
import ./candidates { Candidate, longest_first }

// All that decides what a box costs, apart from its folders' fees. A folder counts as misplaced if
// it's to be moved into the box or out of it.
pub data Remains { months: Int, misplaced_count: Int }

pub fn Remains.cost(self, rates: Rates) -> Money {
  rates.monthly * @months + if @misplaced_count > 0 { rates.box_fee } else { 0 }
}

// Returns what it does to its box's count of misplaced folders if this one is taken out.
pub fn misplacement(candidate: Candidate) -> Int {
  if candidate.is_at_home { 1 } else { -1 }
}

// A folder that's already being moved has had its fee counted.
pub fn moving_fee(candidate: Candidate, rates: Rates) -> Money {
  if candidate.is_at_home { rates.folder_fee } else { 0 }
}

// Returns what a box costs to fill and to keep for this long.
pub fn filling_cost(months: Int, rates: Rates) -> Money { rates.box_fee + rates.monthly * months }

// Nothing else can be worth taking from a box: its few longest-lived folders, or all that was to be
// moved into it, so that it needn't be opened after all.
pub type Extent = longest(Size) | arrivals

// Some folders that one box gives to a gathering.
pub data Donation { from: Size, extent: Extent }

// The candidates are in order, with the longest-lived first.
pub data Donor { candidates: List<Candidate>, whole: Remains }

pub fn Donor.new(box: RecordsBox, rates: Rates, today: Date) -> Donor {
  candidates = longest_first(box, rates, today)
  departure_count = box.shelved_count - candidates.count(candidate => candidate.is_at_home)
  whole = Remains {
    months: candidates.first()?.months else 0,
    misplaced_count: box.arrival_count() + departure_count,
  }

  Donor { candidates, whole }
}

pub fn Donor.leaving(self, extent: Extent) -> List<Candidate> {
  match extent {
    :longest(count) => copy @candidates[..count]
    :arrivals => @candidates.filter(candidate => not candidate.is_at_home)
  }
}

// Returns how long the box is kept after a donation.
pub fn Donor.months_after(self, extent: Extent) -> Int {
  match extent {
    :longest(count) => @candidates.get(count)?.months else 0
    :arrivals => @candidates.first_where(candidate => candidate.is_at_home)?.months else 0
  }
}

// Totals for some folders that leave a box. `bulk` is the sum of each one's thickness times the
// cost of a box that's kept as long as it is.
pub data Load {
  fees: Money = 0,
  bulk: Money = 0,
  misplaced_count: Int = 0,
  has_dated: Bool = false,
  has_undated: Bool = false,
}

fn Load.add(edit self, candidate: Candidate, rates: Rates) {
  @fees += moving_fee(candidate, rates)
  @bulk += filling_cost(candidate.months, rates) * candidate.thickness
  @misplaced_count += misplacement(candidate)
  if candidate.is_undated { @has_undated = true } else { @has_dated = true }
}

// The gain counts everything but the boxes that the folders go in.
pub data Offer { donation: Donation, load: Load, gain: Money }

// Estimates the net saving, if the folders share boxes that hold this many mm of others like them.
pub fn Offer.worth(self, fill: Int) -> Money { @gain - @load.bulk.div(fill, :half_even) }

fn Donor.offer(self, donation: Donation, load: Load, rates: Rates) -> Offer {
  after = Remains {
    months: @months_after(donation.extent),
    misplaced_count: @whole.misplaced_count + load.misplaced_count,
  }

  Offer { donation, load, gain: @whole.cost(rates) - after.cost(rates) - load.fees }
}

// Returns the donations that could pay, and that have no folder thicker than `most_room`.
pub fn Donor.offers(self, from: Size, most_room: Int, rates: Rates) -> List<Offer> {
  var found = List<Offer>(), load = Load {}
  for at, candidate in @candidates {
    if candidate.thickness > most_room { break }
    load.add(candidate, rates)
    offer = @offer(Donation { from, extent: :longest(at + 1) }, load, rates)
    if offer.gain > (found.last()?.gain else 0) { found.push(offer) }
  }

  arrivals = @leaving(:arrivals)
  if arrivals.size == @whole.misplaced_count
      and arrivals.all(candidate => candidate.thickness <= most_room) {
    var returned = Load {}
    for candidate in arrivals { returned.add(candidate, rates) }
    offer = @offer(Donation { from, extent: :arrivals }, returned, rates)
    if offer.gain > 0 { found.push(offer) }
  }

  found
}
