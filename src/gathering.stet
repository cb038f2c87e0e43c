// Plans a gathering. A search proposes the boxes to fill, and the archive's own quote decides.
import time { Date }
import ./archive { Archive, Filling, Gathering, Pick, Target }
import ./billing { Money }
import ./donors { Donation, Donor, Load, Offer }
import ./folder { Millimetres }
import ./labels { InUse, Series }
import ./packing { Packing, Place, Spare, Stock }

pub type BoxLimit = Int where it >= 1

// The clerk's answers: what a new box is like, and the most boxes to take folders from.
pub data Terms { capacity: Millimetres, labels: Series, limit: BoxLimit? = none }

// Returns the larger on a tie, or none if there are no boxes.
pub fn commonest_capacity(records: Archive) -> Millimetres? {
  var counts = Map<Int, Int>()
  for box in records.boxes { counts.increment(box.capacity) }
  records.boxes.max_by(box => (counts[box.capacity], box.capacity))?.capacity
}

// Dated and undated folders can't share a box, so a small job may do best with just one kind.
table Kinds | has_dated: Bool | has_undated: Bool {
  both      | true            | true
  dated     | true            | false
  undated   | false           | true
}

fn Kinds.allows(self, load: Load) -> Bool {
  (@has_dated or not load.has_dated) and (@has_undated or not load.has_undated)
}

// How much a box turns out to hold depends on what's chosen, so several guesses are tried, in mm.
// The last is that room costs nothing, as when a few folders all go in one box.
fn fills_to_try(stock: Stock) -> List<Int> {
  var fills: List<Int> = [stock.capacity(0)]
  for percent in [100, 90, 75, 50] {
    fills.push_unique((stock.new_capacity * percent).ceil_div(100))
  }

  fills + [Int.max_value()]
}

// How many folders to pack, over all the attempts to improve on the guesses. It's a count and not a
// time, so that the answer is always the same.
const improving_effort = 300_000

type Search {
  stock: Stock,
  // There's a list for each box.
  offers: List<List<Offer>>,
  limit: Int,
  best: Packing,
  // The donations to improve on, which are the best packing's if that has any.
  base: List<Donation> = [],
  effort_left: Int = 0,
}

// Returns the best donation of each box that seems to pay, for as many boxes as are allowed.
fn Search.likely_donations(self, kinds: Kinds, fill: Int) -> List<Donation> {
  var ranked = List<(Money, Donation)>()
  for options in @offers {
    allowed = options.filter(offer => kinds.allows(offer.load))
    offer = allowed.max_by(each => each.worth(fill)) else continue
    if offer.worth(fill) > 0 { ranked.push((offer.worth(fill), offer.donation)) }
  }

  ranked.sort_by(((worth, _)) => -worth)
  ranked.first_items(@limit).map(((_, donation)) => donation)
}

// Packs the donations, and then again without those that didn't pay. Returns true if it found a new
// best.
fn Search.attempt(edit self, donations: [Donation]) -> Bool {
  var trial = Packing.new(@stock, donations)
  @effort_left -= trial.folder_count()
  kept = trial.donations()
  if kept != donations {
    closed_up = Packing.new(@stock, kept)
    @effort_left -= closed_up.folder_count()
    if closed_up.saving >= trial.saving { trial = closed_up }
  }

  if trial.saving <= @best.saving { return false }
  @base = trial.donations()
  @best = trial
  true
}

// Tries a donation as well as the others, and in place of each. If it's among them, it's tried
// without.
fn Search.try_donation(edit self, donation: Donation) -> Bool {
  if @base.find_where(other => other.from == donation.from) is some(at) {
    var changed = copy @base
    if changed.remove(at) != donation { changed.push(donation) }
    return @attempt(changed)
  }

  if @base.size < @limit and @attempt(@base + [donation]) { return true }
  for at in reverse 0..@base.size {
    if @effort_left <= 0 { break }
    var changed = copy @base
    changed[at] = donation
    if @attempt(changed) { return true }
  }

  false
}

// The guesses are close for a large job, but in a small one it matters just what fits with what.
fn Search.improve(edit self) {
  @effort_left = improving_effort
  offers =
    @offers.flat_map(options => copy options).sorted_by(offer => -offer.worth(@stock.capacity(0)))
  var is_done = false
  while not is_done {
    is_done = true
    for offer in offers {
      if @effort_left <= 0 { return }
      if @try_donation(offer.donation) { is_done = false }
    }
  }
}

fn stock_of(records: Archive, new_capacity: Millimetres, today: Date) -> Stock {
  var spares = List<Spare>()
  for at, box in records.boxes {
    if box.is_vacant() { spares.push(Spare { at, capacity: box.capacity }) }
  }

  spares.sort_by(spare => -spare.capacity)
  donors = records.boxes.map(box => Donor.new(box, records.rates, today))
  Stock { rates: records.rates, donors, new_capacity, spares }
}

fn best_packing(stock: Stock, limit: BoxLimit?) -> Packing {
  var offers = List<List<Offer>>()
  for from, donor in stock.donors {
    offers.push(donor.offers(from, stock.capacity(0), stock.rates))
  }

  var search = Search { stock, offers, limit: limit else offers.size, best: Packing.new(stock, []) }
  for kinds in Kinds.all {
    for fill in fills_to_try(stock) {
      donations = search.likely_donations(kinds, fill)
      if search.best.saving == 0 and donations.size > search.base.size { search.base = donations }
      _ = search.attempt(donations)
    }
  }

  search.improve()
  take search.best
}

fn picks_of(records: Archive, places: [Place]) -> List<Pick> {
  places.group_by(place => place.from).map((from, group) => Pick {
    from,
    ids: Set.of(group.map(place => records.boxes[from].folders[place.slot].id)),
  })
}

// Returns none if no gathering is found that pays, and fails while slips are out.
pub fn plan(records: Archive, terms: Terms, today: Date) -> Gathering? {
  records.check_plan_can_change()
  stock = stock_of(records, terms.capacity, today)
  in_use = InUse.new(records.boxes.map(box => box.label[..]))
  var series = copy terms.labels, fillings = List<Filling>()
  for boxful in best_packing(stock, terms.limit).into_boxfuls(stock) {
    target: Target = match boxful.empty_box {
      some(at) => :empty_box(at)
      none => :new_box(series.next_free(in_use), terms.capacity)
    }

    fillings.push(Filling { target, picks: picks_of(records, boxful.places) })
  }

  found = records.quote_gathering(fillings, today)
  if found.quote.storage_saved > found.quote.fees { found } else { none }
}
