// A trial gathering: some donations' folders, packed in order of expiry, less whatever doesn't pay.
import ./billing { Money, Rates }
import ./candidates { Candidate }
import ./donors { Donation, Donor, Remains, filling_cost, misplacement, moving_fee }
import ./folder { Millimetres }

// A box that's empty both as shelved and as planned.
pub data Spare { at: Size, capacity: Millimetres }

// What there is to work with. There's a donor for each box, and the largest spares come first.
pub data Stock { rates: Rates, donors: List<Donor>, new_capacity: Millimetres, spares: List<Spare> }

// Returns the most that can fit in the box that's begun after this many others.
pub fn Stock.capacity(self, begun_count: Size) -> Millimetres {
  max(@spares.get(begun_count)?.capacity else @new_capacity, @new_capacity)
}

type Giver { from: Size, remains: Remains, members: List<Size> = [] }

// A folder that's in no bin stays where it is.
type Item { candidate: Candidate, giver: Size, bin: Size? = none }

// A box that's being filled. Its members are positions in `items`, in order, and may have been left
// out since. `first` is the place of the first that hasn't.
type Bin {
  is_undated: Bool,
  capacity: Millimetres,
  fill: Int = 0,
  members: List<Size> = [],
  first: Size = 0,
  // The position of the empty box that it's been given, if any.
  empty_box: Size? = none,
}

pub type Packing {
  rates: Rates,
  pub readonly saving: Money = 0,
  givers: List<Giver> = [],
  // The longest-lived come first.
  items: List<Item> = [],
  bins: List<Bin> = [],
}

pub fn Packing.new(stock: Stock, donations: [Donation]) -> Packing {
  var packing = Packing { rates: stock.rates }
  for donation in donations { packing.take_out(stock.donors[donation.from], donation) }
  packing.items.sort_by(item => (-item.candidate.months, -item.candidate.thickness))
  for at, item in packing.items { packing.givers[item.giver].members.push(at) }
  packing.pack(stock)
  packing.trim()
  packing
}

fn Packing.take_out(edit self, donor: Donor, donation: Donation) {
  var remains = Remains { ..donor.whole, months: donor.months_after(donation.extent) }
  for candidate in donor.leaving(donation.extent) {
    remains.misplaced_count += misplacement(candidate)
    @saving -= moving_fee(candidate, @rates)
    @items.push(Item { candidate, giver: @givers.size })
  }

  @saving += donor.whole.cost(@rates) - remains.cost(@rates)
  @givers.push(Giver { from: donation.from, remains })
}

// Puts each folder in the first bin of its kind that has room. That's kept at least as long anyway.
fn Packing.pack(edit self, stock: Stock) {
  // Rooms only shrink, so each search starts where the last for such a folder ended.
  var starts = Map<(Bool, Int), Size>()
  for at in 0..@items.size {
    candidate = @items[at].candidate
    edit to = starts.get_or_insert((candidate.is_undated, candidate.thickness), 0)
    while to < @bins.size and not @bins[to].takes(candidate) { to += 1 }
    if to == @bins.size {
      if candidate.thickness > stock.capacity(to) {
        @put_back(at)
        continue
      }

      @bins.push(Bin { is_undated: candidate.is_undated, capacity: stock.capacity(to) })
      @saving -= filling_cost(candidate.months, @rates)
    }

    @items[at].bin = to
    @bins[to].fill += candidate.thickness
    @bins[to].members.push(at)
  }
}

fn Bin.takes(self, candidate: Candidate) -> Bool {
  @is_undated == candidate.is_undated and @fill + candidate.thickness <= @capacity
}

// Returns none if everything has been left out of the bin.
fn Packing.months_of(self, bin: Size) -> Int? {
  @items[try @bins[bin].members.get(@bins[bin].first)].candidate.months
}

fn Packing.cost_of(self, bin: Size) -> Money {
  if @months_of(bin) is some(months) { filling_cost(months, @rates) } else { 0 }
}

fn Packing.put_back(edit self, at: Size) {
  item = @items[at]
  edit remains = @givers[item.giver].remains
  cost_before = remains.cost(@rates)
  remains.months = max(remains.months, item.candidate.months)
  remains.misplaced_count -= misplacement(item.candidate)
  @saving += cost_before - remains.cost(@rates) + moving_fee(item.candidate, @rates)
}

fn Packing.unpack(edit self, at: Size, from: Size) {
  cost_before = @cost_of(from)
  @items[at].bin = none
  edit bin = @bins[from]
  bin.fill -= @items[at].candidate.thickness
  while bin.members.get(bin.first) is some(member) and @items[member].bin is none { bin.first += 1 }
  @saving += cost_before - @cost_of(from)
}

// How things stood before a folder was left out.
type Step { at: Size, bin: Size, first: Size, remains: Remains }

// Leaves out these folders together, unless that lowers the saving. Returns true if it left any
// out.
fn Packing.drop_if_wasted(edit self, group: [Size]) -> Bool {
  saving_before = @saving
  var steps = List<Step>()
  for at in group {
    bin = @items[at].bin else continue
    steps.push(Step {
      at,
      bin,
      first: @bins[bin].first,
      remains: @givers[@items[at].giver].remains,
    })

    @unpack(at, bin)
    @put_back(at)
  }

  if @saving >= saving_before { return not steps.is_empty() }
  for step in reverse steps {
    edit item = @items[step.at]
    item.bin = step.bin
    @givers[item.giver].remains = step.remains
    @bins[step.bin].first = step.first
    @bins[step.bin].fill += item.candidate.thickness
  }

  @saving = saving_before
  false
}

// Leaving out one thing can make another pointless, so this goes round until nothing is wasted.
fn Packing.trim(edit self) {
  var is_done = false
  while not is_done {
    is_done = true
    for at in 0..@items.size {
      if @drop_if_wasted([at]) { is_done = false }
    }

    for giver in 0..@givers.size {
      if @drop_if_wasted(@givers[giver].members) { is_done = false }
    }

    for bin in reverse 0..@bins.size {
      if @drop_if_wasted(@bins[bin].members) { is_done = false }
    }
  }
}

// Gives each bin the smallest empty box that holds it, or else a new one. The fullest choose first,
// since they may be too much for a new box.
fn Packing.choose_boxes(edit self, stock: Stock) {
  var unused = stock.spares.sorted_by(spare => spare.capacity), fullest_first = List<(Int, Size)>()
  for at, bin in @bins {
    if bin.fill > 0 { fullest_first.push((-bin.fill, at)) }
  }

  for (_, at) in fullest_first.sorted() {
    edit bin = @bins[at]
    smallest = unused.partition_point(spare => spare.capacity < bin.fill)
    chosen: Spare? = if smallest < unused.size { unused.remove(smallest) } else { none }
    bin.empty_box = chosen?.at
    bin.capacity = chosen?.capacity else stock.new_capacity
  }
}

// Moves each folder to the bin with room whose date is nearest to its own. A bin's longest-lived
// folder never has a nearer one, so this costs nothing. Returns true if it moved any.
fn Packing.move_nearer(edit self) -> Bool {
  var shortest_first = List<(Int, Size)>(), has_moved = false
  for bin in 0..@bins.size {
    if @months_of(bin) is some(months) { shortest_first.push((months, bin)) }
  }

  shortest_first.sort()
  for at in reverse 0..@items.size {
    candidate = @items[at].candidate
    from = @items[at].bin else continue
    months_now = @months_of(from) else panic("the bin has this folder")
    start = shortest_first.partition_point(((months, _)) => months < candidate.months)
    end = shortest_first.partition_point(((months, _)) => months < months_now)
    (_, to) = shortest_first[start..end].first_where(((_, bin)) => @bins[bin].takes(candidate))
      else continue
    @items[at].bin = to
    @bins[from].fill -= candidate.thickness
    @bins[to].fill += candidate.thickness
    has_moved = true
  }

  for edit bin in @bins { (bin.members, bin.first) = ([], 0) }
  for at, item in @items {
    if item.bin is some(bin) { @bins[bin].members.push(at) }
  }

  has_moved
}

// This counts those that were left out too.
pub fn Packing.folder_count(self) -> Size { @items.size }

// Returns what's left of the donations, which can be packed again to close up the gaps.
pub fn Packing.donations(self) -> List<Donation> {
  var found = List<Donation>()
  for giver in @givers {
    count = giver.members.count(at => @items[at].bin is not none)
    if count == 0 { continue }
    is_restored = giver.remains.misplaced_count == 0
    found.push(Donation {
      from: giver.from,
      extent: if is_restored { :arrivals } else { :longest(count) },
    })
  }

  found
}

// A folder, by the position of its box and its slot there.
pub data Place { from: Size, slot: Size }

// The folders for an empty box, or for a new one.
pub data Boxful { empty_box: Size?, places: List<Place> = [] }

pub fn Packing.into_boxfuls(take self, stock: Stock) -> List<Boxful> {
  // Packing plugs gaps with thin folders, which would then be kept years longer than they need be.
  @choose_boxes(stock)
  while @move_nearer() {
    @trim()
    @choose_boxes(stock)
  }

  var found = @bins.map(bin => Boxful { empty_box: bin.empty_box })
  for item in @items {
    bin = item.bin else continue
    found[bin].places.push(Place { from: @givers[item.giver].from, slot: item.candidate.slot })
  }

  found.retain(boxful => not boxful.places.is_empty())
  found
}
