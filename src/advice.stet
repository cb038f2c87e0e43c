// Suggests moves. A quick search proposes them, and the archive's own quote decides.
part refunds

import time { Date }
import ./archive { Archive, Move, Quote, whole_bill }
import ./billing { Money, Rates }
import ./boxes { RecordsBox }
import ./candidates { Candidate, longest_first }
import ./folder { Folder }

pub data Suggestion { move: Move, quote: Quote }

// A way to shorten a box's stay: take out every folder that outlasts `months_after`. The gain
// counts everything but what it costs at the other box.
type Cut { months_after: Int, thickness: Int, gain: Money, is_undated: Bool }

// A box is restored if it gets back all that has left it, and so needn't be opened after all.
table Role  | can_receive: Bool {
  unused    | true
  receiving | true
  giving    | false
  restored  | false
}

// Which moves a box may be offered. A move is undated if any of its folders is on hold or awaiting
// its event. An empty box takes either kind but not both, since a dated move would give it a date.
table Intake   | takes_dated: Bool | takes_undated: Bool {
  both_kinds   | true              | true
  either_kind  | true              | true
  only_dated   | true              | false
  only_undated | false             | true
}

// What the search needs to know about a box.
type Profile {
  months: Int,
  room: Int,
  opening_fee: Money,
  is_undated: Bool,
  intake: Intake,
  role: Role = :unused,
  // How many folders it's been promised by moves that bring only its own,
  returning_count: Size = 0,
  // and whether any other move counts on its being opened.
  must_stay_open: Bool = false,
}

fn profile(box: RecordsBox, rates: Rates, today: Date) -> Profile {
  disposal = boxes.disposal(box.folders, today)
  Profile {
    months: billing.box_months(box.folders, rates, today),
    room: box.room(),
    opening_fee: if box.needs_repacking() { 0 } else { rates.box_fee },
    is_undated: disposal is :held | :awaiting_event,
    intake: match disposal {
      :on(_) => :only_dated
      :held | :awaiting_event => :both_kinds
      :empty => :either_kind
    },
  }
}

fn Profile.takes(self, is_undated: Bool) -> Bool {
  if is_undated { @intake.takes_undated } else { @intake.takes_dated }
}

// Returns what it adds to this box's cost to put in folders that are kept for this long.
fn Profile.cost_to_keep(self, months: Int, rates: Rates) -> Money {
  @opening_fee + rates.monthly * max(months - @months, 0)
}

// Returns the cuts that could pay. Each is thicker than the one before, and gains more.
fn cuts(box: RecordsBox, opening_fee: Money, rates: Rates, today: Date) -> List<Cut> {
  candidates = longest_first(box, rates, today)
  var found = List<Cut>(), thickness = 0, fees = opening_fee, is_undated = false
  for at, candidate in candidates {
    thickness += candidate.thickness
    if candidate.is_undated { is_undated = true }

    // A folder that's already being moved has had its fee counted.
    if candidate.is_at_home { fees += rates.folder_fee }
    months_after = candidates.get(at + 1)?.months else 0
    gain = rates.monthly * (candidates[0].months - months_after) - fees
    if months_after < candidate.months and gain > (found.last()?.gain else 0) {
      found.push(Cut { months_after, thickness, gain, is_undated })
    }
  }

  found
}

// Returns the box that saves the most, and the cut to put in it. Ties go to a box that's being
// filled anyway, then to one that's undated just if the source is, and then to the nearest in time.
fn best_target(from: Size, options: [Cut], profiles: [Profile], rates: Rates) -> (Size, Cut)? {
  source = profiles[from]

  // Only a move that saves something outranks this.
  var best: (Size, Cut)? = none, best_rank = (Money.units(0), true, true, 0)
  most_gain = options[options.size - 1].gain
  for to, target in profiles {
    cost = target.cost_to_keep(source.months, rates)
    if most_gain - cost < best_rank.0 { continue }
    if target.room < options[0].thickness or to == from or not target.role.can_receive { continue }
    cut = options.last_where(
      option => option.thickness <= target.room and target.takes(option.is_undated)
    ) else continue
    net = cut.gain - cost
    rank = (
      net,
      target.role is :receiving,
      target.is_undated == source.is_undated,
      -(target.months - source.months).abs(),
    )
    if rank > best_rank { (best, best_rank) = ((to, cut), rank) }
  }

  best
}

// Returns true if this many of the box's own folders would leave it just as it's shelved.
fn is_restored_by(box: RecordsBox, returning_count: Size) -> Bool {
  box.folders.size + returning_count == box.shelved_count and box.arrival_count() == 0
}

// Sets two boxes aside for a move. No box both gives and receives, no room is promised twice, and
// nothing else goes in a box that's restored. So the moves can be made in any order, and each still
// saves what it was quoted. Returns none if this one would have to wait for the others.
fn reserve(
  edit profiles: [Profile],
  records: Archive,
  from: Size,
  to: Size,
  leaving: [Folder],
  today: Date,
) -> Move? {
  target = records.boxes[to]
  is_homecoming = leaving.all(item => item.home == target.label)
  restores = is_homecoming and is_restored_by(target, profiles[to].returning_count + leaving.size)
  if restores and profiles[to].must_stay_open { return none }

  if is_homecoming {
    profiles[to].returning_count += leaving.size
  } else {
    profiles[to].must_stay_open = true
  }

  if profiles[to].intake is :either_kind {
    profiles[to].intake = if boxes.has_undated(leaving, today) {
      :only_undated
    } else {
      :only_dated
    }
  }

  profiles[from].role = :giving
  profiles[to].role = if restores { :restored } else { :receiving }
  profiles[to].room -= boxes.thickness(leaving)
  Move { from, to, ids: Set.of(leaving.map(item => item.id)) }
}

// The boxes with the most to gain choose first.
fn proposals(records: Archive, today: Date) -> List<Move> {
  rates = records.rates
  var profiles = records.boxes.map(box => profile(box, rates, today))
  var sources = List<(Size, List<Cut>)>()
  for at, box in records.boxes {
    options = cuts(box, profiles[at].opening_fee, rates, today)
    if not options.is_empty() { sources.push((at, options)) }
  }

  sources.sort_by(((_, options)) => -options[options.size - 1].gain)

  var moves = List<Move>()
  for (from, options) in sources {
    if profiles[from].role is not :unused { continue }
    (to, cut) = best_target(from, options, profiles, rates) else continue
    leaving = records.boxes[from].folders.filter(
      item => billing.months_left(item, rates, today) > cut.months_after
    )
    if reserve(edit profiles, records, from, to, leaving, today) is some(move) { moves.push(move) }
  }

  // These come last, so that a move that the clerk began by hand is built on before it's undone.
  moves + refund_proposals(records, edit profiles, today)
}

// The move puts a folder that's on hold or awaiting its event in a box that has a disposal date.
spec fn takes_date_away(records: Archive, move: Move, today: Date) -> Bool {
  boxes.disposal(records.boxes[move.to].folders, today) is :on(_)
    and any item in records.moving_folders(move) {
      item.hold is not none or item.is_awaiting_event(today)
    }
}

// Returns the move's quote if the folders fit, the savings exceed the fees and no date is lost.
// Nobody knows when a hold or a wait will end, so a box's date is worth more than any estimate.
fn worthwhile_quote(records: Archive, move: Move, today: Date) -> Quote? {
  is_dated = boxes.disposal(records.boxes[move.to].folders, today) is :on(_)
  if is_dated and boxes.has_undated(records.moving_folders(move), today) { return none }
  quote = try records.quote(move, today)
  if quote.storage_saved > quote.fees { quote } else { none }
}

// Returns worthwhile moves, with the largest saving first.
pub fn suggestions(records: Archive, today: Date) -> List<Suggestion> {
  claim every suggestion in result {
    suggestion.move.from < records.boxes.size
      and suggestion.move.to < records.boxes.size
      and suggestion.move.from != suggestion.move.to
      and archive.fits(records, suggestion.move)
      and records.quote(suggestion.move, today) == suggestion.quote
      and suggestion.quote.storage_saved > suggestion.quote.fees
      and not takes_date_away(records, suggestion.move, today)
  }

  var found = List<Suggestion>()
  for move in proposals(records, today) {
    if worthwhile_quote(records, move, today) is some(quote) {
      found.push(Suggestion { move, quote })
    }
  }

  found.sort_by(suggestion => -suggestion.quote.net())
  found
}

// Makes the suggested moves, and returns how many it made. Each is quoted again first, so that
// nothing rests on the search having kept them apart.
pub fn accept_all(edit records: Archive, accepted: [Suggestion], today: Date) -> Size {
  // However stale the list is, the bill falls by at least a cent for each move that's made.
  claim if succeeds {
    whole_bill(records, today) + Money.units(1) * result <= whole_bill(old records, today)
  }

  claim succeeds == (old records.slips_out_since is none)
  claim if fails { identical(records, old records) }
  claim every item: Folder {
    archive.copies(records, item) == archive.copies(old records, item)
  }

  // Each move is judged by the plan as the earlier ones have left it.
  claim before Archive.make_move(current, move) { not takes_date_away(current, move, today) }

  records.check_plan_can_change()
  var count = 0
  for suggestion in accepted {
    if worthwhile_quote(records, suggestion.move, today) is none { continue }
    proof archive.quote_matches_totals(records, suggestion.move, today)
    records.make_move(suggestion.move) catch _ { panic("a move that has a quote fits") }
    count += 1
  }

  count
}

// The harm that mustn't happen: taking the program's advice leaves the bank no better off.
pub proof fn advice_always_pays(before: Archive, today: Date, at: Size) {
  claim if suggestions(before, today).get(at) is some(suggestion)
      and archive.moved(before, suggestion.move) returns after {
    after.storage_cost(today) + after.handling_fees()
      < before.storage_cost(today) + before.handling_fees()
  }

  if suggestions(before, today).get(at) is some(suggestion) {
    archive.quote_is_exact(before, suggestion.move, today)
  }
}

// Nor does it leave a box without the disposal date that it had, unless the box is emptied.
pub proof fn advice_keeps_dates(before: Archive, today: Date, at: Size, box: Size) {
  require box < before.boxes.size
  claim if suggestions(before, today).get(at) is some(suggestion)
      and archive.moved(before, suggestion.move) returns after
      and boxes.disposal(before.boxes[box].folders, today) is :on(_) {
    after.boxes[box].folders.is_empty() or boxes.disposal(after.boxes[box].folders, today) is :on(_)
  }
}
