// Finds the moves that pay by undoing part of the plan. A folder that goes home is spared its fee,
// and so is a box that's left as it's shelved.
part of advice

// Some of a box's folders, and how long the longest is kept. The gain counts all but the other box.
type Parcel { entries: List<Entry>, months: Int, thickness: Int, gain: Money, is_undated: Bool }

// `chosen` has some of `entries`, which are all of the box's.
fn parcel_of(box: RecordsBox, entries: [Entry], take chosen: List<Entry>, rates: Rates) -> Parcel {
  var is_staying = List.filled(entries.size, true)
  for entry in chosen { is_staying[entry.slot] = false }
  months_after = entries.first_where(entry => is_staying[entry.slot])?.months else 0

  new_fee_count = chosen.count(entry => entry.is_at_home)
  var gain = rates.monthly * (entries[0].months - months_after) - rates.folder_fee * new_fee_count
  is_restored = entries.size - chosen.size == box.shelved_count
    and entries.all(entry => is_staying[entry.slot] == entry.is_at_home)
  if is_restored { gain += rates.box_fee }

  months = chosen.max_by(entry => entry.months)?.months else 0
  thickness = chosen.sum(entry => entry.thickness)
  is_undated = chosen.any(entry => entry.is_undated)
  Parcel { entries: chosen, months, thickness, gain, is_undated }
}

// Adds as many of the spare folders as there's room for.
fn topped_up(take chosen: List<Entry>, spare: [Entry], room: Int) -> List<Entry> {
  var room_left = room - chosen.sum(entry => entry.thickness)
  for entry in spare.sorted_by(each => each.thickness) {
    if entry.thickness > room_left { break }
    room_left -= entry.thickness
    chosen.push(entry)
  }

  chosen
}

// Returns sets of folders that fit in the box that `returning` came from, among them the one that
// saves the most. Each folder that goes home is spared the same fee, so the thinnest go first.
fn homeward_sets(entries: [Entry], returning: [Entry], room: Int) -> List<List<Entry>> {
  var sets = List<List<Entry>>()

  // If the longest-lived folder stays, try each limit on how long the others may keep their home.
  for start, entry in returning {
    if start > 0 and returning[start - 1].months == entry.months { continue }
    sets.push(topped_up([], returning[start..], room))
  }

  // If the few longest-lived go, no others that join them can keep the box any longer.
  var thickness = 0, included = 0
  for at, entry in entries {
    thickness += entry.thickness
    if thickness > room { break }
    if returning.get(included) == entry { included += 1 }
    if entries.get(at + 1)?.months == entry.months { continue }
    sets.push(topped_up(entries[..at + 1], returning[included..], room))
  }

  sets.retain(set => not set.is_empty())
  sets
}

type Choice { to: Size, entries: List<Entry>, net: Money }

fn keep_better(edit best: Choice?, to: Size, parcel: Parcel, net: Money) {
  if net > (best?.net else 0) { best = Choice { to, entries: parcel.entries, net } }
}

// Returns the best move out of this box that earns a refund, if any of them pays.
fn best_refund(
  records: Archive,
  from: Size,
  profiles: [Profile],
  positions: Map<Text, Size>,
  today: Date,
) -> Choice? {
  rates = records.rates
  box = records.boxes[from]
  entries = longest_first(box, rates, today)
  arrivals = parcel_of(box, entries, entries.filter(entry => not entry.is_at_home), rates)

  // Sending all that was to come here somewhere else may spare this box from being opened.
  var best: Choice? = none
  if entries.size - arrivals.entries.size == box.shelved_count {
    for to, target in profiles {
      if target.room < arrivals.thickness or to == from or not target.role.can_receive { continue }
      if not target.takes(arrivals.is_undated) { continue }
      keep_better(
        edit best,
        to,
        arrivals,
        arrivals.gain - target.cost_to_keep(arrivals.months, rates),
      )
    }
  }

  for home, returning in arrivals.entries.group_by(entry => box.folders[entry.slot].home) {
    to = positions[home]
    target = profiles[to]
    if not target.role.can_receive { continue }
    welcome = returning.filter(entry => target.intake.takes_undated or not entry.is_undated)
    var sets = homeward_sets(entries, welcome, target.room)
    if arrivals.thickness <= target.room { sets.push(arrivals.entries) }
    for chosen in take sets {
      returning_count = chosen.count(entry => box.folders[entry.slot].home == home)
      restores = returning_count == chosen.size and is_restored_by(records.boxes[to], chosen.size)
      refund = rates.folder_fee * returning_count + if restores { rates.box_fee } else { 0 }
      parcel = parcel_of(box, entries, chosen, rates)
      if not target.takes(parcel.is_undated) { continue }
      keep_better(
        edit best,
        to,
        parcel,
        parcel.gain + refund - target.cost_to_keep(parcel.months, rates),
      )
    }
  }

  best
}

fn refund_proposals(records: Archive, edit profiles: [Profile], today: Date) -> List<Move> {
  var positions = Map<Text, Size>(), moves = List<Move>()
  for at, box in records.boxes { positions[box.label] = at }
  for from, box in records.boxes {
    if profiles[from].role is not :unused or box.arrival_count() == 0 { continue }
    choice = best_refund(records, from, profiles, positions, today) else continue
    leaving = choice.entries.map(entry => box.folders[entry.slot])
    if reserve(edit profiles, records, from, choice.to, leaving, today) is some(move) {
      moves.push(move)
    }
  }

  moves
}
