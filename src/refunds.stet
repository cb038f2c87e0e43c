// Finds the moves that pay by undoing part of the plan. A folder that goes home is spared its fee,
// and so is a box that's left as it's shelved.
part of advice

// Some of a box's folders, and how long the longest is kept. The gain counts all but the other box.
type Parcel {
  candidates: List<Candidate>,
  months: Int,
  thickness: Int,
  gain: Money,
  is_undated: Bool,
}

// `chosen` has some of `candidates`, which are all of the box's.
fn parcel_of(
  box: RecordsBox,
  candidates: [Candidate],
  take chosen: List<Candidate>,
  rates: Rates,
) -> Parcel {
  var is_staying = List.filled(candidates.size, true)
  for candidate in chosen { is_staying[candidate.slot] = false }
  months_after = candidates.first_where(candidate => is_staying[candidate.slot])?.months else 0

  new_fee_count = chosen.count(candidate => candidate.is_at_home)
  var gain =
    rates.monthly * (candidates[0].months - months_after) - rates.folder_fee * new_fee_count
  is_restored = candidates.size - chosen.size == box.shelved_count
    and candidates.all(candidate => is_staying[candidate.slot] == candidate.is_at_home)
  if is_restored { gain += rates.box_fee }

  months = chosen.max_by(candidate => candidate.months)?.months else 0
  thickness = chosen.sum(candidate => candidate.thickness)
  is_undated = chosen.any(candidate => candidate.is_undated)
  Parcel { candidates: chosen, months, thickness, gain, is_undated }
}

// Adds as many of the spare folders as there's room for.
fn topped_up(take chosen: List<Candidate>, spare: [Candidate], room: Int) -> List<Candidate> {
  var room_left = room - chosen.sum(candidate => candidate.thickness)
  for candidate in spare.sorted_by(each => each.thickness) {
    if candidate.thickness > room_left { break }
    room_left -= candidate.thickness
    chosen.push(candidate)
  }

  chosen
}

// Returns sets of folders that fit in the box that `returning` came from, among them the one that
// saves the most. Each folder that goes home is spared the same fee, so the thinnest go first.
fn homeward_sets(
  candidates: [Candidate],
  returning: [Candidate],
  room: Int,
) -> List<List<Candidate>> {
  var sets = List<List<Candidate>>()

  // If the longest-lived folder stays, try each limit on how long the others may keep their home.
  for start, candidate in returning {
    if start > 0 and returning[start - 1].months == candidate.months { continue }
    sets.push(topped_up([], returning[start..], room))
  }

  // If the few longest-lived go, no others that join them can keep the box any longer.
  var thickness = 0, included = 0
  for at, candidate in candidates {
    thickness += candidate.thickness
    if thickness > room { break }
    if returning.get(included) == candidate { included += 1 }
    if candidates.get(at + 1)?.months == candidate.months { continue }
    sets.push(topped_up(candidates[..at + 1], returning[included..], room))
  }

  sets.retain(set => not set.is_empty())
  sets
}

type Choice { to: Size, candidates: List<Candidate>, net: Money }

fn keep_better(edit best: Choice?, to: Size, parcel: Parcel, net: Money) {
  if net > (best?.net else 0) { best = Choice { to, candidates: parcel.candidates, net } }
}

// Returns the best move out of this box that earns a refund, if any of them pays.
fn best_refund(
  records: Archive,
  from: Size,
  profiles: [Profile],
  positions: Map<Text, Size>,
  today: Date,
) -> Choice? {
  rates = records.rates
  box = records.boxes[from]
  candidates = longest_first(box, rates, today)
  arrivals =
    parcel_of(box, candidates, candidates.filter(candidate => not candidate.is_at_home), rates)

  // Sending all that was to come here somewhere else may spare this box from being opened.
  var best: Choice? = none
  if candidates.size - arrivals.candidates.size == box.shelved_count {
    for to, target in profiles {
      if target.room < arrivals.thickness or to == from or not target.role.can_receive { continue }
      if not target.takes(arrivals.is_undated) { continue }
      keep_better(
        edit best,
        to,
        arrivals,
        arrivals.gain - target.cost_to_keep(arrivals.months, rates),
      )
    }
  }

  for home, returning in arrivals.candidates.group_by(
    candidate => box.folders[candidate.slot].home
  ) {
    to = positions[home]
    target = profiles[to]
    if not target.role.can_receive { continue }
    welcome = returning.filter(candidate => target.intake.takes_undated or not candidate.is_undated)
    var sets = homeward_sets(candidates, welcome, target.room)
    if arrivals.thickness <= target.room { sets.push(arrivals.candidates) }
    for chosen in take sets {
      returning_count = chosen.count(candidate => box.folders[candidate.slot].home == home)
      restores = returning_count == chosen.size and is_restored_by(records.boxes[to], chosen.size)
      refund = rates.folder_fee * returning_count + if restores { rates.box_fee } else { 0 }
      parcel = parcel_of(box, candidates, chosen, rates)
      if not target.takes(parcel.is_undated) { continue }
      keep_better(
        edit best,
        to,
        parcel,
        parcel.gain + refund - target.cost_to_keep(parcel.months, rates),
      )
    }
  }

  best
}

fn refund_proposals(records: Archive, edit profiles: [Profile], today: Date) -> List<Move> {
  var positions = Map<Text, Size>(), moves = List<Move>()
  for at, box in records.boxes { positions[box.label] = at }
  for from, box in records.boxes {
    if profiles[from].role is not :unused or box.arrival_count() == 0 { continue }
    choice = best_refund(records, from, profiles, positions, today) else continue
    leaving = choice.candidates.map(candidate => box.folders[candidate.slot])
    if reserve(edit profiles, records, from, choice.to, leaving, today) is some(move) {
      moves.push(move)
    }
  }

  moves
}
