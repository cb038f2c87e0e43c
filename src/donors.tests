import random
import ./archive { Archive, Move }
import ./model
import ./samples { kept, shelved, today }

fn offers_of(records: Archive, from: Size, most_room: Int) -> List<Offer> {
  Donor.new(records.boxes[from], records.rates, today).offers(from, most_room, records.rates)
}

test "a box offers its longest-lived folders, as far down as that gains more and they fit" {
  folders = [kept("1", "A", 3), kept("2", "A", 30), kept("3", "A", 20, 40), kept("4", "A", 30)]
  records = shelved(["A"], folders)
  expect offers_of(records, 0, 40).map(offer => (offer.donation.extent, offer.gain))
    == [(Extent.longest(2), 64.00), (Extent.longest(3), 156.10)]
  expect offers_of(records, 0, 39).map(offer => offer.donation.extent) == [Extent.longest(2)]
}

test "a box offers what was to be moved into it, if it then needn't be opened" {
  var records = shelved(["A", "B"], [kept("1", "A", 3), kept("2", "B", 7)])
  samples.shuffle(edit records, [(0, 0, 1)])
  expect offers_of(records, 1, 100).map(offer => (offer.donation.extent, offer.gain))
    == [(Extent.arrivals, 5.00)]
}

test "an offer gains what the bill falls by, apart from the box that its folders go in" {
  var rng = random.new(14)
  for _ in 0..1000 {
    var records = samples.tangled(edit rng)
    records.add_box("G", 100)
    from = rng.below(4)
    donor = Donor.new(records.boxes[from], records.rates, today)
    for offer in offers_of(records, from, 100) {
      leaving = donor.leaving(offer.donation.extent)
      ids = Set.of(leaving.map(candidate => records.boxes[from].folders[candidate.slot].id))
      after = archive.moved(records, Move { from, to: 4, ids })
      expect model.bill(records, today) - model.bill(after, today)
        == offer.gain - filling_cost(leaving[0].months, records.rates)
    }
  }
}
