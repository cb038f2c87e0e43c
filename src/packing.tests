import ./folder { Folder }
import ./samples { held, kept, shelved, today }

// Each of these has a box to itself, with a thick folder that has expired.
fn packed(long_lived: [Folder], spares: [Spare] = []) -> (Text, Money) {
  expired = long_lived.map(item => kept("{item.id}x", item.home, 1, 100 - item.thickness))
  records = shelved(long_lived.map(item => item.home[..]), long_lived + expired)
  stock = Stock {
    rates: records.rates,
    donors: records.boxes.map(box => Donor.new(box, records.rates, today)),
    new_capacity: 60,
    spares,
  }

  var donations = List<Donation>()
  for from in 0..records.boxes.size { donations.push(Donation { from, extent: :longest(1) }) }
  packing = Packing.new(stock, donations)
  ids = packing.into_boxfuls(stock).map(
    boxful => boxful.places.map(place => records.boxes[place.from].folders[place.slot].id).join("")
  )
  expect packing.donations().size == ids.sum(text => text.size)
  (ids.join(" "), packing.saving)
}

fn long(id: Str, years: Int, thickness: Millimetres = 30) -> Folder {
  kept(id, id, years, thickness)
}

test "folders are packed in order of expiry" {
  expect packed([long("a", 17), long("b", 27), long("c", 17), long("d", 27)]) == ("bd ac", 180.00)
}

test "a box that doesn't pay is left out, and so is a folder that doesn't" {
  expect packed([long("a", 27), long("b", 27), long("c", 17)]) == ("ab", 126.00)
  expect packed([long("a", 27, 10), long("b", 27, 10), long("c", 7, 10)]) == ("ab", 126.00)
}

test "a held folder isn't packed with dated ones" {
  expect packed([long("a", 27, 10), long("b", 27, 10), held(long("c", 27, 10))]) == ("ab", 126.00)
}

test "larger empty boxes are used first, and a folder that no box is left for stays" {
  folders = [long("a", 27, 70), long("b", 27, 70), long("c", 27, 70)]
  expect packed(folders, [Spare { at: 3, capacity: 150 }]) == ("ab", 126.00)
  expect packed(folders) == ("", 0.00)
}
