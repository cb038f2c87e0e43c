import unicode

fn first_three(label: Str, in_use: [Str] = []) -> Text {
  var series = Series.starting_at(label) else panic("{label} doesn't end in a number")
  var found = List<Text>()
  for _ in 0..3 { found.push(series.next_free(InUse.new(in_use))) }

  found.join(" ")
}

expect first_three("G-1") == "G-1 G-2 G-3"
expect first_three("G-009", ["G-010", "G-11"]) == "G-009 G-011 G-012"
expect first_three("G-1", ["G-1", "G-2"]) == "G-3 G-4 G-5"
expect first_three("Gx-1", ["gX-1", "GX-3"]) == "Gx-2 Gx-4 Gx-5"
expect first_three("2027-é99") == "2027-é99 2027-é100 2027-é101"
expect first_three("0") == "0 1 2"
expect first_three("99999999999999999999").ends_with(" 100000000000000000001")
expect Series.starting_at(each("", "NEW", "1a", "G-٣")) is none

test "labels count as numbers do" (start: u16, width: u8) {
  numbers = [0, 1, 2].map(step => "B{(Int(start) + step).zero_pad(width)}")
  expect first_three(numbers[0]) == numbers.join(" ")
}

test "looking a label up finds a clash just when comparing it would" (label: Text, other: Text) {
  for wanted in [other, label.upper_ascii(), label.lower_ascii(), unicode.upper(label)] {
    expect (InUse.new([label]).clashing(wanted) == label) == clash(label, wanted)
  }
}
