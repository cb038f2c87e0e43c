// Labels for new boxes. One may not differ from another's only in the case of the letters A to Z.

// Returns true if a box with one of these labels rules out a new box with the other.
pub fn clash(label: Str, other: Str) -> Bool { label.bytes.equals_no_case_ascii(other) }

// The labels that boxes have, for finding a clash without trying each of them.
pub type InUse { by_lower_case: Map<Text, Text> = Map() }

pub fn InUse.new(labels: [Str]) -> InUse {
  var in_use = InUse {}
  for label in labels { in_use.add(label) }
  in_use
}

pub fn InUse.add(edit self, label: Str) { @by_lower_case[label.lower_ascii()] = label }

// Returns the latest label that clashes with this one.
pub fn InUse.clashing(self, label: Str) -> read Text? { @by_lower_case.get(label.lower_ascii()) }

// Labels that count up from one that the clerk gives. The number is kept as digits, so that it can
// be of any length and keep its leading zeros.
pub type Series { stem: Text, digits: List<u8> }

// Returns none unless the label ends in a number.
pub fn Series.starting_at(label: Str) -> Series? {
  start = if label.bytes.find_last_where(byte => not byte.is_digit()) is some(at) {
    at + 1
  } else {
    0
  }

  if start == label.size { return none }
  Series { stem: label[..start], digits: copy label.bytes[start..] }
}

fn Series.count_up(edit self) {
  for at in reverse 0..@digits.size {
    if @digits[at] != '9' {
      @digits[at] += 1
      return
    }

    @digits[at] = '0'
  }

  @digits.insert(0, '1')
}

// Returns the next label that clashes with none that's in use.
pub fn Series.next_free(edit self, in_use: InUse) -> Text {
  loop {
    label = @stem + @digits.utf8_lossy()
    @count_up()
    if in_use.clashing(label) is none { return label }
  }
}
