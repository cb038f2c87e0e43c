// Labels for new boxes, which count up from one that the clerk gives.

// The number is kept as digits, so that it can be of any length and keep its leading zeros.
pub type Series { stem: Text, digits: List<u8> }

// Returns none unless the label ends in a number.
pub fn Series.starting_at(label: Str) -> Series? {
  start = if label.bytes.find_last_where(byte => not byte.is_digit()) is some(at) {
    at + 1
  } else {
    0
  }

  if start == label.size { return none }
  Series { stem: label[..start], digits: copy label.bytes[start..] }
}

fn Series.count_up(edit self) {
  for at in reverse 0..@digits.size {
    if @digits[at] != '9' {
      @digits[at] += 1
      return
    }

    @digits[at] = '0'
  }

  @digits.insert(0, '1')
}

// Returns the next label that isn't in use in any case. Those that are come in lower case.
pub fn Series.next_free(edit self, in_use: Set<Text>) -> Text {
  loop {
    label = @stem + @digits.utf8_lossy()
    @count_up()
    if not in_use.has(label.lower_ascii()) { return label }
  }
}
