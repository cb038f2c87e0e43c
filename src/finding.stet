// Finding a box or a folder by part of its name.
part of app

pub fn App.start_search(edit self) { (@query, @is_searching) = ("", true) }

// Returns the first position after `current` that passes the test, going round to the start.
fn next_where(count: Size, current: Size, is_match: fn(Size) -> Bool) -> Size? {
  for at in current + 1..count {
    if is_match(at) { return at }
  }

  for at in 0..min(current + 1, count) {
    if is_match(at) { return at }
  }

  none
}

fn name_of(records: Archive, row: Row) -> Text {
  box = records.boxes[row.box]
  slot = row.slot else return unicode.lower(box.label)
  unicode.lower("{box.folders[slot].id} {box.folders[slot].title}")
}

// Selects the next box or folder that matches the query, even in a box that's folded.
pub fn App.find_next(edit self) {
  @is_searching = false
  wanted = unicode.lower(@query.trim())
  if wanted.is_empty() { return @refuse("Press / and type what to find.") }
  if copy @screen is :targets(_, moves) {
    @choice = next_where(
      moves.value.size,
      @choice,
      at => name_of(@records, Row { box: moves.value[at].to }).contains(wanted),
    ) else return @refuse("No box matches {@query}.")
    return
  }

  rows = rows_of(@records, Set())
  current = if @current_row() is some(row) {
    rows.find(row) else panic("every row is listed")
  } else {
    0
  }

  found = next_where(rows.size, current, at => name_of(@records, rows[at]).contains(wanted))
    else return @refuse("Nothing matches {@query}.")
  @go_to(rows[found])
}
