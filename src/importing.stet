// Loads folders from a spreadsheet that was saved as CSV.
import csv
import unicode
import ./archive { Archive, Listing, Refusal }
import ./entry { FolderFields, Invalid }
import ./labels { InUse }

// Every column is required, so that a misspelled heading can't lose the holds.
const columns = [
  "box", "capacity_mm", "folder", "title", "thickness_mm", "retention", "event", "event_date",
  "hold",
]

const broken_cell = "A cell has a line break. If there's a ditto mark (\"), write it out in full."

type Shelf {
  listings: List<Listing>,
  positions: Map<Text, Size> = Map(),
  in_use: InUse = InUse.new([]),
}

fn cell(reader: csv.Reader, column: Str) -> Str {
  unicode.trim(reader.get(column) else panic("the headings were checked"))
}

// Two stray quotes make one cell of all the rows between them, and that's valid CSV.
fn has_line_break(cells: [Text]) -> Bool {
  cells.any(
    text => text.chars.any(char => char is '\n'..='\r' | '\u{85}' | '\u{2028}' | '\u{2029}')
  )
}

fn at_row(reader: csv.Reader, message: Str) -> Invalid {
  Invalid { message: "Line {reader.line}: {message}" }
}

// Reads the next row, and fails if it may hide another, or has text that belongs to no column.
fn next_row(edit reader: csv.Reader) -> Bool {
  has_row = reader.next() catch e {
    // The reader gets past a row's first line only inside a cell.
    if e.line > reader.line { fail at_row(reader, broken_cell) }
    fail e
  }

  if not has_row { return false }
  if has_line_break(reader.row) { fail at_row(reader, broken_cell) }
  for at, heading in reader.names {
    if unicode.trim(heading).is_empty() and not unicode.trim(reader.row[at]).is_empty() {
      fail at_row(reader, "There's text under a blank heading.")
    }
  }

  true
}

fn Shelf.index(edit self, at: Size) {
  label = @listings[at].label
  @positions[label] = at
  @in_use.add(label)
}

// Returns the position of the box, which is added if it's new.
fn Shelf.find_or_add(edit self, label: Str, capacity_text: Str) -> Size {
  if label.is_empty() { fail Invalid { message: "The box is missing." } }
  known = @positions.get(label)
  if known is none and @in_use.clashing(label) is some(existing) {
    fail Invalid { message: "{Refusal.differs_in_case(label, existing)}" }
  }

  if known is some(at) and capacity_text.is_blank() { return at }
  capacity = entry.millimetres("capacity", capacity_text)
  if known is some(at) {
    if capacity == @listings[at].capacity { return at }
    fail Invalid { message: "{label} already has a capacity of {@listings[at].capacity} mm." }
  }

  @listings.push(Listing { label, capacity })
  @index(@listings.size - 1)
  @listings.size - 1
}

fn Shelf.add_row(edit self, reader: csv.Reader) {
  if reader.row.all(text => unicode.trim(text).is_empty()) { return }
  label = entry.name(cell(reader, "box"))
  at = @find_or_add(label, cell(reader, "capacity_mm"))
  fields = FolderFields {
    id: cell(reader, "folder"),
    title: cell(reader, "title"),
    thickness: cell(reader, "thickness_mm"),
    retention: cell(reader, "retention"),
    event: cell(reader, "event"),
    event_date: cell(reader, "event_date"),
    hold: cell(reader, "hold"),
  }

  // A row with no folder just adds the box.
  if fields == FolderFields {} { return }
  if fields.id.is_blank() { fail Invalid { message: "The folder's id is missing." } }
  @listings[at].folders.push(fields.read(label))
}

// Returns how much paper is in each box now, wherever the plan would put it.
fn thickness_by_home(records: Archive) -> Map<Text, Int> {
  var totals = Map<Text, Int>()
  for box in records.boxes {
    for item in box.folders { totals.get_or_insert(item.home, 0) += item.thickness }
  }

  totals
}

// The new rows can't have the room of a folder that has left only on paper.
fn enlarged(records: Archive, listings: [Listing]) -> Archive {
  after = Archive.new(listings, records.rates, records.slips_out_since)
  (old_totals, new_totals) = (thickness_by_home(records), thickness_by_home(after))
  for box in after.boxes {
    total = new_totals.get(box.label) else continue
    if total > box.capacity and old_totals.get(box.label) != total {
      fail Refusal.too_full_now(box.label, total - box.capacity)
    }
  }

  after
}

// Returns the archive with every row added. One bad row refuses them all.
pub fn with_rows(records: Archive, text: Str) -> Archive {
  var shelf = Shelf { listings: records.listings() }
  for at in 0..records.boxes.size { shelf.index(at) }

  {
    var reader = csv.named_reader(text, csv.guess_separator(text))
    if has_line_break(reader.names) { fail at_row(reader, broken_cell) }
    reader.rename_columns(heading => heading.trim().lower_ascii())
    for column in columns {
      if not reader.names.any(heading => heading == column) {
        fail Invalid { message: "There's no column {column}." }
      }
    }

    while next_row(edit reader) {
      shelf.add_row(reader) catch e { fail at_row(reader, e.message) }
    }
  } catch csv.ParseError(e) {
    fail Invalid { message: "{e}" }
  }

  enlarged(records, shelf.listings) catch e { fail Invalid { message: "{e}" } }
}
