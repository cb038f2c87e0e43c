// The outline's rows: which boxes are folded, and which row is selected.
part of app

// A line of the outline: a box, or the folder in one of its slots.
pub data Row { box: Size, slot: Size? = none }

fn rows_of(records: Archive, folded: Set<Text>) -> List<Row> {
  var rows = List<Row>()
  for at, box in records.boxes {
    rows.push(Row { box: at })
    if folded.has(box.label) { continue }
    for slot in 0..box.folders.size { rows.push(Row { box: at, slot }) }
  }

  rows
}

fn App.lay_out(edit self) {
  @rows = Frozen.of(rows_of(@records, @folded))
  if @selected >= @rows.value.size { @selected = max(@rows.value.size - 1, 0) }
}

pub fn App.current_row(self) -> Row? { @rows.value.get(@selected) }

pub fn App.is_folded(self, label: Str) -> Bool { @folded.value.has(label) }

// Selects a row, and unfolds its box if it's a folder's.
pub fn App.go_to(edit self, row: Row) {
  label = copy @records.boxes[row.box].label
  if row.slot is not none { @folded.edit_value(labels => _ = labels.swap_remove(label)) }
  @lay_out()
  @selected = @rows.value.find(row) else panic("the row's box is unfolded")
}

pub fn App.fold(edit self, is_folded: Bool) {
  row = @current_row() else return
  if row.slot is not none and not is_folded { return }
  label = copy @records.boxes[row.box].label
  @folded.edit_value(labels => {
    if is_folded { _ = labels.add(label) } else { _ = labels.swap_remove(label) }
  })

  @go_to(Row { box: row.box })
}

// Folds every box, or unfolds them all if that's been done.
pub fn App.fold_all(edit self) {
  row = @current_row() else return
  is_done = @records.boxes.all(box => @is_folded(box.label))
  @folded =
    Frozen.of(if is_done { Set<Text>() } else { Set.of(@records.boxes.map(box => box.label)) })
  @go_to(Row { box: row.box })
}

fn first_row(records: Archive) -> Row? {
  if records.boxes.is_empty() { none } else { Row { box: 0 } }
}

fn last_folder_row(records: Archive, box: Size) -> Row {
  Row { box, slot: records.boxes[box].folders.size - 1 }
}

// Returns the selected box's or folder's row once some boxes have gone, or none if its own has.
fn App.surviving_row(self, changed: Archive) -> Row? {
  row = try @current_row()
  label = @records.boxes[row.box].label
  Row { ..row, box: try changed.boxes.find_where(box => box.label == label) }
}
