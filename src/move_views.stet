// Choosing a box for a folder by hand, the list of suggested moves, and a gathering's preview.
part of view

// A column of figures is this wide unless the archive has a longer figure.
const usual_saving_width = 12
const usual_room_width = 8

// In the list of boxes to move a folder to, a longer label is cut short.
const target_label_width = 24

// A suggestion's line stops a little short of the scroll bar.
const suggestion_margin = 4
const suggestion_width = narrowest_screen - scroll_bar_width - suggestion_margin

fn signed_dollars(amount: Money, mark: Str, width: Size) -> Run {
  color: tui.Color = if amount > 0 { :green } else if amount < 0 { :red } else { :usual }
  Run { text: (mark + dollars(amount)).pad_start(width), style: Style { color } }
}

fn is_quote_estimate(state: App, move: Move) -> Bool {
  [move.from, move.to].any(at => is_estimate(state.records.boxes[at], state.today))
}

fn move_mark(state: App, move: Move) -> Str { estimate_mark(is_quote_estimate(state, move)) }

// Says what the move would do to both boxes' dates, and how its saving comes about.
fn move_summary(state: App, move: Move, quote: Quote) -> Text {
  source = state.records.boxes[move.from]
  target = state.records.boxes[move.to]
  staying = source.folders.filter(item => not move.ids.has(item.id))
  filled = target.folders + state.records.moving_folders(move)
  dates = "{date_change(source, staying, state.today)}   {date_change(target, filled, state.today)}"
  "{dates}\nStorage saved: {move_mark(state, move)}{dollars(quote.storage_saved)}   Fees: {dollars(quote.fees)}"
}

fn date_change(box: RecordsBox, folders: [Folder], today: Date) -> Text {
  before = outline.disposal_text(boxes.disposal(box.folders, today))
  after = outline.disposal_text(boxes.disposal(folders, today))
  if before == after { "{box.label} stays {before}" } else { "{box.label}: {before} → {after}" }
}

// Returns all of a line in the list of boxes but its saving.
fn target_cells(label: Str, room: Str, room_width: Size, date: Str) -> Text {
  fitted(label, target_label_width) + room.pad_start(room_width) + gap + date.pad_end(date_width)
}

fn target_screen(edit state: App, choices: List<Move>, item: Folder) {
  ui.label("Move {item.id} {item.title} ({item.thickness} mm) to which box?", style: bold)

  // Quoting every box at each frame would be slow. But one folder's move can't gain or lose more
  // than a box's storage and its own fees.
  rates = state.records.rates
  width =
    amount_width(-(state.highest_cost() + rates.box_fee * 2 + rates.folder_fee), usual_saving_width)
  room_width = column_width("{state.overview.largest_capacity} mm", usual_room_width)
  ui.label(
    target_cells("Box", "Room", room_width, "Disposal") + "Net saving".pad_start(width),
    style: dim,
  )
  state.choice = ui.list("targets", choices.size, state.choice, at => {
    move = choices[at]
    target = state.records.boxes[move.to]
    room = "{target.room()} mm"
    date = outline.disposal_text(boxes.disposal(target.folders, state.today))
    verdict = match state.records.quote(move, state.today) {
      some(quote) => signed_dollars(quote.net(), move_mark(state, move), width)
      none => Run { text: "doesn't fit".pad_start(width), style: dim }
    }

    ui.styled_text(
      [Run { text: target_cells(target.label, room, room_width, date) }, verdict],
      wraps: false,
    )
  })

  move = choices[state.choice]
  about = if state.records.quote(move, state.today) is some(quote) {
    move_summary(state, move, quote)
  } else {
    ""
  }

  footer(state, about, [("↑↓", "choose"), ("/ n", "find"), ("Enter", "move"), ("Esc", "back")])
  if ui.is_pressed(:enter) { state.make_move(move) }
  if ui.is_pressed(:escape) { state.show(:outline) }
}

fn suggestion_screen(edit state: App) {
  overview = copy state.overview
  found = overview.suggestions
  width =
    amount_width(found.map(suggestion => suggestion.quote.net()).max() else 0, usual_saving_width)
  name_width = suggestion_width - width
  ui.label(fitted("Suggested move", name_width) + "Net saving".pad_start(width), style: dim)
  if found.is_empty() {
    ui.text(
      "No move was found that fits, saves more than its fees, and leaves every dated box with a date."
    )
    ui.text("Press Esc and then g to gather long-lived folders into empty or new boxes.")
  }

  state.choice = ui.list("suggestions", found.size, state.choice, at => {
    move = found[at].move
    folders = state.records.moving_folders(move)
    what = if folders.size == 1 {
      "{folders[0].id} {folders[0].title}"
    } else {
      folders.map(item => item.id).join(", ")
    }

    route = "{state.records.boxes[move.from].label} → {state.records.boxes[move.to].label}"
    saving = signed_dollars(found[at].quote.net(), move_mark(state, move), width)
    ui.styled_text([Run { text: fitted("{route}  {what}", name_width) }, saving], wraps: false)
  })

  if found.get(state.choice) is some(suggestion) {
    keys = [("Enter", "accept"), ("A", "accept all"), ("u", "undo"), ("Esc", "back")]
    footer(state, move_summary(state, suggestion.move, suggestion.quote), keys)
    if ui.is_pressed(:enter) { state.make_move(suggestion.move) }
    if ui.is_pressed(:char('A')) { state.accept_all() }
  } else {
    footer(state, "", [("u", "undo"), ("Esc", "back")])
  }

  if ui.is_pressed(:escape) { state.show(:outline) }
}

fn gathering_screen(edit state: App, shown: Frozen<Preview>) {
  // The totals aren't in the footer, where a notice would hide them.
  ui.separator()
  ui.label("Gather {shown.extent}?", style: bold)
  ui.text(shown.totals)
  ui.label(preview.heading, style: dim)
  ui.scroll_list("gathering", shown.lines.size, item: at => {
    ui.styled_text([shown.lines[at]], wraps: false)
  })

  footer(state, "", [("↑↓", "scroll"), ("Enter", "add it to the plan"), ("Esc", "back")])
  if ui.is_pressed(:enter) { state.accept_gathering(shown) }
  if ui.is_pressed(:escape) { state.show(:outline) }
}
