// What the screen shows, and what each key does.
part move_views, dialogs

import time { Date }
import extra/term_ui as ui
import extra/tui { Run, Style }
import ./app { App, Question, Row }
import ./archive { Archive, Move, Quote }
import ./billing { Money, dollars, estimate_mark, is_estimate }
import ./boxes { RecordsBox }
import ./columns {
  amount_width, column_width, date_width, fitted, gap, narrowest_screen, scroll_bar_width,
}
import ./folder { Folder }
import ./outline { Layout }
import ./preview { Preview }

const dim = Style { dim: true }
const bold = Style { bold: true }
const alarm = Style { color: :red, bold: true }

// This runs again after every key or timer, so change the state only inside a handler, such as
// `if ui.is_pressed(…)` or `if ui.every(…)`. `sync_file` brings the state's standing up to date,
// which a destruction depends on.
pub fn show(edit state: App, sync_file: fn(edit App)) {
  // A notice lasts until the next key.
  ui.intercept_keys(_ => {
    state.notice = :nothing
    false
  })

  header(state)
  match copy state.screen {
    :outline => outline_screen(edit state, sync_file)
    :targets(item, choices) => target_screen(edit state, choices, item)
    :suggestions => suggestion_screen(edit state)
    :gathering(_, shown) => gathering_screen(edit state, shown)
    :slips(lines) => slip_screen(edit state, lines)
  }

  // The other screens would be out of date after an undo.
  if state.screen is :outline | :suggestions and ui.is_pressed(:char('u')) { state.undo() }
  if state.screen is :outline | :targets(_, _) {
    if ui.is_pressed(:char('/')) { state.start_search() }
    if ui.is_pressed(:char('n')) { state.find_next() }
  }

  if ui.is_pressed(:char('?')) { state.is_showing_legend = true }
  if ui.is_pressed(:char('q')) { ui.quit() }
  form_dialog(edit state)
  question_dialog(edit state, sync_file)
  search_dialog(edit state)
  legend_dialog(edit state)
}

fn header(state: App) {
  ui.row(style: Style { reverse: true }, () => {
    ui.label(" Records Box Repacker", style: Style { reverse: true, bold: true }, width: :fill)
    ui.label(
      "{state.records.boxes.size.with_noun("box", "boxes")} on {state.today} ",
      style: Style { reverse: true },
    )
  })

  bill = state.overview.bill
  mark = estimate_mark(bill.is_estimate)
  net = bill.shelved - bill.planned - bill.fees
  ui.styled_text([
    Run { text: "Future storage: " },
    Run { text: "{mark}{dollars(bill.shelved)}", style: bold },
    Run { text: " as shelved, " },
    Run { text: "{mark}{dollars(bill.planned)}", style: bold },
    Run { text: " as planned" },
  ])
  ui.styled_text([
    Run { text: "The plan saves " },
    Run {
      text: "{estimate_mark(bill.is_saving_estimate)}{dollars(net)}",
      style: Style { bold: true, color: if net < 0 { :red } else { :green } },
    },
    Run { text: " after {dollars(bill.fees)} in fees. " },
    Run { text: prospect(state), style: Style { color: :green } },
  ])
  if state.records.slips_out_since is some(day) {
    ui.label("Slips have been out since {day}.", style: Style { color: :yellow, bold: true })
  }
}

fn prospect(state: App) -> Text {
  found = state.overview.suggestions
  if found.is_empty() { return "" }
  mark = estimate_mark(found.any(suggestion => is_quote_estimate(state, suggestion.move)))
  total = found.sum(suggestion => suggestion.quote.net())
  "{found.size.with_noun("move", "moves")} could save {mark}{dollars(total)} more."
}

// Shows the notice if there is one, or else the summary, and then the keys.
fn footer(state: App, summary: Str, keys: [(Str, Str)]) {
  ui.separator()
  ui.column(height: :fixed(2), () => match state.notice {
    :nothing => ui.text(summary)
    :done(message) => ui.text(message, style: Style { color: :green })
    :refused(message) => ui.text(message, style: alarm)
  })

  key_line(keys)
}

fn key_line(keys: [(Str, Str)]) {
  var runs = List<Run>()
  for (key, action) in keys {
    runs.push(Run { text: key, style: Style { bold: true, color: :cyan } })
    runs.push(Run { text: "\u{a0}{action.replace(" ", "\u{a0}")}  ", style: dim })
  }

  ui.styled_text(runs)
}

const outline_keys: [(Str, Str)] = [
  ("m", "move"),
  ("s", "suggestions"),
  ("g", "gather"),
  ("p", "slips"),
  ("a", "add folder"),
  ("b", "add box"),
  ("e", "edit"),
  ("d", "destroy box"),
  ("D", "destroy all due"),
  ("x", "remove"),
  ("r", "rates"),
  ("←→", "fold"),
  ("z", "fold all"),
  ("/\u{a0}n", "find"),
  ("u", "undo"),
  ("?", "legend"),
  ("q", "quit"),
]

fn outline_screen(edit state: App, sync_file: fn(edit App)) {
  ui.with_size((screen_width, _) => {
    overview = state.overview
    layout = Layout.new(
      screen_width,
      overview.scale_months,
      overview.largest_capacity,
      state.highest_cost(),
    )
    ui.label(outline.heading(layout, state.today), style: dim)
    state.selected = ui.list("outline", state.rows.value.size, state.selected, at => {
      ui.styled_text(line(state, state.rows.value[at], layout), wraps: false)
    })
  })

  if ui.is_pressed(:left) { state.fold(true) }
  if ui.is_pressed(:right) { state.fold(false) }
  if ui.is_pressed(:char('z')) { state.fold_all() }
  if ui.is_pressed(:char('m')) { state.choose_target() }
  if ui.is_pressed(:char('s')) { state.show(:suggestions) }
  if ui.is_pressed(:char('g')) { state.begin_gathering() }
  if ui.is_pressed(:char('a')) { state.add_folder() }
  if ui.is_pressed(:char('b')) { state.open_form(:new_box) }
  if ui.is_pressed(:char('e')) or ui.is_pressed(:enter) { state.edit_selected() }
  if ui.is_pressed(:char('r')) { state.open_form(:rates) }
  if ui.is_pressed(:char('p')) { state.show_slips() }
  if ui.is_pressed(:char('d')) {
    sync_file(edit state)
    state.destroy_selected()
  }

  if ui.is_pressed(:char('D')) {
    sync_file(edit state)
    state.destroy_due()
  }

  if ui.is_pressed(:char('x')) { state.remove_selected() }
  footer(state, summary(state), outline_keys)
}

fn line(state: App, row: Row, layout: Layout) -> List<Run> {
  box = state.records.boxes[row.box]
  rates = state.records.rates
  match row.slot {
    some(slot) => outline.folder_line(box, slot, layout, rates, state.today)
    none => outline.box_line(box, state.is_folded(box.label), layout, rates, state.today)
  }
}

fn summary(state: App) -> Text {
  row = state.current_row()
    else return "There are no boxes yet. Press b to add one, or start again with --import FILE."
  box = state.records.boxes[row.box]
  about_box = outline.box_summary(box, state.records.rates, state.today)
  slot = row.slot else return about_box
  "{outline.folder_summary(box.folders[slot], state.today)}\n{about_box}"
}

// The key that prints is handled in main, which has the files.
fn slip_screen(edit state: App, lines: [Text]) {
  ui.separator()
  ui.scroll_list(
    "slips",
    lines.size,
    item: at => ui.text(if lines[at].is_empty() { " " } else { lines[at] }),
  )
  footer(state, "", [
    ("↑↓", "scroll"),
    ("p", "print to a file"),
    ("f", "finished repacking"),
    ("c", "cancel slips"),
    ("Esc", "back"),
  ])
  if ui.is_pressed(:char('f')) { state.ask(:finish_repacking) }
  if ui.is_pressed(:char('c')) { state.ask(:cancel_slips) }
  if ui.is_pressed(:escape) { state.show(:outline) }
}
