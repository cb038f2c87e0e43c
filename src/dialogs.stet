// The dialogs, which take every key while they're open.
part of view

fn form_dialog(edit state: App) {
  edit form = state.form else return
  var is_submitted = false, is_canceled = false
  name_width = form.fields.map(field => field.name.size).max() else 0
  ui.dialog("form", copy form.title, width: :fixed(64), children: () => {
    for edit field in form.fields {
      ui.row(gap: 2, () => {
        ui.label(field.name, style: bold, width: :fixed(name_width))
        if ui.text_input(field.name, edit field.value, placeholder: field.hint) {
          is_submitted = true
        }
      })
    }

    ui.text(if form.problem.is_empty() { " " } else { form.problem }, style: alarm)
    key_line([("Tab ↑↓", "field"), ("Enter", form.action), ("Esc", "cancel")])
    is_canceled = ui.is_pressed(:escape)
  })

  if is_submitted { state.submit_form() }
  if is_canceled { state.form = none }
}

fn wording(question: Question, records: Archive) -> Text {
  match question {
    :finish_repacking => "Has every move on these slips been made? The boxes will count as repacked, and those that are due can then be destroyed."
    :cancel_slips => "Is every folder still in its old box? The slips will be cancelled, and mustn't be followed. The plan stays, and can change again."
    :destroy_box(at) => {
      box = records.boxes[at]
      "Record box {box.label} as destroyed, with its {box.folders.size.with_noun("expired folder", "expired folders")}?"
    }
    :destroy_batch(due) => "Record {due.extent()} as destroyed?\n{due.names()}{due.footnote()}"
    :remove_folder(at, slot) => "Remove {records.boxes[at].folders[slot].id} from the records? This is only for a folder that isn't really in the box."
  }
}

// Only y says yes, so that a stray Enter can't.
fn question_dialog(edit state: App, sync_file: fn(edit App)) {
  question = copy state.question else return
  ui.dialog("question", "Are you sure?", width: :fixed(60), gap: 1, children: () => {
    ui.text(wording(question, state.records))
    key_line([("y", "yes"), ("n", "no")])
    if ui.is_pressed(:char('y')) {
      sync_file(edit state)
      state.confirm(question)
    }

    if ui.is_pressed(:char('n')) or ui.is_pressed(:escape) { state.question = none }
  })
}

fn search_dialog(edit state: App) {
  if not state.is_searching { return }
  ui.dialog("search", "Find", () => {
    if ui.text_input("query", edit state.query, placeholder: "part of a label, an id or a title") {
      state.find_next()
    }

    key_line([("Enter", "find"), ("Esc", "cancel")])
    if ui.is_pressed(:escape) { state.is_searching = false }
  })
}

fn legend_dialog(edit state: App) {
  if not state.is_showing_legend { return }
  wait = state.records.rates.wait_years.with_noun("year", "years")
  entries: List<(Text, tui.Color, Text)> = [
    ("━━━", :cyan, "Time left in storage."),
    ("◆ ══", :red, "A straggler, and the time that its box is kept only for stragglers."),
    ("━━?", :yellow, "No disposal date, because of a legal hold or an awaited event."),
    (estimate_mark(true), :usual, "An estimate, as if holds and waits ended in {wait}."),
    ("←B-1", :usual, "The folder is still in box B-1, until the slips have been followed."),
  ]
  ui.dialog("legend", "Legend", width: :fixed(78), children: () => {
    for (mark, color, meaning) in entries {
      ui.row(() => {
        ui.label(mark, style: Style { color }, width: :fixed(6))
        ui.text(meaning, width: :fill)
      })
    }

    ui.text(" ")
    key_line([("Esc", "close")])
    if ui.is_pressed(:escape) or ui.is_pressed(:char('?')) { state.is_showing_legend = false }
  })
}
