// The one path by which the records change, and undo.
part of app

// Anything that the clerk can do to the records and then undo.
pub type Change =
  // This has the records with a spreadsheet's rows added.
  | imported(Archive)
  | form(Subject, Form)
  | move(Move)
  | all_suggestions
  | gathering(Frozen<Preview>)
  | confirmed(Question)

pub type Overtaken {}

pub Overtaken is Shown {
  fn text(self) -> Text {
    "Nothing was changed. You have to quit and start again, because someone else has changed the archive."
  }
}

// The records as they were before a change, and what that change did.
type Version { records: Frozen<Archive>, description: Text }

pub fn App.check_can_change(self) {
  if @standing.is_overtaken() { fail Overtaken {} }
}

// Returns the records as a change would leave them, and a description of it. Fails if it's refused.
fn App.outcome(self, change: Change) -> (Archive, Text) {
  claim before Archive.destroy_box(_, _, _) { @standing is :in_step }
  claim before Archive.destroy_boxes(_, _, _) { @standing is :in_step }

  @check_can_change()
  var changed = copy @records.value
  description = match change {
    :imported(enlarged) => {
      changed = enlarged
      "Imported the spreadsheet"
    }
    :form(subject, form) => form.apply(subject, edit changed)
    :move(move) => {
      changed.make_move(move)
      what = if move.ids.size == 1 { move.ids.keys()[0] } else { "{move.ids.size} folders" }
      "Moved {what} from {changed.boxes[move.from].label} to {changed.boxes[move.to].label}"
    }
    :all_suggestions => {
      count = advice.accept_all(edit changed, @overview.suggestions, @today)
      "Accepted {count.with_noun("suggestion", "suggestions")}"
    }
    :gathering(shown) => {
      changed.gather(shown.gathering, @today)
      "Gathered {shown.extent}"
    }
    :confirmed(question) => @apply_yes(question, edit changed)
  }

  (changed, description)
}

// Returns the row to select after a change, or none if the selection keeps its place in the list.
fn App.row_after(self, change: Change, changed: Archive) -> Row? {
  match change {
    :form(:new_folder(box), _) => last_folder_row(changed, box)
    :form(:new_box, _) => Row { box: changed.boxes.size - 1 }
    :move(move) => last_folder_row(changed, move.to)
    :confirmed(:destroy_batch(_)) => @surviving_row(changed) else first_row(changed)
    else => none
  }
}

// Fails if the change is refused, and then nothing is changed.
pub fn App.make(edit self, change: Change) {
  (changed, description) = @outcome(change)
  row = @row_after(change, changed)
  earlier = replace(edit @records, Frozen.of(changed))
  @history.push(Frozen.of(Version { records: earlier, description }))
  @standing.note_change()
  @notice = :done("{description}.")
  @refresh(row)
}

// Makes the change and returns true, or else tells the clerk why not.
fn App.attempt(edit self, change: Change) -> Bool {
  @make(change) catch refusal {
    @refuse("{refusal}")
    return false
  }

  true
}

pub fn App.undo(edit self) {
  claim if not (old @standing).is_overtaken() and (old @history).last() is some(latest) {
    @records == latest.records
  }

  @check_can_change() catch refusal { return @refuse("{refusal}") }
  version = @history.pop() else {
    limit = if @records.slips_out_since is none { "" } else { " since the slips were printed" }
    return @refuse("There's nothing to undo{limit}.")
  }

  @records = version.records
  @standing.note_change()
  @notice = :done("Undone: {version.description}.")
  @refresh()
}

// Paper can't be called back, so undo stops here.
pub fn App.mark_printed(edit self) {
  proved require not @standing.is_overtaken()

  @records.edit_value(records => records.mark_printed(@today))
  @history.clear()
  @standing.note_change()
}
