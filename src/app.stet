// The state of the interface, and what the clerk can do to it. There are no ports here, so the
// caller says what day it is.
part rows, finding, editing

import time { Date }
import unicode
import ./advice
import ./archive { Archive, Move }
import ./batch { Batch }
import ./billing { Money }
import ./entry
import ./folder { Folder }
import ./forms { Form, Subject }
import ./gathering { Terms }
import ./overview { Overview }
import ./preview { Preview }
import ./slips
import ./standing { Mismatch, Standing }

pub type Notice = nothing | done(Text) | refused(Text)

pub type Screen =
  | outline
  // The boxes that this folder could be moved to.
  | targets(Folder, Frozen<List<Move>>)
  | suggestions
  | gathering(Terms, Frozen<Preview>)
  | slips(Frozen<List<Text>>)

// A change that the clerk has to confirm.
pub type Question =
  | finish_repacking
  | cancel_slips
  | destroy_box(Size)
  | destroy_batch(Frozen<Batch>)
  | remove_folder(box: Size, slot: Size)

// The file may have a hold that the screen doesn't, or may never get the change.
type OutOfStep {}

OutOfStep is Shown {
  fn text(self) -> Text {
    "No box can be destroyed while the screen says OUT OF DATE or NOT SAVED."
  }
}

pub type Overtaken {}

pub Overtaken is Shown {
  fn text(self) -> Text {
    "Nothing was changed. You have to quit and start again, because someone else has changed the archive."
  }
}

type NothingDue { footnote: Text }

NothingDue is Shown {
  fn text(self) -> Text { "There's no box to destroy.{@footnote}" }
}

type Version { records: Frozen<Archive>, change: Text }

// The screen's library copies this at every key, so whatever is large is frozen.
pub type App {
  pub readonly records: Frozen<Archive>,
  pub readonly today: Date,
  pub readonly overview: Frozen<Overview>,
  pub readonly rows: Frozen<List<Row>>,
  pub readonly screen: Screen = :outline,
  // The selected row of the outline, and of any other screen's list.
  pub selected: Size = 0,
  pub choice: Size = 0,
  pub form: Form? = none,
  pub question: Question? = none,
  pub query: Text = "",
  pub is_searching: Bool = false,
  pub is_showing_legend: Bool = false,
  pub notice: Notice = :nothing,
  pub readonly standing: Standing = :in_step,
  folded: Frozen<Set<Text>> = Frozen.of(Set<Text>()),
  history: List<Frozen<Version>> = [],
}
  // A window that knows that someone else has changed the archive makes no change.
  claim every pub method {
    if (old @standing).is_overtaken() { @records == old @records }
  }

  // It goes on knowing that, with nothing new to save, until the file says otherwise.
  claim every pub method except [note_look, note_save] {
    if (old @standing).is_overtaken() { @standing == old @standing }
  }

pub fn App.new(take records: Archive, today: Date) -> App {
  figures = Frozen.of(Overview.new(records, today))
  rows = Frozen.of(rows_of(records, Set()))
  App { records: Frozen.of(records), today, overview: figures, rows }
}

// Returns what the longest-lived box costs to store.
pub fn App.highest_cost(self) -> Money { @records.rates.monthly * @overview.scale_months }

fn App.refresh(edit self) {
  @overview = Frozen.of(Overview.new(@records, @today))
  @lay_out()
}

pub fn App.set_today(edit self, today: Date) {
  @today = today
  @refresh()
  if @screen is :slips(_) { @show_slips() }
  if copy @screen is :gathering(terms, _) {
    @notice = :done("The date has changed, so the gathering was planned again.")
    @plan_gathering(terms)
  }
}

pub fn App.note_look(edit self, found: Mismatch?) { @standing.note_look(found) }

pub fn App.note_save(edit self, failure: Mismatch?) { @standing.note_save(failure) }

pub fn App.check_can_change(self) {
  if @standing.is_overtaken() { fail Overtaken {} }
}

// Every change that can be undone comes through here. `change` says what was done.
pub fn App.commit(edit self, take changed: Archive, change: Str) {
  proved require not @standing.is_overtaken()

  @history.push(Frozen.of(Version { records: replace(edit @records, Frozen.of(changed)), change }))
  @standing.note_change()
  @notice = :done("{change}.")
  @refresh()
}

// Paper can't be called back, so undo stops here.
pub fn App.mark_printed(edit self) {
  proved require not @standing.is_overtaken()

  @records.edit_value(records => records.mark_printed(@today))
  @history.clear()
  @standing.note_change()
}

pub fn App.undo(edit self) {
  claim if not (old @standing).is_overtaken() and (old @history).last() is some(latest) {
    @records == latest.records
  }

  @check_can_change() catch refusal { return @refuse("{refusal}") }
  version = @history.pop() else {
    limit = if @records.slips_out_since is none { "" } else { " since the slips were printed" }
    return @refuse("There's nothing to undo{limit}.")
  }

  @records = version.records
  @standing.note_change()
  @notice = :done("Undone: {version.change}.")
  @refresh()
}

pub fn App.refuse(edit self, reason: Str) { @notice = :refused(reason) }

pub fn App.show(edit self, take screen: Screen) { (@screen, @choice) = (screen, 0) }

// Lists the other boxes for the selected folder, with the largest saving first.
pub fn App.choose_target(edit self) {
  some(Row { box: from, slot: some(slot) }) =
    @current_row() else return @refuse("Select a folder to move.")
  @records.check_plan_can_change() catch refusal { return @refuse("{refusal}") }
  if @records.boxes.size < 2 { return @refuse("There's no other box. Press b to add one.") }
  item = copy @records.boxes[from].folders[slot]
  var ranked = List<((Bool, Money), Move)>()
  for to in 0..@records.boxes.size {
    if to == from { continue }
    move = Move { from, to, ids: Set.of([item.id]) }
    rank: (Bool, Money) = if @records.quote(move, @today) is some(quote) {
      (false, -quote.net())
    } else {
      (true, 0)
    }

    ranked.push((rank, move))
  }

  ranked.sort_by(entry => entry.0)
  @show(:targets(item, Frozen.of(ranked.map(entry => entry.1))))
}

pub fn App.make_move(edit self, move: Move) {
  @check_can_change() catch refusal { return @refuse("{refusal}") }
  var changed = copy @records.value
  changed.make_move(move) catch refusal { return @refuse("{refusal}") }
  last_slot = changed.boxes[move.to].folders.size - 1
  what = if move.ids.size == 1 { move.ids.keys()[0] } else { "{move.ids.size} folders" }
  @commit(
    changed,
    "Moved {what} from {@records.boxes[move.from].label} to {@records.boxes[move.to].label}",
  )
  @go_to(Row { box: move.to, slot: last_slot })
  if @screen is :targets(_, _) { @show(:outline) }
}

pub fn App.accept_all(edit self) {
  @check_can_change() catch refusal { return @refuse("{refusal}") }
  var changed = copy @records.value
  count = advice.accept_all(edit changed, @overview.suggestions, @today) catch refusal {
    return @refuse("{refusal}")
  }

  @commit(changed, "Accepted {count.with_noun("suggestion", "suggestions")}")
}

pub fn App.begin_gathering(edit self) {
  @records.check_plan_can_change() catch refusal { return @refuse("{refusal}") }
  @form = Form.for_gathering(@records)
}

fn App.plan_gathering(edit self, terms: Terms) {
  @show(:outline)
  planned = gathering.plan(@records, terms, @today) catch refusal { return @refuse("{refusal}") }
  found = planned else return @refuse("No gathering was found that saves more than its fees.")
  @show(:gathering(terms, Frozen.of(Preview.new(@records, found, @today))))
}

pub fn App.accept_gathering(edit self, shown: Preview) {
  @check_can_change() catch refusal { return @refuse("{refusal}") }
  var changed = copy @records.value
  changed.gather(shown.gathering, @today) catch refusal { return @refuse("{refusal}") }
  @commit(changed, "Gathered {shown.extent}")
  @show(:outline)
}

pub fn App.show_slips(edit self) {
  lines = slips.all(@records, @today)
  if lines.is_empty() {
    return @refuse("No moves are planned, so there are no slips.")
  }

  @show(:slips(Frozen.of(lines)))
}

// Returns the archive as it would be after a yes, and a description of the change.
fn App.outcome(self, question: Question) -> (Archive, Text) {
  claim before Archive.destroy_box(_, _, _) { @standing is :in_step }
  claim before Archive.destroy_boxes(_, _, _) { @standing is :in_step }

  @check_can_change()
  var changed = copy @records.value
  change = match question {
    :finish_repacking => {
      changed.finish_repacking()
      "Recorded the repacking as done"
    }
    :cancel_slips => {
      changed.cancel_slips()
      "Cancelled the slips"
    }
    :destroy_box(at) => {
      if @standing is not :in_step { fail OutOfStep {} }
      changed.destroy_box(at, @today)
      "Recorded box {@records.boxes[at].label} as destroyed"
    }
    :destroy_batch(due) => {
      if @standing is not :in_step { fail OutOfStep {} }
      if due.labels.is_empty() { fail NothingDue { footnote: due.footnote() } }
      changed.destroy_boxes(Set.of(due.labels), @today)
      "Recorded {due.extent()} as destroyed"
    }
    :remove_folder(at, slot) => {
      changed.remove_folder(at, slot)
      "Removed {@records.boxes[at].folders[slot].id} from the records"
    }
  }

  (changed, change)
}

// Asks only if a yes would be accepted.
pub fn App.ask(edit self, question: Question) {
  _ = @outcome(question) catch refusal { return @refuse("{refusal}") }
  @question = question
}

pub fn App.destroy_selected(edit self) {
  row = @current_row() else return
  @ask(:destroy_box(row.box))
}

pub fn App.destroy_due(edit self) { @ask(:destroy_batch(Frozen.of(Batch.new(@records, @today)))) }

pub fn App.remove_selected(edit self) {
  some(Row { box, slot: some(slot) }) =
    @current_row() else return @refuse("Select a folder to remove.")
  @ask(:remove_folder(box, slot))
}

// Returns the selected box's or folder's row once some boxes have gone, or none if its own has.
fn App.surviving_row(self, changed: Archive) -> Row? {
  row = try @current_row()
  label = @records.boxes[row.box].label
  Row { ..row, box: try changed.boxes.find_where(box => box.label == label) }
}

pub fn App.confirm(edit self, question: Question) {
  // Unless it's refused, it's one change, and the next undo restores the archive from before it.
  claim if @notice is :refused(_) {
    @records == old @records
  } else {
    @history.last() is some(latest) and latest.records == old @records
  }

  // Just the boxes in the question go, whatever day it is by now.
  claim if question is :destroy_batch(due) and @notice is not :refused(_) {
    @records.boxes == (old @records).boxes.filter(box => not due.labels.has(box.label))
  }

  @question = none
  (changed, change) = @outcome(question) catch refusal { return @refuse("{refusal}") }
  if question is :destroy_batch(_) {
    survivor = @surviving_row(changed)
    @commit(changed, change)
    if survivor is some(row) { @go_to(row) } else { @selected = 0 }
  } else {
    @commit(changed, change)
  }

  @show(:outline)
}
