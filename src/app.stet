// The state of the interface. Its parts have what the clerk can do to it. There are no ports here,
// so the caller says what day it is, and how the file stands.
part changes, rows, finding, editing, planning, questions

import time { Date }
import unicode
import ./advice
import ./archive { Archive, Move }
import ./batch { Batch }
import ./billing { Money }
import ./entry
import ./folder { Folder }
import ./forms { Form, Subject }
import ./gathering { Terms }
import ./overview { Overview }
import ./preview { Preview }
import ./slips
import ./standing { Mismatch, Standing }

pub type Notice = nothing | done(Text) | refused(Text)

pub type Screen =
  | outline
  // The boxes that this folder could be moved to.
  | targets(Folder, Frozen<List<Move>>)
  | suggestions
  | gathering(Terms, Frozen<Preview>)
  | slips(Frozen<List<Text>>)

// The screen's library copies this at every key, so whatever is large is frozen.
pub type App {
  pub readonly records: Frozen<Archive>,
  pub readonly today: Date,
  pub readonly overview: Frozen<Overview>,
  pub readonly rows: Frozen<List<Row>>,
  pub readonly screen: Screen = :outline,
  // The selected row of the outline, and of any other screen's list.
  pub selected: Size = 0,
  pub choice: Size = 0,
  pub form: Form? = none,
  pub question: Question? = none,
  pub query: Text = "",
  pub is_searching: Bool = false,
  pub is_showing_legend: Bool = false,
  pub notice: Notice = :nothing,
  pub readonly standing: Standing = :in_step,
  folded: Frozen<Set<Text>> = Frozen.of(Set<Text>()),
  history: List<Frozen<Version>> = [],
}
  // A window that knows that someone else has changed the archive makes no change.
  claim every pub method {
    if (old @standing).is_overtaken() { @records == old @records }
  }

  // It goes on knowing that, with nothing new to save, until the file says otherwise.
  claim every pub method except [note_look, note_save] {
    if (old @standing).is_overtaken() { @standing == old @standing }
  }

pub fn App.new(take records: Archive, today: Date) -> App {
  App {
    overview: Frozen.of(Overview.new(records, today)),
    rows: Frozen.of(rows_of(records, Set())),
    records: Frozen.of(records),
    today,
  }
}

// Returns what the longest-lived box costs to store.
pub fn App.highest_cost(self) -> Money { @records.rates.monthly * @overview.scale_months }

// Works out all that follows from the records and the date, and selects the row if there is one.
fn App.refresh(edit self, selecting: Row? = none) {
  @overview = Frozen.of(Overview.new(@records, @today))
  if selecting is some(row) { @go_to(row) } else { @lay_out() }
}

pub fn App.set_today(edit self, today: Date) {
  @today = today
  @refresh()
  if @screen is :slips(_) { @show_slips() }
  if copy @screen is :gathering(terms, _) {
    @notice = :done("The date has changed, so the gathering was planned again.")
    @plan_gathering(terms)
  }
}

pub fn App.note_look(edit self, found: Mismatch?) { @standing.note_look(found) }

pub fn App.note_save(edit self, failure: Mismatch?) { @standing.note_save(failure) }

pub fn App.refuse(edit self, reason: Str) { @notice = :refused(reason) }

pub fn App.show(edit self, take screen: Screen) { (@screen, @choice) = (screen, 0) }
