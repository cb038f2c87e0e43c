// The changes that the clerk is asked about first.
part of app

pub type Question =
  | finish_repacking
  | cancel_slips
  | destroy_box(Size)
  | destroy_batch(Frozen<Batch>)
  | remove_folder(box: Size, slot: Size)

// The file may have a hold that the screen doesn't, or may never get the change.
type OutOfStep {}

OutOfStep is Shown {
  fn text(self) -> Text {
    "No box can be destroyed while the screen says OUT OF DATE or NOT SAVED."
  }
}

type NothingDue { footnote: Text }

NothingDue is Shown {
  fn text(self) -> Text { "There's no box to destroy.{@footnote}" }
}

// Does what a yes would do to a copy of the records, and returns a description of it.
fn App.apply_yes(self, question: Question, edit changed: Archive) -> Text {
  if question is :destroy_box(_) | :destroy_batch(_) and @standing is not :in_step {
    fail OutOfStep {}
  }

  match question {
    :finish_repacking => {
      changed.finish_repacking()
      "Recorded the repacking as done"
    }
    :cancel_slips => {
      changed.cancel_slips()
      "Cancelled the slips"
    }
    :destroy_box(at) => {
      changed.destroy_box(at, @today)
      "Recorded box {@records.boxes[at].label} as destroyed"
    }
    :destroy_batch(due) => {
      if due.labels.is_empty() { fail NothingDue { footnote: due.footnote() } }
      changed.destroy_boxes(Set.of(due.labels), @today)
      "Recorded {due.extent()} as destroyed"
    }
    :remove_folder(at, slot) => {
      changed.remove_folder(at, slot)
      "Removed {@records.boxes[at].folders[slot].id} from the records"
    }
  }
}

// Asks only if a yes would be accepted.
pub fn App.ask(edit self, question: Question) {
  _ = @outcome(:confirmed(question)) catch refusal { return @refuse("{refusal}") }
  @question = question
}

pub fn App.destroy_selected(edit self) {
  row = @current_row() else return
  @ask(:destroy_box(row.box))
}

pub fn App.destroy_due(edit self) { @ask(:destroy_batch(Frozen.of(Batch.new(@records, @today)))) }

pub fn App.remove_selected(edit self) {
  some(Row { box, slot: some(slot) }) =
    @current_row() else return @refuse("Select a folder to remove.")
  @ask(:remove_folder(box, slot))
}

pub fn App.confirm(edit self, question: Question) {
  // Unless it's refused, it's one change, and the next undo restores the archive from before it.
  claim if @notice is :refused(_) {
    @records == old @records
  } else {
    @history.last() is some(latest) and latest.records == old @records
  }

  // Just the boxes in the question go, whatever day it is by now.
  claim if question is :destroy_batch(due) and @notice is not :refused(_) {
    @records.boxes == (old @records).boxes.filter(box => not due.labels.has(box.label))
  }

  @question = none
  if @attempt(:confirmed(question)) { @show(:outline) }
}
