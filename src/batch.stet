// The due boxes that a clerk is asked about together, and the words for them.
import time { Date }
import ./archive { Archive }

const most_named = 5

// A batch is fixed when the question is asked, so a box that falls due meanwhile isn't in it.
pub type Batch {
  // These are in the outline's order.
  pub readonly labels: List<Text>,
  folder_count: Int,
  // How many other boxes have dates that have come, but are still to be repacked.
  left_count: Int,
}

pub fn Batch.new(records: Archive, today: Date) -> Batch {
  due = records.due_boxes(today)
  Batch {
    labels: due.map(box => box.label),
    folder_count: due.sum(box => box.folders.size),
    left_count: records.boxes.count(box => box.is_due(today)) - due.size,
  }
}

// Returns text such as "2 boxes and 3 folders".
pub fn Batch.extent(self) -> Text {
  "{@labels.size.with_noun("box", "boxes")} and {@folder_count.with_noun("folder", "folders")}"
}

// Returns text such as "A, B, C, D, E and 3 more".
pub fn Batch.names(self) -> Text {
  named = @labels.first_items(most_named).join(", ")
  if @labels.size <= most_named { return named }
  "{named} and {(@labels.size - most_named).with_commas()} more"
}

// Returns a line to add to a message if any box was left out, and otherwise nothing.
pub fn Batch.footnote(self) -> Text {
  if @left_count == 0 { return "" }
  "\nLeft out until repacked: {@left_count.with_noun("box", "boxes")}."
}
