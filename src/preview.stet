// The text of a gathering's preview: each box to be filled, its folders, and the totals.
import time { Date }
import extra/tui { Run, Style }
import ./archive { Archive, Filling, Gathering }
import ./billing { dollars, estimate_mark, is_estimate }
import ./boxes
import ./columns { date_cell, fitted }
import ./folder { Folder }
import ./outline

// `extent` is text such as "3 folders from 3 boxes into 1 box".
pub data Preview { gathering: Gathering, extent: Text, totals: Text, lines: List<Run> }

// There's always room for the largest size, and for a box's kind after its label.
const size_width = " 99999/99999".size
const label_width = 24
const name_width = label_width + " (empty box)".size

fn cells(name: Str, size: Str, date: Str, place: Str) -> Text {
  fitted(name, name_width) + size.pad_start(size_width) + date_cell(date) + place
}

pub const heading = cells("Box to fill and folder", "mm", "Disposal", "From")

fn date_text(folders: [Folder], today: Date) -> Text {
  outline.disposal_text(boxes.disposal(folders, today))
}

fn folder_line(item: Folder, from: Str, today: Date) -> Run {
  place = if item.home == from { "{from}" } else { "{from} ←{item.home}" }
  Run {
    text: cells("  {item.id} {item.title}", "{item.thickness}", date_text([item], today), place),
  }
}

fn filling_lines(records: Archive, filling: Filling, today: Date) -> List<Run> {
  var folders = List<Folder>(), lines = List<Run>()
  for pick in filling.picks {
    for item in records.picked(pick) {
      lines.push(folder_line(item, records.boxes[pick.from].label, today))
      folders.push(item)
    }
  }

  (label, capacity, kind): (Text, Int, Str) = match filling.target {
    :empty_box(at) => (records.boxes[at].label, records.boxes[at].capacity, "empty box")
    :new_box(label, capacity) => (label, capacity, "new box")
  }

  name = "{tui.truncate(label, label_width)} ({kind})"
  text = cells(name, "{boxes.thickness(folders)}/{capacity}", date_text(folders, today), "")
  lines.insert(0, Run { text, style: Style { bold: true } })
  lines
}

pub fn Preview.new(records: Archive, take gathering: Gathering, today: Date) -> Preview {
  picks = gathering.fillings.flat_map(filling => copy filling.picks)
  givers = Set.of(picks.map(pick => pick.from))
  folders = picks.sum(pick => pick.ids.size).with_noun("folder", "folders")
  from = givers.size.with_noun("box", "boxes")
  into = gathering.fillings.size.with_noun("box", "boxes")

  mark = estimate_mark(givers.any(at => is_estimate(records.boxes[at], today)))
  quote = gathering.quote
  Preview {
    extent: "{folders} from {from} into {into}",
    totals: "Storage saved: {mark}{dollars(quote.storage_saved)}   Fees: {dollars(quote.fees)}   Net saving: {mark}{dollars(quote.net())}",
    lines: gathering.fillings.flat_map(filling => filling_lines(records, filling, today)),
    gathering,
  }
}
