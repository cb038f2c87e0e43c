// The text of a gathering's preview: each box to be filled, its folders, and the totals.
import time { Date }
import extra/tui { Run, Style }
import ./archive { Archive, Filling, Gathering }
import ./billing { dollars, estimate_mark, is_estimate }
import ./folder { Folder }
import ./outline { fitted }
import ./boxes

// `extent` is text such as "3 folders from 3 boxes into 1 box".
pub data Preview { gathering: Gathering, extent: Text, totals: Text, lines: List<Run> }

fn columns(name: Str, size: Str, date: Str, place: Str) -> Text {
  "{fitted(name, 36)}{size.pad_start(12)}  {date.pad_end(12)}{place}"
}

pub const heading = columns("Box to fill and folder", "mm", "Disposal", "From")

fn date_text(folders: [Folder], today: Date) -> Text {
  outline.disposal_text(boxes.disposal(folders, today))
}

fn folder_line(item: Folder, from: Str, today: Date) -> Run {
  place = if item.home == from { "{from}" } else { "{from} ←{item.home}" }
  Run {
    text: columns("  {item.id} {item.title}", "{item.thickness}", date_text([item], today), place),
  }
}

fn filling_lines(records: Archive, filling: Filling, today: Date) -> List<Run> {
  var folders = List<Folder>(), lines = List<Run>()
  for pick in filling.picks {
    for item in records.picked(pick) {
      lines.push(folder_line(item, records.boxes[pick.from].label, today))
      folders.push(item)
    }
  }

  (label, capacity, kind): (Text, Int, Str) = match filling.target {
    :empty_box(at) => (records.boxes[at].label, records.boxes[at].capacity, "empty box")
    :new_box(label, capacity) => (label, capacity, "new box")
  }

  name = "{tui.truncate(label, 24)} ({kind})"
  text = columns(name, "{boxes.thickness(folders)}/{capacity}", date_text(folders, today), "")
  lines.insert(0, Run { text, style: Style { bold: true } })
  lines
}

pub fn Preview.new(records: Archive, take gathering: Gathering, today: Date) -> Preview {
  picks = gathering.fillings.flat_map(filling => copy filling.picks)
  givers = Set.of(picks.map(pick => pick.from))
  folders = picks.sum(pick => pick.ids.size).with_noun("folder", "folders")
  from = givers.size.with_noun("box", "boxes")
  into = gathering.fillings.size.with_noun("box", "boxes")

  mark = estimate_mark(givers.any(at => is_estimate(records.boxes[at], today)))
  quote = gathering.quote
  Preview {
    extent: "{folders} from {from} into {into}",
    totals: "Storage saved: {mark}{dollars(quote.storage_saved)}   Fees: {dollars(quote.fees)}   Net saving: {mark}{dollars(quote.net())}",
    lines: gathering.fillings.flat_map(filling => filling_lines(records, filling, today)),
    gathering,
  }
}
