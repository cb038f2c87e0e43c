// Repacking slips: one for each box that has to be opened.
import printf
import time { Date }
import ./archive { Archive }
import ./boxes { RecordsBox }
import ./folder { Folder }

pub const opening = "Repacking slips, "
const divider = "- ".repeat(35) + "-"
const signature = "Repacked by ____________________ on ____________"

// A folder, and the box that it's going to.
type Departure { item: Folder, to: Text }

fn date_text(folders: [Folder], today: Date) -> Text {
  match boxes.disposal(folders, today) {
    :on(day) => "{day}"
    :held => "none, LEGAL HOLD"
    :awaiting_event => "none, awaiting an event"
    :empty => "none, the box is empty"
  }
}

fn folder_line(item: Folder, route: Str) -> Text {
  title = if item.title.is_empty() { "" } else { "{item.title}, " }
  hold = if item.hold is none { "" } else { "  LEGAL HOLD" }
  "  [ ] {item.id} {route}  ({title}{item.thickness} mm){hold}"
}

fn slip(box: RecordsBox, departures: [Departure], today: Date) -> List<Text> {
  var lines = List<Text>()
  if box.shelved_count == 0 {
    lines.push("Start with an empty box of {box.capacity} mm, and label it {box.label}.")
  }

  if not departures.is_empty() { lines.push("Take out:") }
  for departure in departures {
    lines.push(folder_line(departure.item, "for {departure.to}"))
  }

  arrivals = box.folders.filter(item => item.home != box.label)
  if not arrivals.is_empty() { lines.push("Put in:") }
  for item in arrivals { lines.push(folder_line(item, "from {item.home}")) }

  shelved =
    box.folders.filter(item => item.home == box.label) + departures.map(departure => departure.item)
  lines.push(
    "Afterwards: {box.folders.size.with_noun("folder", "folders")}, {boxes.thickness(box.folders)} of {box.capacity} mm"
  )
  lines.push("Old disposal date: {date_text(shelved, today)}")
  lines.push("New disposal date: {date_text(box.folders, today)}")
  lines.push("")
  lines.push(signature)
  lines
}

// Returns the lines of all the slips, or no lines if no move is planned.
pub fn all(records: Archive, today: Date) -> List<Text> {
  var departures = Map<Text, List<Departure>>()
  for box in records.boxes {
    for item in box.folders {
      if item.home != box.label {
        departures.get_or_insert(item.home, []).push(Departure { item, to: box.label })
      }
    }
  }

  opened = records.boxes.filter(box => box.needs_repacking())
  if opened.is_empty() { return [] }

  // Two full boxes may be trading folders, so the order matters.
  var lines: List<Text> = ["{opening}{today}. Take every folder out before you put any in."]
  for number, box in opened {
    lines.append(["", divider, "BOX {box.label}  (slip {number + 1} of {opened.size})"])
    lines.append(slip(box, departures.get_or_insert(box.label, []), today))
  }

  lines.map(line => printf.replace_control_chars(line))
}
