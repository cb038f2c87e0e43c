// The text of the outline: a line for each box and folder, with a bar for its time in storage.
import time { Date }
import extra/tui { Run, Style }
import ./billing { Money, Rates, dollars, estimate_mark, is_estimate }
import ./boxes { Disposal, RecordsBox }
import ./columns { amount_width, column_width, date_cell, fitted, scroll_bar_width }
import ./entry
import ./folder { Folder }

// A shorter delay than this isn't worth pointing out.
const notable_months = 12

// A column of figures is this wide unless the archive has a longer figure.
const usual_size_width = 9
const usual_cost_width = 10

const year_width = 4

// On a narrower screen than this allows, lines are cut off at the edge.
const least_name_and_bar_width = 26

// The few folders that keep a box in storage after the rest have expired.
pub data Stragglers { count: Size, rest_months: Int, extra_months: Int }

// The widths of the columns that stretch, and how many months a whole bar stands for.
pub data Layout {
  name_width: Size,
  size_width: Size,
  bar_width: Size,
  cost_width: Size,
  scale_months: Int,
}

// The figures get the room that they need, and the names and bars share the rest.
pub fn Layout.new(
  screen_width: Size,
  scale_months: Int,
  largest_capacity: Int,
  highest_cost: Money,
) -> Layout {
  size_width = column_width("{largest_capacity}/{largest_capacity}", usual_size_width)
  cost_width = amount_width(highest_cost, usual_cost_width)
  fixed_width = size_width + date_cell("").size + cost_width + scroll_bar_width
  spare = max(screen_width - fixed_width, least_name_and_bar_width)

  // The bars get a little under two fifths of that.
  bar_width = spare * 2 / 5 - 1
  Layout {
    name_width: spare - bar_width,
    size_width,
    bar_width,
    cost_width,
    scale_months: max(scale_months, 1),
  }
}

// Finds the longest gap between expiries that at most half of the folders outlast.
pub fn stragglers(box: RecordsBox, rates: Rates, today: Date) -> Stragglers? {
  months = box.folders.map(item => billing.months_left(item, rates, today)).sorted().reversed()
  var found: Stragglers? = none
  for count in 1..=months.size / 2 {
    extra_months = months[0] - months[count]
    gap = months[count - 1] - months[count]
    is_longest = not (found is some(best) and gap <= months[best.count - 1] - best.rest_months)
    if gap >= notable_months and is_longest {
      found = Stragglers { count, rest_months: months[count], extra_months }
    }
  }

  found
}

pub fn disposal_text(disposal: Disposal) -> Text {
  match disposal {
    :on(day) => "{day}"
    :held => "on hold"
    :awaiting_event => "awaiting"
    :empty => "empty"
  }
}

pub fn heading(layout: Layout, today: Date) -> Text {
  last_year = "{(folder.month_number(today) - 1 + layout.scale_months) / 12}"
  axis = "{today.year} ".pad_end(max(layout.bar_width - 1 - year_width, 0), '.') + " " + last_year
  fitted("Box and folder", layout.name_width)
    + "mm".pad_start(layout.size_width)
    + date_cell("Disposal")
    + fitted(axis, layout.bar_width)
    + "Storage".pad_start(layout.cost_width)
}

fn Layout.cells(self, months: Int) -> Size {
  Size.of((months * @bar_width).ceil_div(@scale_months)) else panic("months aren't negative")
}

// The part of the bar after `rest_months` is the time that only stragglers need.
fn bar(layout: Layout, months: Int, rest_months: Int, disposal: Disposal, note: Str) -> List<Run> {
  if months == 0 {
    return [Run { text: fitted(note, layout.bar_width), style: Style { color: :green } }]
  }

  whole = layout.cells(months)
  shared = layout.cells(min(rest_months, months))
  [
    Run {
      text: "━".repeat(shared),
      style: Style { color: if disposal is :on(_) { :cyan } else { :yellow } },
    },
    Run { text: "═".repeat(whole - shared), style: Style { color: :red } },
    Run {
      text: fitted(if disposal is :on(_) { "" } else { "?" }, max(layout.bar_width - whole, 0)),
      style: Style { color: :yellow },
    },
  ]
}

fn date_run(disposal: Disposal, today: Date) -> Run {
  color: tui.Color = match disposal {
    :on(day) => if day <= today { :green } else { :usual }
    :held | :awaiting_event => :yellow
    :empty => :usual
  }

  Run { text: date_cell(disposal_text(disposal)), style: Style { color } }
}

pub fn box_line(
  box: RecordsBox,
  is_folded: Bool,
  layout: Layout,
  rates: Rates,
  today: Date,
) -> List<Run> {
  disposal = boxes.disposal(box.folders, today)
  months = billing.box_months(box.folders, rates, today)
  rest_months = stragglers(box, rates, today)?.rest_months else months
  name = "{if is_folded { "▸" } else { "▾" }} {box.label}{if box.needs_repacking() { " (to repack)" } else { "" }}"
  size = "{boxes.thickness(box.folders)}/{box.capacity}"

  // Until it's repacked, the box may still hold a folder that has to be kept.
  is_due = box.is_due(today)
  note = if not is_due { "" } else if box.needs_repacking() { "once repacked" } else { "due now" }
  cost = estimate_mark(is_estimate(box, today)) + dollars(billing.storage_cost(box, rates, today))
  var runs: List<Run> = [
    Run {
      text: fitted(name, layout.name_width) + size.pad_start(layout.size_width),
      style: Style { bold: true },
    },
    date_run(disposal, today),
  ]
  runs.append(bar(layout, months, rest_months, disposal, note))
  runs.push(Run { text: cost.pad_start(layout.cost_width), style: Style { bold: true } })
  runs
}

pub fn folder_line(
  box: RecordsBox,
  slot: Size,
  layout: Layout,
  rates: Rates,
  today: Date,
) -> List<Run> {
  item = box.folders[slot]
  disposal = boxes.disposal(box.folders[slot..slot + 1], today)
  months = billing.months_left(item, rates, today)
  rest_months = stragglers(box, rates, today)?.rest_months else months
  is_straggler = months > rest_months
  origin = if item.home == box.label { "" } else { "←{item.home} " }
  name = "  {if is_straggler { "◆" } else { " " }} {item.id} {origin}{item.title}"
  var runs: List<Run> = [
    Run {
      text: fitted(name, layout.name_width) + "{item.thickness}".pad_start(layout.size_width),
      style: Style { color: if is_straggler { :red } else { :usual } },
    },
    date_run(disposal, today),
  ]
  runs.append(
    bar(
      layout,
      months,
      rest_months,
      disposal,
      if item.expiry(today) is some(day) and day <= today { "expired" } else { "" },
    )
  )
  runs
}

fn span_text(months: Int) -> Text {
  years = (months / 12).with_noun("year", "years")
  if months % 12 == 0 { years } else { "{years} {(months % 12).with_noun("month", "months")}" }
}

// Says what keeps this box in storage.
pub fn box_summary(box: RecordsBox, rates: Rates, today: Date) -> Text {
  found = stragglers(box, rates, today)
    else return "{box.label} has {box.folders.size.with_noun("folder", "folders")}, and room for {box.room()} mm more."

  longest = box.folders.max_by(item => billing.months_left(item, rates, today))
    else panic("it has stragglers")
  subject = if found.count == 1 {
    "{longest.id} alone keeps"
  } else {
    "{longest.id} and {found.count - 1} more keep"
  }

  mark = estimate_mark(is_estimate(box, today))
  "◆ {subject} {box.label} {mark}{span_text(found.extra_months)} longer, which costs {mark}{dollars(rates.monthly * found.extra_months)}."
}

pub fn folder_summary(item: Folder, today: Date) -> Text {
  event = if item.event.is_empty() { "its event" } else { item.event }
  start = match item.event_date {
    some(day) => if day <= today { "{day}" } else { "awaited on {day}" }
    none => "awaited"
  }

  hold = if item.hold is some(reason) { "LEGAL HOLD ({reason}). " } else { "" }
  "{item.id}: {hold}Keep {entry.retention_text(item.retention)} from {event} ({start})."
}
