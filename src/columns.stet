// What the lists share in laying out their columns.
import extra/tui
import ./billing { Money, dollars, estimate_mark }

// Every list fits on a terminal that's this wide.
pub const narrowest_screen = 80
pub const scroll_bar_width = 1

pub const date_width = "2027-01-07".size

// This goes between a date and its neighbours.
pub const gap = "  "

// Returns a date, or what's shown in its place, with a gap on each side.
pub fn date_cell(text: Str) -> Text { "{gap}{text.pad_end(date_width)}{gap}" }

// Returns the width of a column for figures as long as this one, with a space before them.
pub fn column_width(longest: Str, usual_width: Size) -> Size { max(longest.size + 1, usual_width) }

// Returns the width of a column of amounts, any of which may be marked as an estimate.
pub fn amount_width(longest: Money, usual_width: Size) -> Size {
  column_width(estimate_mark(true) + dollars(longest), usual_width)
}

// Pads or shortens the text to exactly this many columns.
pub fn fitted(text: Str, width: Size) -> Text {
  shortened = tui.truncate(text, width)
  shortened + " ".repeat(max(width - tui.display_width(shortened), 0))
}
