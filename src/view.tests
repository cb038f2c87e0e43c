// A Session runs the view with no terminal.
import ./samples { contents, day, kept, shelved, today }

const down = "\x1b[B"
const right = "\x1b[C"
const left = "\x1b[D"

type Desk { state: App, session: ui.Session }

// A is kept by one folder, B is long-lived and has room for it, and C is due.
fn desk() -> Desk {
  records = shelved(
    ["A", "B", "C"],
    [kept("A1", "A", 8, 80), kept("A2", "A", 30), kept("B1", "B", 30, 90), kept("C1", "C", 3, 95)],
  )
  Desk { state: App.new(records, today), session: ui.Session.new((80, 24)) }
}

// Types the keys, and returns the text on the screen.
fn Desk.press(edit self, keys: Str) -> Text {
  @session.send_keys(keys, uses_alt: false)
  @session.render((edit provider) => with ui.View = edit provider { show(edit @state) }).text()
}

test "the first screen has the bill, and says what keeps the first box" {
  var clerk = desk()
  screen = clerk.press("")
  expect screen.contains("Future storage: $331.20 as shelved, $331.20 as planned")
  expect screen.contains("A2 alone keeps A 22 years longer, which costs $158.40.")
  expect screen.contains("due now")
}

test "boxes fold and unfold" {
  var clerk = desk()
  expect not clerk.press(down + left).contains("A1") and clerk.state.selected == 0
  expect clerk.press(right).contains("A1")
  expect not clerk.press("z").contains("B1")
  expect clerk.press("z").contains("B1")
}

test "the bill falls when a new month begins" {
  var clerk = desk()
  clerk.state.set_today(day("2027-02-01"))
  expect clerk.press("").contains("$330.00 as shelved")
}

test "a screen of any size can be drawn" (columns: u8, rows: u8) {
  var clerk = desk()
  clerk.session.resize((Int(columns), Int(rows)))
  _ = clerk.press("")
}
