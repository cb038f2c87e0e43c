// What a terminal sends for the keys that have no letter, and the keys for common jobs.
pub const up = "\x1b[A"
pub const down = "\x1b[B"
pub const right = "\x1b[C"
pub const left = "\x1b[D"
pub const to_end = "\x1b[F"
pub const escape = "\x1b"

// Ctrl-U, which empties a form's field.
pub const clear = "\x15"

// These go from the first field of a folder's form to its sixth, and to its seventh.
pub const to_event_date = "\t".repeat(5)
pub const to_hold = "\t".repeat(6)

// Finds a folder in the outline, and opens its form at the hold.
pub fn open_hold(id: Str) -> Text { "/{id}\re{to_hold}" }

// Gives a folder the same hold as `samples.held` does.
pub fn put_on_hold(id: Str) -> Text { "{open_hold(id)}audit\r" }
