// Lets a test type keys and read the screen, with no terminal and no files.
import extra/term_ui as ui
import ./app { App, Saving }
import ./plan { Plan }
import ./view

pub const up = "\x1b[A"
pub const down = "\x1b[B"
pub const right = "\x1b[C"
pub const shift_right = "\x1b[1;2C"
pub const backspace = "\x7f"
pub const delete = "\x1b[3~"
pub const escape = "\x1b"

// Moves the cursor by the form.
pub fn go(east: Int, north: Int) -> Text { "g{east}\t{north}\r" }

// Adds a crane, and leaves its name as it's offered.
pub const new_crane = "c\t5:20 20:8\t20\r"

// The program on a terminal of 80 by 24.
pub data Desk { state: App, session: ui.Session }

pub fn Desk.new(take sketch: Plan, take saving: Saving = :nowhere) -> Desk {
  Desk { state: App.new(sketch, saving), session: ui.Session.new((80, 24)) }
}

// Types the keys, and returns what the screen then shows.
pub fn Desk.press(edit self, keys: Str) -> Text {
  @session.send_keys(keys, uses_alt: false)
  edit state = @state
  @session.render((edit provider) => with ui.View = edit provider { view.show(edit state) }).text()
}

// Returns the verdict and the list, without the map.
pub fn Desk.review_text(edit self) -> Text {
  rows = @press("").lines().map(row => "{row}")
  list = rows[2..21].map(row => columns_from(45, row))
  (rows[..2] + list).join("\n")
}

pub fn Desk.review_words(edit self) -> Text { unwrapped(@review_text()) }

pub fn columns_from(first: Size, row: Str) -> Text {
  row.char_list().last_items(max(row.char_count() - first, 0)).map(letter => "{letter}").join("")
}

pub fn unwrapped(text: Str) -> Text { text.words().list().join(" ") }
