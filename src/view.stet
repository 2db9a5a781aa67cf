// What the screen shows, and what each key does.
import extra/term_ui as ui
import extra/tui { Key }
import ./app { App }
import ./map

// Shift moves the cursor this many times as far.
const long_move = 5

// An arrow, the letters that stand in for it with and without Shift, and where it leads.
data Direction { arrow: Key, letter: Char, capital: Char, east: Int, north: Int }

const directions = [
  Direction { arrow: :left, letter: 'h', capital: 'H', east: -1, north: 0 },
  Direction { arrow: :down, letter: 'j', capital: 'J', east: 0, north: -1 },
  Direction { arrow: :up, letter: 'k', capital: 'K', east: 0, north: 1 },
  Direction { arrow: :right, letter: 'l', capital: 'L', east: 1, north: 0 },
]

pub fn show(edit state: App) {
  ui.canvas((edit frame) => map.draw(edit frame, state))
  ui.label(state.cursor.label())
  cursor_keys(edit state)
  if ui.is_pressed(:char('q')) { ui.quit() }
}

fn cursor_keys(edit state: App) {
  for way in directions {
    if ui.is_pressed(way.arrow) or ui.is_pressed(:char(way.letter)) {
      state.move_cursor(way.east, way.north)
    }

    if ui.is_pressed(way.arrow, mods: :shift) or ui.is_pressed(:char(way.capital)) {
      state.move_cursor(long_move * way.east, long_move * way.north)
    }
  }

  if ui.is_pressed(:char('.')) { state.toggle_stride() }
  if ui.is_pressed(:char('+')) or ui.is_pressed(:char('=')) { state.zoom_by(1) }
  if ui.is_pressed(:char('-')) { state.zoom_by(-1) }
}
