// What the screen shows, and what each key does.
import extra/term_ui as ui
import extra/tui { Color, Key, Run, Style }
import ./app { App }
import ./listing
import ./map
import ./report

// Shift moves the cursor this many times as far.
const long_move = 5

// An arrow, the letters that stand in for it with and without Shift, and where it leads.
data Direction { arrow: Key, letter: Char, capital: Char, east: Int, north: Int }

const directions = [
  Direction { arrow: :left, letter: 'h', capital: 'H', east: -1, north: 0 },
  Direction { arrow: :down, letter: 'j', capital: 'J', east: 0, north: -1 },
  Direction { arrow: :up, letter: 'k', capital: 'K', east: 0, north: 1 },
  Direction { arrow: :right, letter: 'l', capital: 'L', east: 1, north: 0 },
]

pub fn show(edit state: App) {
  verdict(state)
  ui.with_size((columns, _) => ui.row(height: :fill, gap: 1, () => {
    ui.canvas((edit frame) => map.draw(edit frame, state))
    ui.canvas(
      width: :fixed((columns / 3).clamp(35, 60)),
      (edit frame) => listing.draw(edit frame, state),
    )
  }))

  status_line(state)
  cursor_keys(edit state)
  review_keys(edit state)
  if ui.is_pressed(:char('q')) { ui.quit() }
}

fn verdict(state: App) {
  (word, color, sentence) = verdict_words(state)
  badge = Run { text: " {word} ", style: Style { color, reverse: true, bold: true } }
  ui.column(height: :fixed(2), () => ui.styled_text([badge, Run { text: " {sentence}" }]))
}

fn verdict_words(state: App) -> (Text, Color, Text) {
  sketch = state.plan()
  match state.review() {
    :incomplete(missing) => ("SKETCH", :cyan, report.advice(missing))
    :allowed(route) => ("ALLOWED", :green, report.summary(sketch, route))
    :forbidden(_, options) if state.option is some(index) => {
      ("OPTION {index + 1} of {options.size}", :yellow, report.summary(sketch, options[index]))
    }
    :forbidden(_, options) => {
      way_out = match options.first() {
        some(route) => "Press o for another way: {report.summary(sketch, route)}"
        none => "No other crane or handover was found."
      }

      (
        "FORBIDDEN",
        :red,
        "{sketch.cranes[sketch.lifting_crane].name} can't make this lift. {way_out}",
      )
    }
  }
}

fn status_line(state: App) {
  var parts: List<Text> = [state.cursor.label()]
  if state.plan().cranes.get(state.shown_crane()) is some(crane) {
    parts.push(report.reach(crane, state.cursor))
  }

  ui.label(parts.join(" │ "))
}

fn review_keys(edit state: App) {
  if ui.is_pressed(:char('n')) { state.select_by(1) }
  if ui.is_pressed(:char('p')) { state.select_by(-1) }
  if ui.is_pressed(:char('o')) { state.next_option() }
  if ui.is_pressed(:tab) { state.next_crane() }
}

fn cursor_keys(edit state: App) {
  for way in directions {
    if ui.is_pressed(way.arrow) or ui.is_pressed(:char(way.letter)) {
      state.move_cursor(way.east, way.north)
    }

    if ui.is_pressed(way.arrow, mods: :shift) or ui.is_pressed(:char(way.capital)) {
      state.move_cursor(long_move * way.east, long_move * way.north)
    }
  }

  if ui.is_pressed(:char('.')) { state.toggle_stride() }
  if ui.is_pressed(:char('+')) or ui.is_pressed(:char('=')) { state.zoom_by(1) }
  if ui.is_pressed(:char('-')) { state.zoom_by(-1) }
}
