// What the screen shows, and what each key does.
import extra/term_ui as ui
import extra/tui { Color, Key, Run, Style }
import ./app { App, Gesture }
import ./dialogs
import ./editing
import ./help
import ./listing
import ./map
import ./report
import ./units { metres }

// Shift moves the cursor this many times as far.
const long_move = 5

// An arrow, the letters that stand in for it with and without Shift, and where it leads.
data Direction { arrow: Key, letter: Char, capital: Char, east: Int, north: Int }

const directions = [
  Direction { arrow: :left, letter: 'h', capital: 'H', east: -1, north: 0 },
  Direction { arrow: :down, letter: 'j', capital: 'J', east: 0, north: -1 },
  Direction { arrow: :up, letter: 'k', capital: 'K', east: 0, north: 1 },
  Direction { arrow: :right, letter: 'l', capital: 'L', east: 1, north: 0 },
]

pub fn show(edit state: App) {
  ui.intercept_keys(_ => {
    state.notice.clear()
    false
  })

  verdict(state)
  ui.with_size((columns, _) => ui.row(height: :fill, gap: 1, () => {
    ui.canvas((edit frame) => map.draw(edit frame, state))
    ui.canvas(
      width: :fixed((columns / 3).clamp(35, 60)),
      (edit frame) => listing.draw(edit frame, state),
    )
  }))

  if state.route() is some(route)
      and report.level_boom_warning(state.plan(), route) is some(warning) {
    ui.label(warning, style: Style { color: :yellow })
  }

  if state.saving is :failing(reason) {
    ui.label("NOT SAVED: {reason}", style: Style { color: :red, bold: true })
  }

  status_line(state)
  hint_lines(state)
  cursor_keys(edit state)
  if ui.is_pressed(:escape) { state.cancel() }
  if state.gesture is none {
    review_keys(edit state)
    editing_keys(edit state)
  } else if ui.is_pressed(:enter) or ui.is_pressed(:char(' ')) {
    state.finish_gesture()
  }

  if ui.is_pressed(:char('q')) {
    if state.would_lose_work() { state.confirming = :quit } else { ui.quit() }
  }

  if ui.is_pressed(:char('?')) { state.shows_help = true }
  help.dialog(edit state.shows_help)
  dialogs.confirmation(edit state)
  dialogs.question(edit state)
}

fn verdict(state: App) {
  (word, sentence) = report.verdict(state.plan(), state.review(), state.option)
  (color, way_out) = verdict_extras(state)
  badge = Run { text: " {word} ", style: Style { color, reverse: true, bold: true } }
  ui.column(height: :fixed(2), () => ui.styled_text([badge, Run { text: " {sentence}{way_out}" }]))
}

// Returns what the screen adds to the verdict: a colour, and what to do about a forbidden lift.
fn verdict_extras(state: App) -> (Color, Text) {
  match state.review() {
    :incomplete(_) => (:cyan, "")
    :allowed(_) => (:green, "")
    :forbidden(_, _) if state.option is not none => (:yellow, "")
    :forbidden(_, options) => match options.first() {
      some(route) => (:red, " Press o for another way: {report.summary(state.plan(), route)}")
      none => (:red, " No other crane or handover was found.")
    }
  }
}

fn status_line(state: App) {
  var parts: List<Text> = [state.cursor.label()]
  if state.moves_finely { parts.push("0.1 m moves") }
  if state.plan().cranes.get(state.shown_crane()) is some(crane) {
    parts.push(report.reach(crane, state.cursor))
  }

  if state.thing_at_cursor() is some(thing) { parts.push(editing.name(state.plan(), thing)) }
  ui.with_size(height: :fixed(1), (columns, _) => {
    spaced = parts.join(" │ ")
    ui.label(if spaced.char_count() <= columns { spaced } else { parts.join("│") })
  })
}

fn hint_lines(state: App) {
  if not state.notice.is_empty() {
    ui.label(state.notice, style: Style { color: :yellow, bold: true })
  } else if state.gesture is some(gesture) {
    ui.label(gesture_prompt(state, gesture), style: Style { color: :cyan })
  } else {
    help.key_row(help.sketching_hints)
  }

  help.key_row(if state.gesture is none { help.editing_hints } else { help.gesture_hints })
}

fn gesture_prompt(state: App, gesture: Gesture) -> Text {
  match gesture {
    :moving(thing, _) =>
      "Moving {editing.name(state.plan(), thing)}. Take the cursor to its new place."
    :outlining(shape, from) => {
      (across, along) = ((state.cursor.x - from.x).abs(), (state.cursor.y - from.y).abs())
      "{shape.title}, {metres(across)} by {metres(along)} m. Take the cursor to the opposite corner."
    }
  }
}

fn editing_keys(edit state: App) {
  if ui.is_pressed(:char(' ')) { state.add_point() }
  if ui.is_pressed(:char('i')) { state.add_turn() }
  if ui.is_pressed(:backspace) { state.remove_last_point() }
  if ui.is_pressed(:char('X')) { state.clear_path() }
  if ui.is_pressed(:char('N')) { state.ask_for_new_deck() }
  if ui.is_pressed(:char('m')) { state.start_moving() }
  if ui.is_pressed(:char('x')) or ui.is_pressed(:delete) { state.remove_thing() }
  if ui.is_pressed(:char('c')) { state.ask_for_crane() }
  if ui.is_pressed(:char('e')) { state.start_outlining(:equipment) }
  if ui.is_pressed(:char('a')) { state.start_outlining(:landing) }
  if ui.is_pressed(:char('z')) { state.start_outlining(:zone) }
  if ui.is_pressed(:char('w')) { state.ask(:load) }
  if ui.is_pressed(:char('d')) { state.ask(:deck) }
  if ui.is_pressed(:enter) { state.ask_about_thing() }
  if ui.is_pressed(:char('u')) { state.undo() }
  if ui.is_pressed(:char('r')) { state.redo() }
}

fn review_keys(edit state: App) {
  if ui.is_pressed(:char('n')) { state.select_by(1) }
  if ui.is_pressed(:char('p')) { state.select_by(-1) }
  if ui.is_pressed(:char('o')) { state.next_option() }
  if ui.is_pressed(:char('s')) { state.ask_for_sheet() }
  if ui.is_pressed(:tab) { state.next_crane() }
}

fn cursor_keys(edit state: App) {
  for way in directions {
    if ui.is_pressed(way.arrow) or ui.is_pressed(:char(way.letter)) {
      state.move_cursor(way.east, way.north)
    }

    if ui.is_pressed(way.arrow, mods: :shift) or ui.is_pressed(:char(way.capital)) {
      state.move_cursor(long_move * way.east, long_move * way.north)
    }
  }

  if ui.is_pressed(:char('g')) { state.ask_for_place() }
  if ui.is_pressed(:char('.')) { state.toggle_stride() }
  if ui.is_pressed(:char('+')) or ui.is_pressed(:char('=')) { state.zoom_by(1) }
  if ui.is_pressed(:char('-')) { state.zoom_by(-1) }
}
