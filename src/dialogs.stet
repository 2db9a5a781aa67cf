// The boxes that open over the map.
import extra/term_ui as ui
import extra/tui { Style }
import ./app { App }
import ./form { Field, Form }
import ./styles { faint }

const width: ui.Length = :fixed(66)

pub fn question(edit state: App) {
  title = state.question?.form.title else return
  ui.dialog("form", title, width: width, () => {
    edit open = state.question else return
    if fill_in(edit open.form) {
      state.submit()
      if state.question?.form.problem is some(problem) { ui.focus(problem.field.name) }
    }

    if ui.is_pressed(:escape) { state.question = none }
  })
}

// Returns true at Enter.
fn fill_in(edit open: Form) -> Bool {
  var is_done = false
  for edit field in open.fields {
    if field_row(edit field) { is_done = true }
  }

  ui.separator()
  if not open.hint.is_empty() { ui.text(open.hint, style: faint) }
  if open.problem is some(problem) {
    ui.text("{problem.field.label}: {problem.message}", style: Style { color: :red, bold: true })
  }

  ui.label("Type over a faint value. Tab next, Enter done, Esc cancel", style: faint)
  ui.is_pressed(:enter) or is_done
}

fn field_row(edit field: Field) -> Bool {
  name = field.name.name
  var is_done = false
  ui.row(() => {
    has_focus = ui.has_focus(name)
    style = Style { color: if has_focus { :cyan } else { :usual }, bold: has_focus }
    ui.label(
      "{if has_focus { ">" } else { " " }} {field.name.label}",
      style: style,
      width: :fixed(23),
    )
    if field.choices.is_empty() {
      rows = if field.name is :chart { 6 } else { 1 }
      is_done = ui.text_input(name, edit field.typed, placeholder: field.kept, max_rows: rows)
    } else {
      ui.tabs(name, field.choices.map(choice => choice[..]), edit field.choice)
    }
  })

  is_done
}

pub fn confirmation(edit state: App) {
  match state.confirming {
    some(:quit) => quit(edit state)
    some(:new_deck) => new_deck(edit state)
    none => {}
  }
}

fn quit(edit state: App) {
  ui.dialog("quit", "Quit without saving?", () => {
    ui.text("No file was named at the start, so your changes will be lost.")
    if ui.is_pressed(:char('y'), help: "quit") { ui.quit() }
    if ui.is_pressed(:escape, help: "stay") or ui.is_pressed(:char('n')) { state.confirming = none }
    ui.key_help()
  })
}

fn new_deck(edit state: App) {
  ui.dialog("new deck", "Erase this sketch from its file?", width: width, () => {
    ui.text(
      "An empty deck will be saved in its place. To keep both, quit and start with another file name."
    )
    if ui.is_pressed(:char('y'), help: "erase") {
      state.confirming = none
      state.clear_deck()
    }

    if ui.is_pressed(:escape, help: "keep")
        or ui.is_pressed(:char('n'))
        or ui.is_pressed(:char('q')) {
      state.confirming = none
    }

    ui.key_help()
  })
}
