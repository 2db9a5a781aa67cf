// The reminders of the keys, and the page of help.
import extra/term_ui as ui
import extra/tui { Run, Style }

// Keys or a mark, and what they mean.
pub type Hint = (Str, Str)

pub const sketching_hints: List<Hint> = [
  ("arrows", "move"),
  ("Space", "path point"),
  ("c", "crane"),
  ("e", "equipment"),
  ("a", "landing"),
  ("z", "zone"),
  ("w", "load"),
]

pub const editing_hints: List<Hint> = [
  ("Enter", "edit"),
  ("m", "move"),
  ("x", "remove"),
  ("u", "undo"),
  ("Tab", "next crane"),
  ("+ -", "zoom"),
  ("?", "help"),
  ("q", "quit"),
]

pub const gesture_hints: List<Hint> = [
  ("arrows", "move"),
  ("g", "go to"),
  (".", "fine moves"),
  ("Enter", "done"),
  ("Esc", "cancel"),
]

const drawing_keys: List<Hint> = [
  ("arrows hjkl", "move 1 m"),
  ("Shift", "move 5 times as far"),
  (".", "0.1 m moves on or off"),
  ("g", "go to a place"),
  ("+ -", "zoom"),
  ("c", "add a crane"),
  ("e", "outline equipment"),
  ("a", "outline a landing area"),
  ("z", "outline a no-go zone"),
  ("w", "enter the load"),
  ("d", "set the deck's size"),
  ("N", "start a new deck"),
]

const planning_keys: List<Hint> = [
  ("Space", "add a path point"),
  ("i", "insert one in a leg"),
  ("Backspace", "remove the last one"),
  ("X", "clear the path"),
  ("Enter", "edit what's here"),
  ("m x", "move, remove what's here"),
  ("u r", "undo, redo"),
  ("Tab", "lift with the next crane"),
  ("n p", "visit steps or faults"),
  ("o", "show another way to lift"),
  ("s", "write a lift sheet"),
  ("q", "quit"),
]

const ground_marks: List<Hint> = [
  ("░", "equipment"),
  ("·", "landing area"),
  ("/", "no-go zone"),
  ("C1", "crane"),
  ("◆", "handover"),
]

const fault_marks: List<Hint> = [
  ("R", "reach"),
  ("W", "weight"),
  ("H", "hook too low"),
  ("X", "load blocked"),
  ("B", "boom blocked"),
  ("S", "no support"),
]

fn key_run(keys: Str) -> Run {
  Run { text: keys, style: Style { color: :cyan, bold: true } }
}

pub fn key_row(hints: [Hint]) {
  var runs = List<Run>()
  for (keys, meaning) in hints {
    runs.push(key_run(if runs.is_empty() { keys } else { "  {keys}" }))
    runs.push(Run { text: " {meaning}" })
  }

  ui.styled_text(runs, wraps: false)
}

fn key_column(hints: [Hint]) {
  ui.column(
    width: :fill,
    () => for (keys, meaning) in hints {
      ui.styled_text([key_run(keys.pad_end(12)), Run { text: meaning }], wraps: false)
    },
  )
}

pub fn dialog(edit is_open: Bool) {
  if not is_open { return }
  ui.dialog("help", "Help (Esc closes it)", width: :fixed(78), () => {
    ui.row(() => {
      key_column(drawing_keys)
      key_column(planning_keys)
    })

    ui.separator()
    key_row(ground_marks)
    for marks in fault_marks.chunks(3) { key_row(marks) }
    ui.text(
      "Between its yellow rings, the crane can carry this load. North is up, and bearings run clockwise from it. Heights are of the load's underside. In a step, swing and reach together, at steady rates."
    )
    ui.text(
      "A boom slopes up from its foot, and its tip sinks as it reaches out. It keeps both gaps, even from its load. Under the map, \"hook\" is how high that can go at the cursor. A boom that isn't entered is taken as level."
    )
    if ui.is_pressed(:escape) or ui.is_pressed(:char('?')) or ui.is_pressed(:char('q')) {
      is_open = false
    }
  })
}
