// A Session runs the view with no terminal.
import ./example
import ./plan { Plan }

const up = "\x1b[A"
const right = "\x1b[C"

// The program on a terminal of 80 by 24.
type Desk { state: App, session: ui.Session }

fn Desk.new(take sketch: Plan) -> Desk {
  Desk { state: App.new(sketch), session: ui.Session.new((80, 24)) }
}

// Types the keys, and returns what the screen then shows.
fn Desk.press(edit self, keys: Str) -> Text {
  @session.send_keys(keys, uses_alt: false)
  edit state = @state
  @session.render((edit provider) => with ui.View = edit provider { show(edit state) }).text()
}

test "the cursor moves by a metre, five metres or a tenth" {
  var desk = Desk.new(Plan {})
  expect desk.press("").contains("30.0 E 20.0 N")
  expect desk.press(up + right + right).contains("32.0 E 21.0 N")
  expect desk.press("HJ").contains("27.0 E 16.0 N")
  expect desk.press(".lk").contains("27.1 E 16.1 N")
}

test "the cursor stays on the deck" {
  var desk = Desk.new(Plan {})
  expect desk.press("L".repeat(10) + "J".repeat(10)).contains("60.0 E 0.0 N")
}

test "the map names the areas and the cranes, and gives heights" {
  var desk = Desk.new(example.sketch)
  screen = desk.press("")
  expect ["Derrick", "45.0m", "Wellheads", "Workshop", "C1", "C2"].all(
    word => screen.contains(word)
  )
}
