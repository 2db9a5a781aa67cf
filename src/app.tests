// What the keys do to the cursor and to the sketch.
import ./desk { Desk, backspace, delete, escape, go, new_crane, right, shift_right, unwrapped, up }
import ./example
import ./fixtures

test "the cursor moves by a metre, five metres or a tenth" {
  var desk = Desk.new(Plan {})
  expect desk.press("").contains("30.0 E 20.0 N")
  expect desk.press(up + right + right).contains("32.0 E 21.0 N")
  expect desk.press("HJ").contains("27.0 E 16.0 N")
  expect desk.press(".lk").contains("27.1 E 16.1 N")
}

test "Shift with an arrow moves five times as far" {
  (keys, place) = each(("", "35.0 E 20.0 N"), (".", "30.5 E 20.0 N"))
  var desk = Desk.new(example.sketch)
  expect desk.press(keys + shift_right).contains(place)
}

test "the cursor stays on the deck" {
  var desk = Desk.new(Plan {})
  expect desk.press("L".repeat(10) + "J".repeat(10)).contains("60.0 E 0.0 N")
}

test "the cursor stays on a deck that shrinks" {
  var desk = Desk.new(example.sketch)
  expect desk.press(go(60, 40) + "d58\t38\r").contains("58.0 E 38.0 N")
}

test "n takes the cursor to where the first fault begins" {
  var desk = Desk.new(example.sketch)
  expect desk.press("n").contains("32.9 E 18.0 N │ West crane: 5 t at 24.1 m")
}

test "a path is drawn with Space, and shortened with Backspace" {
  var desk = Desk.new(example.sketch)
  expect desk.press("X").contains("Press Space at the pick-up")
  expect desk.press("J J ").contains("ALLOWED")
  expect desk.press(" ").contains("The path already ends here.")
  expect desk.press("LL ").contains("FORBIDDEN")
  expect desk.press(backspace).contains("ALLOWED")
  expect desk.state.plan().path == fixtures.points([(300, 150), (300, 100)])
}

test "a change puts away the option that was shown, and can be undone and redone" {
  var desk = Desk.new(example.sketch)
  removed = desk.press("Jox")
  expect removed.contains("Removed Mid laydown.") and removed.contains("FORBIDDEN")
  expect not removed.contains("hands over")
  expect desk.press("u").contains("hands over") and desk.state.plan() == example.sketch
  expect desk.press("u").contains("There's nothing to undo.")
  expect not desk.press("r").contains("hands over")
}

test "a new change leaves nothing to redo" {
  var desk = Desk.new(example.sketch)
  expect desk.press("Xu r").contains("There's nothing to redo.")
  expect desk.state.plan().path.size == 4
}

test "a key that has nothing to work on says so, and leaves nothing to undo" {
  var desk = Desk.new(example.sketch)
  _ = desk.press(go(30, 3))
  expect desk.press("m").contains("There's nothing here to move.")
  expect desk.press("x").contains("There's nothing here to remove.")
  expect desk.press("\r").contains("There's nothing here to edit.")
  expect desk.press("X").contains("Cleared the path. Press u to undo.")
  expect desk.press("i").contains("The path has no leg to bend yet.")
  expect desk.press("X").contains("There's no path.")
  expect desk.press(backspace).contains("There's no path.")
  expect desk.press("u").contains("── 2 faults") and desk.state.plan() == example.sketch
}

test "Delete removes what's at the cursor, and Enter moves a path point" {
  var desk = Desk.new(example.sketch)
  expect desk.press(go(30, 12) + delete).contains("Removed Mid laydown. Press u to undo.")
  expect desk.press(go(18, 18) + "\r").contains("Moving path point 2.")
}

test "where a path ends at its start, x removes the point that the map shows" {
  path = fixtures.points([(100, 200), (200, 300), (100, 200)])
  var desk = Desk.new(Plan { path })
  expect desk.press(go(10, 20) + "x").contains("Removed path point 3.")
}

test "a zone that's drawn exactly over some equipment is what Enter edits" {
  var desk = Desk.new(Plan {})
  expect desk.press("eLLKK\rTrees\t3\r" + "zHHJJ\rBay\r").contains("Bay//")
  expect desk.press("\r").contains("Boom may pass over")
}

test "a crane or a path point goes exactly where it's moved" {
  var desk = Desk.new(example.sketch)
  _ = desk.press(go(15, 2) + "m" + go(16, 3) + "\r" + go(18, 18) + "m" + go(19, 20) + "\r")
  sketch = desk.state.plan()
  expect [sketch.cranes[0].at, sketch.path[1]] == fixtures.points([(160, 30), (190, 200)])
}

test "a move takes effect at Enter, and not after Esc" {
  var desk = Desk.new(example.sketch)
  expect desk.press("JmL").contains("Moving Mid laydown.")
  _ = desk.press(escape)
  expect desk.state.plan() == example.sketch
  expect desk.press("HmHHH\r").contains("No other crane or handover was")
  expect desk.state.plan().areas[6].rect.west == 110
}

test "a move that would leave the deck is refused, and can still be finished" {
  var desk = Desk.new(example.sketch)
  expect desk.press(go(55, 21) + "m" + go(58, 21) + "\r").contains("It wouldn't be on the deck.")
  expect desk.press("h").contains("Moving Workshop.")
  expect not desk.press("\r").contains("Moving")
  expect unwrapped(desk.press("\r")).contains("East, m 51.0")
}

test "a crane or an area that's added after a removal doesn't get the name of another" {
  path = fixtures.points([(150, 200), (550, 200)])
  var desk = Desk.new(Plan { load: fixtures.crate, path })
  _ = desk.press(go(5, 5) + new_crane + go(20, 10) + new_crane + go(5, 5) + "x")
  _ = desk.press(go(2, 30) + "aLk\r\r" + go(40, 30) + "aLk\r\r" + go(2, 30) + "x")
  _ = desk.press(go(50, 10) + new_crane + go(31, 16) + "a" + go(39, 24) + "\r\r")
  expect desk.press("o").contains("Crane 2 hands over to Crane 3 at Landing area 3.")
}

test "no one key takes more than a path point from a saved sketch without saying so" {
  for key in 1..128 {
    var desk = Desk.new(example.sketch, :in_file)
    screen = desk.press("{Char(u8(key))}")
    (before, after) = (example.sketch, desk.state.plan())
    expect after.cranes == before.cranes and after.load == before.load
    expect after.areas.size >= before.areas.size - 1
    if after.areas != before.areas or after.path.size < before.path.size - 1 {
      expect screen.contains("Press u to undo.")
    }
  }
}
