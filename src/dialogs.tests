import ./app { Saving }
import ./desk { Desk, escape, go, right, unwrapped, up }
import ./example
import ./fixtures
import ./plan { Plan }

test "Enter in an unfinished form goes to the field that's missing" {
  var desk = Desk.new(Plan {})
  expect desk.press("w7.7\r").contains("Slings' weight, t: This needs a value.")
  _ = desk.press("0.3\r4\r3\r2\r3\r")
  expect desk.state.plan().load == fixtures.crate
}

test "the crane's form fits the screen, even with a long chart and a mistake" {
  var desk = Desk.new(fixtures.boom_lift([]))
  entries = List.filled_by(40, i => " {100 + i}:9.5").join("")
  screen = desk.press(go(5, 20) + "\r\t" + entries + "\r")
  for words in ["Name", "Least hook drop", "length and foot.", "radius, 139.0 m.", "Esc cancel"] {
    expect screen.contains(words)
  }
}

// Returns the words in the box that's open, without the frames and line breaks between them.
fn dialog_words(screen: Str) -> Text {
  unwrapped(screen.lines().map(row => "{row.split_text("│").get(1) else row}").join(" "))
}

test "a chart that won't do is refused with the reason" {
  (typed, reason) = each(
    ("5:20 5:8", "5.0 m is there twice."),
    ("5:20", "A chart needs at least its nearest and farthest entries."),
    ("5:20 20", "Can't read 20. Type 12.5:8 for 8 t at 12.5 m, up to 200.0 m."),
  )

  var desk = Desk.new(example.sketch)
  expect dialog_words(desk.press("c\t{typed}\r")).contains(reason)
  expect desk.state.plan() == example.sketch
}

test "letters in a form aren't commands, and Esc discards it" {
  var desk = Desk.new(example.sketch)
  expect desk.press("wqxN\r").contains("Type from 0 to 100000 tonnes")
  _ = desk.press(escape)
  expect not desk.session.has_quit() and desk.state.question is none
  expect desk.state.plan() == example.sketch
}

test "a form can choose how the load is held" {
  var desk = Desk.new(example.sketch)
  _ = desk.press("w" + up + up + up + right + right + "\r")
  expect desk.state.plan().load?.facing == :north_south
}

test "quitting asks first if there are changes and no file" {
  var desk = Desk.new(example.sketch)
  expect desk.press("Xq").contains("Quit without saving?")
  _ = desk.press(escape)
  expect not desk.session.has_quit()
  _ = desk.press("qy")
  expect desk.session.has_quit()
}

test "quitting doesn't ask if nothing would be lost" {
  var untouched = Desk.new(example.sketch), saved = Desk.new(example.sketch, :in_file)
  _ = untouched.press("onq")
  _ = saved.press("Xq")
  expect untouched.session.has_quit() and saved.session.has_quit()
}

test "N asks before it erases a sketch that has a file, and only y agrees" {
  var desk = Desk.new(example.sketch, each(Saving.in_file, Saving.failing("the disk is full")))
  expect desk.press("N").contains("Erase this sketch from its file?")
  _ = desk.press("NY \r")
  expect not desk.press(each(escape, "n", "q")).contains("Erase")
  expect desk.state.plan() == example.sketch and not desk.session.has_quit()

  expect desk.press("Ny")
    .contains("replaces the one in the file. Until you quit, u brings that back.")
  expect desk.state.plan() == Plan {}
  expect desk.press("N").contains("This deck is already empty.")
  _ = desk.press("u")
  expect desk.state.plan() == example.sketch
}

test "without a file N doesn't ask, since q does" {
  var desk = Desk.new(example.sketch)
  expect desk.press("N").contains("This is a new deck.") and desk.state.plan() == Plan {}
  expect desk.press("q").contains("Quit without saving?")
}
