import ./desk { Desk, escape }
import ./example

test "the whole help fits the screen, and closes at Esc" {
  var desk = Desk.new(example.sketch)
  screen = desk.press("?")
  expect screen.contains("clear the path") and screen.contains("Esc closes")
  expect not desk.press(escape).contains("clear the path")
}

test "the help has the key for a lift sheet, and still those to move and remove" {
  var desk = Desk.new(example.sketch)
  screen = desk.press("?")
  expect screen.contains("s           write a lift sheet")
  expect screen.contains("m x         move, remove what's here")
}

test "the help explains the boom, to its last word" {
  var desk = Desk.new(example.sketch)
  screen = desk.press("?")
  expect screen.contains("A boom slopes") and screen.contains("taken as level.")
}

test "the help explains every fault's letter" {
  var desk = Desk.new(example.sketch)
  screen = desk.press("?")
  for words in [
    "R reach",
    "W weight",
    "H hook too low",
    "X load blocked",
    "B boom blocked",
    "S no support",
    "steady rates.",
  ] {
    expect screen.contains(words)
  }
}
