// The verdict, the lines under the map, and the screen as a whole.
import random
import ./desk { Desk, backspace, down, escape, go, right, up }
import ./example
import ./fixtures
import ./plan { Plan }

test "o shows the handover's steps, and then the drawn path again" {
  var desk = Desk.new(example.sketch)
  screen = desk.press("o")
  expect screen.contains("OPTION 1 of 1  West crane hands over to East crane at Mid laydown.")
  expect screen.contains("West crane: 7.8 t of 8 t allowed")
    and screen.contains("From Pump skid at 0.5 m")
  last_step = desk.press("p")
  expect last_step.contains("Unhook on Workshop")
    and last_step.contains("54.0 E 18.0 N │ East crane")
  expect desk.press("o").contains("FORBIDDEN")
}

test "Tab gives the lift to the next crane" {
  var desk = Desk.new(Plan { ..example.sketch, path: fixtures.points([(400, 90), (540, 180)]) })
  expect desk.press("o\t").contains("ALLOWED  East crane can make the whole lift.")
  expect desk.press("\t").contains("FORBIDDEN  West crane can't make this lift.")
}

test "each option's verdict names its own cranes, and the first of them is the one that's shown" {
  aside = fixtures.area((290, 30), (340, 80), :landing(0))
  sketch = Plan { ..example.sketch, areas: example.sketch.areas + [aside], lifting_crane: 1 }
  var desk = Desk.new(sketch)
  expect desk.press("").contains("FORBIDDEN  East crane can't make this lift.")
  first = desk.press("o")
  expect first.contains("OPTION 1 of 2  West crane hands over to East crane at Mid laydown.")
  expect first.contains("N │ West crane:")
  expect desk.press("o").contains("OPTION 2 of 2  West crane hands over to East crane at Area 290.")
  expect desk.state.plan() == sketch
}

test "the hook's limit at the cursor is beside the capacity" {
  var desk = Desk.new(fixtures.boom_lift([]))
  expect desk.press(go(32, 20)).contains("Crane 1: 10 t at 27.0 m, hook 20.3 m")
  expect desk.press(go(17, 20)).contains("Crane 1: 10 t at 12.0 m, hook 25.0 m")
  expect not desk.press(go(34, 20)).contains(", hook")
}

test "a long status line closes up to fit" {
  var desk = Desk.new(example.sketch)
  screen = desk.press("op.")
  expect screen.contains("│0.1 m moves│East crane: 9 t at 17.9 m, hook 25.0 m│path point 3")
}

test "wherever its steps are listed, the screen names each crane whose boom was taken as level" {
  (west, east) = (fixtures.without_boom(example.sketch), fixtures.without_boom(example.sketch, 1))
  (sketch, names) = each(
    (west, "West crane"),
    (east, "East crane"),
    (fixtures.without_boom(west, 1), "West crane and East crane"),
  )

  var desk = Desk.new(sketch)
  expect not desk.press("").contains("level")
  _ = desk.press("o")
  for _ in desk.state.items() {
    expect desk.press("n").contains("The boom was taken as level for {names}.")
  }
}

test "the example's cranes have booms" {
  var desk = Desk.new(example.sketch)
  expect example.sketch.cranes.all(crane => crane.boom is not none)
  expect not desk.press("o").contains("level")
}

test "a lift is planned from an empty deck" {
  var desk = Desk.new(Plan {})
  expect desk.press("").contains("press c")
  expect desk.press(go(20, 10) + "cAft\t5:20 20:8 30:4\t20\r").contains("Press w")
  expect desk.press("w7.7\t0.3\t4\t3\t2\t3\r").contains("Press Space")
  expect desk.press(go(10, 20) + " " + go(30, 20) + " ")
    .contains("ALLOWED  Aft can make the whole lift.")

  expect desk.press(go(18, 22) + "eLk").contains("Equipment, 5.0 by 1.0 m")
  expect desk.press("\rFlare\t14.1\r").contains("Too high: clearing Flare")
  expect desk.press("\r\t14\r").contains("Hoist up 15.0 m to 15.0 m")

  expect desk.press(go(20, 15) + "zl\r\r").contains("No-go zone: the boom")
  expect desk.press("\r" + down + right + "\r").contains("ALLOWED")

  expect desk.press(go(55, 20) + " ").contains("No other crane")
  _ = desk.press(go(50, 10) + "cFore\t5:20 20:8\t20\r")
  expect desk.press(go(31, 16) + "a" + go(39, 24) + "\rMid\ro")
    .contains("Aft hands over to Fore at Mid.")
}

const some_keys: List<Text> = [
  "h",
  "j",
  "K",
  "L",
  ".",
  "+",
  "-",
  "g",
  " ",
  "i",
  backspace,
  "X",
  "N",
  "m",
  "x",
  "u",
  "r",
  "c",
  "e",
  "a",
  "z",
  "w",
  "d",
  "\r",
  "\r",
  "\t",
  "n",
  "n",
  "p",
  "o",
  "o",
  "?",
  "q",
  escape,
  escape,
  "1",
  "20",
  "5:20 30:9",
  up,
  "y",
]

test "any keys, on a screen of any size, leave a sketch that's on its deck" (
  choices: List<u8>,
  size: (u8, u8),
) {
  var desk = Desk.new(example.sketch)
  desk.session.resize((size.0 / 2, size.1 / 8))
  for choice in choices.first_items(40) {
    _ = desk.press(some_keys[choice % some_keys.size])
    sketch = desk.state.plan()
    expect sketch.deck.rect().has(sketch.farthest_corner())
      and sketch.deck.rect().has(desk.state.cursor)
  }
}

test "after every change, the verdict and the list are those of a fresh start on that sketch" {
  var rng = random.new(1), changes = 0
  for _ in 0..40 {
    var desk = Desk.new(example.sketch, :in_file)
    for _ in 0..30 {
      before = copy desk.state.plan()

      // An option or a step is usually being looked at when the change comes.
      _ = desk.press(["", "o", "n", "onn"][rng.below(4)] + some_keys[rng.below(some_keys.size)])
      sketch = copy desk.state.plan()
      if sketch == before { continue }
      changes += 1
      var fresh = Desk.new(sketch, :in_file)
      expect desk.review_text() == fresh.review_text()
      expect desk.state.option is none and desk.state.selected is none
    }
  }

  expect changes > 50
}
