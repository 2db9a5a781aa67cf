// A Session runs the view with no terminal.
import random
import ./app { Saving }
import ./example
import ./fixtures
import ./geometry { Point }
import ./lift_sheet
import ./load { Facing, Load }
import ./plan { Plan }
import ./random_decks

const up = "\x1b[A"
const backspace = "\x7f"
const escape = "\x1b"
const down = "\x1b[B"
const right = "\x1b[C"
const shift_right = "\x1b[1;2C"
const delete = "\x1b[3~"

// The program on a terminal of 80 by 24.
type Desk { state: App, session: ui.Session }

fn Desk.new(take sketch: Plan, take saving: Saving = :nowhere) -> Desk {
  Desk { state: App.new(sketch, saving), session: ui.Session.new((80, 24)) }
}

// Types the keys, and returns what the screen then shows.
fn Desk.press(edit self, keys: Str) -> Text {
  @session.send_keys(keys, uses_alt: false)
  edit state = @state
  @session.render((edit provider) => with ui.View = edit provider { show(edit state) }).text()
}

test "the cursor moves by a metre, five metres or a tenth" {
  var desk = Desk.new(Plan {})
  expect desk.press("").contains("30.0 E 20.0 N")
  expect desk.press(up + right + right).contains("32.0 E 21.0 N")
  expect desk.press("HJ").contains("27.0 E 16.0 N")
  expect desk.press(".lk").contains("27.1 E 16.1 N")
}

test "the cursor stays on the deck" {
  var desk = Desk.new(Plan {})
  expect desk.press("L".repeat(10) + "J".repeat(10)).contains("60.0 E 0.0 N")
}

test "the map names the areas and the cranes, and gives heights" {
  var desk = Desk.new(example.sketch)
  desk.session.resize((120, 36))
  screen = desk.press("")
  expect ["Derrick", "45.0m", "Wellheads", "Workshop", "C1", "C2"].all(
    word => screen.contains(word)
  )
}

test "a forbidden lift has its faults listed, and no steps" {
  var desk = Desk.new(example.sketch)
  screen = desk.press("")
  expect ["FORBIDDEN", "Too heavy: 7.8 t", "Out of reach"].all(words => screen.contains(words))
  expect not screen.contains("Hook on")
}

test "n takes the cursor to where the first fault begins" {
  var desk = Desk.new(example.sketch)
  expect desk.press("n").contains("32.9 E 18.0 N │ West crane: 5 t at 24.1 m")
}

test "o shows the handover's steps, and then the drawn path again" {
  var desk = Desk.new(example.sketch)
  screen = desk.press("o")
  expect screen.contains("OPTION 1 of 1  West crane hands over to East crane at Mid laydown.")
  expect screen.contains("West crane: 7.8 t of 8 t allowed")
    and screen.contains("From Pump skid at 0.5 m")
  last_step = desk.press("p")
  expect last_step.contains("Unhook on Workshop")
    and last_step.contains("54.0 E 18.0 N │ East crane")
  expect desk.press("o").contains("FORBIDDEN")
}

test "Tab gives the lift to the next crane" {
  var desk = Desk.new(Plan { ..example.sketch, path: fixtures.points([(400, 90), (540, 180)]) })
  expect desk.press("o\t").contains("ALLOWED  East crane can make the whole lift.")
  expect desk.press("\t").contains("FORBIDDEN  West crane can't make this lift.")
}

test "each option's verdict names its own cranes, and the first of them is the one that's shown" {
  aside = fixtures.area((290, 30), (340, 80), :landing(0))
  sketch = Plan { ..example.sketch, areas: example.sketch.areas + [aside], lifting_crane: 1 }
  var desk = Desk.new(sketch)
  expect desk.press("").contains("FORBIDDEN  East crane can't make this lift.")
  first = desk.press("o")
  expect first.contains("OPTION 1 of 2  West crane hands over to East crane at Mid laydown.")
  expect first.contains("N │ West crane:")
  expect desk.press("o").contains("OPTION 2 of 2  West crane hands over to East crane at Area 290.")
  expect desk.state.plan() == sketch
}

test "the map draws a handover's own way, to an area that's off the drawn path" {
  var desk =
    Desk.new(Plan { ..example.sketch, areas: [fixtures.area((250, 20), (370, 110), :landing(0))] })
  rows = desk.press("o").lines().map(line => line.char_list())
  row = rows.find_where(cells => cells.has('◆')) else panic("there's no handover")
  column = rows[row].find('◆') else panic("it's in this row")

  // Lines are made of Braille dots.
  expect rows[row - 1..row + 2].any(
    cells => cells[column - 1..column + 2].any(cell => cell is '⠁'..='⣿')
  )
}

test "the map's rings count the slings" {
  maps = [(8_000, 0), (8_000, 1), (8_001, 0)].map(((weight, sling_weight)) => {
    load = Load { ..example.pump, weight, sling_weight }
    var desk = Desk.new(Plan { ..example.sketch, load, path: [] })
    desk.press("")
  })

  expect maps[1] == maps[2] and maps[1] != maps[0]
}

test "the map marks each forbidden stretch with its letter, and a handover with a diamond" {
  var desk = Desk.new(example.sketch)
  screen = desk.press("K")  // This takes the cursor off the marks.
  expect screen.contains("WWWWRRRR") and not screen.contains("◆")
  option = desk.press("o")
  expect option.contains("◆") and not option.contains("WW") and not option.contains("RR")
}

// Returns the letters and digits on the map, from the top row down.
fn marks_on_map(screen: Str) -> Text {
  cells = screen.lines()[2..13].flat_map(row => copy row.char_list().first_items(44)[4..])
  cells.filter(cell => cell is 'A'..='Z' | '0'..='9').map(cell => "{cell}").join("")
}

test "an end with no support is marked S, even where another point is at the same place" {
  sketch = fixtures.lift_to(200, 386)
  back = sketch.path.reversed()
  marks = [sketch.path, back, back + back].map(path => {
    var desk = Desk.new(Plan { ..sketch, path })
    marks_on_map(desk.press(""))
  })

  expect marks == ["S1C1", "S2C1", "S4C1"]
}

test "the hook's limit at the cursor is beside the capacity" {
  var desk = Desk.new(fixtures.boom_lift([]))
  expect desk.press(go(32, 20)).contains("Crane 1: 10 t at 27.0 m, hook 20.3 m")
  expect desk.press(go(17, 20)).contains("Crane 1: 10 t at 12.0 m, hook 25.0 m")
  expect not desk.press(go(34, 20)).contains(", hook")
}

test "a long status line closes up to fit" {
  var desk = Desk.new(example.sketch)
  screen = desk.press("op.")
  expect screen.contains("│0.1 m moves│East crane: 9 t at 17.9 m, hook 25.0 m│path point 3")
}

test "wherever its steps are listed, the screen names each crane whose boom was taken as level" {
  (west, east) = (fixtures.without_boom(example.sketch), fixtures.without_boom(example.sketch, 1))
  (sketch, names) = each(
    (west, "West crane"),
    (east, "East crane"),
    (fixtures.without_boom(west, 1), "West crane and East crane"),
  )

  var desk = Desk.new(sketch)
  expect not desk.press("").contains("level")
  _ = desk.press("o")
  for _ in desk.state.items() {
    expect desk.press("n").contains("The boom was taken as level for {names}.")
  }
}

test "the example's cranes have booms" {
  var desk = Desk.new(example.sketch)
  expect example.sketch.cranes.all(crane => crane.boom is not none)
  expect not desk.press("o").contains("level")
}

test "a path is drawn with Space, and shortened with Backspace" {
  var desk = Desk.new(example.sketch)
  expect desk.press("X").contains("Press Space at the pick-up")
  expect desk.press("J J ").contains("ALLOWED")
  expect desk.press(" ").contains("The path already ends here.")
  expect desk.press("LL ").contains("FORBIDDEN")
  expect desk.press(backspace).contains("ALLOWED")
  expect desk.state.plan().path == fixtures.points([(300, 150), (300, 100)])
}

test "a change puts away the option that was shown, and can be undone and redone" {
  var desk = Desk.new(example.sketch)
  removed = desk.press("Jox")
  expect removed.contains("Removed Mid laydown.") and removed.contains("FORBIDDEN")
  expect not removed.contains("hands over")
  expect desk.press("u").contains("hands over") and desk.state.plan() == example.sketch
  expect desk.press("u").contains("There's nothing to undo.")
  expect not desk.press("r").contains("hands over")
}

test "a new change leaves nothing to redo" {
  var desk = Desk.new(example.sketch)
  expect desk.press("Xu r").contains("There's nothing to redo.")
  expect desk.state.plan().path.size == 4
}

test "a crane or a path point goes exactly where it's moved" {
  var desk = Desk.new(example.sketch)
  _ = desk.press(go(15, 2) + "m" + go(16, 3) + "\r" + go(18, 18) + "m" + go(19, 20) + "\r")
  sketch = desk.state.plan()
  expect [sketch.cranes[0].at, sketch.path[1]] == fixtures.points([(160, 30), (190, 200)])
}

test "a zone that's drawn exactly over some equipment is what Enter edits" {
  var desk = Desk.new(Plan {})
  expect desk.press("eLLKK\rTrees\t3\r" + "zHHJJ\rBay\r").contains("Bay//")
  expect desk.press("\r").contains("Boom may pass over")
}

test "where a path ends at its start, x removes the point that the map shows" {
  path = fixtures.points([(100, 200), (200, 300), (100, 200)])
  var desk = Desk.new(Plan { path })
  expect desk.press(go(10, 20) + "x").contains("Removed path point 3.")
}

// There are few of these, so that things often tie.
type OneOfThree = Int where 0 <= it <= 2

test "of the areas at the cursor, it picks the one that the map shows" (
  drawn: List<(OneOfThree, OneOfThree, OneOfThree)>,
) {
  kinds: List<plan.Kind> = [:equipment(0), :landing(0), fixtures.closed_zone]
  areas = drawn.map(((kind, across, along)) => {
    (x, y) = (80 + 20 * across, 80 + 20 * along)
    fixtures.area((300 - x, 200 - y), (300 + x, 200 + y), kinds[kind])
  })

  if areas.is_empty() { return }
  var desk = Desk.new(Plan { areas })
  some(:area(picked)) = desk.state.thing_at_cursor() else panic("it's on an area")
  expect desk.press("").contains(["░+░", "·+·", "/+/"][drawn[picked].0])
}

test "of the path points at one place, it picks the one that the map shows" (
  drawn: List<OneOfThree>,
) {
  path = fixtures.points(drawn.first_items(9).map(place => (100 + 100 * place, 100)))
  var desk = Desk.new(Plan { path })

  // The points share a row, which is to the right of one scale and above the other.
  cells = desk.press("").lines()[2..15].flat_map(row => copy row.char_list()[4..])
  shown = cells.filter_map(cell => cell.to_digit(10))
  places = path.map(point => point.x).sorted()
  var picked = places.filter_map(x => {
    some(:point(i)) = editing.thing_at(desk.state.plan(), Point { x, y: 100 }) else return none
    i + 1
  })

  picked.dedup()
  expect picked == shown
}

test "a move takes effect at Enter, and not after Esc" {
  var desk = Desk.new(example.sketch)
  expect desk.press("JmL").contains("Moving Mid laydown.")
  _ = desk.press(escape)
  expect desk.state.plan() == example.sketch
  expect desk.press("HmHHH\r").contains("No other crane or handover was")
  expect desk.state.plan().areas[6].rect.west == 110
}

// Moves the cursor by the form.
fn go(east: Int, north: Int) -> Text { "g{east}\t{north}\r" }

test "a lift is planned from an empty deck" {
  var desk = Desk.new(Plan {})
  expect desk.press("").contains("press c")
  expect desk.press(go(20, 10) + "cAft\t5:20 20:8 30:4\t20\r").contains("Press w")
  expect desk.press("w7.7\t0.3\t4\t3\t2\t3\r").contains("Press Space")
  expect desk.press(go(10, 20) + " " + go(30, 20) + " ")
    .contains("ALLOWED  Aft can make the whole lift.")

  expect desk.press(go(18, 22) + "eLk").contains("Equipment, 5.0 by 1.0 m")
  expect desk.press("\rFlare\t14.1\r").contains("Too high: clearing Flare")
  expect desk.press("\r\t14\r").contains("Hoist up 15.0 m to 15.0 m")

  expect desk.press(go(20, 15) + "zl\r\r").contains("No-go zone: the boom")
  expect desk.press("\r" + down + right + "\r").contains("ALLOWED")

  expect desk.press(go(55, 20) + " ").contains("No other crane")
  _ = desk.press(go(50, 10) + "cFore\t5:20 20:8\t20\r")
  expect desk.press(go(31, 16) + "a" + go(39, 24) + "\rMid\ro")
    .contains("Aft hands over to Fore at Mid.")
}

// Adds a crane, and leaves its name as it's offered.
const new_crane = "c\t5:20 20:8\t20\r"

test "a crane or an area that's added after a removal doesn't get the name of another" {
  path = fixtures.points([(150, 200), (550, 200)])
  var desk = Desk.new(Plan { load: fixtures.crate, path })
  _ = desk.press(go(5, 5) + new_crane + go(20, 10) + new_crane + go(5, 5) + "x")
  _ = desk.press(go(2, 30) + "aLk\r\r" + go(40, 30) + "aLk\r\r" + go(2, 30) + "x")
  _ = desk.press(go(50, 10) + new_crane + go(31, 16) + "a" + go(39, 24) + "\r\r")
  expect desk.press("o").contains("Crane 2 hands over to Crane 3 at Landing area 3.")
}

// Returns the marks of cranes that stand in one row of the map, from west to east.
fn crane_marks_in(screen: Str) -> List<Text> {
  row = screen.lines()[2..21].first_where(line => line.has('C')) else panic("there's no crane")
  row.split('C').list()[1..].map(rest => "C{rest[..rest.bytes.skip(0, digits)]}")
}

const digits = ascii_set("0123456789")

test "Crane 2 is still C2 on the map once Crane 1 is removed" {
  var desk = Desk.new(Plan {})
  _ = desk.press([10, 30, 50].map(east => go(east, 10) + new_crane).join(""))
  expect crane_marks_in(desk.press(go(10, 10) + "x")) == ["C2", "C3"]
}

type CraneNumber = Int where 1 <= it <= 12

test "a crane's mark has the number in its name, and one with no number shares its mark with none" (
  drawn: List<CraneNumber?>,
) {
  numbers = drawn.first_items(5)
  if numbers.is_empty() { return }
  pattern = each("Crane #", "C#", "No. # (aft)")
  cranes = List.filled_by(numbers.size, i => plan.Crane {
    ..fixtures.crane_at(100 + 100 * i, 100),
    name: if numbers[i] is some(number) { pattern.replace("#", "{number}") } else { "Port" },
  })

  var desk = Desk.new(Plan { cranes })
  marks = crane_marks_in(desk.press(""))
  for i, number in numbers {
    match number {
      some(own) => expect marks[i] == "C{own}"
      none => expect marks.count(mark => mark == marks[i]) == 1
    }
  }
}

test "Enter in an unfinished form goes to the field that's missing" {
  var desk = Desk.new(Plan {})
  expect desk.press("w7.7\r").contains("Slings' weight, t: This needs a value.")
  _ = desk.press("0.3\r4\r3\r2\r3\r")
  expect desk.state.plan().load == fixtures.crate
}

test "the crane's form fits the screen, even with a long chart and a mistake" {
  var desk = Desk.new(fixtures.boom_lift([]))
  entries = List.filled_by(40, i => " {100 + i}:9.5").join("")
  screen = desk.press(go(5, 20) + "\r\t" + entries + "\r")
  for words in ["Name", "Least hook drop", "length and foot.", "radius, 139.0 m.", "Esc cancel"] {
    expect screen.contains(words)
  }
}

test "letters in a form aren't commands, and Esc discards it" {
  var desk = Desk.new(example.sketch)
  expect desk.press("wqxN\r").contains("Type from 0 to 100000 tonnes")
  _ = desk.press(escape)
  expect not desk.session.has_quit() and desk.state.question is none
  expect desk.state.plan() == example.sketch
}

test "a form can choose how the load is held" {
  var desk = Desk.new(example.sketch)
  _ = desk.press("w" + up + up + up + right + right + "\r")
  expect desk.state.plan().load?.facing == :north_south
}

test "quitting asks first if there are changes and no file" {
  var desk = Desk.new(example.sketch)
  expect desk.press("Xq").contains("Quit without saving?")
  _ = desk.press(escape)
  expect not desk.session.has_quit()
  _ = desk.press("qy")
  expect desk.session.has_quit()
}

test "quitting doesn't ask if nothing would be lost" {
  var untouched = Desk.new(example.sketch), saved = Desk.new(example.sketch, :in_file)
  _ = untouched.press("onq")
  _ = saved.press("Xq")
  expect untouched.session.has_quit() and saved.session.has_quit()
}

test "N asks before it erases a sketch that has a file, and only y agrees" {
  var desk = Desk.new(example.sketch, each(Saving.in_file, Saving.failing("the disk is full")))
  expect desk.press("N").contains("Erase this sketch from its file?")
  _ = desk.press("NY \r")
  expect not desk.press(each(escape, "n", "q")).contains("Erase")
  expect desk.state.plan() == example.sketch and not desk.session.has_quit()

  expect desk.press("Ny")
    .contains("replaces the one in the file. Until you quit, u brings that back.")
  expect desk.state.plan() == Plan {}
  expect desk.press("N").contains("This deck is already empty.")
  _ = desk.press("u")
  expect desk.state.plan() == example.sketch
}

test "without a file N doesn't ask, since q does" {
  var desk = Desk.new(example.sketch)
  expect desk.press("N").contains("This is a new deck.") and desk.state.plan() == Plan {}
  expect desk.press("q").contains("Quit without saving?")
}

test "no one key takes more than a path point from a saved sketch without saying so" {
  for key in 1..128 {
    var desk = Desk.new(example.sketch, :in_file)
    screen = desk.press("{Char(u8(key))}")
    (before, after) = (example.sketch, desk.state.plan())
    expect after.cranes == before.cranes and after.load == before.load
    expect after.areas.size >= before.areas.size - 1
    if after.areas != before.areas or after.path.size < before.path.size - 1 {
      expect screen.contains("Press u to undo.")
    }
  }
}

test "the whole help fits the screen, and closes at Esc" {
  var desk = Desk.new(example.sketch)
  screen = desk.press("?")
  expect screen.contains("clear the path") and screen.contains("Esc closes")
  expect not desk.press(escape).contains("clear the path")
}

test "the help has the key for a lift sheet, and still those to move and remove" {
  var desk = Desk.new(example.sketch)
  screen = desk.press("?")
  expect screen.contains("s           write a lift sheet")
  expect screen.contains("m x         move, remove what's here")
}

test "the help explains the boom, to its last word" {
  var desk = Desk.new(example.sketch)
  screen = desk.press("?")
  expect screen.contains("A boom slopes") and screen.contains("taken as level.")
}

test "the help explains every fault's letter" {
  var desk = Desk.new(example.sketch)
  screen = desk.press("?")
  for words in [
    "R reach",
    "W weight",
    "H hook too low",
    "X load blocked",
    "B boom blocked",
    "S no support",
    "steady rates.",
  ] {
    expect screen.contains(words)
  }
}

const some_keys: List<Text> = [
  "h",
  "j",
  "K",
  "L",
  ".",
  "+",
  "-",
  "g",
  " ",
  "i",
  backspace,
  "X",
  "N",
  "m",
  "x",
  "u",
  "r",
  "c",
  "e",
  "a",
  "z",
  "w",
  "d",
  "\r",
  "\r",
  "\t",
  "n",
  "n",
  "p",
  "o",
  "o",
  "?",
  "q",
  escape,
  escape,
  "1",
  "20",
  "5:20 30:9",
  up,
  "y",
]

test "any keys, on a screen of any size, leave a sketch that's on its deck" (
  choices: List<u8>,
  size: (u8, u8),
) {
  var desk = Desk.new(example.sketch)
  desk.session.resize((size.0 / 2, size.1 / 8))
  for choice in choices.first_items(40) {
    _ = desk.press(some_keys[choice % some_keys.size])
    sketch = desk.state.plan()
    expect sketch.deck.rect().has(sketch.farthest_corner())
      and sketch.deck.rect().has(desk.state.cursor)
  }
}

fn columns_from(first: Size, row: Str) -> Text {
  row.char_list().last_items(max(row.char_count() - first, 0)).map(letter => "{letter}").join("")
}

// Returns the verdict and the list, without the map.
fn Desk.review_text(edit self) -> Text {
  rows = @press("").lines().map(row => "{row}")
  list = rows[2..21].map(row => columns_from(45, row))
  (rows[..2] + list).join("\n")
}

test "each step's words are on the screen when it's visited, in the list's order" {
  var desk = Desk.new(example.sketch)
  _ = desk.press("o")
  for item in desk.state.items() {
    _ = desk.press("n")
    rows = desk.review_text().lines().map(row => "{row.trim()}")
    first = rows.find("{item.tag} {item.lines[0]}") else panic("step {item.tag} isn't shown")
    expect rows[first + 1..first + item.lines.size] == item.lines[1..]
  }
}

test "after every change, the verdict and the list are those of a fresh start on that sketch" {
  var rng = random.new(1), changes = 0
  for _ in 0..40 {
    var desk = Desk.new(example.sketch, :in_file)
    for _ in 0..30 {
      before = copy desk.state.plan()

      // An option or a step is usually being looked at when the change comes.
      _ = desk.press(["", "o", "n", "onn"][rng.below(4)] + some_keys[rng.below(some_keys.size)])
      sketch = copy desk.state.plan()
      if sketch == before { continue }
      changes += 1
      var fresh = Desk.new(sketch, :in_file)
      expect desk.review_text() == fresh.review_text()
      expect desk.state.option is none and desk.state.selected is none
    }
  }

  expect changes > 50
}

test "a lift sheet has the words of a screen that's tall enough for the whole list" {
  var verdicts = Set<Text>()
  for seed in 0..60 {
    var desk = Desk.new(random_decks.with_booms(random_decks.random_sketch(seed), seed))
    desk.session.resize((180, 100))
    for keys in ["", "on", "op"] {
      screen = desk.press(keys)
      rows = screen.lines()
      verdict = rows[0].cut_text(" Press o").0.cut_text(" No other crane").0
      warning = rows.first_where(row => row.starts_with("The boom was taken")) else ""
      list = rows[3..].map(row => columns_from(120, row)).join(" ")
      (sheet, shown) = (lift_sheet.text(desk.state), "{verdict} {warning} {list}")
      (body, reminder) = sheet.cut_text("Bearings run")
      expect body.words().list() == shown.words().list()
      expect (reminder is none) == verdict.contains("FORBIDDEN")
      verdicts.add(sheet.cut(' ').0)
    }
  }

  expect verdicts.keys().sorted() == ["ALLOWED", "FORBIDDEN", "OPTION"]
}

test "a load that only gets past a zone on tag lines has that said over its steps" {
  pipe = Load { ..fixtures.held_crate, length: 120, width: 10, facing: :north_south }
  zone = fixtures.area((300, 190), (320, 210), fixtures.closed_zone)
  held = Plan { ..fixtures.short_lift([zone]), load: pipe }
  lines = "Crane 1: 8 t of 10 t allowed\nKeep the load's length north-south with tag lines.\n1 Hook"
  var desk = Desk.new(held)
  expect lift_sheet.text(desk.state).contains(lines)
  expect ["ALLOWED", "5 steps", lines].all(words => desk.review_words().contains(unwrapped(words)))

  spinning = Plan { ..held, load: Load { ..pipe, facing: :any } }
  (sketch, verdict, listed) = each(
    (spinning, "FORBIDDEN", "X No-go zone"),
    (Plan { ..spinning, areas: [] }, "ALLOWED", "5 Hoist down"),
  )

  var other = Desk.new(sketch)
  for shown in [other.review_words(), lift_sheet.text(other.state)] {
    expect shown.contains(verdict) and shown.contains(listed) and not shown.contains("tag lines")
  }
}

fn unwrapped(text: Str) -> Text { text.words().list().join(" ") }

fn Desk.review_words(edit self) -> Text { unwrapped(@review_text()) }

table tag_lines_for(facing: Facing) -> Str {
  :any         => ""
  :east_west   => "Keep the load's length east-west with tag lines."
  :north_south => "Keep the load's length north-south with tag lines."
}

// Visits each step or fault. `sentence` has to be under every heading, in full, and nowhere else.
fn Desk.check_tag_lines(edit self, sentence: Str) {
  (items, sheet) = (@state.items(), lift_sheet.text(@state))
  headings = items.filter_map(item => item.heading)
  expect headings.size == (@state.route()?.stages.size else 0)
  expect sheet.count("tag lines") == if sentence.is_empty() { 0 } else { headings.size }
  for item in items {
    _ = @press("n")
    shown = @review_words()
    if item.heading is some(heading) {
      words = unwrapped("{heading} {sentence} {item.tag} Hook on")
      expect shown.contains(words) and unwrapped(sheet).contains(words)
    }

    whole = if sentence.is_empty() or headings.is_empty() { 0 } else { shown.count(sentence) }
    expect shown.count("Keep") == whole and shown.count("lines.") == whole
  }
}

test "each crane's steps say how a held load has to lie, and no scrolling cuts that short" {
  set_time_limit(120s)
  var seen = Set<(Facing, Size)>()
  for seed in 0..300 {
    sketch = random_decks.random_sketch(seed)
    facing = sketch.load?.facing else panic("it has a load")
    var desk = Desk.new(sketch)
    _ = desk.press("o")
    desk.check_tag_lines(tag_lines_for(facing))
    seen.add((facing, desk.state.route()?.stages.size else 0))
  }

  // Each facing has come up with faults, with one crane and with a handover.
  expect seen.size == 9
}

test "+ zooms in six times, and - comes back out as far as the whole deck" {
  var desk = Desk.new(example.sketch)
  whole_deck = desk.press("l")
  expect desk.press("-") == whole_deck

  var screens: List<Text> = [whole_deck]
  for _ in 0..7 { screens.push(desk.press("+")) }
  for i in 1..=6 { expect screens[i] != screens[i - 1] }
  expect screens[7] == screens[6]
  expect desk.press("------") == whole_deck
  for i in 1..=7 { expect desk.press("=") == screens[i] }
}

test "a key that has nothing to work on says so, and leaves nothing to undo" {
  var desk = Desk.new(example.sketch)
  _ = desk.press(go(30, 3))
  expect desk.press("m").contains("There's nothing here to move.")
  expect desk.press("x").contains("There's nothing here to remove.")
  expect desk.press("\r").contains("There's nothing here to edit.")
  expect desk.press("X").contains("Cleared the path. Press u to undo.")
  expect desk.press("i").contains("The path has no leg to bend yet.")
  expect desk.press("X").contains("There's no path.")
  expect desk.press(backspace).contains("There's no path.")
  expect desk.press("u").contains("── 2 faults") and desk.state.plan() == example.sketch
}

test "Shift with an arrow moves five times as far" {
  (keys, place) = each(("", "35.0 E 20.0 N"), (".", "30.5 E 20.0 N"))
  var desk = Desk.new(example.sketch)
  expect desk.press(keys + shift_right).contains(place)
}

test "Delete removes what's at the cursor, and Enter moves a path point" {
  var desk = Desk.new(example.sketch)
  expect desk.press(go(30, 12) + delete).contains("Removed Mid laydown. Press u to undo.")
  expect desk.press(go(18, 18) + "\r").contains("Moving path point 2.")
}

test "a move that would leave the deck is refused, and can still be finished" {
  var desk = Desk.new(example.sketch)
  expect desk.press(go(55, 21) + "m" + go(58, 21) + "\r").contains("It wouldn't be on the deck.")
  expect desk.press("h").contains("Moving Workshop.")
  expect not desk.press("\r").contains("Moving")
  expect unwrapped(desk.press("\r")).contains("East, m 51.0")
}

test "the cursor stays on a deck that shrinks" {
  var desk = Desk.new(example.sketch)
  expect desk.press(go(60, 40) + "d58\t38\r").contains("58.0 E 38.0 N")
}

test "a chart that won't do is refused with the reason" {
  (typed, reason) = each(
    ("5:20 5:8", "5.0 m is there twice."),
    ("5:20", "A chart needs at least its nearest and farthest entries."),
    ("5:20 20", "Can't read 20. Type 12.5:8 for 8 t at 12.5 m, up to 200.0 m."),
  )

  var desk = Desk.new(example.sketch)
  expect dialog_words(desk.press("c\t{typed}\r")).contains(reason)
  expect desk.state.plan() == example.sketch
}

// Returns the words in the box that's open, without the frames and line breaks between them.
fn dialog_words(screen: Str) -> Text {
  unwrapped(screen.lines().map(row => "{row.split_text("│").get(1) else row}").join(" "))
}

test "a list that runs off the screen says so in its last row, until its end is shown" {
  var desk = Desk.new(example.sketch)
  _ = desk.press("o")
  rows = desk.review_text().lines().map(row => "{row}")
  expect rows[2].starts_with("── 22 steps") and rows.last() == "… n for more"
  screen = desk.press("p")
  expect screen.contains("22 Hoist down") and not screen.contains("… n for more")
}

test "no room at an end has an X in the list, but only the point's number on the map" {
  tank = fixtures.named_area("Tank", (312, 250), (332, 270), :equipment(30))
  var desk = Desk.new(fixtures.short_lift([tank]))
  for words in [
    "── 1 fault:",
    "X No room for the load to stand: Tank is in the way. At 29.0 E 26.0 N",
  ] {
    expect desk.review_words().contains(words)
  }

  expect marks_on_map(desk.press("")) == "2C11"
}
