import ./desk { Desk, go, new_crane }
import ./example
import ./fixtures
import ./load { Load }

test "the map names the areas and the cranes, and gives heights" {
  var desk = Desk.new(example.sketch)
  desk.session.resize((120, 36))
  screen = desk.press("")
  expect ["Derrick", "45.0m", "Wellheads", "Workshop", "C1", "C2"].all(
    word => screen.contains(word)
  )
}

test "+ zooms in six times, and - comes back out as far as the whole deck" {
  var desk = Desk.new(example.sketch)
  whole_deck = desk.press("l")
  expect desk.press("-") == whole_deck

  var screens: List<Text> = [whole_deck]
  for _ in 0..7 { screens.push(desk.press("+")) }
  for i in 1..=6 { expect screens[i] != screens[i - 1] }
  expect screens[7] == screens[6]
  expect desk.press("------") == whole_deck
  for i in 1..=7 { expect desk.press("=") == screens[i] }
}

test "the map's rings count the slings" {
  maps = [(8_000, 0), (8_000, 1), (8_001, 0)].map(((weight, sling_weight)) => {
    load = Load { ..example.pump, weight, sling_weight }
    var desk = Desk.new(Plan { ..example.sketch, load, path: [] })
    desk.press("")
  })

  expect maps[1] == maps[2] and maps[1] != maps[0]
}

test "the map marks each forbidden stretch with its letter, and a handover with a diamond" {
  var desk = Desk.new(example.sketch)
  screen = desk.press("K")  // This takes the cursor off the marks.
  expect screen.contains("WWWWRRRR") and not screen.contains("◆")
  option = desk.press("o")
  expect option.contains("◆") and not option.contains("WW") and not option.contains("RR")
}

test "the map draws a handover's own way, to an area that's off the drawn path" {
  var desk =
    Desk.new(Plan { ..example.sketch, areas: [fixtures.area((250, 20), (370, 110), :landing(0))] })
  rows = desk.press("o").lines().map(line => line.char_list())
  row = rows.find_where(cells => cells.has('◆')) else panic("there's no handover")
  column = rows[row].find('◆') else panic("it's in this row")

  // Lines are made of Braille dots.
  expect rows[row - 1..row + 2].any(
    cells => cells[column - 1..column + 2].any(cell => cell is '⠁'..='⣿')
  )
}

// Returns the letters and digits on the map, from the top row down.
fn marks_on_map(screen: Str) -> Text {
  cells = screen.lines()[2..13].flat_map(row => copy row.char_list().first_items(44)[4..])
  cells.filter(cell => cell is 'A'..='Z' | '0'..='9').map(cell => "{cell}").join("")
}

test "an end with no support is marked S, even where another point is at the same place" {
  sketch = fixtures.lift_to(200, 386)
  back = sketch.path.reversed()
  marks = [sketch.path, back, back + back].map(path => {
    var desk = Desk.new(Plan { ..sketch, path })
    marks_on_map(desk.press(""))
  })

  expect marks == ["S1C1", "S2C1", "S4C1"]
}

test "no room at an end has an X in the list, but only the point's number on the map" {
  tank = fixtures.named_area("Tank", (312, 250), (332, 270), :equipment(30))
  var desk = Desk.new(fixtures.short_lift([tank]))
  for words in [
    "── 1 fault:",
    "X No room for the load to stand: Tank is in the way. At 29.0 E 26.0 N",
  ] {
    expect desk.review_words().contains(words)
  }

  expect marks_on_map(desk.press("")) == "2C11"
}

// Returns the marks of cranes that stand in one row of the map, from west to east.
fn crane_marks_in(screen: Str) -> List<Text> {
  row = screen.lines()[2..21].first_where(line => line.has('C')) else panic("there's no crane")
  row.split('C').list()[1..].map(rest => "C{rest[..rest.bytes.skip(0, digits)]}")
}

test "Crane 2 is still C2 on the map once Crane 1 is removed" {
  var desk = Desk.new(Plan {})
  _ = desk.press([10, 30, 50].map(east => go(east, 10) + new_crane).join(""))
  expect crane_marks_in(desk.press(go(10, 10) + "x")) == ["C2", "C3"]
}

type CraneNumber = Int where 1 <= it <= 12

test "a crane's mark has the number in its name, and one with no number shares its mark with none" (
  drawn: List<CraneNumber?>,
) {
  numbers = drawn.first_items(5)
  if numbers.is_empty() { return }
  pattern = each("Crane #", "C#", "No. # (aft)")
  cranes = List.filled_by(numbers.size, i => plan.Crane {
    ..fixtures.crane_at(100 + 100 * i, 100),
    name: if numbers[i] is some(number) { pattern.replace("#", "{number}") } else { "Port" },
  })

  var desk = Desk.new(Plan { cranes })
  marks = crane_marks_in(desk.press(""))
  for i, number in numbers {
    match number {
      some(own) => expect marks[i] == "C{own}"
      none => expect marks.count(mark => mark == marks[i]) == 1
    }
  }
}

// There are few of these, so that things often tie.
type OneOfThree = Int where 0 <= it <= 2

test "of the areas at the cursor, it picks the one that the map shows" (
  drawn: List<(OneOfThree, OneOfThree, OneOfThree)>,
) {
  kinds: List<plan.Kind> = [:equipment(0), :landing(0), fixtures.closed_zone]
  areas = drawn.map(((kind, across, along)) => {
    (x, y) = (80 + 20 * across, 80 + 20 * along)
    fixtures.area((300 - x, 200 - y), (300 + x, 200 + y), kinds[kind])
  })

  if areas.is_empty() { return }
  var desk = Desk.new(Plan { areas })
  some(:area(picked)) = desk.state.thing_at_cursor() else panic("it's on an area")
  expect desk.press("").contains(["░+░", "·+·", "/+/"][drawn[picked].0])
}

test "of the path points at one place, it picks the one that the map shows" (
  drawn: List<OneOfThree>,
) {
  path = fixtures.points(drawn.first_items(9).map(place => (100 + 100 * place, 100)))
  var desk = Desk.new(Plan { path })

  // The points share a row, which is to the right of one scale and above the other.
  cells = desk.press("").lines()[2..15].flat_map(row => copy row.char_list()[4..])
  shown = cells.filter_map(cell => cell.to_digit(10))
  places = path.map(point => point.x).sorted()
  var picked = places.filter_map(x => {
    some(:point(i)) = editing.thing_at(desk.state.plan(), Point { x, y: 100 }) else return none
    i + 1
  })

  picked.dedup()
  expect picked == shown
}
