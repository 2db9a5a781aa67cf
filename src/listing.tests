import ./desk { Desk, unwrapped }
import ./example
import ./fixtures
import ./lift_sheet
import ./load { Facing, Load }
import ./plan { Plan }
import ./random_decks

test "a forbidden lift has its faults listed, and no steps" {
  var desk = Desk.new(example.sketch)
  screen = desk.press("")
  expect ["FORBIDDEN", "Too heavy: 7.8 t", "Out of reach"].all(words => screen.contains(words))
  expect not screen.contains("Hook on")
}

test "each step's words are on the screen when it's visited, in the list's order" {
  var desk = Desk.new(example.sketch)
  _ = desk.press("o")
  for item in desk.state.items() {
    _ = desk.press("n")
    rows = desk.review_text().lines().map(row => "{row.trim()}")
    first = rows.find("{item.tag} {item.lines[0]}") else panic("step {item.tag} isn't shown")
    expect rows[first + 1..first + item.lines.size] == item.lines[1..]
  }
}

test "a list that runs off the screen says so in its last row, until its end is shown" {
  var desk = Desk.new(example.sketch)
  _ = desk.press("o")
  rows = desk.review_text().lines().map(row => "{row}")
  expect rows[2].starts_with("── 22 steps") and rows.last() == "… n for more"
  screen = desk.press("p")
  expect screen.contains("22 Hoist down") and not screen.contains("… n for more")
}

test "a load that only gets past a zone on tag lines has that said over its steps" {
  pipe = Load { ..fixtures.held_crate, length: 120, width: 10, facing: :north_south }
  zone = fixtures.area((300, 190), (320, 210), fixtures.closed_zone)
  held = Plan { ..fixtures.short_lift([zone]), load: pipe }
  lines = "Crane 1: 8 t of 10 t allowed\nKeep the load's length north-south with tag lines.\n1 Hook"
  var desk = Desk.new(held)
  expect lift_sheet.text(desk.state).contains(lines)
  expect ["ALLOWED", "5 steps", lines].all(words => desk.review_words().contains(unwrapped(words)))

  spinning = Plan { ..held, load: Load { ..pipe, facing: :any } }
  (sketch, verdict, listed) = each(
    (spinning, "FORBIDDEN", "X No-go zone"),
    (Plan { ..spinning, areas: [] }, "ALLOWED", "5 Hoist down"),
  )

  var other = Desk.new(sketch)
  for shown in [other.review_words(), lift_sheet.text(other.state)] {
    expect shown.contains(verdict) and shown.contains(listed) and not shown.contains("tag lines")
  }
}

table tag_lines_for(facing: Facing) -> Str {
  :any         => ""
  :east_west   => "Keep the load's length east-west with tag lines."
  :north_south => "Keep the load's length north-south with tag lines."
}

// Visits each step or fault. `sentence` has to be under every heading, in full, and nowhere else.
fn Desk.check_tag_lines(edit self, sentence: Str) {
  (items, sheet) = (@state.items(), lift_sheet.text(@state))
  headings = items.filter_map(item => item.heading)
  expect headings.size == (@state.route()?.stages.size else 0)
  expect sheet.count("tag lines") == if sentence.is_empty() { 0 } else { headings.size }
  for item in items {
    _ = @press("n")
    shown = @review_words()
    if item.heading is some(heading) {
      words = unwrapped("{heading} {sentence} {item.tag} Hook on")
      expect shown.contains(words) and unwrapped(sheet).contains(words)
    }

    whole = if sentence.is_empty() or headings.is_empty() { 0 } else { shown.count(sentence) }
    expect shown.count("Keep") == whole and shown.count("lines.") == whole
  }
}

test "each crane's steps say how a held load has to lie, and no scrolling cuts that short" {
  set_time_limit(120s)
  var seen = Set<(Facing, Size)>()
  for seed in 0..300 {
    sketch = random_decks.random_sketch(seed)
    facing = sketch.load?.facing else panic("it has a load")
    var desk = Desk.new(sketch)
    _ = desk.press("o")
    desk.check_tag_lines(tag_lines_for(facing))
    seen.add((facing, desk.state.route()?.stages.size else 0))
  }

  // Each facing has come up with faults, with one crane and with a handover.
  expect seen.size == 9
}
