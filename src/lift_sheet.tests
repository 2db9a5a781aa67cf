import ./desk { Desk, columns_from }
import ./example
import ./fixtures { named_area }
import ./plan { Plan }
import ./random_decks

const last_line = "Bearings run clockwise from north. Heights are of the load's underside, above the deck. In a step, swing and reach together, at steady rates."

test "a handover's sheet has each crane's heading over its own steps" {
  var state = App.new(example.sketch, :nowhere)
  state.next_option()
  sheet = text(state)
  [verdict, west, east, ending] = sheet.split_text("\n\n").list() else panic("it has four parts")
  expect verdict == "OPTION 1 of 1  West crane hands over to East crane at Mid laydown."
  expect west.starts_with("West crane: 7.8 t of 8 t allowed\n 1 Hook on")
  expect east.starts_with("East crane: 7.8 t of 9 t allowed\n12 Hook on")
  expect step_numbers(west) == List.filled_by(11, i => 1 + i)
  expect step_numbers(east) == List.filled_by(11, i => 12 + i)
  expect ending == "{last_line}\n"
}

fn step_numbers(sheet: Str) -> List<Int> {
  sheet.lines().filter_map(line => line.trim().cut(' ').0.to_int())
}

test "a forbidden lift's sheet has its faults, and no steps, reminder or way out" {
  expect text(App.new(example.sketch, :nowhere)) == """
    FORBIDDEN  West crane can't make this lift.

    W Too heavy: 7.8 t with slings, but the chart allows 5 t.
      32.9 E 18.0 N → 40.4 E 18.0 N
    R Out of reach: 42.2 m, but the chart ends at 30.0 m.
      40.4 E 18.0 N → 54.0 E 18.0 N

    """
}

test "an allowed lift's sheet says if the boom was taken as level" {
  sketch = fixtures.short_lift()
  expect text(App.new(sketch, :nowhere)) == """
    ALLOWED  Crane 1 can make the whole lift.
    The boom was taken as level for Crane 1.

    Crane 1: 8 t of 10 t allowed
    Keep the load's length east-west with tag lines.
    1 Hook on at 104.0°, 24.7 m out
      From the deck at 0.0 m
    2 Hoist up 1.0 m to 1.0 m
    3 Swing left 14.0° to 90.0°
      and reach in 0.7 m to 24.0 m
    4 Swing left 14.0° to 76.0°
      and reach out 0.7 m to 24.7 m
    5 Hoist down to 0.0 m
      Unhook on the deck

    {last_line}

    """
}

test "a name can't add a step to a sheet, or a control character" {
  var sketch = fixtures.boom_lift([(290, 140), (290, 260)])
  sketch.cranes[0].name = "Aft\x1b[2J\r\n6 Hoist up"
  sheet = text(App.new(sketch, :nowhere))
  expect step_numbers(sheet) == [1, 2, 3, 4, 5]
  expect not sheet.has('\x1b') and not sheet.has('\r')
}

test "a lift sheet has the words of a screen that's tall enough for the whole list" {
  var verdicts = Set<Text>()
  for seed in 0..60 {
    var desk = Desk.new(random_decks.with_booms(random_decks.random_sketch(seed), seed))
    desk.session.resize((180, 100))
    for keys in ["", "on", "op"] {
      screen = desk.press(keys)
      rows = screen.lines()
      verdict = rows[0].cut_text(" Press o").0.cut_text(" No other crane").0
      warning = rows.first_where(row => row.starts_with("The boom was taken")) else ""
      list = rows[3..].map(row => columns_from(120, row)).join(" ")
      (sheet, shown) = (text(desk.state), "{verdict} {warning} {list}")
      (body, ending) = sheet.cut_text("Bearings run")
      expect body.words().list() == shown.words().list()
      expect (ending is none) == verdict.contains("FORBIDDEN")
      verdicts.add(sheet.cut(' ').0)
    }
  }

  expect verdicts.keys().sorted() == ["ALLOWED", "FORBIDDEN", "OPTION"]
}

const tank = named_area("Tank", (285, 255), (295, 265), :equipment(30))
const platform = named_area("Platform", (250, 220), (330, 300), :landing(30))
const hatch = named_area("Hatch", (295, 195), (305, 205), :landing(0))
const big = named_area("Big", (200, 100), (400, 300), :landing(0))

// Returns the sheet after o has been pressed this many times.
fn sheet_for(take sketch: Plan, option: Size = 0) -> Text {
  var state = App.new(sketch, :nowhere)
  for _ in 0..option { state.next_option() }
  text(state)
}

test "the steps name the platform that bears the load, and not a tank of the same height" {
  sketch = fixtures.short_lift(each([tank, platform], [platform, tank]))
  expect sheet_for(sketch).contains("5 Hoist down to 3.0 m\n  Unhook on Platform\n")
  expect sheet_for(Plan { ..sketch, path: sketch.path.reversed() })
    .contains("m out\n  From Platform at 3.0 m\n2 ")
}

test "at a handover, both cranes' steps name the landing area that the verdict names" {
  (other, option, name) = each((hatch, 1, "Laydown"), (big, 1, "Big"), (big, 2, "Laydown"))
  sheet = sheet_for(fixtures.two_crane_lift([other, fixtures.laydown]), option)
  expect sheet.lines()[0].ends_with("Crane 1 hands over to Crane 2 at {name}.")
  expect sheet.contains("4 Hoist down to 0.0 m\n  Unhook on {name}\n")
  expect sheet.contains("m out\n  From {name} at 0.0 m\n6 ")
  expect sheet.count("allowed\nKeep the load's length east-west with tag lines.\n") == 2
}

test "the steps name the first area that bears the load, or else the deck" {
  (areas, name) = each(([hatch][..], "the deck"), ([hatch, big, fixtures.laydown][..], "Big"))
  sketch = Plan { ..fixtures.short_lift(areas), path: fixtures.points([(290, 140), (300, 200)]) }
  expect sheet_for(sketch).contains("Unhook on {name}\n")
}
