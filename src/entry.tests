import ./chart { Entry }
import ./editing
import ./example
import ./fixtures

fn resubmitted(sketch: Plan, subject: Subject) -> Plan {
  applied(sketch, subject, form_for(sketch, subject))
}

test "a form that's left alone changes nothing" {
  sketch = Plan {
    ..example.sketch,
    areas: example.sketch.areas + [fixtures.area((0, 0), (10, 20), fixtures.open_zone)],
  }

  expect resubmitted(sketch, :deck) == sketch
  for i, crane in sketch.cranes { expect resubmitted(sketch, :crane(i, crane.at)) == sketch }
  for i, area in sketch.areas {
    expect resubmitted(sketch, :area(i, shape_of(area.kind), area.rect)) == sketch
  }
}

test "any load reads back as it's shown" (load: Load) {
  expect resubmitted(Plan { load }, :load).load == load
}

test "a weight, a chart and a height have to be typed" {
  at = Point { x: 10, y: 10 }
  expect resubmitted(Plan {}, :load) fails Invalid { field: :weight, .. }
  expect resubmitted(Plan {}, :crane(0, at)) fails Invalid { field: :chart, .. }
  expect resubmitted(Plan {}, :area(0, :equipment, Rect.between(at, at))) fails Invalid {
    field: :height,
    ..,
  }
}

test "the deck can't shrink past what's on it" {
  var filled = form_for(example.sketch, :deck)
  filled.fields[0].typed = "58"
  expect applied(example.sketch, :deck, filled).deck.width == 580
  filled.fields[0].typed = "57.9"
  expect applied(example.sketch, :deck, filled) fails Invalid { field: :east_west, .. }
}

// Fills a form in as the crew would, by the labels and the choices that it shows.
fn answered(subject: Subject, answers: [(Str, Str)], sketch: Plan = Plan {}) -> Plan {
  var filled = form_for(sketch, subject)
  for (label, answer) in answers {
    edit field =
      filled.fields.first_where(shown => shown.name.label == label) else panic("no {label}")
    if field.choices.is_empty() {
      field.typed = answer
    } else {
      field.choice = field.choices.find(answer) else panic("no {answer}")
    }
  }

  applied(sketch, subject, filled)
}

const origin = Point { x: 0, y: 0 }
const no_rect = Rect.between(origin, origin)

const crane_answers: List<(Str, Str)> = [
  ("Chart, m:t m:t …", "5:20 20:8"),
  ("Highest hook, m", "20"),
]

test "each of the load's values is the one that was typed by its label" {
  (way, facing) = each(
    ("any way", Facing.any),
    ("east-west", Facing.east_west),
    ("north-south", Facing.north_south),
  )
  sketch = answered(:load, [
    ("Weight, t", "1.001"),
    ("Slings' weight, t", "0.2"),
    ("Length, m", "3.1"),
    ("Width, m", "4.1"),
    ("Height, m", "5.1"),
    ("Slings' height, m", "6.1"),
    ("Length points", way),
    ("Gap at the side, m", "0.7"),
    ("Gap underneath, m", "0.8"),
  ])

  expect sketch.load == Load {
    weight: 1_001,
    sling_weight: 200,
    length: 31,
    width: 41,
    height: 51,
    sling_height: 61,
    facing,
    side_gap: 7,
    under_gap: 8,
  }
}

test "so is each of a crane's" {
  sketch = answered(:crane(0, origin), [
    ("Name", "Aft"),
    ("Chart, m:t m:t …", "5:20 20:8"),
    ("Highest hook, m", "21.1"),
    ("Pedestal width, m", "4.1"),
    ("East, m", "5.1"),
    ("North, m", "6.1"),
  ])

  entries: List<Entry> = [
    Entry { radius: 50, capacity: 20_000 },
    Entry { radius: 200, capacity: 8_000 },
  ]
  at = Point { x: 51, y: 61 }
  expect sketch.cranes
    == [Crane { name: "Aft", at, pedestal_width: 41, hook_height: 211, chart: Chart { entries } }]
}

test "so is each of an area's" {
  details: List<(Shape, (Str, Str), Kind)> = [
    (:equipment, ("Height, m", "2.1"), :equipment(21)),
    (:landing, ("Height, m", "2.1"), :landing(21)),
    (:zone, ("Boom may pass over", "no"), fixtures.closed_zone),
    (:zone, ("Boom may pass over", "yes"), fixtures.open_zone),
  ]

  for (shape, detail, kind) in details {
    sketch = answered(:area(0, shape, no_rect), [
      ("Name", "Bay"),
      detail,
      ("East, m", "1"),
      ("North, m", "2"),
      ("Size east-west, m", "3"),
      ("Size north-south, m", "5"),
    ])

    expect sketch.areas
      == [Area { name: "Bay", rect: Rect { west: 10, south: 20, east: 40, north: 70 }, kind }]
  }
}

const with_boom = fixtures.boom_lift([])
const with_no_boom = fixtures.without_boom(with_boom)

fn boom_after(sketch: Plan, answers: [(Str, Str)]) -> Boom? {
  answered(:crane(0, sketch.cranes[0].at), answers, sketch).cranes[0].boom
}

test "so is each of a boom's, and the drop is 2 m unless it's typed" {
  answers: List<(Str, Str)> = [("Boom length, m", "28.1"), ("Boom foot height, m", "0")]
  expect boom_after(with_no_boom, answers) == Boom { length: 281, foot: 0, drop: 20 }
  expect boom_after(with_no_boom, answers + [("Least hook drop, m", "1.1")])
    == Boom { length: 281, foot: 0, drop: 11 }
}

test "a boom stays until it's taken off" {
  expect boom_after(with_boom, []) == with_boom.cranes[0].boom
  expect boom_after(with_no_boom, []) is none
  expect boom_after(with_boom, [("Boom length, m", "none"), ("Boom foot height, m", " None")])
    is none
}

test "a boom's length and foot go together" {
  (sketch, word) = each((with_no_boom, "30"), (with_boom, "none"))
  expect boom_after(sketch, [(each("Boom length, m", "Boom foot height, m"), word)]) fails Invalid {
    message: "Give both the length and the foot, or none for both.",
    ..,
  }
}

test "a boom has to be longer than the chart's last radius, and can be for any chart" {
  expect boom_after(with_boom, [("Boom length, m", "28")]) fails Invalid {
    field: :boom_length,
    message: "It has to be longer than the chart's last radius, 28.0 m.",
  }

  expect boom_after(with_boom, [("Chart, m:t m:t …", "3:10 30:10")]) fails Invalid {
    field: :boom_length,
    message: "It has to be longer than the chart's last radius, 30.0 m.",
  }

  longest: List<(Str, Str)> = [("Chart, m:t m:t …", "3:10 200:10"), ("Boom length, m", "200.1")]
  expect boom_after(with_boom, longest)?.length == 2_001
}

test "what's left alone is the safer choice" {
  expect resubmitted(Plan {}, :area(0, :zone, no_rect)).areas[0].kind == fixtures.closed_zone
  sizes = [
    "Weight, t", "Slings' weight, t", "Length, m", "Width, m", "Height, m", "Slings' height, m",
  ]
  load = answered(:load, sizes.map(label => (label, "1"[..]))).load else panic("it was entered")
  expect load.facing == :any and load.side_gap == 5 and load.under_gap == 10
}

test "a side gap that the steps' drift could use up is refused" {
  expect answered(:load, [("Gap at the side, m", "0.3")], example.sketch).load?.side_gap == 3
  expect answered(:load, [("Gap at the side, m", "0.2")], example.sketch) fails Invalid {
    field: :side_gap,
    ..,
  }
}

type Edit = add_crane | add_area(Shape) | remove_crane(u8) | remove_area(u8)

test "whatever has been added and removed, the name that's offered is free" (edits: List<Edit>) {
  var sketch = Plan {}
  for change in edits {
    (cranes, areas) = (sketch.cranes.size, sketch.areas.size)
    sketch = match change {
      :add_crane => answered(:crane(cranes, origin), crane_answers, sketch)
      :add_area(:zone) => answered(:area(areas, :zone, no_rect), [], sketch)
      :add_area(shape) => answered(:area(areas, shape, no_rect), [("Height, m", "1")], sketch)
      :remove_crane(i) if cranes > 0 => editing.without(sketch, :crane(i % cranes))
      :remove_area(i) if areas > 0 => editing.without(sketch, :area(i % areas))
      else => sketch
    }

    names = sketch.cranes.map(crane => crane.name) + sketch.areas.map(area => area.name)
    expect Set.of(names).size == names.size
  }
}

test "a crane can't be given the name of another, but may keep its own" {
  answers = crane_answers + [("Name", each("West crane", " west CRANE "))]
  expect answered(:crane(each(1, 2), origin), answers, example.sketch) fails Invalid {
    field: :name,
    ..,
  }

  expect answered(:crane(0, origin), answers, example.sketch).cranes.size == 2
}
