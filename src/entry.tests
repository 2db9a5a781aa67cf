import ./example
import ./fixtures

fn resubmitted(sketch: Plan, subject: Subject) -> Plan {
  applied(sketch, subject, form_for(sketch, subject))
}

test "a form that's left alone changes nothing" {
  sketch = Plan {
    ..example.sketch,
    areas: example.sketch.areas + [fixtures.area((0, 0), (10, 20), fixtures.open_zone)],
  }

  expect resubmitted(sketch, :deck) == sketch
  for i, crane in sketch.cranes { expect resubmitted(sketch, :crane(i, crane.at)) == sketch }
  for i, area in sketch.areas {
    expect resubmitted(sketch, :area(i, shape_of(area.kind), area.rect)) == sketch
  }
}

test "any load reads back as it's shown" (load: Load) {
  expect resubmitted(Plan { load }, :load).load == load
}

test "a weight, a chart and a height have to be typed" {
  at = Point { x: 10, y: 10 }
  expect resubmitted(Plan {}, :load) fails Invalid { field: :weight, .. }
  expect resubmitted(Plan {}, :crane(0, at)) fails Invalid { field: :chart, .. }
  expect resubmitted(Plan {}, :area(0, :equipment, Rect.between(at, at))) fails Invalid {
    field: :height,
    ..,
  }
}

test "the deck can't shrink past what's on it" {
  var filled = form_for(example.sketch, :deck)
  filled.fields[0].typed = "58"
  expect applied(example.sketch, :deck, filled).deck.width == 580
  filled.fields[0].typed = "57.9"
  expect applied(example.sketch, :deck, filled) fails Invalid { field: :east_west, .. }
}
