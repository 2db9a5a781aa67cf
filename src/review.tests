import ./chart { Chart, Entry }
import ./example
import ./fixtures { crane_at, points }
import ./load { Load }
import ./plan { Crane }

// Returns the cranes of each option.
fn options_for(sketch: Plan) -> List<List<Size>> {
  :forbidden(_, options) = of(sketch) else panic("it isn't forbidden")
  options.map(route => route.stages.map(each_stage => each_stage.crane))
}

test "an unfinished sketch says what it lacks" {
  expect of(Plan {}) == :incomplete(:crane)
  expect of(Plan { ..example.sketch, load: none }) == :incomplete(:load)
  expect of(Plan { ..example.sketch, path: points([(50, 160)]) }) == :incomplete(:path)
}

test "a lift that one crane can make has one stage" {
  sketch = Plan { ..example.sketch, path: points([(50, 160), (310, 140)]) }
  :allowed(route) = of(sketch) else panic("it isn't allowed")
  expect route.stages.map(each_stage => (each_stage.crane, each_stage.capacity)) == [(0, 8_000)]
  expect options_for(Plan { ..sketch, path: points([(310, 140), (540, 180)]) })[0] == [1]
}

test "the example needs a handover, whichever crane is chosen" {
  expect options_for(Plan { ..example.sketch, lifting_crane: each(0, 1) }) == [[0, 1]]
}

test "there's no option for a load that the second crane could carry but the first can't" {
  heavy = Load { ..example.pump, weight: 8_500 }
  sketch = Plan {
    ..example.sketch,
    load: heavy,
    areas: example.sketch.areas[..4] + [fixtures.area((320, 100), (380, 160), :landing(0))],
  }

  expect options_for(sketch) == []
  expect options_for(Plan { ..sketch, load: example.pump }) == [[0, 1]]
}

test "a load isn't handed over where it starts, to a crane that could have picked it up" {
  expect options_for(Plan { ..example.sketch, path: points([(310, 140), (540, 180)]) }) == [[1]]
}

test "no crane is asked to lift the load and put it back where it was" {
  // Both cranes serve the area, and the path's middle point is too near the zone.
  into_area = points([(100, 200), (200, 290), (300, 200)])
  sketch = Plan {
    cranes: [crane_at(200, 100), crane_at(400, 100)],
    areas: [
      fixtures.area((260, 160), (340, 240), :landing(0)),
      fixtures.area((150, 300), (250, 350), fixtures.closed_zone),
    ],
    load: fixtures.crate,
    path: each(into_area, into_area.reversed()),
    lifting_crane: each(0, 1),
  }

  expect options_for(sketch) == []
}

test "another crane alone comes first, and handovers from other cranes only as a last resort" {
  entries: List<Entry> = [
    Entry { radius: 50, capacity: 9_000 },
    Entry { radius: 400, capacity: 9_000 },
  ]
  sketch = Plan {
    cranes: [
      crane_at(200, 100),
      crane_at(500, 100),
      Crane { ..crane_at(350, 20), chart: Chart { entries } },
    ],
    areas: [fixtures.area((310, 160), (390, 240), :landing(0))],
    load: fixtures.crate,
    path: points([(150, 200), (550, 200)]),
  }

  expect options_for(sketch) == [[2], [0, 1], [0, 2]]
  expect options_for(Plan { ..sketch, lifting_crane: 1 }) == [[2]]
  expect options_for(Plan { ..sketch, cranes: sketch.cranes[..2], lifting_crane: 1 }) == [[0, 1]]
}
