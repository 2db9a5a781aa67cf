import ./example
import ./fixtures { points }
import ./load { Load }

// Returns the cranes of each option.
fn options_for(sketch: Plan) -> List<List<Size>> {
  :forbidden(_, options) = of(sketch) else panic("it isn't forbidden")
  options.map(route => route.stages.map(each_stage => each_stage.crane))
}

test "an unfinished sketch says what it lacks" {
  expect of(Plan {}) == :incomplete(:crane)
  expect of(Plan { ..example.sketch, load: none }) == :incomplete(:load)
  expect of(Plan { ..example.sketch, path: points([(50, 160)]) }) == :incomplete(:path)
}

test "a lift that one crane can make has one stage" {
  sketch = Plan { ..example.sketch, path: points([(50, 160), (310, 140)]) }
  :allowed(route) = of(sketch) else panic("it isn't allowed")
  expect route.stages.map(each_stage => (each_stage.crane, each_stage.capacity)) == [(0, 8_000)]
  expect options_for(Plan { ..sketch, path: points([(310, 140), (540, 180)]) })[0] == [1]
}

test "the example needs a handover, whichever crane is chosen" {
  expect options_for(Plan { ..example.sketch, lifting_crane: each(0, 1) }) == [[0, 1]]
}

test "there's no option for a load that the second crane could carry but the first can't" {
  heavy = Load { ..example.pump, weight: 8_500 }
  sketch = Plan {
    ..example.sketch,
    load: heavy,
    areas: example.sketch.areas[..4] + [fixtures.area((320, 100), (380, 160), :landing(0))],
  }

  expect options_for(sketch) == []
  expect options_for(Plan { ..sketch, load: example.pump }) == [[0, 1]]
}

test "a load isn't handed over where it starts, to a crane that could have picked it up" {
  expect options_for(Plan { ..example.sketch, path: points([(310, 140), (540, 180)]) }) == [[1]]
}
