import ./boom { Boom }
import ./chart { Chart, Entry }
import ./example
import ./fixtures {
  boom_crane, boom_lift, crane_at, lift_by, lift_to, long_crane, points, without_boom,
}
import ./load { Load }
import ./plan { Crane }
import ./random_decks { with_an_end_in_landing }
import ./units { Distance }

// Returns the cranes of each option.
fn options_for(sketch: Plan) -> List<List<Size>> {
  :forbidden(_, options) = of(sketch) else panic("it isn't forbidden")
  options.map(route => route.stages.map(each_stage => each_stage.crane))
}

test "an unfinished sketch says what it lacks" {
  expect of(Plan {}) == :incomplete(:crane)
  expect of(Plan { ..example.sketch, load: none }) == :incomplete(:load)
  expect of(Plan { ..example.sketch, path: points([(50, 160)]) }) == :incomplete(:path)
}

test "a lift that one crane can make has one stage" {
  sketch = Plan { ..example.sketch, path: points([(50, 160), (310, 140)]) }
  :allowed(route) = of(sketch) else panic("it isn't allowed")
  expect route.stages.map(each_stage => (each_stage.crane, each_stage.capacity)) == [(0, 8_000)]
  expect options_for(Plan { ..sketch, path: points([(310, 140), (540, 180)]) })[0] == [1]
}

test "the example needs a handover, whichever crane is chosen" {
  expect options_for(Plan { ..example.sketch, lifting_crane: each(0, 1) }) == [[0, 1]]
}

test "there's no option for a load that the second crane could carry but the first can't" {
  heavy = Load { ..example.pump, weight: 8_500 }
  sketch = Plan {
    ..example.sketch,
    load: heavy,
    areas: example.sketch.areas[..4] + [fixtures.area((320, 100), (380, 160), :landing(0))],
  }

  expect options_for(sketch) == []
  expect options_for(Plan { ..sketch, load: example.pump }) == [[0, 1]]
}

test "a load isn't handed over where it starts, to a crane that could have picked it up" {
  expect options_for(Plan { ..example.sketch, path: points([(310, 140), (540, 180)]) }) == [[1]]
}

test "no crane is asked to lift the load and put it back where it was" {
  // Both cranes serve the area, and the path's middle point is too near the zone.
  into_area = points([(100, 200), (200, 290), (300, 200)])
  sketch = Plan {
    cranes: [crane_at(200, 100), crane_at(400, 100)],
    areas: [
      fixtures.area((260, 160), (340, 240), :landing(0)),
      fixtures.area((150, 300), (250, 350), fixtures.closed_zone),
    ],
    load: fixtures.crate,
    path: each(into_area, into_area.reversed()),
    lifting_crane: each(0, 1),
  }

  expect options_for(sketch) == []
}

test "a handover where the load starts or ends is only offered if it takes both cranes" {
  set_time_limit(120s)
  var offered = 0
  for seed in 0..3_000 {
    sketch = with_an_end_in_landing(seed)
    :forbidden(_, options) = of(sketch) else continue
    for route in options {
      expect route.stages.all(part => part.steps.any(step => step.motion is :travel(_, _)))
      if route.handover is some(offer) and offer.landing == 0 {
        offered += 1
        expect takes_both_cranes(sketch, offer)
      }
    }
  }

  expect offered > 10
}

// Whether neither of the deck's two cranes is allowed to go the offer's way by itself.
fn takes_both_cranes(sketch: Plan, offer: Offer) -> Bool {
  path = offer.way_in + offer.way_out
  [0, 1].all(lifting_crane => of(Plan { ..sketch, path, lifting_crane }) is :forbidden(_, _))
}

test "another crane alone comes first, and handovers from other cranes only as a last resort" {
  entries: List<Entry> = [
    Entry { radius: 50, capacity: 9_000 },
    Entry { radius: 400, capacity: 9_000 },
  ]
  sketch = Plan {
    cranes: [
      crane_at(200, 100),
      crane_at(500, 100),
      Crane { ..crane_at(350, 20), chart: Chart { entries } },
    ],
    areas: [fixtures.area((310, 160), (390, 240), :landing(0))],
    load: fixtures.crate,
    path: points([(150, 200), (550, 200)]),
  }

  expect options_for(sketch) == [[2], [0, 1], [0, 2]]
  expect options_for(Plan { ..sketch, lifting_crane: 1 }) == [[2]]
  expect options_for(Plan { ..sketch, cranes: sketch.cranes[..2], lifting_crane: 1 }) == [[0, 1]]
}

// Returns where a load is handed over on its way to 65 E 30 N, with a second crane at `x`.
fn spots_with(x: Distance, from: (Distance, Distance), to: (Distance, Distance)) -> List<Point> {
  sketch = lift_to(650, 300, [fixtures.area(from, to, :landing(0))])
  cranes = sketch.cranes + [long_crane("Crane 2", x)]
  :forbidden(_, options) = of(Plan { ..sketch, cranes }) else panic("it isn't forbidden")
  options.map(route => route.handover?.spot else panic("one crane can't do it"))
}

test "a handover keeps 0.2 m from the landing area's edges, and exactly that is enough" {
  expect spots_with(700, (355, 185), (395, 215)) == []
  expect spots_with(700, (353, 183), (397, 217)) == points([(375, 200)])
  expect spots_with(700, each((354, 183), (353, 184)), (397, 217)) == []
}

test "a handover keeps 0.2 m from the end of each chart, and exactly that is enough" {
  expect spots_with(747, (360, 170), (440, 230)) == []
  expect spots_with(746, (376, 183), (420, 217)) == points([(398, 200)])
}

test "a larger landing area doesn't lose a handover in a narrow strip" {
  expect spots_with(740, (360, 170), (440, 230)).size == 1
  expect spots_with(740, (220, 170), (720, 230)).size == 1
}

test "a larger area at the set-down doesn't lose a handover because its middle needs none" {
  // Crane 1 can't come within 15 m, so it can't go straight down the area's west side.
  var near = long_crane("Crane 1", 50)
  near.chart.entries[0].radius = 150
  landing = fixtures.area((148, 40), (each(192, 500), 360), :landing(0))
  sketch = lift_by([near, long_crane("Crane 2", 480)], [(100, 380), (170, 60)], [landing])
  expect options_for(sketch) == [[0, 1]]
}

const between_booms = Plan {
  ..boom_lift([(150, 300), (430, 300)], [fixtures.area((250, 160), (330, 240), :landing(0))]),
  cranes: [boom_crane("Crane 1", 50), boom_crane("Crane 2", 530)],
}

test "each crane in a handover is judged by its own boom" {
  expect options_for(between_booms) == [[0, 1]]

  module = fixtures.area((470, 190), (490, 210), :equipment(140))
  blocked = Plan { ..between_booms, areas: between_booms.areas + [module] }
  expect options_for(blocked) == []
  expect options_for(without_boom(blocked, 0)) == []
  expect options_for(without_boom(blocked, 1)) == [[0, 1]]
}

test "so is another crane alone" {
  module = fixtures.area((470, 190), (490, 210), :equipment(140))
  sketch = Plan { ..between_booms, areas: [module], path: points([(350, 140), (350, 260)]) }
  expect options_for(sketch) == []
  expect options_for(without_boom(sketch, 1)) == [[1]]
}

test "a handover needs the hook to lift the load 0.2 m farther out than the spot" {
  // The area has one spot, 24 m from each crane. A hook can go to 26 m there, but to just 25.7 m at
  // 24.2 m, and to 25.1 m on a boom that's 0.5 m shorter. It's needed 6 m above the area.
  (top, expected) = each((198, 0), (186, 1))
  var sketch = between_booms
  sketch.areas = [fixtures.area((268, 183), (312, 217), :landing(top))]
  for edit crane in sketch.cranes { crane.hook_height = 300 }
  sketch.cranes[each(0, 1)].boom = Boom { length: 400, foot: 200 }
  expect options_for(sketch).size == expected
}
