import ./fixtures { area, closed_zone, crane_at, crate, deck, open_zone, points }
import ./units { Distance }

// Passes 12 m north of the crane.
const across: List<(Distance, Distance)> = [(180, 220), (420, 220)]

fn faults(path: [(Distance, Distance)], areas: [Area] = [], load: Load = crate) -> List<Fault> {
  cranes = [crane_at(300, 100)]
  Job { deck, areas, cranes, crane_index: 0, load }.faulty_legs(points(path))
    .map(faulty => faulty.fault)
}

test "a load that equals the capacity may go right out to that entry" {
  expect faults([(300, 200), (300, 300)]) == []
  expect faults([(300, 200), (420, 260)]) == []
}

test "just past an entry, the next one's lower capacity applies" {
  expect faults([(300, 200), (300, 301)]) == [:too_heavy]
  expect faults([(300, 200), (301, 300)]) == [:too_heavy]
}

test "the slings count toward the load" {
  expect faults(across) == []
  expect faults(across, load: Load { ..crate, sling_weight: 301 }) == [:too_heavy]
}

test "a leg that leaves the chart is out of reach" {
  light = Load { ..crate, weight: 100 }
  expect faults([(300, 200), (300, 400)], load: light) == []
  expect faults([(300, 200), (300, 401)], load: light) == [:too_far]
  expect faults([(300, 200), (300, 401)]) == [:too_far, :too_heavy]
}

test "the middle of a leg can be too near, though both ends are in reach" {
  expect faults([(200, 150), (400, 150)]) == []
  expect faults([(200, 149), (400, 149)]) == [:too_near]
  expect faults([(200, 100), (400, 100)]) == [:too_near, :hits_crane(0)]
}

test "the load's edge may not pass over a zone, though its centre doesn't" {
  expect faults(across, [area((290, 250), (310, 300), closed_zone)]) == []
  expect faults(across, [area((290, 249), (310, 300), closed_zone)]) == [:hits_area(0)]
}

test "a load that's held gets through a gap that it couldn't spin in" {
  walls = [area((290, 240), (310, 300), open_zone), area((290, 180), (310, 200), open_zone)]
  expect faults(across, walls) == [:hits_area(0), :hits_area(1)]
  expect faults(across, walls, Load { ..crate, facing: :east_west }) == []
  expect faults(across, walls, Load { ..crate, facing: :north_south }).size == 2
}

test "equipment is cleared only if the gap, the load and the slings fit under the hook" {
  expect faults(across, [area((290, 200), (310, 240), :equipment(140))]) == []
  expect faults(across, [area((290, 200), (310, 240), :equipment(141))]) == [:hits_area(0)]
  expect faults(across, [area((290, 200), (310, 240), :landing(141))]) == [:hits_area(0)]
}

test "a load can be too tall for a bare deck" {
  expect faults(across, load: Load { ..crate, height: 160 }) == []
  expect faults(across, load: Load { ..crate, height: 161 }) == [:too_high(:deck)]
}

test "the boom may not pass over a zone, or through what's as high as the hook" {
  from: (Distance, Distance) = (295, 150)
  to: (Distance, Distance) = (305, 160)
  expect faults(across, [area(from, to, closed_zone)]) == [:boom_hits_area(0)]
  expect faults(across, [area(from, to, open_zone)]) == []
  expect faults(across, [area(from, to, :equipment(200))]) == [:boom_hits_area(0)]
  expect faults(across, [area(from, to, :equipment(199))]) == []
}

test "the boom keeps the side gap, and exactly that is enough" {
  straight_out: List<(Distance, Distance)> = [(300, 250), (300, 290)]
  expect faults(straight_out, [area((305, 150), (320, 160), closed_zone)]) == []
  expect faults(straight_out, [area((304, 150), (320, 160), closed_zone)]) == [:boom_hits_area(0)]
}

test "another crane is in the way of the load and of the boom" {
  cranes = [crane_at(300, 100), crane_at(300, 240), crane_at(300, 160)]
  found = Job { deck, areas: [], cranes, crane_index: 0, load: crate }.faulty_legs(points(across))
  expect found.map(faulty => faulty.fault) == [:hits_crane(1), :boom_hits_crane(2)]
}

test "half of a pedestal's width is rounded up" {
  for (pedestal_width, expected) in [(20, 0), (21, 1)] {
    cranes = [crane_at(300, 100), Crane { ..crane_at(300, 260), pedestal_width }]
    found = Job { deck, areas: [], cranes, crane_index: 0, load: crate }.faulty_legs(points(across))
    expect found.count(faulty => faulty.fault == :hits_crane(1)) == expected
  }
}

test "the load needs room beside it at both ends" {
  beside_start = area((140, 200), (160, 240), :equipment(20))
  beside_end = area((440, 200), (460, 240), :equipment(20))
  expect faults(across, [beside_start, beside_end]) == [:no_room(0), :no_room(1)]
  expect faults(across, [beside_start, area((160, 200), (200, 240), :landing(20))]) == []
}

test "two things side by side don't add up, but one of two that tie is enough" {
  (west, east) =
    (area((150, 200), (180, 240), :equipment(20)), area((180, 200), (210, 240), :landing(20)))
  both = area((150, 200), (210, 240), :equipment(20))
  expect faults(across, [west, east]) == [:no_support(:pick_up)]
  expect faults(across, [west, both]) == [] and faults(across, [both, west]) == []
}

test "what's lower doesn't bear the load, but the deck does under a small area at its level" {
  small = area((415, 215), (425, 225), :equipment(21))
  expect faults(across, [area((380, 180), (460, 260), :landing(20)), small])
    == [:no_support(:set_down)]
  expect faults(across, [Area { ..small, kind: :landing(0) }]) == []
}

test "a load that may spin has to fit one way or the other" {
  for top in [
    area((160, 205), (200, 235), :landing(5)),
    area((165, 200), (195, 240), :landing(5)),
  ] {
    expect faults(across, [top]) == []
  }

  expect faults(across, [area((161, 201), (199, 239), :landing(5))]) == [:no_support(:pick_up)]
}

test "the load travels just high enough for the tallest thing under its outline" {
  areas = [
    area((250, 200), (260, 240), :equipment(30)),
    area((300, 249), (310, 300), :equipment(70)),
    area((350, 250), (360, 300), :equipment(90)),
  ]

  (cranes, ends) = ([crane_at(300, 100)], points(across))
  job = Job { deck, areas, cranes, crane_index: 0, load: crate }
  expect job.travel_height(Leg { from: ends[0], to: ends[1] }) == 80
  expect job.travel_height(Leg.at(ends[0])) == 10
}
