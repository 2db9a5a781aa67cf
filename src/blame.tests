import ./fixtures { area, crane_at, crate, deck, points }
import ./load { Load }
import ./plan { Area }
import ./units { Distance }

// Returns each fault with how far east it begins and ends.
fn located(
  path: [(Distance, Distance)],
  areas: [Area] = [],
  load: Load = crate,
) -> List<(Fault, Int, Int)> {
  cranes = [crane_at(400, 100)]
  job = Job { deck, areas, cranes, crane_index: 0, load }
  locate(job, job.faulty_legs(points(path))).map(faulty => {
    (faulty.fault, Int(faulty.stretch.from.x), Int(faulty.stretch.to.x))
  })
}

test "a path away from the crane is first too heavy, and then out of reach" {
  expect located([(500, 100), (800, 100)]) == [(:too_heavy, 601, 700), (:too_far, 701, 800)]
}

test "one leg can have the same fault at both ends, with others between" {
  tower = area((390, 200), (410, 240), :equipment(150))
  expect located([(600, 220), (200, 220)], [tower])
    == [(:too_heavy, 600, 561), (:hits_area(0), 439, 361), (:too_heavy, 239, 200)]
}

test "a graze that falls between the points that are tried is put down to its whole leg" {
  // The outline's radius is 2.9 m. The leg passes 2.899 m from the post, between two points that
  // are each 2.9 m from it.
  post = area((435, 214), (435, 214), :equipment(150))
  load = Load { ..crate, side_gap: 4 }
  expect located([(390, 210), (440, 260)], [post], load) == [(:hits_area(0), 390, 440)]
}

test "no leg's fault is left without a stretch" (from: (u8, u8), to: (u8, u8), corner: (u8, u8)) {
  cranes = [crane_at(128, 128)]
  areas = [area((corner.0, corner.1), (corner.0, 300), :equipment(150))]
  job = Job { deck, areas, cranes, crane_index: 0, load: crate }
  faulty_legs = job.faulty_legs(points([(from.0, from.1), (to.0, to.1)]))
  stretches = locate(job, faulty_legs)
  expect faulty_legs.all(leg => stretches.any(stretch => stretch.fault == leg.fault))
}
