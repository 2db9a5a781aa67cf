import ./chart { Chart, Entry }
import ./fixtures { area, crane_at, crate, deck, points }
import ./load { Load }
import ./plan { Area, Crane }

fn steps_of(crane: Crane, path: [Point], areas: [Area] = []) -> List<Step> {
  cranes = [crane]
  job = Job { deck, areas, cranes, crane_index: 0, load: crate }
  expect job.faulty_legs(path).is_empty()
  for_lift(job, path)
}

fn total_swing(steps: [Step]) -> Int {
  steps.sum(step => if step.motion is :travel(swing, _) { swing } else { 0 })
}

test "a leg straight out from the crane is one reach" {
  steps = steps_of(crane_at(300, 100), points([(400, 100), (480, 100)]))
  expect steps.map(step => step.motion) == [:hook_on, :hoist(10), :travel(0, 80), :set_down]
  expect steps[0].pose == Pose { bearing: 900, radius: 100 }
}

test "a swing through north takes the short way round" {
  crane = crane_at(300, 100)
  expect total_swing(steps_of(crane, points([(180, 220), (420, 220)]))) == 900
  expect total_swing(steps_of(crane, points([(420, 220), (180, 220)]))) == -900
}

test "the load goes up before an obstacle and comes down after it" {
  areas = [
    area((280, 145), (320, 175), :equipment(20)),
    area((290, 220), (310, 225), :equipment(60)),
    area((280, 270), (320, 310), :landing(15)),
  ]

  path = points([(300, 160), (300, 180), (300, 260), (300, 290)])
  steps = steps_of(crane_at(300, 100), path, areas)
  expect steps.map(step => step.height) == [20, 30, 30, 70, 70, 25, 25, 15]
  expect steps.map(step => step.pose.radius) == [60, 60, 80, 80, 160, 160, 190, 190]
}

test "the least change of height between two legs gets its own hoist" {
  areas = [area((290, 220), (310, 225), :equipment(1))]
  path = points([(300, 160), (300, 180), (300, 260), (300, 290)])
  hoists = steps_of(crane_at(300, 100), path, areas).filter(step => step.motion is :hoist(_))
  expect hoists.map(step => (step.leg, step.motion))
    == [(0, :hoist(10)), (1, :hoist(1)), (2, :hoist(-1))]
}

test "a path that goes nowhere lifts the load and puts it back" {
  steps = steps_of(crane_at(300, 100), points([(400, 100), (400, 100)]))
  expect steps.map(step => step.motion) == [:hook_on, :hoist(10), :set_down]
}

// Works the crane from each step's motion alone, and measures the hook's distance from the line.
test "the motions keep the load on its line, and end where it does" (from: (u8, u8), to: (u8, u8)) {
  scale = each(2, 11)
  entries: List<Entry> = [
    Entry { radius: 1, capacity: 9_000 },
    Entry { radius: 2_000, capacity: 9_000 },
  ]
  edge = 20  // This keeps the load's base on the deck.
  centre = edge + 128 * scale
  cranes = [Crane { ..crane_at(centre, centre), chart: Chart { entries } }]
  path = [from, to].map(((x, y)) => Point { x: edge + x * scale, y: edge + y * scale })
  job = Job { deck, areas: [], cranes, crane_index: 0, load: crate }
  if from == to or not job.faulty_legs(path).is_empty() { return }

  steps = for_lift(job, path)
  (a, b) = (path[0], path[1])
  span = job.span(Leg { from: a, to: b })
  var bearing = F64(steps[0].pose.bearing), radius = F64(steps[0].pose.radius), x = 0.0, y = 0.0
  for step in steps {
    :travel(swing, reach) = step.motion else continue
    for _ in 0..100 {
      bearing += F64(swing) / 100.0
      radius += F64(reach) / 100.0
      x = F64(centre) + radius * (bearing / 10.0).to_radians().sin()
      y = F64(centre) + radius * (bearing / 10.0).to_radians().cos()
      aside = ((x - F64(a.x)) * F64(b.y - a.y) - (y - F64(a.y)) * F64(b.x - a.x)) / a.distance(b)
      expect aside.abs() <= F64(max_drift)
      expect F64(span.near) - 1e-6 <= radius <= F64(span.far) + 1e-6
    }
  }

  expect (x - F64(b.x)).hypot(y - F64(b.y)) <= 2.0
}
