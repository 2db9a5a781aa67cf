// Compares the faults of single legs with the model's, which is tried every 5 cm.
import random
import ./boom_model { footprint, stance }
import ./chart { Entry }
import ./fixtures
import ./lift { Fault, Job }
import ./load { Facing, Load }
import ./plan { Area, Crane }

// One crane, and one thing that's near where its boom or its load goes.
type Scene { crane: Crane, thing: Area, load: Load, leg: Leg }

fn random_scene(seed: Int) -> Scene {
  var rng = random.new(u64(seed))
  reach = [60, 280, 2_000][seed % 3]
  pivot = Point { x: 5_000, y: 5_000 }
  entries: List<Entry> = [
    Entry { radius: 10, capacity: 9_000 },
    Entry { radius: reach, capacity: 9_000 },
  ]
  boom = Boom {
    length: reach + 1 + rng.below([8, reach, 8_000][rng.below(3)]),
    foot: rng.below(120),
    drop: rng.below(30),
  }

  // The steep and the nearly flat booms are the hard ones.
  radius = F64([reach - rng.below(10), 20 + rng.below(reach - 20)][rng.below(2)])
  angle = rng.float() * 6.3
  to = beside(pivot, radius * angle.sin(), radius * angle.cos())
  from = beside(to, (rng.float() - 0.5) * 150.0, (rng.float() - 0.5) * 150.0)
  (end, share) = ([from, to][rng.below(2)], min(rng.float() * 1.5, 1.0))
  corner = beside(
    pivot,
    share * F64(end.x - pivot.x) + rng.float() * 30.0 - 25.0,
    share * F64(end.y - pivot.y) + rng.float() * 30.0 - 25.0,
  )
  Scene {
    crane: Crane {
      name: "Crane",
      at: pivot,
      pedestal_width: 2,
      hook_height: 2_000,
      chart: Chart { entries },
      boom,
    },
    thing: fixtures.area(
      (corner.x, corner.y),
      (corner.x + rng.below(20), corner.y + rng.below(20)),
      :equipment(rng.below(120 + reach / 2)),
    ),
    load: Load {
      ..fixtures.crate,
      length: 1 + rng.below(reach / 2),
      width: 1 + rng.below(20),
      sling_height: rng.below(30),
      facing: Facing.all[rng.below(3)],
      side_gap: 3 + rng.below(8),
      under_gap: 1 + rng.below(12),
    },
    leg: Leg { from, to },
  }
}

fn beside(point: Point, east: F64, north: F64) -> Point {
  Point {
    x: (F64(point.x) + east).round().to_int_clamped(0, 10_000),
    y: (F64(point.y) + north).round().to_int_clamped(0, 10_000),
  }
}

// Which of the rules for an entered boom are broken.
type Broken {
  lift_over: Bool = false,  // the hook can't lift the load over the thing
  hold: Bool = false,       // it can't hold the leg's height all the way
  boom: Bool = false,       // the boom comes too near the thing
  own_load: Bool = false,   // or too near the load
}

// The boom is taken as `slack` shorter, and both gaps as that much wider. The load is (east, north)
// from the line.
fn Scene.broken(self, slack: Int, east: F64 = 0.0, north: F64 = 0.0) -> Broken {
  count = 1 + (2.0 * @leg.length()).to_int_clamped(0, 1_000)
  places = List.filled_by(count + 1, i => {
    share = F64(i) / F64(count)
    (
      F64(@leg.from.x) + share * F64(@leg.to.x - @leg.from.x),
      F64(@leg.from.y) + share * F64(@leg.to.y - @leg.from.y),
    )
  })

  (side, under) = (F64(@load.side_gap + slack), @load.under_gap + slack)
  (thing, top) = (footprint(@thing.rect), @thing.top() else panic("it's equipment"))
  is_over = places.map(((x, y)) => thing.gap_to_load(@load, x, y) < side)
  flown = if is_over.has(true) { top + under } else { under }
  var found = Broken {}
  for i, (x, y) in places {
    boom = stance(@crane, x + east, y + north, slack)
      else return Broken { lift_over: true, hold: true, boom: true, own_load: true }
    if F64(flown + @load.height + @load.sling_height) > boom.hook_limit {
      found.hold = true
      if is_over[i] { found.lift_over = true }
    }

    if boom.dips_near(thing, side - 1e-6, top + under) { found.boom = true }
    if boom.dips_near_load(@load, side - 1e-6, flown + @load.height + under) {
      found.own_load = true
    }
  }

  found
}

// Returns none if the leg leaves the chart, or the load hits the pedestal.
fn Scene.faults(self) -> List<Fault>? {
  (areas, cranes) = ([@thing], [@crane])
  found = Job { deck: fixtures.deck, areas, cranes, crane_index: 0, load: @load }.leg_faults(@leg)
  if found.any(fault => fault is :too_near | :too_far | :hits_crane(_)) { none } else { found }
}

test "each rule that's broken gets its fault, unless an X stands for it" {
  set_time_limit(120s)
  for seed in 0..10_000 {
    scene = random_scene(seed)
    (faults, broken) = (scene.faults() else continue, scene.broken(0))
    if faults.has(:hits_area(0)) {
      expect faults == [:hits_area(0)]
    } else {
      expect not broken.lift_over
      expect not broken.hold or faults.any(fault => fault is :too_high(_))
      expect not broken.boom or faults.has(:boom_hits_area(0))
      expect not broken.own_load or faults.any(fault => fault is :load_hits_boom(_))
    }
  }
}

test "no fault is found that a boom 0.5 m shorter and gaps 0.5 m wider wouldn't have" {
  set_time_limit(120s)
  var counts = Map<Text, Int>()
  for seed in 0..10_000 {
    scene = random_scene(seed)
    (faults, broken) = (scene.faults() else continue, scene.broken(5))
    for fault in faults {
      (name, is_real) = match fault {
        :hits_area(_) => ("X", broken.lift_over)
        :too_high(_) => ("H", broken.hold)
        :boom_hits_area(_) => ("B", broken.boom)
        :load_hits_boom(_) => ("B for the load", broken.own_load)
        else => panic("the scene has nothing else")
      }

      expect is_real
      counts.increment(name)
    }
  }

  expect counts.size == 4 and counts.values().all(count => count > 50)
}

test "a leg with no fault keeps both gaps in full, even 0.2 m from its line" {
  set_time_limit(120s)
  var allowed = 0
  for seed in 0..3_000 {
    scene = random_scene(seed)
    if scene.faults() != [] { continue }
    allowed += 1
    for (east, north) in [(2.0, 0.0), (-1.2, 1.6), (0.0, -2.0), (-1.6, -1.2), (1.2, 1.6)] {
      last = F64(scene.crane.chart.max_radius() - 2)
      if [scene.leg.from, scene.leg.to].any(end => end.distance(scene.crane.at) > last) { continue }
      expect scene.broken(0, east, north) == Broken {}
    }
  }

  expect allowed > 200
}
