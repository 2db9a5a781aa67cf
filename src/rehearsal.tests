// Rehearses lifts on random decks. A model crane follows each step's words, and is watched for
// every harm. It's written from the specification, and shares none of the program's checks.
import random
import ./app { App }
import ./chart { Chart, Entry }
import ./geometry { Point, Rect }
import ./handover
import ./lift
import ./load { Facing, Load }
import ./order_reader { heading_in, order_in }
import ./plan { Area, Crane, Kind, Plan, Zone }
import ./report { Item }
import ./review { Route, Stage }

fn random_point(edit rng: random.Rng) -> Point { Point { x: rng.below(601), y: rng.below(401) } }

fn random_crane(edit rng: random.Rng, x: Int) -> Crane {
  var entries = List<Entry>(), radius = 20 + rng.below(30)
  for i in 0..4 {
    entries.push(Entry { radius, capacity: 14_000 - 2_500 * i + rng.below(5_000) })
    radius += 60 + rng.below(100)
  }

  at = Point { x, y: rng.below(401) }
  Crane {
    name: "Crane{x}",
    at,
    pedestal_width: 20,
    hook_height: 120 + rng.below(100),
    chart: Chart { entries },
  }
}

fn random_area(edit rng: random.Rng, kind: Kind, side: Int) -> Area {
  corner = random_point(edit rng)
  opposite = Point { x: corner.x + side + rng.below(50), y: corner.y + side + rng.below(50) }
  Area { name: "Area{corner.x}/{corner.y}", rect: Rect.between(corner, opposite), kind }
}

fn random_sketch(seed: Int) -> Plan {
  var rng = random.new(u64(seed)), areas = List<Area>()
  for _ in 0..3 {
    areas.push(random_area(edit rng, :landing(rng.below(30)), 60))
    areas.push(random_area(edit rng, :equipment(rng.below(180)), 0))
  }

  areas.push(random_area(edit rng, :zone(Zone { is_open_to_boom: rng.below(2) == 0 }), 0))
  load = Load {
    weight: 5_000 + rng.below(4_000),
    sling_weight: rng.below(2_000),
    length: 1 + rng.below(60),
    width: 1 + rng.below(20),
    height: 20,
    sling_height: 20,
    facing: Facing.all[rng.below(3)],
    side_gap: 3 + rng.below(3),
    under_gap: 5,
  }

  cranes: List<Crane> = [random_crane(edit rng, 120), random_crane(edit rng, 480)]
  Plan { cranes, areas, load, path: List.filled_by(2 + rng.below(2), _ => random_point(edit rng)) }
}

fn chart_allows(crane: Crane, radius: F64) -> Int {
  inner = crane.chart.entries.last_where(entry => F64(entry.radius) <= radius + 1e-6) else return 0
  outer = crane.chart.entries.first_where(entry => F64(entry.radius) >= radius - 1e-6) else return 0
  min(inner.capacity, outer.capacity)
}

// Whether any of the load is over the rectangle, or within `margin` of it.
fn is_over(load: Load, x: F64, y: F64, rect: Rect, margin: F64 = 0.0) -> Bool {
  across = max(max(F64(rect.west) - x, x - F64(rect.east)), 0.0)
  along = max(max(F64(rect.south) - y, y - F64(rect.north)), 0.0)
  (half_length, half_width) = (F64(load.length) / 2.0, F64(load.width) / 2.0)
  match load.facing {
    :any => across.hypot(along) < half_length.hypot(half_width) + margin
    :east_west => across < half_length + margin and along < half_width + margin
    :north_south => across < half_width + margin and along < half_length + margin
  }
}

// Whether anything is wrong with the load's underside at this place and height, or within `margin`.
fn is_harmful(
  sketch: Plan,
  load: Load,
  index: Size,
  x: F64,
  y: F64,
  height: F64,
  margin: F64,
) -> Bool {
  crane = sketch.cranes[index]
  (east, north) = (x - F64(crane.at.x), y - F64(crane.at.y))
  radius = east.hypot(north)
  weakest = min(chart_allows(crane, radius - margin), chart_allows(crane, radius + margin))
  if load.weight + load.sling_weight > weakest { return true }
  if height + F64(load.height + load.sling_height) > F64(crane.hook_height) { return true }

  var boom_stops = List<Rect>()
  for i, other in sketch.cranes {
    (at, half) = (other.at, other.pedestal_width / 2)
    base = Rect {
      west: at.x - half,
      south: max(at.y - half, 0),
      east: at.x + half,
      north: at.y + half,
    }

    if is_over(load, x, y, base, margin) { return true }
    if i != index { boom_stops.push(base) }
  }

  for area in sketch.areas {
    (top, stops_boom) = match area.kind {
      :equipment(level) | :landing(level) => (F64(level), level >= crane.hook_height)
      :zone(zone) => (F64.infinity(), not zone.is_open_to_boom)
    }

    if height < top and is_over(load, x, y, area.rect, margin) { return true }
    if stops_boom { boom_stops.push(area.rect) }
  }

  for part in 0..=60 {
    (boom_x, boom_y) = (x - east * F64(part) / 60.0, y - north * F64(part) / 60.0)
    for rect in boom_stops {
      if F64(rect.west) - margin < boom_x < F64(rect.east) + margin
          and F64(rect.south) - margin < boom_y < F64(rect.north) + margin {
        return true
      }
    }
  }

  false
}

// Whether a surface of this name and height is the highest thing under a point.
fn is_surface(sketch: Plan, point: Point, name: Str, height: Int) -> Bool {
  var under: List<(Text, Int)> = [("deck", 0)]
  for area in sketch.areas {
    :equipment(top) | :landing(top) = area.kind else continue
    rect = area.rect
    if rect.west <= point.x <= rect.east and rect.south <= point.y <= rect.north {
      under.push((area.name, top))
    }
  }

  under.has((name, height)) and under.all(((_, top)) => top <= height)
}

// The model crane's dials.
type Rig { pivot: Point, bearing: Int, radius: Int, height: Int }

// Returns where the hook is, `share` of the way through a swing and a reach.
fn Rig.hook(self, swing: Int = 0, reach: Int = 0, share: F64 = 0.0) -> (F64, F64) {
  angle = ((F64(@bearing) + share * F64(swing)) / 10.0).to_radians()
  radius = F64(@radius) + share * F64(reach)
  (F64(@pivot.x) + radius * angle.sin(), F64(@pivot.y) + radius * angle.cos())
}

fn Rig.is_at(self, point: Point) -> Bool {
  (x, y) = @hook()
  (x - F64(point.x)).hypot(y - F64(point.y)) < 1.0
}

// Works a crane from the words of one stage. The stage itself only says where they should lead.
fn rehearse(sketch: Plan, load: Load, stage: Stage, items: [Item]) {
  heading = heading_in(items[0])
  index = sketch.cranes.find_where(crane => crane.name == heading.crane) else panic("no such crane")
  crane = sketch.cranes[index]
  expect heading.tonnes == F64(load.weight + load.sling_weight) / 1000.0

  :hook_on(bearing, radius, height, surface) = order_in(items[0]) else panic("it isn't hooked on")
  var rig = Rig { pivot: crane.at, bearing, radius, height }, reached = 0
  expect rig.is_at(stage.path[0]) and is_surface(sketch, stage.path[0], surface, height)

  for i, item in items {
    var swing = 0, reach = 0
    match order_in(item) {
      :hook_on(_, _, _, _) => expect i == 0
      :hoist(move) => {
        rig.height += move.change
        expect rig.height == move.to
      }
      :travel(turn, out) => {
        (swing, reach) = (turn?.change else 0, out?.change else 0)
        expect (rig.bearing + swing).floor_mod(3_600) == (turn?.to else rig.bearing)
        expect rig.radius + reach == (out?.to else rig.radius)
      }
      :set_down(level, name) => {
        expect i == items.size - 1 and level < rig.height
        expect is_surface(sketch, stage.path[stage.path.size - 1], name, level)
        rig.height = level
      }
    }

    for part in 1..=10 {
      (x, y) = rig.hook(swing, reach, F64(part) / 10.0)
      expect not is_harmful(sketch, load, index, x, y, F64(rig.height), 0.0)
      allowed = chart_allows(crane, (x - F64(crane.at.x)).hypot(y - F64(crane.at.y)))
      expect heading.tonnes <= heading.tonnes_allowed <= F64(allowed) / 1000.0
    }

    (rig.bearing, rig.radius) = ((rig.bearing + swing).floor_mod(3_600), rig.radius + reach)
    while reached < stage.path.size and rig.is_at(stage.path[reached]) { reached += 1 }

    // The map shows this crane, with the load here.
    expect item.crane == index and item.at.distance(nearest_point(rig.hook())) < 1.5
  }

  expect reached == stage.path.size and rig.is_at(stage.path[reached - 1])
  expect order_in(items[items.size - 1]) is :set_down(_, _)
}

fn nearest_point(place: (F64, F64)) -> Point {
  Point {
    x: place.0.round().to_int_clamped(0, 10_000),
    y: place.1.round().to_int_clamped(0, 10_000),
  }
}

// Rehearses the route that's on the screen.
fn rehearse_route(state: App, load: Load) {
  route = state.route() else panic("no route is shown")
  items = state.items()
  expect items.map(item => item.tag) == List.filled_by(items.size, i => "{i + 1}")

  var first = 0
  for stage in route.stages {
    rehearse(state.plan(), load, stage, items[first..first + stage.steps.size])
    first += stage.steps.size
  }

  expect first == items.size
}

test "no route that's shown does harm, and each fault that's shown is real" {
  set_time_limit(120s)
  var allowed = 0, handovers = 0, faults = 0
  for seed in 0..1_500 {
    sketch = random_sketch(seed)
    load = sketch.load else panic("it has one")
    var state = App.new(sketch, :nowhere)
    match copy state.review() {
      :incomplete(_) => panic("it's complete")
      :allowed(_) => {
        allowed += 1
        rehearse_route(state, load)
      }
      :forbidden(troubles, options) => {
        expect state.route() is none and not troubles.is_empty()
        for trouble in troubles {
          faults += 1
          (x, y) = (F64(trouble.stretch.from.x), F64(trouble.stretch.from.y))
          highest = sketch.cranes[0].hook_height - load.height - load.sling_height - load.under_gap
          height = if trouble.fault is :no_room(_) { 0.0 } else { F64(highest) }
          expect is_harmful(sketch, load, 0, x, y, height, F64(load.side_gap) + 4.0)
        }

        for route in options {
          if route.handover is not none { handovers += 1 }
          state.next_option()
          expect state.route() == route
          rehearse_route(state, load)
        }
      }
    }
  }

  // The decks have to be varied enough to try everything.
  expect allowed > 50 and handovers > 50 and faults > 1_000
}

test "the handover search is as good as trying every way through an area's middle" {
  var tried = 0
  for seed in 0..3_000 {
    sketch = random_sketch(seed)
    path = sketch.path
    first = review.job_of(sketch) else panic("it's complete")
    offers = handover.offers(first, path)
    for landing, area in sketch.areas {
      spot = area.rect.middle()
      :landing(height) = area.kind else continue
      fits = min(area.rect.east - area.rect.west, area.rect.north - area.rect.south) >= 66
      if not fits or lift.resting_height(sketch.areas, spot) != height { continue }
      for entry in 1..path.size {
        for exit in 0..entry {
          if not first.findings(path[..exit + 1] + [spot]).is_empty() { continue }
          if not first.with_crane(1).findings([spot] + path[entry..]).is_empty() { continue }
          tried += 1
          expect offers.any(offer => offer.landing == landing and offer.skipped <= entry - exit - 1)
        }
      }
    }
  }

  expect tried > 50
}
