// Rehearses lifts on random decks. A model crane follows each step's words, and is watched for
// every harm. It's written from the specification, and shares none of the program's checks.
import random
import ./app { App }
import ./boom_model { Footprint, footprint, stance }
import ./geometry { Point, Rect }
import ./handover
import ./lift
import ./load { Load }
import ./order_reader { heading_in, order_in }
import ./plan { Area, Crane, Plan }
import ./random_decks { random_sketch, with_an_end_in_landing, with_booms, with_overlaps }
import ./report { Item }
import ./review { Stage }
import ./blame { FaultyStretch }

fn chart_allows(crane: Crane, radius: F64) -> Int {
  inner = crane.chart.entries.last_where(entry => F64(entry.radius) <= radius + 1e-6) else return 0
  outer = crane.chart.entries.first_where(entry => F64(entry.radius) >= radius - 1e-6) else return 0
  min(inner.capacity, outer.capacity)
}

// How much has to be left free: of the radius, beside the load and the boom, under them, and of the
// boom's length.
type Margins { radius: F64 = 0.0, side: F64 = 0.0, under: Int = 0, length: Int = 0 }

// Whether an entered boom is too low for the hook, the load or anything that has a height.
fn boom_is_too_low(
  sketch: Plan,
  load: Load,
  crane: Crane,
  x: F64,
  y: F64,
  height: Int,
  margins: Margins,
) -> Bool {
  if crane.boom is none { return false }
  boom = stance(crane, x, y, margins.length) else return true
  side = margins.side - 1e-6
  F64(height + load.height + load.sling_height) > boom.hook_limit
    or boom.dips_near_load(load, side, height + load.height + margins.under)
    or sketch.areas.any(area => {
      area.top() is some(top) and boom.dips_near(footprint(area.rect), side, top + margins.under)
    })
}

// Whether anything is wrong with the load's underside at this place and height.
fn is_harmful(
  sketch: Plan,
  load: Load,
  index: Size,
  x: F64,
  y: F64,
  height: Int,
  margins: Margins,
) -> Bool {
  crane = sketch.cranes[index]
  (east, north) = (x - F64(crane.at.x), y - F64(crane.at.y))
  radius = east.hypot(north)
  weakest =
    min(chart_allows(crane, radius - margins.radius), chart_allows(crane, radius + margins.radius))
  if load.weight + load.sling_weight > weakest { return true }
  if height < margins.under or height + load.height + load.sling_height > crane.hook_height {
    return true
  }

  if boom_is_too_low(sketch, load, crane, x, y, height, margins) { return true }

  side = margins.side - 1e-6
  var boom_stops = List<Footprint>()
  for i, other in sketch.cranes {
    half = F64(other.pedestal_width) / 2.0
    base = Footprint { x: F64(other.at.x), y: F64(other.at.y), half_width: half, half_depth: half }
    if base.gap_to_load(load, x, y) < side { return true }
    if i != index { boom_stops.push(base) }
  }

  for area in sketch.areas {
    (stops_load, stops_boom) = match area.kind {
      :equipment(top) | :landing(top) =>
        (height < top + margins.under, crane.boom is none and top >= crane.hook_height)
      :zone(zone) => (true, not zone.is_open_to_boom)
    }

    if stops_load and footprint(area.rect).gap_to_load(load, x, y) < side { return true }
    if stops_boom { boom_stops.push(footprint(area.rect)) }
  }

  for part in 0..=60 {
    (boom_x, boom_y) = (x - east * F64(part) / 60.0, y - north * F64(part) / 60.0)
    if boom_stops.any(stop => stop.gap_to(boom_x, boom_y) < side) { return true }
  }

  false
}

fn distance_to_line(x: F64, y: F64, from: Point, to: Point) -> F64 {
  (east, north) = (x - F64(from.x), y - F64(from.y))
  (run, rise) = (F64(to.x - from.x), F64(to.y - from.y))
  share = ((east * run + north * rise) / max(run * run + rise * rise, 1.0)).clamp(0.0, 1.0)
  (east - share * run).hypot(north - share * rise)
}

fn holds_whole_load(rect: Rect, x: F64, y: F64, load: Load) -> Bool {
  (length, width) = (F64(load.length), F64(load.width))
  (across, along) = match load.facing {
    :any => (length.hypot(width), length.hypot(width))
    :east_west => (length, width)
    :north_south => (width, length)
  }

  area = footprint(rect)
  (x - area.x).abs() + across / 2.0 <= area.half_width + 1e-6
    and (y - area.y).abs() + along / 2.0 <= area.half_depth + 1e-6
}

// Lands the load 0.2 m from the spot: toward each edge, and toward and away from each crane. It has
// to be wholly in the rectangle each time, and where both of the deck's cranes can lift it.
fn forgives_a_miss(sketch: Plan, load: Load, rect: Rect, spot: Point) -> Bool {
  ways = sketch.cranes.map(crane => (F64(crane.at.x - spot.x), F64(crane.at.y - spot.y)))
    + [(1.0, 0.0), (0.0, 1.0)]
  ways.all(((east, north)) => [-2.0, 2.0].all(miss => {
    share = miss / east.hypot(north)
    (x, y) = (F64(spot.x) + share * east, F64(spot.y) + share * north)
    holds_whole_load(rect, x, y, load) and sketch.cranes.all(crane => {
      radius = (x - F64(crane.at.x)).hypot(y - F64(crane.at.y))
      load.weight + load.sling_weight <= chart_allows(crane, radius)
    })
  }))
}

// Whether a surface of this name and height is the highest thing under a point.
fn is_surface(sketch: Plan, point: Point, name: Str, height: Int) -> Bool {
  var under: List<(Text, Int)> = [("deck", 0)]
  for area in sketch.areas {
    :equipment(top) | :landing(top) = area.kind else continue
    rect = area.rect
    if rect.west <= point.x <= rect.east and rect.south <= point.y <= rect.north {
      under.push((area.name, top))
    }
  }

  under.has((name, height)) and under.all(((_, top)) => top <= height)
}

// Names each thing of this height that's under all four corners of the base, give or take 0.05 m.
// The areas come in the order that they were added, and then the deck.
fn bearers(sketch: Plan, load: Load, point: Point, height: Int) -> List<Text> {
  level = sketch.areas.filter(area => area.top() == height)
  var tops = level.map(area => (area.name, footprint(area.rect)))
  if height == 0 { tops.push(("deck", footprint(sketch.deck.rect()))) }
  (length, width) = (F64(load.length), F64(load.width))
  bases: List<(F64, F64)> = match load.facing {
    :any => [(length, width), (width, length)]
    :east_west => [(length, width)]
    :north_south => [(width, length)]
  }

  tops.retain(((_, top)) => bases.any(((across, along)) => {
    [-0.5, 0.5].all(side => (F64(point.x) + side * across - top.x).abs() <= top.half_width + 0.5)
      and [-0.5, 0.5].all(end => (F64(point.y) + end * along - top.y).abs() <= top.half_depth + 0.5)
  }))

  tops.map(((name, _)) => name)
}

fn stands_firm(sketch: Plan, load: Load, point: Point, height: Int) -> Bool {
  not bearers(sketch, load, point, height).is_empty()
}

// Every place that the steps name bears the load. At a handover it's the one in the verdict, and at
// the path's ends it's the first that does.
fn check_places(state: App, load: Load) {
  (sketch, items) = (state.plan(), state.items())
  (_, sentence) = report.verdict(sketch, state.review(), state.option)
  for i, item in items {
    :hook_on(_, _, height, name) | :set_down(height, name) = order_in(item) else continue
    names = bearers(sketch, load, item.at, height)
    if i == 0 or i == items.size - 1 {
      expect names.first() == name
    } else {
      expect names.has(name)
      expect sentence.ends_with(" at {name}.") or sentence.contains(" at {name}, leaving")
    }
  }
}

// The model crane's dials.
type Rig { pivot: Point, bearing: Int, radius: Int, height: Int }

// Returns where the hook is, `share` of the way through a swing and a reach.
fn Rig.hook(self, swing: Int = 0, reach: Int = 0, share: F64 = 0.0) -> (F64, F64) {
  angle = ((F64(@bearing) + share * F64(swing)) / 10.0).to_radians()
  radius = F64(@radius) + share * F64(reach)
  (F64(@pivot.x) + radius * angle.sin(), F64(@pivot.y) + radius * angle.cos())
}

fn Rig.is_at(self, point: Point) -> Bool {
  (x, y) = @hook()
  (x - F64(point.x)).hypot(y - F64(point.y)) < 1.0
}

// Works a crane from the words of one stage. The stage itself only says where they should lead.
fn rehearse(sketch: Plan, load: Load, stage: Stage, items: [Item]) {
  heading = heading_in(items[0])
  index = sketch.cranes.find_where(crane => crane.name == heading.crane) else panic("no such crane")
  crane = sketch.cranes[index]
  expect heading.tonnes == F64(load.weight + load.sling_weight) / 1000.0

  :hook_on(bearing, radius, height, surface) = order_in(items[0]) else panic("it isn't hooked on")
  var rig = Rig { pivot: crane.at, bearing, radius, height }, reached = 0
  expect rig.is_at(stage.path[0]) and is_surface(sketch, stage.path[0], surface, height)
  expect stands_firm(sketch, load, stage.path[0], height)

  for i, item in items {
    var swing = 0, reach = 0
    match order_in(item) {
      :hook_on(_, _, _, _) => expect i == 0
      :hoist(move) => {
        rig.height += move.change
        expect rig.height == move.to
      }
      :travel(turn, out) => {
        (swing, reach) = (turn?.change else 0, out?.change else 0)
        expect (rig.bearing + swing).floor_mod(3_600) == (turn?.to else rig.bearing)
        expect rig.radius + reach == (out?.to else rig.radius)
      }
      :set_down(level, name) => {
        expect i == items.size - 1 and level < rig.height
        expect is_surface(sketch, stage.path[stage.path.size - 1], name, level)
        expect stands_firm(sketch, load, stage.path[stage.path.size - 1], level)
        rig.height = level
      }
    }

    // The load is meant to be at one end of a leg while it rests, and anywhere on it in flight.
    leg = stage.steps[i].leg
    (from, to, under) = if i == 0 {
      (stage.path[leg], stage.path[leg], 0)
    } else if i == items.size - 1 {
      (stage.path[leg + 1], stage.path[leg + 1], 0)
    } else {
      (stage.path[leg], stage.path[leg + 1], load.under_gap)
    }

    for part in 0..=10 {
      (x, y) = rig.hook(swing, reach, F64(part) / 10.0)

      // Straying from the line is all that may come out of the gap at the side.
      drift = distance_to_line(x, y, from, to)
      expect drift <= 3.0
      margins = Margins { side: F64(load.side_gap) - drift, under }
      expect not is_harmful(sketch, load, index, x, y, rig.height, margins)

      allowed = chart_allows(crane, (x - F64(crane.at.x)).hypot(y - F64(crane.at.y)))
      expect heading.tonnes <= heading.tonnes_allowed <= F64(allowed) / 1000.0
    }

    (rig.bearing, rig.radius) = ((rig.bearing + swing).floor_mod(3_600), rig.radius + reach)
    while reached < stage.path.size and rig.is_at(stage.path[reached]) { reached += 1 }

    // The map shows this crane, with the load here.
    expect item.crane == index and item.at.distance(nearest_point(rig.hook())) < 1.5
  }

  expect reached == stage.path.size and rig.is_at(stage.path[reached - 1])
  expect order_in(items[items.size - 1]) is :set_down(_, _)
}

fn nearest_point(place: (F64, F64)) -> Point {
  Point {
    x: place.0.round().to_int_clamped(0, 10_000),
    y: place.1.round().to_int_clamped(0, 10_000),
  }
}

// Rehearses the route that's on the screen.
fn rehearse_route(state: App, load: Load) {
  route = state.route() else panic("no route is shown")
  items = state.items()
  expect items.map(item => item.tag) == List.filled_by(items.size, i => "{i + 1}")

  var first = 0
  for stage in route.stages {
    rehearse(state.plan(), load, stage, items[first..first + stage.steps.size])
    first += stage.steps.size
  }

  expect first == items.size
  check_places(state, load)
  if route.handover is some(offer) {
    expect forgives_a_miss(state.plan(), load, state.plan().areas[offer.landing].rect, offer.spot)
    (giver, taker) = (route.stages[0], route.stages[1])
    lift_off_the_spot(
      state.plan(),
      load,
      giver,
      giver.steps[giver.steps.size - 2].height,
      offer.spot,
    )
    lift_off_the_spot(state.plan(), load, taker, taker.steps[1].height, offer.spot)
  }
}

// From 0.2 m on any side of the spot, the load can be lifted to this height with both gaps in full.
fn lift_off_the_spot(sketch: Plan, load: Load, stage: Stage, height: Int, spot: Point) {
  margins = Margins { side: F64(load.side_gap), under: load.under_gap }
  for way in 0..12 {
    angle = F64(30 * way).to_radians()
    (x, y) = (F64(spot.x) + 2.0 * angle.sin(), F64(spot.y) + 2.0 * angle.cos())
    expect not boom_is_too_low(sketch, load, sketch.cranes[stage.crane], x, y, height, margins)
  }
}

// Whether there's harm where a fault is shown, with the margins that the checks are allowed.
fn is_real(sketch: Plan, load: Load, faulty: FaultyStretch) -> Bool {
  (x, y) = (F64(faulty.stretch.from.x), F64(faulty.stretch.from.y))
  index = sketch.lifting_crane
  crane = sketch.cranes[index]
  limit = stance(crane, x, y, 5)?.hook_limit else F64(crane.hook_height)
  height = match faulty.fault {
    :no_room(_) => load.under_gap
    :too_high(:area(i)) | :load_hits_boom(:area(i)) =>
      (sketch.areas[i].top() else 0) + load.under_gap
    :load_hits_boom(:deck) => load.under_gap
    else => limit.floor().to_int_clamped(-100, 2_000) - load.height - load.sling_height
  }

  margins = if crane.boom is none {
    Margins { radius: 1.0, side: F64(load.side_gap) + 4.0, under: load.under_gap }
  } else {
    Margins { radius: 1.0, side: F64(load.side_gap) + 5.0, under: load.under_gap + 5, length: 5 }
  }

  is_harmful(sketch, load, index, x, y, height, margins)
}

fn random_deck(seed: Int, has_booms: Bool) -> Plan {
  if has_booms { with_booms(random_sketch(seed), seed) } else { random_sketch(seed) }
}

test "no route that's shown does harm, and each fault that's shown is real" {
  set_time_limit(120s)
  has_booms = each(false, true)
  var allowed = 0, handovers = 0, faults = 0
  for seed in 0..3_000 {
    sketch = random_deck(seed, has_booms)
    load = sketch.load else panic("it has one")
    var state = App.new(sketch, :nowhere)
    match copy state.review() {
      :incomplete(_) => panic("it's complete")
      :allowed(_) => {
        allowed += 1
        rehearse_route(state, load)
      }
      :forbidden(stretches, options) => {
        expect state.route() is none and not stretches.is_empty()
        for faulty in stretches {
          faults += 1
          expect faulty.fault is :no_support(_) or is_real(sketch, load, faulty)
        }

        for end in lift.End.all {
          at = sketch.path[if end is :pick_up { 0 } else { sketch.path.size - 1 }]
          marked = stretches.filter(faulty => faulty.fault == :no_support(end))
          if stands_firm(sketch, load, at, lift.resting_height(sketch.areas, at)) {
            expect marked.is_empty()
          } else {
            expect marked.map(faulty => faulty.stretch.from) == [at] and options.is_empty()
          }
        }

        for route in options {
          if route.handover is not none { handovers += 1 }
          state.next_option()
          expect state.route() == route
          rehearse_route(state, load)
        }
      }
    }
  }

  // The decks have to be varied enough to try everything.
  expect allowed > 50 and handovers > 50 and faults > 1_000
}

test "where things of one height overlap, the steps name the one that bears the load" {
  set_time_limit(120s)
  var routes = 0, handovers = 0
  for seed in 0..1_500 {
    sketch = with_overlaps(with_an_end_in_landing(seed), seed)
    var state = App.new(sketch, :nowhere)
    state.next_option()
    while state.route() is some(route) {
      routes += 1
      if route.handover is not none { handovers += 1 }
      check_places(state, sketch.load else panic("it has one"))
      if state.option is none { break }
      state.next_option()
    }
  }

  expect routes > 100 and handovers > 50
}

// Tries every way by the spot, and returns the fewest drawn points that a handover there leaves
// out. Returns none if the spot won't do.
fn fewest_left_out(sketch: Plan, area: Area, spot: Point) -> Int? {
  first = review.job_of(sketch) else panic("it's complete")
  (second, path) = (first.with_crane(1 - first.crane_index), sketch.path)
  if not forgives_a_miss(sketch, first.load, area.rect, spot) { return none }
  if area.top() != lift.resting_height(sketch.areas, spot) { return none }
  if area.rect.has(path[0]) and second.faulty_legs(path).is_empty() { return none }
  is_at_an_end = area.rect.has(path[0]) or area.rect.has(path[path.size - 1])
  for skipped in 0..path.size - 1 {
    var has_way = false
    for entry in skipped + 1..path.size {
      (way_in, way_out) = (path[..entry - skipped] + [spot], [spot] + path[entry..])
      if not (first.faulty_legs(way_in) + second.faulty_legs(way_out)).is_empty() { continue }
      takes_one = [first, second].any(job => job.faulty_legs(way_in + way_out).is_empty())
      if is_at_an_end and takes_one { return none }
      has_way = true
    }

    if has_way { return skipped }
  }

  none
}

test "the handover search is as good as trying every way through an area's middle" {
  set_time_limit(120s)
  (has_an_end_there, has_booms) = (each(false, true), each(false, true))
  var tried = 0
  for seed in 0..3_000 {
    var sketch = if has_an_end_there { with_an_end_in_landing(seed) } else { random_sketch(seed) }
    if has_booms { sketch = with_booms(sketch, seed) }
    offers = handover.offers(review.job_of(sketch) else panic("it's complete"), sketch.path)
    for landing, area in sketch.areas {
      if area.kind is not :landing(_) { continue }
      fewest = fewest_left_out(sketch, area, area.rect.middle()) else continue
      tried += 1
      expect offers.any(offer => offer.landing == landing and offer.skipped <= fewest)
    }
  }

  expect tried > 50
}

test "a handover is offered wherever a square of 0.5 m would do" {
  set_time_limit(120s)
  has_booms = each(false, true)
  var squares = 0
  for seed in 0..4_000 {
    // One landing area is stretched to as much as 50 m a side, and one end is put in it.
    var sketch = random_deck(seed, has_booms), rng = random.new(u64(seed))
    (width, depth) = (100 + rng.below(401), 100 + rng.below(301))
    (west, south) = (rng.below(601 - width), rng.below(401 - depth))
    sketch.areas[0].rect = Rect { west, south, east: west + width, north: south + depth }
    end = if seed % 2 == 0 { 0 } else { sketch.path.size - 1 }
    sketch.path[end] = Point { x: west + rng.below(width), y: south + rng.below(depth) }

    corners = List.filled_by(40, _ => (west + rng.below(width), south + rng.below(depth)))
    has_square = corners.any(
      ((x, y)) => List
        .filled_by(36, i => Point { x: x + i % 6, y: y + i / 6 })
        .all(spot => fewest_left_out(sketch, sketch.areas[0], spot) is not none)
    )
    if not has_square { continue }
    :forbidden(_, options) = review.of(sketch) else continue
    squares += 1
    expect options.any(route => {
      route.stages[0].crane == sketch.lifting_crane and route.handover?.landing == 0
    })
  }

  expect squares > 100
}
