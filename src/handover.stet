// Looks for landing areas where one crane can set the load down for another to take over.
import ./chart
import ./geometry { Leg, Point, Rect }
import ./lift { Job }
import ./load { Load }

// A landing area is tried at up to this many spots each way from its middle.
const spots_each_way = 20

// The first crane carries the load along `way_in` to `spot`, and the second takes it along
// `way_out`. They leave out `skipped` of the drawn points.
pub data Offer {
  landing: Size,
  second_crane: Size,
  spot: Point,
  way_in: List<Point>,
  way_out: List<Point>,
  skipped: Int,
}

// Two cranes take the load from the path's start to its end, by way of a landing area, and each
// half is a safe lift.
pub spec fn is_sound(first: Job, path: [Point], offer: Offer) -> Bool {
  offer.second_crane < first.cranes.size
    and offer.second_crane != first.crane_index
    and first.areas.get(offer.landing) is some(area)
    and area.kind is :landing(_)
    and area.rect.has(offer.spot)
    and offer.way_in.first() == path.first()
    and offer.way_in.last() == offer.spot
    and offer.way_out.first() == offer.spot
    and offer.way_out.last() == path.last()
    and lift.is_safe_lift(first, offer.way_in)
    and lift.is_safe_lift(Job { ..first, crane_index: offer.second_crane }, offer.way_out)
}

// The harm to rule out: a load that's set down where one of the cranes can't lift it.
pub spec fn both_can_carry(first: Job, offer: Offer) -> Bool {
  weight = first.load.weight + first.load.sling_weight
  every index, crane in first.cranes {
    if index == first.crane_index or index == offer.second_crane {
      chart.allows(crane.chart, Leg.at(offer.spot).span_from(crane.at), weight)
    }
  }
}

// Returns an offer for each landing area and second crane that work, the nearest to the drawn path
// first.
pub fn offers(first: Job, path: [Point]) -> List<Offer> {
  require path.size >= 2
  claim every offer in result {
    is_sound(first, path, offer) and both_can_carry(first, offer)
  }

  found = proposals(first, path)
  for i, offer in found {
    invariant every done in found[..i] {
      is_sound(first, path, done) and both_can_carry(first, done)
    }

    if not passes_check(first, path, offer) { panic("the search proposed an unsafe handover") }
  }

  found
}

// The search isn't proved, so what it finds gets the same check as any other lift.
fn passes_check(first: Job, path: [Point], offer: Offer) -> Bool {
  claim if result {
    is_sound(first, path, offer) and both_can_carry(first, offer)
  }

  if offer.second_crane >= first.cranes.size or offer.second_crane == first.crane_index {
    return false
  }

  second = first.with_crane(offer.second_crane)
  first.areas.get(offer.landing) is some(area)
    and area.kind is :landing(_)
    and area.rect.has(offer.spot)
    and can_hold(first, offer.spot)
    and can_hold(second, offer.spot)
    and can_carry(first, offer.way_in, path.first(), offer.spot)
    and can_carry(second, offer.way_out, offer.spot, path.last())
}

fn can_hold(job: Job, spot: Point) -> Bool {
  job.crane().chart.can_carry(job.span(Leg.at(spot)), job.load.gross_weight())
}

fn can_carry(job: Job, way: [Point], start: Point?, end: Point?) -> Bool {
  way.size >= 2 and way.first() == start and way.last() == end and job.findings(way).is_empty()
}

// The first crane can follow the path as far as its point `last_in`, and the second can follow it
// from `first_out` on.
type Relay { first: Job, second: Job, path: [Point], last_in: Size, first_out: Size }

fn proposals(first: Job, path: [Point]) -> List<Offer> {
  last = path.size - 1
  if not can_stand(first, path[0]) { return [] }
  var last_in = 0, found = List<Offer>()
  while last_in + 1 < last and is_free(first, path[last_in], path[last_in + 1]) { last_in += 1 }

  for index in 0..first.cranes.size {
    second = first.with_crane(index)
    if index == first.crane_index or not can_stand(second, path[last]) { continue }
    var first_out = last
    while first_out > 1 and is_free(second, path[first_out - 1], path[first_out]) { first_out -= 1 }

    relay = Relay { first, second, path, last_in, first_out }
    for landing in 0..first.areas.size {
      if relay.best_in(landing) is some(offer) { found.push(offer) }
    }
  }

  found.sorted_by(offer => offer.cost())
}

fn is_free(job: Job, from: Point, to: Point) -> Bool { job.leg_faults(Leg { from, to }).is_empty() }

// Whether the crane can pick the load up at a point, or set it down there.
fn can_stand(job: Job, point: Point) -> Bool {
  is_free(job, point, point) and job.end_faults(point).is_empty()
}

// Keeping the drawn points matters most, and then the distance.
fn Offer.cost(self) -> (Int, F64) {
  (@skipped, geometry.length(@way_in) + geometry.length(@way_out))
}

// Of the spots that keep the most drawn points, returns the nearest to the area's middle.
fn Relay.best_in(self, landing: Size) -> Offer? {
  area = @first.areas[landing]
  :landing(height) = area.kind else return none
  fewest_skipped = max(@first_out - @last_in - 1, 0)
  var best: Offer? = none
  for spot in spots(area.rect, @first.load) {
    if not can_hold(@first, spot) or not can_hold(@second, spot) { continue }
    if not can_stand(@first, spot) or not can_stand(@second, spot) { continue }
    if lift.resting_height(@first.areas, spot) != height { continue }
    offer = @by_way_of(landing, spot) else continue
    if offer.skipped == fewest_skipped { return offer }
    if offer.skipped < (best?.skipped else @path.size) { best = offer }
  }

  best
}

// Chooses the drawn points at which to leave the path for the spot, and to rejoin it.
fn Relay.by_way_of(self, landing: Size, spot: Point) -> Offer? {
  var exits = List<Size>(), choices = List<Offer>()
  for exit in 0..=@last_in {
    if is_free(@first, @path[exit], spot) { exits.push(exit) }
  }

  for entry in @first_out..@path.size {
    exit = exits.last_where(candidate => candidate < entry) else continue
    if not is_free(@second, spot, @path[entry]) { continue }
    choices.push(Offer {
      landing,
      second_crane: @second.crane_index,
      spot,
      way_in: @path[..exit + 1] + [spot],
      way_out: [spot] + @path[entry..],
      skipped: entry - exit - 1,
    })
  }

  choices.min_by(offer => offer.cost())
}

// Returns places where the whole load is inside the rectangle, from the middle outward.
fn spots(rect: Rect, load: Load) -> List<Point> {
  outline = load.outline()
  rounding = outline.radius - load.side_gap
  xs = spread(rect.west + outline.half_width + rounding, rect.east - outline.half_width - rounding)
  ys = spread(
    rect.south + outline.half_depth + rounding,
    rect.north - outline.half_depth - rounding,
  )
  middle = rect.middle()
  xs.flat_map(x => ys.map(y => Point { x, y })).sorted_by(spot => spot.distance(middle))
}

// Returns evenly spaced positions that include both ends and the middle.
fn spread(low: Int, high: Int) -> List<Int> {
  if low > high { return [] }
  gaps = 2 * spots_each_way
  var positions = List.filled_by(gaps + 1, i => low + (high - low) * i / gaps)
  positions.dedup()
  positions
}
