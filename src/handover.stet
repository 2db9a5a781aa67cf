// Looks for landing areas where one crane can set the load down for another to take over.
import ./chart
import ./geometry { Leg, Point, Rect }
import ./lift { Fault, Job }
import ./load { Load }
import ./plan { Area }

// How far from its spot the steps may land the load.
const margin = 2

// A landing area is tried at up to this many spots each way from its middle.
const spots_each_way = 20

// The first crane carries the load along `way_in` to `spot`, and the second takes it along
// `way_out`. They leave out `skipped` of the drawn points.
pub data Offer {
  landing: Size,
  second_crane: Size,
  spot: Point,
  way_in: List<Point>,
  way_out: List<Point>,
  skipped: Int,
}

// Two cranes take the load from the path's start to its end, by way of a landing area, and each
// half is a safe lift.
pub spec fn is_sound(first: Job, path: [Point], offer: Offer) -> Bool {
  offer.second_crane < first.cranes.size
    and offer.second_crane != first.crane_index
    and first.areas.get(offer.landing) is some(area)
    and area.kind is :landing(height)
    and holds_load(area.rect, offer.spot, first.load)
    and lift.resting_height(first.areas, offer.spot) == height
    and offer.way_in.first() == path.first()
    and offer.way_in.last() == offer.spot
    and offer.way_out.first() == offer.spot
    and offer.way_out.last() == path.last()
    and is_detour_from(path, offer)
    and lift.is_safe_lift(first, offer.way_in)
    and lift.is_safe_lift(Job { ..first, crane_index: offer.second_crane }, offer.way_out)
}

// The load's whole outline is 0.2 m inside every edge of the rectangle, whichever way it may turn.
pub spec fn holds_load(rect: Rect, spot: Point, load: Load) -> Bool {
  across = 2 * (min(spot.x - rect.west, rect.east - spot.x) - 2)
  along = 2 * (min(spot.y - rect.south, rect.north - spot.y) - 2)
  least = min(across, along)
  match load.facing {
    :any => least >= 0 and least * least >= load.length * load.length + load.width * load.width
    :east_west => across >= load.length and along >= load.width
    :north_south => across >= load.width and along >= load.length
  }
}

// Apart from the spot, the two ways are the start and the end of the drawn path, and `skipped` is
// the number of points between those.
pub spec fn is_detour_from(path: [Point], offer: Offer) -> Bool {
  (before, after) = (offer.way_in.size - 1, offer.way_out.size - 1)
  before >= 1
    and after >= 1
    and offer.skipped >= 0
    and before + offer.skipped + after == path.size
    and offer.way_in[..before] == path[..before]
    and offer.way_out[1..] == path[path.size - after..]
}

// The harm to rule out: a load that lands up to 0.2 m from the spot, where one of the cranes can't
// lift it.
pub spec fn both_can_carry(first: Job, offer: Offer) -> Bool {
  weight = first.load.weight + first.load.sling_weight
  every index, crane in first.cranes {
    if index == first.crane_index or index == offer.second_crane {
      chart.allows(crane.chart, offer.spot.span_around(2, crane.at), weight)
    }
  }
}

// Returns an offer for each landing area and second crane that work, the nearest to the drawn path
// first.
pub fn offers(first: Job, path: [Point]) -> List<Offer> {
  require path.size >= 2
  claim every offer in result {
    is_sound(first, path, offer) and both_can_carry(first, offer)
  }

  found = proposals(first, path)
  for i, offer in found {
    invariant every done in found[..i] {
      is_sound(first, path, done) and both_can_carry(first, done)
    }

    if not passes_check(first, path, offer) { panic("the search proposed an unsafe handover") }
  }

  found
}

// The search isn't proved, so what it finds gets the same check as any other lift.
fn passes_check(first: Job, path: [Point], offer: Offer) -> Bool {
  claim if result {
    is_sound(first, path, offer) and both_can_carry(first, offer)
  }

  if offer.second_crane >= first.cranes.size or offer.second_crane == first.crane_index {
    return false
  }

  second = first.with_crane(offer.second_crane)
  first.areas.get(offer.landing) is some(area)
    and area.kind is :landing(height)
    and fits(area.rect, offer.spot, first.load)
    and lift.resting_height(first.areas, offer.spot) == height
    and keeps_to(path, offer)
    and can_hold(first, offer.spot)
    and can_hold(second, offer.spot)
    and can_carry(first, offer.way_in, path.first(), offer.spot)
    and can_carry(second, offer.way_out, offer.spot, path.last())
}

fn fits(rect: Rect, spot: Point, load: Load) -> Bool {
  claim if result { holds_load(rect, spot, load) }

  (across, along) = room_needed(load)
  rect.west + across <= spot.x <= rect.east - across
    and rect.south + along <= spot.y <= rect.north - along
}

// Returns how far east and north of a spot the landing area has to reach. That's the load's outline
// with the margin in place of its gap.
fn room_needed(load: Load) -> (Int, Int) {
  outline = load.outline()
  around = outline.radius - load.side_gap + margin
  (outline.half_width + around, outline.half_depth + around)
}

fn keeps_to(path: [Point], offer: Offer) -> Bool {
  claim if result { is_detour_from(path, offer) }

  (exit, entry) = (offer.way_in.size - 2, path.size - offer.way_out.size + 1)
  0 <= exit < entry < path.size
    and offer.skipped == entry - exit - 1
    and offer.way_in[..exit + 1] == path[..exit + 1]
    and offer.way_out[1..] == path[entry..]
}

fn can_hold(job: Job, spot: Point) -> Bool {
  crane = job.crane()
  crane.chart.can_carry(spot.span_around(margin, crane.at), job.load.gross_weight())
}

fn can_carry(job: Job, way: [Point], start: Point?, end: Point?) -> Bool {
  way.size >= 2 and way.first() == start and way.last() == end and job.findings(way).is_empty()
}

// Tries legs for one crane. Nearby legs tend to fail for the same reason, so it tests the faults
// that it has met before it goes through the whole deck.
type Scout { job: Job, suspects: List<Fault> = [] }

fn Scout.is_free(edit self, from: Point, to: Point) -> Bool {
  leg = Leg { from, to }
  if @suspects.any(fault => @job.has_fault(leg, fault)) { return false }
  fault = @job.leg_faults(leg).first() else return true
  @suspects.push(fault)
  false
}

// A spot where the first crane can set the load down, and the last drawn point that it can come
// from.
type Drop { spot: Point, last_exit: Size }

// A second crane, which can follow the path from its point `first_entry` on.
type Taker { crane: Size, first_entry: Size }

fn proposals(first: Job, path: [Point]) -> List<Offer> {
  takers = takers_for(first, path)
  if takers.is_empty() or not first.end_faults(path[0], :pick_up).is_empty() { return [] }
  var giver = Scout { job: first }, reached = 0, found = List<Offer>()
  while reached + 2 < path.size and giver.is_free(path[reached], path[reached + 1]) { reached += 1 }

  for landing, area in first.areas {
    drops = drops_in(edit giver, area, path[..reached + 1])
    for taker in takers {
      if best_offer(first, taker, path, landing, drops) is some(offer) { found.push(offer) }
    }
  }

  found.sorted_by(offer => offer.cost())
}

// Keeping the drawn points matters most, and then the distance.
fn Offer.cost(self) -> (Int, F64) {
  (@skipped, geometry.length(@way_in) + geometry.length(@way_out))
}

fn takers_for(first: Job, path: [Point]) -> List<Taker> {
  last = path.size - 1
  var takers = List<Taker>()
  for crane in 0..first.cranes.size {
    var scout = Scout { job: first.with_crane(crane) }, first_entry = last
    if crane == first.crane_index or not scout.is_free(path[last], path[last]) { continue }
    if not scout.job.end_faults(path[last], :set_down).is_empty() { continue }
    while first_entry > 1 and scout.is_free(path[first_entry - 1], path[first_entry]) {
      first_entry -= 1
    }

    takers.push(Taker { crane, first_entry })
  }

  takers
}

// `exits` is the part of the path that the first crane can follow.
fn drops_in(edit giver: Scout, area: Area, exits: [Point]) -> List<Drop> {
  :landing(height) = area.kind else return []
  job = giver.job
  var drops = List<Drop>()
  for spot in spots(area.rect, job.load) {
    if not can_hold(job, spot) or lift.resting_height(job.areas, spot) != height { continue }
    last_exit = exits.find_last_where(exit => giver.is_free(exit, spot)) else continue
    if job.end_faults(spot, :set_down).is_empty() { drops.push(Drop { spot, last_exit }) }
  }

  drops
}

// Of the drops that keep the most drawn points, chooses the first. If several legs could bend to
// it, chooses the shortest way.
fn best_offer(first: Job, taker: Taker, path: [Point], landing: Size, drops: [Drop]) -> Offer? {
  var giver = Scout { job: first }, second = Scout { job: first.with_crane(taker.crane) }
  var best: Offer? = none
  for drop in drops {
    spot = drop.spot
    if not can_hold(second.job, spot) { continue }
    to_beat = best?.skipped else path.size
    if to_beat == 0 { break }
    for entry in taker.first_entry..min(drop.last_exit + 1 + to_beat, path.size) {
      if not second.is_free(spot, path[entry]) { continue }
      exits = path[..min(entry, drop.last_exit + 1)]
      exit = exits.find_last_where(point => giver.is_free(point, spot)) else continue
      offer = Offer {
        landing,
        second_crane: taker.crane,
        spot,
        way_in: path[..exit + 1] + [spot],
        way_out: [spot] + path[entry..],
        skipped: entry - exit - 1,
      }

      is_beaten = best is some(rival) and rival.cost() <= offer.cost()
      if offer.skipped < to_beat and not is_beaten { best = offer }

      // A later entry would only leave out more.
      if entry > drop.last_exit { break }
    }
  }

  best
}

// Returns places where the load has its margin inside the rectangle, from the middle outward.
fn spots(rect: Rect, load: Load) -> List<Point> {
  (across, along) = room_needed(load)
  xs = spread(rect.west + across, rect.east - across)
  ys = spread(rect.south + along, rect.north - along)
  middle = rect.middle()
  xs.flat_map(x => ys.map(y => Point { x, y })).sorted_by(spot => spot.distance(middle))
}

// Returns evenly spaced positions that include both ends and the middle.
fn spread(low: Int, high: Int) -> List<Int> {
  if low > high { return [] }
  gaps = 2 * spots_each_way
  var positions = List.filled_by(gaps + 1, i => low + (high - low) * i / gaps)
  positions.dedup()
  positions
}
