// Looks for landing areas where one crane can set the load down for another to take over.
import ./chart
import ./geometry { Leg, Point, Rect }
import ./lift { Fault, Job }
import ./load { Load }
import ./plan { Area }

// How far from its spot the steps may land the load.
const margin = 2

// A landing area is tried on a grid of spots, with gaps of at most 0.5 m if it's up to 50 m a side.
// So no square of 0.5 m falls between them.
const widest_gap = 5
const fewest_gaps_each_way = 20
const most_gaps_each_way = 50

// The first crane carries the load along `way_in` to `spot`, and the second takes it along
// `way_out`. They leave out `skipped` of the drawn points.
pub data Offer {
  landing: Size,
  second_crane: Size,
  spot: Point,
  way_in: List<Point>,
  way_out: List<Point>,
  skipped: Int,
}

// Two cranes take the load from the path's start to its end, by way of a landing area, and each
// half is a safe lift.
pub spec fn is_sound(first: Job, path: [Point], offer: Offer) -> Bool {
  offer.second_crane < first.cranes.size
    and offer.second_crane != first.crane_index
    and first.areas.get(offer.landing) is some(area)
    and area.kind is :landing(height)
    and holds_load(area.rect, offer.spot, first.load)
    and lift.resting_height(first.areas, offer.spot) == height
    and offer.way_in.first() == path.first()
    and offer.way_in.last() == offer.spot
    and offer.way_out.first() == offer.spot
    and offer.way_out.last() == path.last()
    and is_detour_from(path, offer)
    and lift.is_safe_lift(first, offer.way_in)
    and lift.is_safe_lift(Job { ..first, crane_index: offer.second_crane }, offer.way_out)
}

// The load's whole outline is 0.2 m inside every edge of the rectangle, whichever way it may turn.
pub spec fn holds_load(rect: Rect, spot: Point, load: Load) -> Bool {
  across = 2 * (min(spot.x - rect.west, rect.east - spot.x) - 2)
  along = 2 * (min(spot.y - rect.south, rect.north - spot.y) - 2)
  least = min(across, along)
  match load.facing {
    :any => least >= 0 and least * least >= load.length * load.length + load.width * load.width
    :east_west => across >= load.length and along >= load.width
    :north_south => across >= load.width and along >= load.length
  }
}

// Apart from the spot, the two ways are the start and the end of the drawn path, and `skipped` is
// the number of points between those.
pub spec fn is_detour_from(path: [Point], offer: Offer) -> Bool {
  (before, after) = (offer.way_in.size - 1, offer.way_out.size - 1)
  before >= 1
    and after >= 1
    and offer.skipped >= 0
    and before + offer.skipped + after == path.size
    and offer.way_in[..before] == path[..before]
    and offer.way_out[1..] == path[path.size - after..]
}

// The harm to rule out: a load that lands up to 0.2 m from the spot, where one of the cranes can't
// lift it.
pub spec fn both_can_carry(first: Job, offer: Offer) -> Bool {
  weight = first.load.weight + first.load.sling_weight
  every index, crane in first.cranes {
    if index == first.crane_index or index == offer.second_crane {
      chart.allows(crane.chart, offer.spot.span_around(2, crane.at), weight)
    }
  }
}

// Returns an offer for each landing area and second crane that work, the nearest to the drawn path
// first.
pub fn offers(first: Job, path: [Point]) -> List<Offer> {
  require path.size >= 2
  claim every offer in result {
    is_sound(first, path, offer) and both_can_carry(first, offer)
  }

  found = proposals(first, path)
  for i, offer in found {
    invariant every done in found[..i] {
      is_sound(first, path, done) and both_can_carry(first, done)
    }

    if not passes_check(first, path, offer) { panic("the search proposed an unsafe handover") }
  }

  found
}

// The search isn't proved, so what it finds gets the same check as any other lift.
fn passes_check(first: Job, path: [Point], offer: Offer) -> Bool {
  claim if result {
    is_sound(first, path, offer) and both_can_carry(first, offer)
  }

  if offer.second_crane >= first.cranes.size or offer.second_crane == first.crane_index {
    return false
  }

  second = first.with_crane(offer.second_crane)
  first.areas.get(offer.landing) is some(area)
    and area.kind is :landing(height)
    and fits(area.rect, offer.spot, first.load)
    and lift.resting_height(first.areas, offer.spot) == height
    and keeps_to(path, offer)
    and can_hold(first, offer.spot)
    and can_hold(second, offer.spot)
    and can_carry(first, offer.way_in, path.first(), offer.spot)
    and can_carry(second, offer.way_out, offer.spot, path.last())
}

fn fits(rect: Rect, spot: Point, load: Load) -> Bool {
  claim if result { holds_load(rect, spot, load) }

  (across, along) = room_needed(load)
  rect.west + across <= spot.x <= rect.east - across
    and rect.south + along <= spot.y <= rect.north - along
}

// Returns how far east and north of a spot the landing area has to reach. That's the load's outline
// with the margin in place of its gap.
fn room_needed(load: Load) -> (Int, Int) {
  outline = load.outline()
  around = outline.radius - load.side_gap + margin
  (outline.half_width + around, outline.half_depth + around)
}

fn keeps_to(path: [Point], offer: Offer) -> Bool {
  claim if result { is_detour_from(path, offer) }

  (exit, entry) = (offer.way_in.size - 2, path.size - offer.way_out.size + 1)
  0 <= exit < entry < path.size
    and offer.skipped == entry - exit - 1
    and offer.way_in[..exit + 1] == path[..exit + 1]
    and offer.way_out[1..] == path[entry..]
}

fn can_hold(job: Job, spot: Point) -> Bool {
  crane = job.crane()
  crane.chart.can_carry(spot.span_around(margin, crane.at), job.load.gross_weight())
}

fn can_carry(job: Job, way: [Point], start: Point?, end: Point?) -> Bool {
  way.size >= 2 and way.first() == start and way.last() == end and job.faulty_legs(way).is_empty()
}

// Tries legs for one crane. Nearby legs tend to fail for the same reason, so it tests the faults
// that it has met before it goes through the whole deck.
type Scout {
  job: Job,
  obstacles: List<Area>,  // only these can forbid a leg
  reached: Size,          // it can follow the path from the start as far as this point
  first_entry: Size,      // and from this one to the end
  suspects: List<Fault> = [],
}

fn Scout.new(job: Job, path: [Point]) -> Scout {
  is_blocked = geometry.legs(path).map(leg => not job.leg_faults(leg).is_empty())
  Scout {
    job,
    obstacles: job.areas.filter(area => job.crane().boom is not none or not job.can_clear(area)),
    reached: is_blocked.find(true) else is_blocked.size,
    first_entry: (is_blocked.find_last_where(flag => flag) else -1) + 1,
  }
}

fn Scout.is_free(edit self, from: Point, to: Point) -> Bool {
  leg = Leg { from, to }
  if @rules_out(leg) { return false }
  fault = Job { ..@job, areas: @obstacles }.leg_faults(leg).first() else return true
  @suspects.push(fault)
  false
}

fn Scout.rules_out(self, leg: Leg) -> Bool {
  job = Job { ..@job, areas: @obstacles }
  @suspects.any(fault => job.repeats(leg, fault))
}

// A fault at the spot itself would forbid every leg to it.
fn Scout.may_serve(self, spot: Point) -> Bool {
  can_hold(@job, spot) and not @rules_out(Leg.at(spot))
}

// Whether it could go the offer's whole way by itself.
fn Scout.can_go_alone(edit self, path: [Point], offer: Offer) -> Bool {
  (exit, entry) = (offer.way_in.size - 2, path.size - offer.way_out.size + 1)
  exit <= @reached
    and entry >= @first_entry
    and @is_free(path[exit], offer.spot)
    and @is_free(offer.spot, path[entry])
}

// A spot in a landing area where the first crane can set the load down, and the last drawn point
// that it can come from.
type Stopover { landing: Size, spot: Point, last_exit: Size }

fn proposals(first: Job, path: [Point]) -> List<Offer> {
  var takers = takers_for(first, path)
  if takers.is_empty() or not first.end_faults(path[0], :pick_up).is_empty() { return [] }
  var giver = Scout.new(first, path), found = List<Offer>()
  for landing, area in first.areas {
    if area.kind is :landing(_) {
      found.append(offers_in(edit giver, edit takers, path, landing))
    }
  }

  found.sorted_by(offer => offer.cost())
}

// Keeping the drawn points matters most, and then the distance.
fn Offer.cost(self) -> (Int, F64) {
  (@skipped, geometry.length(@way_in) + geometry.length(@way_out))
}

// Returns the other cranes that could set the load down at the path's end.
fn takers_for(first: Job, path: [Point]) -> List<Scout> {
  end = path[path.size - 1]
  var takers = List<Scout>()
  for crane in 0..first.cranes.size {
    job = first.with_crane(crane)
    if crane != first.crane_index and job.faulty_legs([end, end]).is_empty() {
      takers.push(Scout.new(job, path))
    }
  }

  takers
}

// For each taker, chooses the first of the spots that keep the most drawn points.
fn offers_in(edit giver: Scout, edit takers: [Scout], path: [Point], landing: Size) -> List<Offer> {
  var best = List<Offer?>.filled(takers.size, none)
  for spot in spots(giver.job.areas[landing].rect, giver.job.load) {
    var seekers = List<Size>()
    for i, taker in takers {
      if best[i]?.skipped != 0 and taker.may_serve(spot) { seekers.push(i) }
    }

    // Trying the stopover is the slow part, so it's done once, and only if it could be of use.
    if seekers.is_empty() { continue }
    stopover = stopover_at(edit giver, path, landing, spot) else continue
    for i in seekers {
      to_beat = best[i]?.skipped else path.size
      offer = offer_at(edit giver, edit takers[i], path, stopover, to_beat) else continue
      if not gains_nothing(edit giver, edit takers[i], path, offer) { best[i] = offer }
    }
  }

  best.filter_map(offer => offer)
}

fn stopover_at(edit giver: Scout, path: [Point], landing: Size, spot: Point) -> Stopover? {
  job = giver.job
  if not giver.may_serve(spot) { return none }
  exits = path[..min(giver.reached + 1, path.size - 1)]
  last_exit = try exits.find_last_where(exit => giver.is_free(exit, spot))
  if job.areas[landing].top() != lift.resting_height(job.areas, spot) { return none }
  if job.end_faults(spot, :set_down).is_empty() {
    Stopover { landing, spot, last_exit }
  } else {
    none
  }
}

// There's no point in moving the load within the area where it starts or ends, if one crane could
// do it all.
fn gains_nothing(edit giver: Scout, edit taker: Scout, path: [Point], offer: Offer) -> Bool {
  (area, last) = (giver.job.areas[offer.landing].rect, path.size - 1)
  if area.has(path[0]) and taker.reached == last { return true }
  if not area.has(path[0]) and not area.has(path[last]) { return false }
  giver.can_go_alone(path, offer) or taker.can_go_alone(path, offer)
}

// Returns the way by one stopover that leaves out the fewest drawn points, if that's under
// `to_beat`. If several legs could bend to it, chooses the shortest way.
fn offer_at(
  edit giver: Scout,
  edit taker: Scout,
  path: [Point],
  stopover: Stopover,
  to_beat: Int,
) -> Offer? {
  spot = stopover.spot
  var best: Offer? = none
  for entry in max(taker.first_entry, 1)..min(stopover.last_exit + 1 + to_beat, path.size) {
    if not taker.is_free(spot, path[entry]) { continue }
    exits = path[..min(entry, stopover.last_exit + 1)]
    exit = exits.find_last_where(point => giver.is_free(point, spot)) else continue
    offer = Offer {
      landing: stopover.landing,
      second_crane: taker.job.crane_index,
      spot,
      way_in: path[..exit + 1] + [spot],
      way_out: [spot] + path[entry..],
      skipped: entry - exit - 1,
    }

    is_beaten = best is some(rival) and rival.cost() <= offer.cost()
    if offer.skipped < to_beat and not is_beaten { best = offer }

    // A later entry would only leave out more.
    if entry > stopover.last_exit { break }
  }

  best
}

// Returns places where the load has its margin inside the rectangle, from the middle outward.
fn spots(rect: Rect, load: Load) -> List<Point> {
  (across, along) = room_needed(load)
  xs = spread(rect.west + across, rect.east - across)
  ys = spread(rect.south + along, rect.north - along)
  middle = rect.middle()
  xs.flat_map(x => ys.map(y => Point { x, y })).sorted_by(spot => spot.distance(middle))
}

// Returns evenly spaced positions that include both ends and the middle.
fn spread(low: Int, high: Int) -> List<Int> {
  if low > high { return [] }
  gaps = 2 * (high - low).ceil_div(2 * widest_gap).clamp(fewest_gaps_each_way, most_gaps_each_way)
  var positions = List.filled_by(gaps + 1, i => low + (high - low) * i / gaps)
  positions.dedup()
  positions
}
