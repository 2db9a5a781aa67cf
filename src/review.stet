// Works out all that there is to say about a sketch.
part review_rules

import ./chart
import ./geometry { Leg, Point }
import ./handover { Offer }
import ./lift { Job, Surface }
import ./plan { Plan }
import ./steps { Step }
import ./blame { FaultyStretch }

pub type Missing = crane | load | path

// One crane's part of a lift. `capacity` is the least that its chart allows on the way.
pub data Stage {
  crane: Size,
  path: List<Point>,
  steps: List<Step>,
  capacity: Int,
  from: Surface,  // what the load is lifted from
  onto: Surface,  // and what it's set down on
}

// A safe way to make the lift. It has one stage, or two if there's a handover.
pub data Route { stages: List<Stage>, handover: Offer? = none }

pub type Review =
  | incomplete(Missing)
  | allowed(Route)
  | forbidden(stretches: List<FaultyStretch>, options: List<Route>)

// There are none unless the lift is forbidden.
pub fn Review.faulty_stretches(self) -> [FaultyStretch] {
  if self is :forbidden(stretches, _) { stretches } else { [] }
}

// Returns the lifting crane's job, once the sketch has a crane and a load.
pub fn job_of(sketch: Plan) -> Job? {
  if sketch.cranes.is_empty() { return none }
  Job {
    deck: sketch.deck,
    areas: sketch.areas,
    cranes: sketch.cranes,
    crane_index: sketch.lifting_crane,
    load: try sketch.load,
  }
}

pub fn of(sketch: Plan) -> Review {
  claim (result is :incomplete(_))
    == (sketch.cranes.is_empty() or sketch.load is none or sketch.path.size < 2)
  claim has_right_routes(sketch, result)

  if sketch.cranes.is_empty() { return :incomplete(:crane) }
  job = job_of(sketch) else return :incomplete(:load)
  if sketch.path.size < 2 { return :incomplete(:path) }
  faulty_legs = job.faulty_legs(sketch.path)
  if faulty_legs.is_empty() {
    route = Route { stages: [stage(job, sketch.path)] }
    proof route_delivers(sketch, route)
    return :allowed(route)
  }

  options = other_routes(job, sketch.path)

  // Whichever cranes a route uses, its rules make it deliver the load.
  prove every route in options { delivers(sketch, route) }
  :forbidden(blame.locate(job, faulty_legs), options)
}

// A lift with no handover comes first. Handovers that begin with another crane are a last resort.
fn other_routes(job: Job, path: [Point]) -> List<Route> {
  require path.size >= 2
  claim every route in result {
    is_route(job, path, route) and not is_alone(job.crane_index, route)
  }

  var routes = List<Route>()
  for index in 0..job.cranes.size {
    if index == job.crane_index { continue }
    other = job.with_crane(index)
    if other.faulty_legs(path).is_empty() { routes.push(Route { stages: [stage(other, path)] }) }
  }

  routes.append(handovers(job, path))
  if not routes.is_empty() { return routes }
  for index in 0..job.cranes.size {
    invariant every route in routes {
      is_route(job, path, route) and not is_alone(job.crane_index, route)
    }

    if index != job.crane_index { routes.append(handovers(job.with_crane(index), path)) }
  }

  routes
}

fn handovers(first: Job, path: [Point]) -> List<Route> {
  require path.size >= 2
  claim every route in result { is_route(first, path, route) and route.handover is not none }

  var routes = List<Route>()
  for offer in handover.offers(first, path) {
    invariant every route in routes { is_route(first, path, route) and route.handover is not none }

    routes.push(route_by(first, path, offer))
  }

  routes
}

fn route_by(first: Job, path: [Point], offer: Offer) -> Route {
  proved require handover.is_sound(first, path, offer) and handover.both_can_carry(first, offer)
  claim is_route(first, path, result) and result.handover is not none

  second = first.with_crane(offer.second_crane)

  // Other areas may bear the load at the spot too, but the offer is of this one.
  bringing = Stage { ..stage(first, offer.way_in), onto: :area(offer.landing) }
  taking = Stage { ..stage(second, offer.way_out), from: :area(offer.landing) }
  Route { stages: [bringing, taking], handover: offer }
}

fn stage(job: Job, path: [Point]) -> Stage {
  proved require lift.is_safe_lift(job, path)
  claim result.path == path and is_stage_for(job, result)
  claim lift.is_first_to_bear(job, result.from, path[0])
    and lift.is_first_to_bear(job, result.onto, path[path.size - 1])

  Stage {
    crane: job.crane_index,
    path,
    steps: steps.for_lift(job, path),
    capacity: least_capacity(job, path),
    from: job.support(path[0]) else panic("a safe lift starts on a support"),
    onto: job.support(path[path.size - 1]) else panic("a safe lift ends on a support"),
  }
}

fn least_capacity(job: Job, path: [Point]) -> Int {
  proved require lift.is_safe_lift(job, path)
  claim result >= job.load.weight + job.load.sling_weight
    and is_allowed_all_along(job, path, result)

  var least = Int.max_value()
  for i in 1..path.size {
    invariant least >= job.load.weight + job.load.sling_weight
    invariant is_allowed_all_along(job, path[..i], least)

    leg = Leg { from: path[i - 1], to: path[i] }
    least = min(least, job.capacity(leg) else panic("a safe lift is within the chart"))
  }

  least
}
