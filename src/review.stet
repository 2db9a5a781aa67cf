// Works out all that there is to say about a sketch.
import ./geometry { Point }
import ./handover { Offer }
import ./lift { Job }
import ./plan { Plan }
import ./steps { Step }
import ./trouble { Trouble }

pub type Missing = crane | load | path

// One crane's part of a lift. `capacity` is the least that its chart allows on the way.
pub data Stage { crane: Size, path: List<Point>, steps: List<Step>, capacity: Int }

// A safe way to make the lift. It has one stage, or two if there's a handover.
pub data Route { stages: List<Stage>, handover: Offer? = none }

pub type Review =
  | incomplete(Missing)
  | allowed(Route)
  | forbidden(troubles: List<Trouble>, options: List<Route>)

// Returns the lifting crane's job, once the sketch has a crane and a load.
pub fn job_of(sketch: Plan) -> Job? {
  if sketch.cranes.is_empty() { return none }
  Job {
    areas: sketch.areas,
    cranes: sketch.cranes,
    crane_index: sketch.lifting_crane,
    load: try sketch.load,
  }
}

pub fn of(sketch: Plan) -> Review {
  claim if result is :allowed(_) {
    job_of(sketch) is some(job) and lift.is_safe_lift(job, sketch.path)
  }

  if sketch.cranes.is_empty() { return :incomplete(:crane) }
  job = job_of(sketch) else return :incomplete(:load)
  if sketch.path.size < 2 { return :incomplete(:path) }
  findings = job.findings(sketch.path)
  if findings.is_empty() { return :allowed(Route { stages: [stage(job, sketch.path)] }) }
  :forbidden(trouble.locate(job, findings), other_routes(job, sketch.path))
}

// A lift with no handover comes first. Handovers that begin with another crane are a last resort.
fn other_routes(job: Job, path: [Point]) -> List<Route> {
  require path.size >= 2

  var routes = List<Route>()
  for index in 0..job.cranes.size {
    other = job.with_crane(index)
    if other.findings(path).is_empty() { routes.push(Route { stages: [stage(other, path)] }) }
  }

  routes.append(handovers(job, path))
  if not routes.is_empty() { return routes }
  for index in 0..job.cranes.size {
    if index != job.crane_index { routes.append(handovers(job.with_crane(index), path)) }
  }

  routes
}

fn handovers(first: Job, path: [Point]) -> List<Route> {
  require path.size >= 2

  var routes = List<Route>()
  for offer in handover.offers(first, path) {
    second = first.with_crane(offer.second_crane)

    // There's no point in moving the load within its own area for a crane that can do it all.
    if first.areas[offer.landing].rect.has(path[0]) and second.findings(path).is_empty() {
      continue
    }

    routes.push(Route {
      stages: [stage(first, offer.way_in), stage(second, offer.way_out)],
      handover: offer,
    })
  }

  routes
}

fn stage(job: Job, path: [Point]) -> Stage {
  proved require lift.is_safe_lift(job, path)

  capacity = geometry.legs(path).filter_map(leg => job.capacity(leg)).min()
    else panic("a safe lift is within the chart")
  Stage { crane: job.crane_index, path, steps: steps.for_lift(job, path), capacity }
}
