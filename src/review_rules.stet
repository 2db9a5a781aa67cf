// What makes a route right for a sketch.
part of review

// An allowed lift is the one that was drawn, and no option is.
pub spec fn has_right_routes(sketch: Plan, review: Review) -> Bool {
  match review {
    :incomplete(_) => true
    :allowed(route) => is_route_for(sketch, route)
      and delivers(sketch, route)
      and is_alone(sketch.lifting_crane, route)
    :forbidden(_, options) => every route in options {
      is_route_for(sketch, route)
        and delivers(sketch, route)
        and not is_alone(sketch.lifting_crane, route)
    }
  }
}

// The stage is a safe lift for this job's crane, with the steps for it.
spec fn is_stage_for(job: Job, stage: Stage) -> Bool {
  stage.crane == job.crane_index
    and lift.is_safe_lift(job, stage.path)
    and steps.are_steps_for(job, stage.path, stage.steps)
    and stage.capacity >= job.load.weight + job.load.sling_weight
    and is_allowed_all_along(job, stage.path, stage.capacity)
}

spec fn is_allowed_all_along(job: Job, path: [Point], weight: Int) -> Bool {
  crane = job.cranes[job.crane_index]
  every i in 1..path.size {
    chart.allows(crane.chart, Leg { from: path[i - 1], to: path[i] }.span_from(crane.at), weight)
  }
}

// One crane follows the drawn path, or two make a sound handover. They may be any of the job's.
spec fn is_route(job: Job, path: [Point], route: Route) -> Bool {
  stages = route.stages
  if stages.is_empty() or stages[0].crane >= job.cranes.size { return false }
  first = Job { ..job, crane_index: stages[0].crane }
  is_stage_for(first, stages[0]) and names_supports(first, path, route) and match route.handover {
    none => stages.size == 1 and stages[0].path == path
    some(offer) => stages.size == 2
      and handover.is_sound(first, path, offer)
      and handover.both_can_carry(first, offer)
      and stages[0].path == offer.way_in
      and stages[1].path == offer.way_out
      and offer.second_crane < job.cranes.size
      and is_stage_for(Job { ..job, crane_index: offer.second_crane }, stages[1])
  }
}

// Each place that the route names bears the load. At a handover, both cranes name its landing area.
spec fn names_supports(job: Job, path: [Point], route: Route) -> Bool {
  first = route.stages.first() else return false
  last = route.stages.last() else return false
  path.size >= 2
    and lift.is_first_to_bear(job, first.from, path[0])
    and lift.is_first_to_bear(job, last.onto, path[path.size - 1])
    and if route.handover is some(offer) {
      first.onto == :area(offer.landing)
        and last.from == :area(offer.landing)
        and lift.bears(job, :area(offer.landing), offer.spot)
    }
}

// This reads the sketch itself, so that a slip in `job_of` can't change it too.
pub spec fn is_route_for(sketch: Plan, route: Route) -> Bool {
  load = sketch.load else return false
  if sketch.lifting_crane >= sketch.cranes.size { return false }
  job = Job {
    deck: sketch.deck,
    areas: sketch.areas,
    cranes: sketch.cranes,
    crane_index: sketch.lifting_crane,
    load,
  }

  is_route(job, sketch.path, route)
}

// This crane makes the lift with no handover.
pub spec fn is_alone(crane: Size, route: Route) -> Bool {
  route.handover is none and route.stages.first()?.crane == crane
}

// The harm to rule out: steps that fetch the load from the wrong place, or leave it in one, or have
// a second crane hook on where the first didn't put it.
pub spec fn delivers(sketch: Plan, route: Route) -> Bool {
  stages = route.stages
  stages.size >= 1
    and stages[0].steps.first()?.at == sketch.path.first()
    and stages[stages.size - 1].steps.last()?.at == sketch.path.last()
    and every i in 1..stages.size {
      stages[i - 1].steps.last() is some(left)
        and stages[i].steps.first() is some(taken)
        and (left.at, left.height) == (taken.at, taken.height)
    }
}

proof fn route_delivers(sketch: Plan, route: Route) {
  claim if is_route_for(sketch, route) { delivers(sketch, route) }
}
