// What makes a lift safe. The claims in lift.stet are stated in these terms.
part of lift

pub spec fn load_keeps_off(job: Job, leg: Leg, rect: Rect) -> Bool {
  geometry.is_clear_all_over(leg.from, leg.to, leg.to, job.load.outline(), rect)
}

pub spec fn boom_keeps_off(job: Job, leg: Leg, rect: Rect) -> Bool {
  pivot = job.cranes[job.crane_index].at
  geometry.is_clear_all_over(pivot, leg.from, leg.to, Outline { radius: job.load.side_gap }, rect)
}

// The chart allows the load and its slings at every radius that the leg passes through.
pub spec fn is_within_chart(job: Job, leg: Leg) -> Bool {
  crane = job.cranes[job.crane_index]
  chart.allows(crane.chart, leg.span_from(crane.at), job.load.weight + job.load.sling_weight)
}

// The hook can hold the load's underside at this height.
pub spec fn is_within_hook(job: Job, height: Int) -> Bool {
  height + job.load.height + job.load.sling_height <= job.cranes[job.crane_index].hook_height
}

// With its underside at this height, the load clears the deck and every area, and is over no zone.
pub spec fn is_clear_at_height(job: Job, leg: Leg, height: Int) -> Bool {
  height >= job.load.under_gap and every area in job.areas {
    load_keeps_off(job, leg, area.rect) or match area.kind {
      :equipment(top) | :landing(top) => height >= top + job.load.under_gap
      :zone(_) => false
    }
  }
}

// This reads the crane itself, so that a slip in `Crane.sweep` can't change it too.
spec fn sweep_of(job: Job, leg: Leg) -> Sweep? {
  crane = job.cranes[job.crane_index]
  Sweep { boom: try crane.boom, pivot: crane.at, chart: crane.chart, leg }
}

// With the load's underside at this height, an entered boom has room for the hook below its tip,
// and keeps both gaps from the load.
pub spec fn is_under_boom(job: Job, leg: Leg, height: Int) -> Bool {
  sloping = sweep_of(job, leg) else return true
  top = height + job.load.height
  sweep.holds_hook(sloping, top + job.load.sling_height)
    and sweep.passes_over_load(sloping, job.load.outline(), top + job.load.under_gap)
}

pub spec fn boom_is_clear_of(job: Job, leg: Leg, area: Area) -> Bool {
  match area.kind {
    :equipment(top) | :landing(top) => match sweep_of(job, leg) {
      some(sloping) =>
        sweep.passes_over(sloping, area.rect, job.load.side_gap, top + job.load.under_gap)
      none => top < job.cranes[job.crane_index].hook_height or boom_keeps_off(job, leg, area.rect)
    }
    :zone(zone) => zone.is_open_to_boom or boom_keeps_off(job, leg, area.rect)
  }
}

// The load keeps off a crane's pedestal, as wide as it was typed.
pub spec fn load_keeps_off_crane(job: Job, leg: Leg, crane: Crane) -> Bool {
  geometry.is_clear_of_square(
    leg.from,
    leg.to,
    leg.to,
    job.load.outline(),
    crane.at,
    crane.pedestal_width,
  )
}

pub spec fn boom_keeps_off_crane(job: Job, leg: Leg, crane: Crane) -> Bool {
  (pivot, boom) = (job.cranes[job.crane_index].at, Outline { radius: job.load.side_gap })
  geometry.is_clear_of_square(pivot, leg.from, leg.to, boom, crane.at, crane.pedestal_width)
}

pub spec fn is_clear_of_crane(job: Job, leg: Leg, index: Int) -> Bool {
  crane = job.cranes.get(index) else return true
  load_keeps_off_crane(job, leg, crane)
    and (index == job.crane_index or boom_keeps_off_crane(job, leg, crane))
}

pub spec fn is_safe_leg(job: Job, leg: Leg) -> Bool {
  height = job.travel_height(leg)
  is_within_chart(job, leg)
    and is_within_hook(job, height)
    and is_under_boom(job, leg, height)
    and is_clear_at_height(job, leg, height)
    and (every area in job.areas { boom_is_clear_of(job, leg, area) })
    and every i in 0..job.cranes.size { is_clear_of_crane(job, leg, i) }
}

// Nothing within the load's outline is higher than what it stands on.
pub spec fn has_room(job: Job, point: Point) -> Bool {
  every area in job.areas {
    if area.top() is some(top) and top > resting_height(job.areas, point) {
      load_keeps_off(job, Leg.at(point), area.rect)
    }
  }
}

// Every part of a base that's centred on the point is over the rectangle, but for its outer 0.05 m.
// Places are in half decimetres.
spec fn lies_on(rect: Rect, point: Point, across: Int, along: Int) -> Bool {
  every x: Int, y: Int {
    if -across < x - 2 * point.x < across and -along < y - 2 * point.y < along {
      is_over(rect, x, y)
    }
  }
}

spec fn is_over(rect: Rect, x: Int, y: Int) -> Bool {
  2 * rect.west <= x <= 2 * rect.east and 2 * rect.south <= y <= 2 * rect.north
}

proof fn corners_decide(rect: Rect, point: Point, across: Int, along: Int) {
  require across >= 1, along >= 1
  claim lies_on(rect, point, across, along)
    == (is_over(rect, 2 * point.x - across + 1, 2 * point.y - along + 1)
      and is_over(rect, 2 * point.x + across - 1, 2 * point.y + along - 1))
}

// The load's base lies on the rectangle, in some way that it may be turned.
spec fn can_lie_on(rect: Rect, point: Point, load: Load) -> Bool {
  (load.facing != :north_south and lies_on(rect, point, load.length, load.width))
    or (load.facing != :east_west and lies_on(rect, point, load.width, load.length))
}

// The surface is as high as where the load stands, and all of its base lies on it.
pub spec fn bears(job: Job, surface: Surface, point: Point) -> Bool {
  height = resting_height(job.areas, point)
  deck = Rect { west: 0, south: 0, east: job.deck.width, north: job.deck.depth }
  match surface {
    :deck => height == 0 and can_lie_on(deck, point, job.load)
    :area(i) => job.areas.get(i) is some(area)
      and area.top() == height
      and can_lie_on(area.rect, point, job.load)
  }
}

// Some one surface bears the load.
pub spec fn can_be_borne(job: Job, point: Point) -> Bool {
  opaque
  bears(job, :deck, point) or any i in 0..job.areas.size { bears(job, :area(i), point) }
}

// No earlier area would do, and it's only the deck if no area would.
pub spec fn is_first_to_bear(job: Job, surface: Surface, point: Point) -> Bool {
  earlier = if surface is :area(index) { index } else { job.areas.size }
  bears(job, surface, point) and every i in 0..earlier { not bears(job, :area(i), point) }
}

pub spec fn can_stand(job: Job, point: Point) -> Bool {
  has_room(job, point) and can_be_borne(job, point)
}

pub spec fn is_safe_lift(job: Job, path: [Point]) -> Bool {
  path.size >= 2
    and can_stand(job, path[0])
    and can_stand(job, path[path.size - 1])
    and every i in 1..path.size { is_safe_leg(job, Leg { from: path[i - 1], to: path[i] }) }
}

spec fn top_of(job: Job, surface: Surface) -> Int {
  if surface is :area(i) { job.areas.get(i)?.top() else 0 } else { 0 }
}
