// Decides whether one crane may carry the load along a path, and if not, why.
part lift_rules

import ./chart
import ./geometry { Leg, Outline, Point, Rect, Span }
import ./load { Load }
import ./plan { Area, Crane, Deck }
import ./sweep { Sweep }

// One of the deck's cranes, with the load on its hook.
pub data Job { deck: Deck, areas: [Area], cranes: [Crane], crane_index: Size, load: Load }
  where crane_index < cranes.size

pub table End | title: Str {
  pick_up     | "pick-up"
  set_down    | "set-down"
}

// What a load stands on, or is flown over: the bare deck, or the area at this position in the
// sketch.
pub type Surface = deck | area(Size)

// Areas and cranes are named by their positions in the sketch.
pub type Fault =
  | too_near
  | too_far
  | too_heavy
  | too_high(over: Surface)  // the hook can't hold the height that clears this
  | hits_area(Size)
  | hits_crane(Size)
  | boom_hits_area(Size)
  | boom_hits_crane(Size)
  | load_hits_boom(over: Surface)  // at the height that clears this
  | no_room(Size)                  // an area is in the way of picking up or setting down
  | no_support(End)

// A fault, and the whole leg that it forbids. A fault at an end has a leg of no length.
pub data FaultyLeg { leg: Leg, fault: Fault }

pub fn Job.crane(self) -> read Crane { @cranes[@crane_index] }

pub fn Job.with_crane(self, crane_index: Size) -> Job { Job { ..self, crane_index } }

pub fn Job.span(self, leg: Leg) -> Span { leg.span_from(@crane().at) }

// Returns the height at which the load's underside clears a surface.
pub fn Job.height_over(self, over: Surface) -> Int {
  :area(index) = over else return @load.under_gap
  (@areas[index].top() else panic("no load is flown over a zone")) + @load.under_gap
}

// Returns how high the boom has to be over a load that's flown at that height.
pub fn Job.needed_over_load(self, over: Surface) -> Int {
  @height_over(over) + @load.height + @load.under_gap
}

// The highest that the load's underside can be held all along a leg.
pub fn Job.ceiling(self, leg: Leg) -> Int { @crane().hook_limit(leg) - @load.hanging_height() }

fn Job.passes_over(self, leg: Leg, rect: Rect) -> Bool {
  claim result or load_keeps_off(self, leg, rect)

  // Most things are far off, and that's quicker to see than the outline is to work out.
  distance = @load.length + @load.width + @load.side_gap
  if leg.is_well_off(rect, distance) {
    proof geometry.well_off_is_clear(leg, @load.outline(), rect, distance)
    return false
  }

  not geometry.clears(leg.from, leg.to, leg.to, @load.outline(), rect)
}

// The boom sweeps the triangle between the crane and the leg.
fn Job.boom_passes_over(self, leg: Leg, rect: Rect) -> Bool {
  claim result or boom_keeps_off(self, leg, rect)

  not geometry.clears(@crane().at, leg.from, leg.to, Outline { radius: @load.side_gap }, rect)
}

fn Job.passes_over_crane(self, leg: Leg, crane: Crane) -> Bool {
  claim result or load_keeps_off_crane(self, leg, crane)

  pedestal = crane.pedestal()
  proof geometry.clear_of_whole_square(
    leg.from,
    leg.to,
    leg.to,
    @load.outline(),
    pedestal,
    crane.at,
    crane.pedestal_width,
  )
  @passes_over(leg, pedestal)
}

fn Job.boom_passes_over_crane(self, leg: Leg, crane: Crane) -> Bool {
  claim result or boom_keeps_off_crane(self, leg, crane)

  pedestal = crane.pedestal()
  proof geometry.clear_of_whole_square(
    @crane().at,
    leg.from,
    leg.to,
    Outline { radius: @load.side_gap },
    pedestal,
    crane.at,
    crane.pedestal_width,
  )
  @boom_passes_over(leg, pedestal)
}

// Returns the chart's least capacity over the part of the leg that the crane can reach.
pub fn Job.capacity(self, leg: Leg) -> Int? {
  claim if is_within_chart(self, leg) {
    result is some(most)
      and most >= @load.gross_weight()
      and chart.allows(@crane().chart, @span(leg), most)
  }

  (span, limits) = (@span(leg), @crane().chart)
  (near, far) = (max(span.near, limits.min_radius()), min(span.far, limits.max_radius()))
  if near > far { none } else { limits.capacity(Span { near, far }) }
}

// Whether Highest hook is enough to lift the load over the area. A boom may still be too low.
pub fn Job.can_clear(self, area: Area) -> Bool {
  area.top() is some(top) and top + @load.under_gap + @load.hanging_height() <= @crane().hook_height
}

fn Job.hits(self, leg: Leg, area: Area) -> Bool {
  claim result or @can_clear(area) or not @passes_over(leg, area.rect)

  if not @can_clear(area) { return @passes_over(leg, area.rect) }
  @crane().boom is not none
    and @passes_over(leg, area.rect)
    and area.top() is some(top)
    and @crane().sweep(leg) is some(sloping)
    and sloping.is_too_low(
      :hook_over(area.rect, @load.outline()),
      top + @load.under_gap + @load.hanging_height(),
    )
}

fn Job.boom_hits(self, leg: Leg, area: Area) -> Bool {
  claim if is_within_chart(self, leg) and not result { boom_is_clear_of(self, leg, area) }

  match area.kind {
    :equipment(top) | :landing(top) => match @crane().sweep(leg) {
      some(sloping) =>
        sloping.is_too_low(:boom_over(area.rect, @load.side_gap), top + @load.under_gap)
      none => top >= @crane().hook_height and @boom_passes_over(leg, area.rect)
    }
    :zone(zone) => not zone.is_open_to_boom and @boom_passes_over(leg, area.rect)
  }
}

// Returns the height of what the load stands on at a point: the highest thing under its centre.
pub fn resting_height(areas: [Area], point: Point) -> Int {
  claim result == 0 or any area in areas { area.rect.has(point) and area.top() == result }
  claim every area in areas {
    if area.rect.has(point) and area.top() is some(top) { top <= result }
  }

  :area(index) = surface_under(areas, point) else return 0
  areas[index].top() else panic("a load doesn't stand on a zone")
}

// Returns the highest thing under a point, which needn't bear the load. It's the first of any that
// tie, and only the deck if there's no area but a zone.
pub fn surface_under(areas: [Area], point: Point) -> Surface {
  claim if result is :area(i) {
    i < areas.size and areas[i].rect.has(point) and areas[i].top() is not none
  }

  claim every area in areas {
    if area.rect.has(point) and area.top() is some(top) {
      result is :area(i) and areas.get(i)?.top() is some(highest) and top <= highest
    }
  }

  var found: Surface = :deck, highest = -1
  for i, area in areas {
    invariant if found is :area(at) {
      at < i and areas[at].top() == highest and areas[at].rect.has(point)
    } else {
      highest == -1
    }

    if area.rect.has(point) and area.top() is some(top) and top > highest {
      (found, highest) = (:area(i), top)
    }
  }

  found
}

// Returns the first area that bears the load's base at a point, or else the deck if that does.
// Returns none if nothing does. Two things side by side don't add up.
pub fn Job.support(self, point: Point) -> Surface? {
  claim (result is not none) == can_be_borne(self, point)
  claim if result is some(surface) { is_first_to_bear(self, surface, point) }

  height = resting_height(@areas, point)
  first = @areas.find_where(area => area.top() == height and @base_fits(area.rect, point))
  if first is some(index) { return :area(index) }
  if height == 0 and @base_fits(@deck.rect(), point) { :deck } else { none }
}

fn Job.base_fits(self, rect: Rect, point: Point) -> Bool {
  claim result == can_lie_on(rect, point, @load)

  // Either way round, the base lies on the rectangle just when two opposite corners do.
  proof corners_decide(rect, point, @load.length, @load.width)
  proof corners_decide(rect, point, @load.width, @load.length)

  // The longest sides that fit, if they overhang each edge by half a decimetre.
  across = 2 * min(point.x - rect.west, rect.east - point.x) + 1
  along = 2 * min(point.y - rect.south, rect.north - point.y) + 1
  fits_east_west = @load.length <= across and @load.width <= along
  fits_north_south = @load.width <= across and @load.length <= along
  match @load.facing {
    :any => fits_east_west or fits_north_south
    :east_west => fits_east_west
    :north_south => fits_north_south
  }
}

pub fn Job.has_fault(self, leg: Leg, fault: Fault) -> Bool {
  match fault {
    :too_near => @span(leg).near < @crane().chart.min_radius()
    :too_far => @span(leg).far > @crane().chart.max_radius()
    :too_heavy => @capacity(leg) is some(most) and @load.gross_weight() > most
    :too_high(over) => @height_over(over) > @ceiling(leg)
    :hits_area(i) => @hits(leg, @areas[i])
    :hits_crane(i) => @passes_over_crane(leg, @cranes[i])
    :boom_hits_area(i) => @boom_hits(leg, @areas[i])
    :boom_hits_crane(i) => i != @crane_index and @boom_passes_over_crane(leg, @cranes[i])
    :load_hits_boom(over) => @crane().sweep(leg) is some(sloping)
      and sloping.is_too_low(:boom_over_load(@load.outline()), @needed_over_load(over))
    :no_room(i) => @areas[i].top() is some(top)
      and @passes_over(leg, @areas[i].rect)
      and top > resting_height(@areas, leg.from)
    :no_support(_) => @support(leg.from) is none
  }
}

// Whether a fault that was found on another leg forbids this one too. It takes more than
// `has_fault`, which supposes that the load is flown at the other leg's height.
pub fn Job.repeats(self, leg: Leg, fault: Fault) -> Bool {
  if fault is :too_high(:area(i)) | :load_hits_boom(:area(i))
      and not @passes_over(leg, @areas[i].rect) {
    return false
  }

  @has_fault(leg, fault)
}

// Returns what forbids carrying the load along a leg.
pub fn Job.leg_faults(self, leg: Leg) -> List<Fault> {
  claim if result.is_empty() { is_safe_leg(self, leg) }

  in_the_way = @area_faults(leg) + @crane_faults(leg)
  @chart_faults(leg) + @height_faults(leg, in_the_way) + in_the_way
}

// Returns what forbids flying the whole leg at one height, apart from what's `in_the_way` already.
fn Job.height_faults(self, leg: Leg, in_the_way: [Fault]) -> List<Fault> {
  claim if result.is_empty() and in_the_way.is_empty() {
    @load.under_gap + @load.hanging_height() <= @crane().hook_height
  }

  claim if result.is_empty() and in_the_way.is_empty() and is_within_chart(self, leg) {
    is_under_boom(self, leg, @travel_height(leg))
  }

  // Under a level boom, a height that the hook can reach anywhere is one that it can hold.
  if @crane().boom is none {
    return if @has_fault(leg, :too_high(:deck)) { [:too_high(:deck)] } else { [] }
  }

  over = @highest_under(leg)
  is_blocked = in_the_way.any(fault => fault is :hits_area(_) | :hits_crane(_))
  var faults = List<Fault>()
  if not is_blocked and @has_fault(leg, :too_high(over)) { faults.push(:too_high(over)) }

  // The load never gets to the height that would clear something that it hits.
  top = @height_over(over) - @load.under_gap
  is_flown = not in_the_way.any(fault => fault is :hits_area(i) and @areas[i].top() == top)
  if is_flown and @has_fault(leg, :load_hits_boom(over)) { faults.push(:load_hits_boom(over)) }
  faults
}

fn Job.chart_faults(self, leg: Leg) -> List<Fault> {
  claim if result.is_empty() { is_within_chart(self, leg) }

  var faults = List<Fault>()
  if @has_fault(leg, :too_near) { faults.push(:too_near) }
  if @has_fault(leg, :too_far) { faults.push(:too_far) }
  if @has_fault(leg, :too_heavy) { faults.push(:too_heavy) }
  faults
}

// The boom is only mentioned where the load itself gets by.
fn Job.area_faults(self, leg: Leg) -> List<Fault> {
  claim if result.is_empty() { is_clear_at_height(self, leg, @travel_height(leg)) }
  claim if result.is_empty() and @load.under_gap + @load.hanging_height() <= @crane().hook_height {
    is_within_hook(self, @travel_height(leg))
  }

  claim if result.is_empty() and is_within_chart(self, leg) {
    every area in @areas { boom_is_clear_of(self, leg, area) }
  }

  var faults = List<Fault>()
  for i in 0..@areas.size {
    invariant if faults.is_empty() {
      every area in @areas[..i] {
        (@can_clear(area) or not @passes_over(leg, area.rect))
          and (not is_within_chart(self, leg) or boom_is_clear_of(self, leg, area))
      }
    }

    if @has_fault(leg, :hits_area(i)) {
      faults.push(:hits_area(i))
    } else if @has_fault(leg, :boom_hits_area(i)) {
      faults.push(:boom_hits_area(i))
    }
  }

  faults
}

fn Job.crane_faults(self, leg: Leg) -> List<Fault> {
  claim if result.is_empty() {
    every i in 0..@cranes.size { is_clear_of_crane(self, leg, i) }
  }

  var faults = List<Fault>()
  for i in 0..@cranes.size {
    if @has_fault(leg, :hits_crane(i)) {
      faults.push(:hits_crane(i))
    } else if @has_fault(leg, :boom_hits_crane(i)) {
      faults.push(:boom_hits_crane(i))
    }
  }

  faults
}

// Returns what forbids picking the load up at a point, or setting it down there.
pub fn Job.end_faults(self, point: Point, end: End) -> List<Fault> {
  claim if result.is_empty() { can_stand(self, point) }

  var faults = List<Fault>()
  for i in 0..@areas.size {
    if @has_fault(Leg.at(point), :no_room(i)) { faults.push(:no_room(i)) }
  }

  if @has_fault(Leg.at(point), :no_support(end)) { faults.push(:no_support(end)) }
  faults
}

// Returns all that forbids the lift, leg by leg.
pub fn Job.faulty_legs(self, path: [Point]) -> List<FaultyLeg> {
  require path.size >= 2
  claim if result.is_empty() { is_safe_lift(self, path) }

  (start, end) = (path[0], path[path.size - 1])
  var found = @end_faults(start, :pick_up).map(fault => FaultyLeg { leg: Leg.at(start), fault })
  for i in 1..path.size {
    invariant if found.is_empty() {
      can_stand(self, start) and every done in 1..i {
        is_safe_leg(self, Leg { from: path[done - 1], to: path[done] })
      }
    }

    leg = Leg { from: path[i - 1], to: path[i] }
    found.append(@leg_faults(leg).map(fault => FaultyLeg { leg, fault }))
  }

  found + @end_faults(end, :set_down).map(fault => FaultyLeg { leg: Leg.at(end), fault })
}

// Returns the lowest height at which the load's underside clears everything along a leg.
pub fn Job.travel_height(self, leg: Leg) -> Int {
  claim result >= @load.under_gap
  claim every area in @areas {
    if area.top() is some(top) and @passes_over(leg, area.rect) { result >= top + @load.under_gap }
  }

  claim result == @load.under_gap or any area in @areas {
    area.top() is some(top) and @passes_over(leg, area.rect) and result == top + @load.under_gap
  }

  @height_over(@highest_under(leg))
}

// Returns the highest area that the load passes over, or the deck if none is above that.
fn Job.highest_under(self, leg: Leg) -> Surface {
  claim if result is :area(i) {
    i < @areas.size and @areas[i].top() is not none and @passes_over(leg, @areas[i].rect)
  }

  claim every area in @areas {
    if area.top() is some(top) and @passes_over(leg, area.rect) { top <= top_of(self, result) }
  }

  var found: Surface = :deck, highest = 0
  for i, area in @areas {
    invariant if found is :area(at) {
      at < i and @areas[at].top() == highest and @passes_over(leg, @areas[at].rect)
    } else {
      highest == 0
    }

    if area.top() is some(top) and top > highest and @passes_over(leg, area.rect) {
      (found, highest) = (:area(i), top)
    }
  }

  found
}
