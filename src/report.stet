// Puts a review into words.
import ./geometry { Leg, Point }
import ./lift { Fault, Job, Surface }
import ./load { Facing }
import ./plan { Plan }
import ./review { Missing, Review, Route, Stage }
import ./steps { Step }
import ./sweep { Hazard }
import ./blame { FaultyStretch }
import ./units { metres, tonnes }

// An entry in the list beside the map, which is about `crane` with its load over `at`.
pub data Item {
  heading: Text? = none,
  caution: Text? = none,  // goes under the heading, and applies to all of that crane's steps
  tag: Text,
  lines: List<Text>,
  crane: Size,
  at: Point,
}

// Returns the verdict's word and its sentence. `option` is shown in place of a forbidden lift.
pub fn verdict(sketch: Plan, outcome: Review, option: Size?) -> (Text, Text) {
  match outcome {
    :incomplete(missing) => ("SKETCH", advice(missing))
    :allowed(route) => ("ALLOWED", summary(sketch, route))
    :forbidden(_, options) if option is some(index) =>
      ("OPTION {index + 1} of {options.size}", summary(sketch, options[index]))
    :forbidden(_, _) =>
      ("FORBIDDEN", "{sketch.cranes[sketch.lifting_crane].name} can't make this lift.")
  }
}

table advice(missing: Missing) -> Str {
  :crane => "Move the cursor to a crane's place, and press c."
  :load  => "Press w to enter the load."
  :path  => "Press Space at the pick-up, at each turn and at the set-down."
}

// The letter that marks a fault on the map.
pub table letter(fault: Fault) -> Str {
  :too_near or :too_far                          => "R"
  :too_heavy                                     => "W"
  :too_high(_)                                   => "H"
  :hits_area(_) or :hits_crane(_) or :no_room(_) => "X"
  :boom_hits_area(_) or :boom_hits_crane(_)      => "B"
  :load_hits_boom(_)                             => "B"
  :no_support(_)                                 => "S"
}

pub fn fault_items(job: Job, stretches: [FaultyStretch]) -> List<Item> {
  stretches.map(faulty => Item {
    tag: letter(faulty.fault),
    lines: [explanation(job, faulty), extent(faulty.stretch)],
    crane: job.crane_index,
    at: faulty.stretch.from,
  })
}

fn extent(stretch: Leg) -> Text {
  if stretch.from == stretch.to { return "At {stretch.from.label()}" }
  "{stretch.from.label()} → {stretch.to.label()}"
}

fn explanation(job: Job, found: FaultyStretch) -> Text {
  (crane, span) = (job.crane(), job.span(found.stretch))
  match found.fault {
    :too_near => "Too near: {metres(span.near)} m, but the chart starts at {metres(crane.chart.min_radius())} m."
    :too_far => "Out of reach: {metres(span.far)} m, but the chart ends at {metres(crane.chart.max_radius())} m."
    :too_heavy => {
      capacity = job.capacity(found.stretch) else panic("an overload is within the chart")
      "Too heavy: {tonnes(job.load.gross_weight())} t with slings, but the chart allows {tonnes(capacity)} t."
    }
    :too_high(over) => {
      shortfall = hook_shortfall(job, found.stretch, surface_name(job, over), job.height_over(over))
      can_fly_lower = job.height_over(:deck) <= job.ceiling(found.stretch)
      if can_fly_lower {
        "{shortfall} Add another path point, to fly this part lower."
      } else {
        shortfall
      }
    }
    :hits_area(i) => match job.areas[i].top() {
      some(_) => hook_shortfall(job, found.stretch, job.areas[i].name, job.height_over(:area(i)))
      none => "No-go zone: the load passes over {job.areas[i].name}."
    }
    :hits_crane(i) => "The load hits the pedestal of {job.cranes[i].name}."
    :boom_hits_area(i) if job.areas[i].kind is :zone(_) =>
      "No-go zone: the boom passes over {job.areas[i].name}."
    :boom_hits_area(i) if crane.boom is none => "The boom hits {job.areas[i].name}."
    :boom_hits_area(i) => {
      hazard: Hazard = :boom_over(job.areas[i].rect, job.load.side_gap)
      shortfall = boom_shortfall(job, found.stretch, hazard, job.height_over(:area(i)))
      "The boom hits {job.areas[i].name}: it {shortfall}."
    }
    :load_hits_boom(over) => {
      hazard: Hazard = :boom_over_load(job.load.outline())
      shortfall = boom_shortfall(job, found.stretch, hazard, job.needed_over_load(over))
      "The load would hit the boom, which {shortfall}."
    }
    :boom_hits_crane(i) => "The boom hits {job.cranes[i].name}."
    :no_room(i) => "No room for the load to stand: {job.areas[i].name} is in the way."
    :no_support(end) => {
      under = lift.surface_under(job.areas, found.stretch.from)
      "No support at the {end.title}: the load would overhang {surface_name(job, under)}."
    }
  }
}

fn hook_shortfall(job: Job, stretch: Leg, obstacle: Str, height: Int) -> Text {
  (needed, limit) = (height + job.load.hanging_height(), job.crane().hook_limit(stretch))
  "Too high: clearing {obstacle} needs the hook at {metres(needed)} m, but it stops at {metres(limit)} m."
}

fn boom_shortfall(job: Job, stretch: Leg, hazard: Hazard, needed: Int) -> Text {
  sloping = job.crane().sweep(stretch) else panic("only an entered boom slopes")
  "comes down to {metres(sloping.lowest(hazard, needed))} m, but needs {metres(needed)} m"
}

// The steps are numbered straight through a handover.
pub fn step_items(job: Job, route: Route) -> List<Item> {
  var items = List<Item>()
  for stage in route.stages {
    for i, step in stage.steps {
      items.push(Item {
        heading: if i == 0 { stage_heading(job, stage) } else { none },
        caution: if i == 0 { tag_line_caution(job.load.facing) } else { none },
        tag: "{items.size + 1}",
        lines: instructions(job, stage, step),
        crane: stage.crane,
        at: step.at,
      })
    }
  }

  items
}

fn stage_heading(job: Job, stage: Stage) -> Text {
  "{job.cranes[stage.crane].name}: {tonnes(job.load.gross_weight())} t of {tonnes(stage.capacity)} t allowed"
}

// A held load was only checked as it lies, so the lift may not be safe if it turns.
fn tag_line_caution(facing: Facing) -> Text? {
  if facing is :any { none } else { "Keep the load's length {facing.title} with tag lines." }
}

fn instructions(job: Job, stage: Stage, step: Step) -> List<Text> {
  (bearing, radius, height) =
    (degrees(step.pose.bearing), metres(step.pose.radius), metres(step.height))
  match step.motion {
    :hook_on => [
      "Hook on at {bearing}, {radius} m out",
      "From {surface_name(job, stage.from)} at {height} m",
    ]
    :hoist(rise) => [
      "Hoist {if rise > 0 { "up" } else { "down" }} {metres(rise.abs())} m to {height} m",
    ]
    :travel(swing, reach) => {
      var lines = List<Text>()
      if swing != 0 {
        lines.push(
          "Swing {if swing > 0 { "right" } else { "left" }} {degrees(swing.abs())} to {bearing}"
        )
      }

      if reach != 0 {
        verb = if swing == 0 { "Reach" } else { "and reach" }
        lines.push(
          "{verb} {if reach > 0 { "out" } else { "in" }} {metres(reach.abs())} m to {radius} m"
        )
      }

      lines
    }
    :set_down => ["Hoist down to {height} m", "Unhook on {surface_name(job, stage.onto)}"]
  }
}

fn degrees(tenths: Int) -> Text { "{tenths / 10}.{tenths % 10}°" }

fn surface_name(job: Job, surface: Surface) -> Text {
  match surface {
    :deck => "the deck"
    :area(i) => job.areas[i].name
  }
}

pub fn summary(sketch: Plan, route: Route) -> Text {
  first = sketch.cranes[route.stages[0].crane].name
  offer = route.handover else return "{first} can make the whole lift."
  (second, landing) = (sketch.cranes[offer.second_crane].name, sketch.areas[offer.landing].name)
  detour = if offer.skipped == 0 {
    ""
  } else {
    ", leaving out {offer.skipped.with_noun("path point", "path points")}"
  }

  "{first} hands over to {second} at {landing}{detour}."
}

// Returns none if each of the route's cranes has a boom entered.
pub fn level_boom_warning(sketch: Plan, route: Route) -> Text? {
  cranes = route.stages.map(stage => sketch.cranes[stage.crane])
  names = cranes.filter(crane => crane.boom is none).map(crane => crane.name)
  if names.is_empty() { none } else { "The boom was taken as level for {names.join(" and ")}." }
}

// Says how far a point is from a crane, and what its chart and its hook allow there.
pub fn reach(crane: plan.Crane, at: Point) -> Text {
  span = Leg.at(at).span_from(crane.at)
  match crane.chart.capacity(span) {
    some(capacity) => {
      limit = crane.hook_limit(Leg.at(at))
      "{crane.name}: {tonnes(capacity)} t at {metres(span.far)} m, hook {metres(limit)} m"
    }
    none if span.far > crane.chart.max_radius() => "{crane.name}: too far at {metres(span.far)} m"
    none => "{crane.name}: too near at {metres(span.near)} m"
  }
}
