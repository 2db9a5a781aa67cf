// Turns a safe path into what the crane's operator does.
//
// A swing at a fixed radius is an arc, and the path is made of straight lines. So a step swings and
// reaches together, and a leg is cut into steps that are short enough to stay on its line.
part step_rules

import ./geometry { Leg, Point }
import ./lift { Job }
import ./load { max_drift }

// Angles are in tenths of a degree, clockwise from north.
const full_turn = 3_600

// A step is tested at this many places, against a limit that leaves room for what's between them.
const samples = 32
const max_sampled_drift = F64(max_drift) - 0.5

// Where the boom points, and how far out the hook is.
pub data Pose { bearing: Int, radius: Int }

pub type Motion =
  | hook_on
  | hoist(rise: Int)                // downward if it's negative
  | travel(swing: Int, reach: Int)  // to the right and outward if they're positive
  | set_down

// `at`, `pose` and the underside's `height` are where the step ends. It belongs to the leg that
// starts at the path's point number `leg`.
pub data Step { motion: Motion, leg: Size, at: Point, pose: Pose, height: Int }

// A place that needn't be on whole decimetres.
type Place { x: F64, y: F64 }

pub fn for_lift(job: Job, path: [Point]) -> List<Step> {
  proved require lift.is_safe_lift(job, path)
  claim are_steps_for(job, path, result)

  (start, end) = (path[0], path[path.size - 1])
  var step = Step {
    motion: :hook_on,
    leg: 0,
    at: start,
    pose: pose_at(job.crane().at, place_on(Leg.at(start), 0.0)),
    height: lift.resting_height(job.areas, start),
  }

  var steps: List<Step> = [step]
  spec first = step
  for i in 1..path.size {
    // The steps so far run unbroken from the hook-on to `step`.
    invariant steps.size >= 1 and steps[0] == first and steps[steps.size - 1] == step

    // Each follows from the one before.
    invariant every j in 1..steps.size { leads_on(steps[j - 1], steps[j]) }

    // Each is at a safe height.
    invariant every j in 1..steps.size { is_in_flight(job, path, steps[j]) }
    invariant step.leg < i

    // The load is still at the last leg's height, even if that leg needed no step.
    invariant if i > 1 {
      lift.is_clear_at_height(job, Leg { from: path[i - 2], to: path[i - 1] }, step.height)
    }

    // Each leg's outline covers the point where they meet, so either height is safe there.
    leg = Leg { from: path[i - 1], to: path[i] }
    height = job.travel_height(leg)
    if height != step.height {
      step = Step { ..step, motion: :hoist(height - step.height), leg: i - 1, at: leg.from, height }
      steps.push(step)
    }

    for place in stops(job.crane().at, leg, 0.0, 1.0) {
      invariant steps.size >= 1 and steps[0] == first and steps[steps.size - 1] == step
      invariant every j in 1..steps.size { leads_on(steps[j - 1], steps[j]) }
      invariant every j in 1..steps.size { is_in_flight(job, path, steps[j]) }
      invariant step.leg < i and step.height == height

      pose = pose_at(job.crane().at, place)
      if pose == step.pose { continue }
      motion: Motion = :travel(swing_between(step.pose, pose), pose.radius - step.pose.radius)
      step = Step { motion, leg: i - 1, at: place.nearest_point(), pose, height }
      steps.push(step)
    }
  }

  proof flies_above_its_rest(job, Leg { from: path[path.size - 2], to: end }, step.height)
  height = lift.resting_height(job.areas, end)
  steps + [Step { ..step, motion: :set_down, leg: path.size - 2, at: end, height }]
}

// Returns where each step ends, between two shares of the leg. The halving ends because rounding a
// pose moves it by less than the limit, even at the longest radius.
fn stops(centre: Point, leg: Leg, from: F64, to: F64) -> List<Place> {
  end = place_on(leg, to)
  if stays_on_line(centre, leg, pose_at(centre, place_on(leg, from)), pose_at(centre, end)) {
    return [end]
  }

  middle = (from + to) / 2.0
  stops(centre, leg, from, middle) + stops(centre, leg, middle, to)
}

// Whether swinging and reaching at steady rates keeps the hook close to the leg.
fn stays_on_line(centre: Point, leg: Leg, from: Pose, to: Pose) -> Bool {
  for sample in 0..=samples {
    share = F64(sample) / F64(samples)
    angle = ((F64(from.bearing) + share * F64(swing_between(from, to))) / 10.0).to_radians()
    radius = F64(from.radius) + share * F64(to.radius - from.radius)
    hook = Place {
      x: F64(centre.x) + radius * angle.sin(),
      y: F64(centre.y) + radius * angle.cos(),
    }

    if hook.distance_to(leg) > max_sampled_drift { return false }
  }

  true
}

// Takes the shorter way round.
fn swing_between(from: Pose, to: Pose) -> Int {
  (to.bearing - from.bearing + full_turn / 2).floor_mod(full_turn) - full_turn / 2
}

fn pose_at(centre: Point, place: Place) -> Pose {
  (east, north) = (place.x - F64(centre.x), place.y - F64(centre.y))
  Pose {
    bearing: rounded(east.atan2(north).to_degrees() * 10.0).floor_mod(full_turn),
    radius: rounded(east.hypot(north)),
  }
}

fn place_on(leg: Leg, share: F64) -> Place {
  Place {
    x: F64(leg.from.x) + share * F64(leg.to.x - leg.from.x),
    y: F64(leg.from.y) + share * F64(leg.to.y - leg.from.y),
  }
}

fn Place.distance_to(self, leg: Leg) -> F64 {
  (run, rise) = (F64(leg.to.x - leg.from.x), F64(leg.to.y - leg.from.y))
  ahead = (@x - F64(leg.from.x)) * run + (@y - F64(leg.from.y)) * rise
  share = if leg.from == leg.to { 0.0 } else { (ahead / (run * run + rise * rise)).clamp(0.0, 1.0) }
  nearest = place_on(leg, share)
  (@x - nearest.x).hypot(@y - nearest.y)
}

fn Place.nearest_point(self) -> Point { Point { x: rounded(@x), y: rounded(@y) } }

fn rounded(value: F64) -> Int {
  value.round().to_int() else panic("a place on the deck is finite")
}
