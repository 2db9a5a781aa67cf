// What makes a list of steps right for a lift. That a step stays near its leg takes sines and
// cosines to say, so that's left to the tests.
part of steps

// Doing the step's motion, from where the one before it ended, leads to where it says it ends.
pub spec fn leads_on(before: Step, step: Step) -> Bool {
  before.leg <= step.leg and match step.motion {
    :hook_on => false
    :hoist(rise) => rise != 0 and step.height == before.height + rise and step.pose == before.pose
    :travel(swing, reach) => step.height == before.height
      and step.pose.radius == before.pose.radius + reach
      and (before.pose.bearing + swing - step.pose.bearing).floor_mod(3_600) == 0
      and -1_800 <= swing <= 1_800
    :set_down => step.height < before.height and step.pose == before.pose
  }
}

// The step has the load at a height that keeps the gap underneath all along its leg, and that the
// hook and the boom allow. It's no higher than that takes.
pub spec fn is_in_flight(job: Job, path: [Point], step: Step) -> Bool {
  if step.leg + 1 >= path.size { return false }
  leg = Leg { from: path[step.leg], to: path[step.leg + 1] }
  (step.motion is :travel(_, _) or (step.motion is :hoist(_) and step.at == leg.from))
    and lift.is_clear_at_height(job, leg, step.height)
    and lift.is_within_hook(job, step.height)
    and lift.is_under_boom(job, leg, step.height)
    and step.height == job.travel_height(leg)
}

pub spec fn is_at_rest(job: Job, point: Point, step: Step) -> Bool {
  step.at == point and step.height == lift.resting_height(job.areas, point)
}

// The load is picked up at the start of the path, flown, and set down at its end.
pub spec fn are_steps_for(job: Job, path: [Point], steps: [Step]) -> Bool {
  path.size >= 2
    and steps.size >= 2
    and steps[0].motion is :hook_on
    and is_at_rest(job, path[0], steps[0])
    and (every i in 1..steps.size { leads_on(steps[i - 1], steps[i]) })
    and (every i in 1..steps.size - 1 { is_in_flight(job, path, steps[i]) })
    and steps[steps.size - 1].motion is :set_down
    and is_at_rest(job, path[path.size - 1], steps[steps.size - 1])
}

// What the load stands on is under its outline, so it flies higher than that.
proof fn flies_above_its_rest(job: Job, leg: Leg, height: Int) {
  require lift.is_clear_at_height(job, leg, height)
  claim lift.resting_height(job.areas, leg.to) < height

  prove every area in job.areas {
    if area.rect.has(leg.to) { not lift.load_keeps_off(job, leg, area.rect) }
  } by {
    geometry.inside_is_not_clear(leg.from, leg.to, leg.to, job.load.outline(), area.rect)
  }
}
