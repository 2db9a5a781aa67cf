// Narrows each fault down from a whole leg to the stretches of it that are to blame. This only says
// where to look. Whether there's a fault at all is decided exactly, in lift.stet.
import ./geometry { Leg, Point }
import ./lift { Fault, FaultyLeg, Job }

// Stretches that are closer than this are shown as one.
const smallest_break = 10.0

// How many points back a graze is looked for.
const graze_points = 4

// A fault, and a part of its leg that's to blame.
pub data FaultyStretch { fault: Fault, stretch: Leg }

// Returns at least one stretch for each faulty leg, in the order that the load would meet them.
pub fn locate(job: Job, faulty_legs: [FaultyLeg]) -> List<FaultyStretch> {
  var located = List<FaultyStretch>()
  for same_leg in faulty_legs.chunks_by(faulty => faulty.leg) {
    start = same_leg[0].leg.from
    on_leg = same_leg.flat_map(faulty => {
      stretches_of(job, faulty).map(stretch => FaultyStretch { fault: faulty.fault, stretch })
    })

    located.append(on_leg.sorted_by(faulty => faulty.stretch.from.distance(start)))
  }

  located
}

fn stretches_of(job: Job, faulty: FaultyLeg) -> List<Leg> {
  var found = List<Leg>()
  for point in points_along(faulty.leg) {
    if not job.has_fault(Leg.at(point), faulty.fault) { continue }
    if found.last() is some(open) and open.to.distance(point) < smallest_break {
      found[found.size - 1].to = point
    } else {
      found.push(Leg.at(point))
    }
  }

  // A graze of a few centimetres can fall between the points.
  if found.is_empty() { [around_graze(job, faulty) else faulty.leg] } else { found }
}

// A boom's fault gives its height on the stretch, so the whole leg could be far out.
fn around_graze(job: Job, faulty: FaultyLeg) -> Leg? {
  if job.crane().boom is none { return none }
  points = points_along(faulty.leg)
  List
    .filled_by(points.size, i => Leg { from: points[max(i - graze_points, 0)], to: points[i] })
    .first_where(short => job.has_fault(short, faulty.fault))
}

// Returns the whole-decimetre points on both sides of the leg, in order.
fn points_along(leg: Leg) -> List<Point> {
  (run, rise) = (leg.to.x - leg.from.x, leg.to.y - leg.from.y)
  count = max(max(run.abs(), rise.abs()), 1)
  var points = List<Point>()
  for i in 0..=count {
    points.push(Point {
      x: leg.from.x + (run * i).floor_div(count),
      y: leg.from.y + (rise * i).floor_div(count),
    })

    points.push(Point {
      x: leg.from.x + (run * i).ceil_div(count),
      y: leg.from.y + (rise * i).ceil_div(count),
    })
  }

  points.dedup()
  points
}
