// A sketch together with its review, which is too slow to work out for every frame.
import ./plan { Plan }
import ./review { Review }

pub type Draft { pub readonly plan: Plan, pub readonly review: Review }
  // The review is never stale.
  claim identical(@review, review.of(@plan))
  claim review.has_right_routes(@plan, @review)
  claim plan.is_on_deck(@plan)

pub fn Draft.new(take sketch: Plan) -> Draft {
  proved require plan.is_on_deck(sketch)
  claim result.plan == sketch

  Draft { review: review.of(sketch), plan: sketch }
}
