// A search may propose anything, and this is the only way for it to become a suggestion.
import ../rules/load { Load }
import ../rules/plan { Plan }
import ../rules/review { Review, can_be_built, is_even }
import ./tuning { position_knobs, tuned }

// It carries the experiment that it was checked against, so it can't be used with another.
pub type Suggestion {
  pub readonly plan: Plan,
  pub readonly passes: Bool,
  pub readonly worst: F64,
  pub readonly load: Load,
}
  claim can_be_built(@plan.coils(), @plan.experiment)
  claim @passes == is_even(@plan.coils(), @plan.experiment)

pub fn Suggestion.of(plan: Plan) -> Suggestion? {
  claim (result is not none) == can_be_built(plan.coils(), plan.experiment)
  claim if result is some(it) { identical(it.plan, plan) }

  review = Review(plan.coils(), plan.experiment)
  running = try review.running
  if not review.is_buildable() { return none }
  Suggestion { plan, passes: review.passes(), worst: running.survey.worst(), load: running.usual }
}

// The person's own coils, moved along the axis. It's none unless that makes them better.
pub fn respaced(plan: Plan) -> Suggestion? {
  after = try Suggestion.of(tuned(plan, position_knobs(plan.sets)))
  before = Suggestion.of(plan) else return after
  is_better = after.worst < 0.99 * before.worst or (after.passes and not before.passes)
  if is_better { after } else { none }
}
