// A search may propose anything, and this is the only way for it to become a suggestion.
import ../rules/load { Load }
import ../rules/plan { Plan }
import ../rules/review { Review, can_be_built, is_even }
import ../rules/spools { can_be_wound, has_wire_for }
import ./tuning { is_only_moved, position_knobs, tuned }

// It carries the experiment that it was checked against, so it can't be used with another.
pub type Suggestion {
  pub readonly plan: Plan,
  pub readonly passes: Bool,
  pub readonly worst: F64,
  pub readonly load: Load,
}
  claim can_be_built(@plan.coils(), @plan.experiment)
  claim @passes == is_even(@plan.coils(), @plan.experiment)

pub fn Suggestion.of(plan: Plan) -> Suggestion? {
  claim (result is not none) == can_be_built(plan.coils(), plan.experiment)
  claim if result is some(it) { identical(it.plan, plan) }

  review = Review(plan.coils(), plan.experiment)
  running = try review.running
  if not review.is_buildable() { return none }
  Suggestion { plan, passes: review.passes(), worst: running.survey.worst(), load: running.usual }
}

// The same, for coils that have yet to be wound from her spools.
pub fn Suggestion.from_spools(plan: Plan) -> Suggestion? {
  claim (result is not none)
    == (can_be_built(plan.coils(), plan.experiment) and keeps_to_spools(plan))
  claim if result is some(it) { identical(it.plan, plan) }

  if has_wire_for(plan.coils(), plan.experiment.spools) { Suggestion.of(plan) } else { none }
}

pub spec fn keeps_to_spools(plan: Plan) -> Bool {
  plan.experiment.spools.is_empty() or can_be_wound(plan.coils(), plan.experiment.spools)
}

// Replaces a plan's coils. It does nothing if they were checked against some other experiment, and
// that includes its spools.
pub fn Suggestion.apply_to(self, edit plan: Plan) {
  claim identical(plan.experiment, old plan.experiment)
  claim identical(plan, if @plan.experiment == plan.experiment { @plan } else { old plan })
  claim identical(plan, old plan) or can_be_built(plan.coils(), old plan.experiment)

  if @plan.experiment == plan.experiment { plan.sets = @plan.sets }
}

// The person's own coils, moved along the axis. It's none unless that makes them better.
pub fn respaced(plan: Plan) -> Suggestion? {
  claim if result is some(it) { identical(it.plan.experiment, plan.experiment) }
  claim if result is some(it) { is_only_moved(plan.sets, it.plan.sets) }

  after = try Suggestion.of(tuned(plan, position_knobs(plan.sets)))
  before = Suggestion.of(plan) else return after
  is_better = after.worst < 0.99 * before.worst or (after.passes and not before.passes)
  if is_better { after } else { none }
}
