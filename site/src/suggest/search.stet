// Looks for the smallest coils of a family that pass.
import ../rules/experiment { Experiment }
import ../rules/lengths { mm }
import ../rules/plan { Plan }
import ./drafting { draft, trimmed }
import ./families { Family }
import ./quick_look { unevenness }
import ./suggestion { Suggestion, keeps_to_spools }
import ./tuning { position_knobs, tuned }

// Tuning seldom helps by more than this factor, so a draft that's further off is passed over.
const within_reach = 3.0

// If no size passes, it gives the nearest miss that can be built, if there is one.
pub fn search(family: Family, experiment: Experiment) -> Suggestion? {
  claim if result is some(it) { identical(it.plan.experiment, experiment) }
  claim if result is some(it) { keeps_to_spools(it.plan) }

  var drafts = List<(F64, Plan)>()
  for size in sizes(experiment) {
    plan = Plan { experiment, sets: draft(family, size, experiment) else continue }
    deviation = unevenness(plan)
    if deviation <= within_reach * experiment.allowed_deviation() {
      if polished(plan) is some(found) and found.passes { return found }
    }

    if deviation.is_finite() { drafts.push((deviation, plan)) }
  }

  (_, nearest) = try drafts.min_by(((deviation, _)) => deviation)
  polished(nearest)
}

// From just outside the sample up to the largest coil that clears the bench.
fn sizes(experiment: Experiment) -> List<F64> {
  smallest = max(0.6 * mm(experiment.sample.diameter), 5.0)
  var sizes = List<F64>(), size = mm(experiment.axis_height)
  while size >= smallest {
    sizes.push(size)
    size *= 0.92
  }

  sizes.reversed()
}

// Tunes the positions, and the turns of the second set against those of the first.
fn polished(plan: Plan) -> Suggestion? {
  claim if result is some(it) { identical(it.plan.experiment, plan.experiment) }
  claim if result is some(it) { keeps_to_spools(it.plan) }

  var knobs = position_knobs(plan.sets)
  if plan.sets.size > 1 { knobs.push(:turns(1)) }
  var best = tuned(plan, knobs)
  for edit set in best.sets { set.coil = trimmed(set.coil) }

  Suggestion.from_spools(best)
}
