// Looks for the coils of a design that pass with the least copper and heat.
import ../rules/coil { coils_of }
import ../rules/experiment { Experiment }
import ../rules/plan { Plan }
import ../rules/review { probe_for }
import ./designs { Design }
import ./evolution { evolve }
import ./scoring { Aim, rough_unevenness, score }
import ./sketching { Sketcher }
import ./suggestion { Suggestion, keeps_to_spools }

// There's a try for each of these. The first puts the limits before all else, so that it ends with
// something that can be built. That draws it toward small coils, so the rest may stray over them.
const strictnesses = [1e6, 1.0, 2.0, 0.5]

// If this many tries give nothing that can be built, it gives up.
const tries_to_build = 2

// The rough estimate is a little off the full survey, so it has to do better than the tolerance.
const margin = 0.99

// If no try passes, it gives the nearest miss that can be built, if there is one.
pub fn fit(design: Design, experiment: Experiment) -> Suggestion? {
  claim if result is some(it) { is_answer(it, design, experiment) }

  sketcher = Sketcher(design, experiment)
  wanted = margin * experiment.allowed_deviation()
  var unevenness = wanted, nearest: Suggestion? = none
  for seed, strictness in strictnesses {
    if seed == tries_to_build and nearest is none { break }
    aim = Aim { unevenness, strictness }
    genes = evolve(sketcher.gene_count(), seed, (it, to_beat) => {
      sets = sketcher.sketch(it) else return F64.infinity()
      score(coils_of(sets), experiment, aim, to_beat)
    })

    sets = sketcher.sketch(genes) else continue
    found = Suggestion.from_spools(Plan { experiment: copy experiment, sets }) else continue
    if found.passes { return found }

    // The next try makes up for whatever the estimate missed.
    unevenness = min(unevenness, wanted * estimate_for(found.plan) / found.worst)
    if found.worst < (nearest?.worst else F64.infinity()) { nearest = found }
  }

  nearest
}

// It's for her experiment and from her spools, and it's of the design that was asked for.
pub spec fn is_answer(found: Suggestion, design: Design, experiment: Experiment) -> Bool {
  identical(found.plan.experiment, experiment)
    and keeps_to_spools(found.plan)
    and design.describes(found.plan.sets, experiment)
}

fn estimate_for(plan: Plan) -> F64 {
  probe = probe_for(plan.coils(), plan.experiment) else panic("a suggestion has a field")
  rough_unevenness(plan.coils(), probe, plan.experiment)
}
