// Looks for the coils of a design that pass with the least copper and heat.
import ../rules/coil { coils_of }
import ../rules/experiment { Experiment }
import ../rules/plan { Plan }
import ./designs { Design }
import ./evolution { evolve }
import ./quick_look { rough_probe, rough_unevenness }
import ./scoring { Aim, Pass, burden_of_plan, score }
import ./sketching { Sketcher }
import ./suggestion { Suggestion, keeps_to_spools }

// There's a try for each of these, until one passes. The first puts the limits before all else, so
// that it ends with something that can be built. That draws it toward small coils, so the rest may
// stray over them.
const strictnesses = [1e6, 1.0, 2.0, 0.5]

// If this many tries give nothing that can be built, it gives up.
const tries_to_build = 2

// The rough estimate is a little off the full survey, so it has to do better than the tolerance.
const margin = 0.99

// If no try passes, it gives the nearest miss that can be built, if there is one.
pub fn fit(design: Design, experiment: Experiment) -> Suggestion? {
  claim if result is some(it) { is_answer(it, design, experiment) }

  sketcher = Sketcher(design, experiment)
  wanted = margin * experiment.allowed_deviation()
  var unevenness = wanted, nearest: Suggestion? = none
  for seed, strictness in strictnesses {
    if seed == tries_to_build and nearest is none { break }
    aim = Aim { unevenness, strictness, most_burden: F64.infinity() }
    found = one_try(sketcher, seed, aim) else continue
    if found.passes { return lightened(found, sketcher, unevenness) }

    // The next try makes up for whatever the estimate missed.
    unevenness = min(unevenness, wanted * estimate_for(found.plan) / found.worst)
    if found.worst < (nearest?.worst else F64.infinity()) { nearest = found }
  }

  nearest
}

// A try gathers round the first coils that it finds to pass, and huge ones pass most easily. So
// it's tried again, with each of these shares of the best burden so far as a limit.
const lighter_shares = [0.5, 0.9, 0.25, 0.6]

// It only goes on while a try cuts the burden to this share, or while there are so many grams of
// copper that it's worth her waiting.
const worthwhile = 0.8
const heavy = 4000.0

fn lightened(take best: Suggestion, sketcher: Sketcher, unevenness: F64) -> Suggestion {
  proved require is_answer(best, sketcher.design, sketcher.experiment)
  claim is_answer(result, sketcher.design, sketcher.experiment)
  claim if old best.passes { result.passes }

  for round, share in lighter_shares {
    before = burden_of_plan(best.plan)
    aim = Aim { unevenness, strictness: 2.0, most_burden: share * before }
    if one_try(sketcher, strictnesses.size + round, aim) is some(found)
        and found.passes
        and burden_of_plan(found.plan) < before {
      best = found
    }

    // A pair may be best with its coils together or apart, and one try seldom sees both.
    if round == 0 and sketcher.design == :fitted_pair { continue }
    has_gained = burden_of_plan(best.plan) <= worthwhile * before
    if not has_gained and best.plan.coils().sum(coil => coil.grams()) < heavy { break }
  }

  best
}

// It's the lightest sketch that passes of those that were seen, or else the nearest to the aim.
fn one_try(sketcher: Sketcher, seed: Int, aim: Aim) -> Suggestion? {
  claim if result is some(it) { is_answer(it, sketcher.design, sketcher.experiment) }

  var hopeful = List<(Pass, List<F64>)>()
  nearest = evolve(sketcher.gene_count(), seed, (genes, to_beat) => {
    sets = sketcher.sketch(genes) else return F64.infinity()
    scored = score(coils_of(sets), sketcher.experiment, aim, to_beat)
    if scored.pass is some(it) { hopeful.push((it, genes)) }
    scored.cost
  })

  // If the survey fails one, the next has to be more even by what the estimate missed.
  var allowed = aim.unevenness
  for (pass, genes) in hopeful.sorted_by(((it, _)) => it.burden) {
    if pass.unevenness > allowed { continue }
    found = checked(sketcher, genes) else continue
    if found.passes { return found }
    allowed = margin * pass.unevenness * sketcher.experiment.allowed_deviation() / found.worst
  }

  checked(sketcher, nearest)
}

fn checked(sketcher: Sketcher, genes: [F64]) -> Suggestion? {
  claim if result is some(it) { is_answer(it, sketcher.design, sketcher.experiment) }

  sets = try sketcher.sketch(genes)
  Suggestion.from_spools(Plan { experiment: copy sketcher.experiment, sets })
}

// It's for her experiment and from her spools, and it's of the design that was asked for.
pub spec fn is_answer(found: Suggestion, design: Design, experiment: Experiment) -> Bool {
  identical(found.plan.experiment, experiment)
    and keeps_to_spools(found.plan)
    and design.describes(found.plan.sets, experiment)
}

fn estimate_for(plan: Plan) -> F64 {
  probe = rough_probe(plan.coils(), plan.experiment) else panic("a suggestion has a field")
  rough_unevenness(plan.coils(), probe, plan.experiment)
}
