// One run of the finer search. It evolves sketches by their rough scores, and then puts the most
// hopeful through the full checks.
import ../rules/coil { coils_of }
import ../rules/experiment { Experiment }
import ../rules/plan { Plan }
import ./designs { Design }
import ./evolution { evolve }
import ./scoring { Aim, Pass, Score, score }
import ./sketching { Sketcher }
import ./suggestion { Suggestion, keeps_to_spools }

// The rough estimate is a little off the full survey, so it has to do better than the tolerance.
pub const margin = 0.99

// It's the lightest sketch that passes of those that were seen, or else the nearest to the aim.
pub fn one_try(sketcher: Sketcher, seed: Int, aim: Aim) -> Suggestion? {
  claim if result is some(it) { is_answer(it, sketcher.design, sketcher.experiment) }

  evolved = evolve(sketcher.gene_count(), seed, (genes, to_beat) => {
    scored = score_genes(sketcher, genes, aim, to_beat)
    (scored.cost, scored.pass)
  })

  if lightest_to_pass(sketcher, evolved.noted, aim) is some(found) { return found }
  checked(sketcher, evolved.best)
}

fn score_genes(sketcher: Sketcher, genes: [F64], aim: Aim, to_beat: F64) -> Score {
  sets = sketcher.sketch(genes) else return Score { cost: F64.infinity() }
  score(coils_of(sets), sketcher.experiment, aim, to_beat)
}

// The hopeful sketches are those that passed by the rough estimate. If the survey fails one, the
// next has to be more even by what the estimate missed.
fn lightest_to_pass(sketcher: Sketcher, hopeful: [(Pass, List<F64>)], aim: Aim) -> Suggestion? {
  claim if result is some(it) {
    it.passes and is_answer(it, sketcher.design, sketcher.experiment)
  }

  var allowed = aim.unevenness
  for (pass, genes) in hopeful.sorted_by(((it, _)) => it.burden) {
    if pass.unevenness > allowed { continue }
    found = checked(sketcher, genes) else continue
    if found.passes { return found }
    allowed = margin * pass.unevenness * sketcher.experiment.allowed_deviation() / found.worst
  }

  none
}

fn checked(sketcher: Sketcher, genes: [F64]) -> Suggestion? {
  claim if result is some(it) { is_answer(it, sketcher.design, sketcher.experiment) }

  sets = try sketcher.sketch(genes)
  Suggestion.from_spools(Plan { experiment: copy sketcher.experiment, sets })
}

// It's for her experiment and from her spools, and it's of the design that was asked for.
pub spec fn is_answer(found: Suggestion, design: Design, experiment: Experiment) -> Bool {
  identical(found.plan.experiment, experiment)
    and keeps_to_spools(found.plan)
    and design.describes(found.plan.sets, experiment)
}
