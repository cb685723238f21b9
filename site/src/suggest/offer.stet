// A suggestion, with the words that introduce it.
import ../rules/experiment { Experiment }
import ../rules/plan { Plan }
import ./designs { Design }
import ./fitting { fit }
import ./one_try { is_answer }
import ./search { search }
import ./suggestion { Suggestion, respaced }

pub data Offer { key title: Text, summary: Text, suggestion: Suggestion }

// Without a design, it's the person's own coils that are tried.
pub fn find_offer(design: Design?, plan: Plan) -> Offer? {
  claim if result is some(it) { identical(it.suggestion.plan.experiment, plan.experiment) }
  claim if (design, result) is (some(asked), some(it)) {
    is_answer(it.suggestion, asked, plan.experiment)
  }

  if design is some(it) {
    suggestion = try find_design(it, plan.experiment)
    return Offer { title: it.title(), summary: it.summary(), suggestion }
  }

  summary = "The same windings, moved along the axis."
  Offer { title: "Your coils, respaced", summary, suggestion: try respaced(plan) }
}

// A classic design's own search takes large steps in size and turns, with one gauge throughout, so
// it can step over all that a short spool allows. The finer search then has a try.
fn find_design(design: Design, experiment: Experiment) -> Suggestion? {
  claim if result is some(it) { is_answer(it, design, experiment) }

  :classic(family) = design else return fit(design, experiment)
  usual = search(family, experiment)
  if experiment.spools.is_empty() or usual?.passes == true { return usual }
  finer = fit(design, experiment) else return usual
  if finer.worst < (usual?.worst else F64.infinity()) { finer } else { usual }
}

// A fitted pair is only wanted if no Helmholtz pair has passed.
pub fn is_worth_trying(design: Design?, so_far: [Offer]) -> Bool {
  helmholtz = Design.classic(:helmholtz).title()
  design != :fitted_pair or not so_far.any(it => it.title == helmholtz and it.suggestion.passes)
}
