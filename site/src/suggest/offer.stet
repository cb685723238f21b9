// A suggestion, with the words that introduce it.
import ../rules/plan { Plan }
import ./designs { Design }
import ./fitting { fit }
import ./search { search }
import ./suggestion { Suggestion, respaced }

pub data Offer { key title: Text, summary: Text, suggestion: Suggestion }

// Without a design, it's the person's own coils that are tried.
pub fn find_offer(design: Design?, plan: Plan) -> Offer? {
  claim if result is some(it) { identical(it.suggestion.plan.experiment, plan.experiment) }

  if design is some(it) {
    found = if it is :classic(family) {
      search(family, plan.experiment)
    } else {
      fit(it, plan.experiment)
    }

    return Offer { title: it.title(), summary: it.summary(), suggestion: try found }
  }

  summary = "The same windings, moved along the axis."
  Offer { title: "Your coils, respaced", summary, suggestion: try respaced(plan) }
}

// A fitted pair is only wanted if no Helmholtz pair has passed.
pub fn is_worth_trying(design: Design?, so_far: [Offer]) -> Bool {
  helmholtz = Design.classic(:helmholtz).title()
  design != :fitted_pair or not so_far.any(it => it.title == helmholtz and it.suggestion.passes)
}
