// A suggestion, with the words that introduce it.
import ../rules/plan { Plan }
import ./families { Family }
import ./search { search }
import ./suggestion { Suggestion, respaced }

pub data Offer { key title: Text, summary: Text, suggestion: Suggestion }

// Without a family, it's the person's own coils that are tried.
pub fn find_offer(family: Family?, plan: Plan) -> Offer? {
  claim if result is some(it) { identical(it.suggestion.plan.experiment, plan.experiment) }

  if family is some(it) {
    return Offer {
      title: it.title,
      summary: it.summary,
      suggestion: try search(it, plan.experiment),
    }
  }

  summary = "The same windings, moved along the axis."
  Offer { title: "Your coils, respaced", summary, suggestion: try respaced(plan) }
}
