// Looks for the coils of a design that pass with the least copper and heat. It makes up to four
// tries to find any that pass, and then up to four more to find lighter ones.
import ../rules/experiment { Experiment }
import ../rules/plan { Plan }
import ./designs { Design }
import ./one_try { is_answer, margin, one_try }
import ./quick_look { rough_probe, rough_unevenness }
import ./scoring { Aim, burden_of_plan }
import ./sketching { Sketcher }
import ./suggestion { Suggestion }

// If no try passes, it gives the nearest miss that can be built, if there is one.
pub fn fit(design: Design, experiment: Experiment) -> Suggestion? {
  claim if result is some(it) { is_answer(it, design, experiment) }

  sketcher = Sketcher(design, experiment)
  (found, unevenness) = try first_to_pass(sketcher)
  if found.passes { lightened(found, sketcher, unevenness) } else { found }
}

// These are made in order, until one passes. The first puts the limits before all else, so that it
// ends with something that can be built. That draws it toward small coils, so the rest may stray
// over them. The last two are only made if there's a miss by then that can be built.
table FirstTry | seed: Int | strictness: F64 | needs_a_miss: Bool {
  strict       | 0         | 1e6             | false
  balanced     | 1         | 1.0             | false
  firm         | 2         | 2.0             | true
  loose        | 3         | 0.5             | true
}

// It's the nearest miss if none passes. With it comes the unevenness for any later try to aim at.
fn first_to_pass(sketcher: Sketcher) -> (Suggestion, F64)? {
  claim if result is some((it, _)) { is_answer(it, sketcher.design, sketcher.experiment) }

  wanted = margin * sketcher.experiment.allowed_deviation()
  var unevenness = wanted, nearest: Suggestion? = none
  for attempt in FirstTry.all {
    if attempt.needs_a_miss and nearest is none { break }
    aim = Aim { unevenness, strictness: attempt.strictness, most_burden: F64.infinity() }
    found = one_try(sketcher, attempt.seed, aim) else continue
    if found.passes { return (found, unevenness) }

    // The next try makes up for whatever the estimate missed.
    unevenness = min(unevenness, wanted * estimate_for(found.plan) / found.worst)
    if found.worst < (nearest?.worst else F64.infinity()) { nearest = found }
  }

  (try nearest, unevenness)
}

fn estimate_for(plan: Plan) -> F64 {
  probe = rough_probe(plan.coils(), plan.experiment) else panic("a suggestion has a field")
  rough_unevenness(plan.coils(), probe, plan.experiment)
}

// A try gathers round the first coils that it finds to pass, and huge ones pass most easily. So
// these are made in order, each with a share of the best burden so far as one more limit.
table LighterTry | seed: Int | share: F64 {
  half           | 4         | 0.5
  a_little_less  | 5         | 0.9
  quarter        | 6         | 0.25
  over_half      | 7         | 0.6
}

// This many of them are made whatever they gain. A pair may be best with its coils together or
// apart, and one try seldom sees both.
table sure_tries(design: Design) -> Int {
  :fitted_pair => 2
  else         => 1
}

// After those, it only goes on while a try cuts the burden to this share, or while there are so
// many grams of copper that it's worth her waiting.
const worthwhile = 0.8
const heavy = 4000.0

fn lightened(take best: Suggestion, sketcher: Sketcher, unevenness: F64) -> Suggestion {
  proved require is_answer(best, sketcher.design, sketcher.experiment)
  claim is_answer(result, sketcher.design, sketcher.experiment)
  claim if old best.passes { result.passes }

  var burden = burden_of_plan(best.plan), is_promising = false
  for made, attempt in LighterTry.all {
    if made >= sure_tries(sketcher.design) and not is_promising { break }
    before = burden
    aim = Aim { unevenness, strictness: 2.0, most_burden: attempt.share * before }
    if one_try(sketcher, attempt.seed, aim) is some(found)
        and found.passes
        and burden_of_plan(found.plan) < before {
      (best, burden) = (found, burden_of_plan(found.plan))
    }

    is_promising = burden <= worthwhile * before or grams_of(best) >= heavy
  }

  best
}

fn grams_of(found: Suggestion) -> F64 { found.plan.coils().sum(coil => coil.grams()) }
