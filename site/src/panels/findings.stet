// The review's four checks, put into words.
import ../figures { entered, percent_up, plain, rounded, rounded_up, setting }
import ../rules/clearance { Obstacle }
import ../rules/experiment { Experiment, float }
import ../rules/plan { Plan }
import ../rules/review { Review, Running }
import ../rules/survey { Survey }

pub data Finding { key title: Text, is_met: Bool, figure: Text, detail: Text }

pub fn findings(plan: Plan, review: Review) -> List<Finding> {
  // The checks that are shown are all ticked just when the layout passes.
  claim result.all(it => it.is_met) == review.passes()

  running = review.running else return [no_field(plan), clearance(plan, review)]
  [
    evenness(running.survey, plan.experiment),
    clearance(plan, review),
    supply(running, plan.experiment),
    heat(running, plan.experiment),
  ]
}

fn no_field(plan: Plan) -> Finding {
  detail = if plan.sets.is_empty() {
    "Add a coil, or ask for a suggestion."
  } else {
    "The coils could cancel at the center of the sample."
  }

  Finding { title: "Evenness", is_met: false, figure: "No field", detail }
}

fn evenness(survey: Survey, experiment: Experiment) -> Finding {
  limit = "{entered(experiment.tolerance)}%"
  count = survey.checked.size
  points = if survey.is_even() {
    "All {count} points are within {limit}."
  } else {
    "Over {limit} at {survey.misses()} of {count} points."
  }

  Finding {
    title: "Evenness",
    is_met: survey.is_even(),
    figure: "{percent_up(survey.worst(), limit: survey.tolerance)} at worst",
    detail: "{points} It's {percent_up(survey.worst_as_drawn(), limit: survey.tolerance)} if placed exactly.",
  }
}

fn clearance(plan: Plan, review: Review) -> Finding {
  var clashes = List<Text>()
  for index, named in plan.named_coils() {
    if review.obstacles[index] is some(obstacle) {
      clashes.push("{named.name} could hit {name_of(obstacle, plan)}.")
    }
  }

  error = plain(F64(plan.experiment.spacing_error.units) / 10.0)
  Finding {
    title: "Clearance",
    is_met: review.is_clear,
    figure: if review.is_clear { "Clear" } else { "{clashes.size.with_noun("coil")} blocked" },
    detail: if review.is_clear {
      "No coil hits anything, even {error} mm out of place."
    } else {
      clashes[..min(clashes.size, 2)].join(" ")
    },
  }
}

fn name_of(obstacle: Obstacle, plan: Plan) -> Text {
  match obstacle {
    :sample => "the sample"
    :bench => "the bench"
    :support(index) => "“{plan.experiment.supports[index].name}”"
    :coil(index) => plan.named_coils()[index].name
  }
}

fn supply(running: Running, experiment: Experiment) -> Finding {
  (peak, limits) = (running.peak, experiment.supply)
  demands = [
    (peak.amps, float(limits.amps), "A"),
    (peak.volts(), float(limits.volts), "V"),
    (peak.watts(), float(limits.watts), "W"),
  ]

  shown = demands
    .filter(((needed, limit, _)) => running.is_within_supply or needed > limit)
    .map(((needed, limit, unit)) => "{rounded_up(needed, limit)} of {plain(limit)} {unit}")

  Finding {
    title: "Supply",
    is_met: running.is_within_supply,
    figure: setting(running.usual, limits),
    detail: "{if running.is_within_supply { "Needs up to" } else { "Could need" }} {shown.join(", ")}.",
  }
}

fn heat(running: Running, experiment: Experiment) -> Finding {
  Finding {
    title: "Heat",
    is_met: running.is_cool,
    figure: "{rounded(running.usual.watts())} W",
    detail: if running.celsius < 500.0 {
      "Warms to about {plain(running.celsius.ceil())} °C inside, and the limit is {experiment.hottest} °C."
    } else {
      "A coil would keep heating until it burned."
    },
  }
}
