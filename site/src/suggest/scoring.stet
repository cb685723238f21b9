// How good a sketch is. It only guides the search, and never decides whether a layout passes.
import ../rules/coil { Coil }
import ../rules/experiment { Experiment, float }
import ../rules/load { Load, heat_shares, peak_load }
import ../rules/plan { Plan }
import ../rules/probe { Probe }
import ../rules/spools { needs, stock_of }
import ./burden { burden_of, effort }
import ./quick_look { rough_probe, rough_unevenness }

// A sketch should be as even as `unevenness`. Going 1% over a limit counts as much as being
// `strictness` percent too uneven, and the most burden that's wanted is one more limit.
pub data Aim { unevenness: F64, strictness: F64, most_burden: F64 }

// A lower cost is better. There's a pass if the sketch was seen to meet the aim, burden aside.
pub data Score { cost: F64, pass: Pass? = none }
pub data Pass { burden: F64, unevenness: F64 }

// Any sketch that meets the aim costs less than this.
const missed = 1000.0

// The field is slow to work out, so it's skipped if the cost can't beat `to_beat`.
pub fn score(coils: [Coil], experiment: Experiment, aim: Aim, to_beat: F64) -> Score {
  at_least = aim.cost(effort(coils), 0.0, 1.0)
  if at_least > to_beat { return Score { cost: at_least } }
  probe = rough_probe(coils, experiment) else return Score { cost: F64.infinity() }
  peak = rough_peak(coils, probe, experiment)
  loads = shares_of_limits(coils, peak, experiment)
  burden = burden_of(coils, peak, loads)
  excess = (loads + shares_of_spools(coils, experiment)).sum(share => max(share, 1.0).ln())
  at_best = aim.cost(burden, excess, 1.0)
  if at_best > to_beat { return Score { cost: at_best } }

  enough = aim.unevenness * max((to_beat - aim.as_a_miss(burden, excess)).exp(), 1.0)
  unevenness = rough_unevenness(coils, probe, experiment, enough: enough)
  over = unevenness / aim.unevenness
  Score {
    cost: aim.cost(burden, excess, over),
    pass: if excess == 0.0 and over <= 1.0 { Pass { burden, unevenness } } else { none },
  }
}

fn Aim.cost(self, burden: F64, excess: F64, over: F64) -> F64 {
  if excess == 0.0 and over <= 1.0 and burden <= @most_burden { return burden.ln() }
  @as_a_miss(burden, excess) + max(over, 1.0).ln()
}

// A miss is mostly judged by how near it is, but it shouldn't be huge for a tiny gain.
fn Aim.as_a_miss(self, burden: F64, excess: F64) -> F64 {
  missed + @strictness * (excess + max(burden / @most_burden, 1.0).ln()) + burden.ln() / 20.0
}

pub fn burden_of_plan(plan: Plan) -> F64 {
  (coils, experiment) = (plan.coils(), plan.experiment)
  peak = rough_peak(coils, rough_probe(coils, experiment) else return F64.infinity(), experiment)
  burden_of(coils, peak, shares_of_limits(coils, peak, experiment))
}

fn shares_of_limits(coils: [Coil], peak: Load, experiment: Experiment) -> List<F64> {
  [
    peak.amps / float(experiment.supply.amps),
    peak.volts() / float(experiment.supply.volts),
    peak.watts() / float(experiment.supply.watts),
    heat_shares(coils, peak.amps, experiment).max() else panic("there are coils"),
  ]
}

fn shares_of_spools(coils: [Coil], experiment: Experiment) -> List<F64> {
  if experiment.spools.is_empty() { return [] }
  needs(coils).map(it => F64(it.length.units) / F64(stock_of(it.wire, experiment.spools).units))
}

// The current has a little added, so that smoothing doesn't hide that it's just over a limit.
fn rough_peak(coils: [Coil], probe: Probe, experiment: Experiment) -> Load {
  peak = peak_load(coils, probe, experiment)
  Load { ..peak, amps: 1.0005 * peak.amps }
}
