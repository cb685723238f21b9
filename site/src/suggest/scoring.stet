// How good a sketch is. It only guides the search, and never decides whether a layout passes.
import ../rules/coil { Coil }
import ../rules/experiment { Experiment, float }
import ../rules/lengths { mm }
import ../rules/load { Load, heat_shares, peak_load }
import ../rules/points { steps_along }
import ../rules/probe { Probe }
import ../rules/review { probe_for }
import ../rules/spools { needs, stock_of }
import ./drafting { effort }
import ./tuning { worst_on_surface }

// A sketch should be as even as `unevenness`. Going 1% over a limit counts as much as being
// `strictness` percent too uneven.
pub data Aim { unevenness: F64, strictness: F64 }

// Any sketch that meets the aim scores under this.
const missed = 1000.0

// Lower is better. The field is slow to work out, so it's skipped if the score can't beat
// `to_beat`.
pub fn score(coils: [Coil], experiment: Experiment, aim: Aim, to_beat: F64) -> F64 {
  least = effort(coils).ln()
  if least > to_beat { return least }
  probe = probe_for(coils, experiment) else return F64.infinity()
  peak = peak_load(coils, probe, experiment)
  loads = shares_of_limits(coils, peak, experiment)
  burden = burden_of(coils, peak, loads)
  excess = (loads + shares_of_spools(coils, experiment)).sum(share => max(share, 1.0).ln())

  // A miss is mostly judged by how near it is, but it shouldn't be huge for a tiny gain.
  as_a_miss = missed + aim.strictness * excess + burden / 20.0
  at_best = if excess > 0.0 { as_a_miss } else { burden }
  if at_best > to_beat { return at_best }
  enough = aim.unevenness * max((to_beat - as_a_miss).exp(), 1.0)
  over = rough_unevenness(coils, probe, experiment, enough: enough) / aim.unevenness
  if over <= 1.0 { at_best } else { as_a_miss + over.ln() }
}

// A watt of heat is reckoned to be as much trouble as this many grams of copper.
const grams_per_watt = 100.0

// As the classic designs do, it leaves a fifth of each limit to spare if that costs little.
fn burden_of(coils: [Coil], peak: Load, loads: [F64]) -> F64 {
  (effort(coils) + grams_per_watt * peak.watts()).ln()
    + loads.sum(share => share.clamp(0.8, 1.0) - 0.8)
}

fn shares_of_limits(coils: [Coil], peak: Load, experiment: Experiment) -> List<F64> {
  [
    peak.amps / float(experiment.supply.amps),
    peak.volts() / float(experiment.supply.volts),
    peak.watts() / float(experiment.supply.watts),
    heat_shares(coils, peak.amps, experiment).max() else panic("there are coils"),
  ]
}

fn shares_of_spools(coils: [Coil], experiment: Experiment) -> List<F64> {
  if experiment.spools.is_empty() { return [] }
  needs(coils).map(it => F64(it.length.units) / F64(stock_of(it.wire, experiment.spools).units))
}

// A sketch is symmetric, so half of the sample will do. Its turns are smoothed into sheets for
// speed, so their ripple is added back, as it would be for a spacing error that spans several.
pub fn rough_unevenness(
  coils: [Coil],
  probe: Probe,
  experiment: Experiment,
  enough: F64 = F64.infinity(),
) -> F64 {
  sample = experiment.sample
  (end, radius) = (mm(sample.axial_length()) / 2.0, mm(sample.diameter) / 2.0)
  ripple = probe.sources.sum(source => {
    nearest = min(mm(source.coil.position).abs(), end)
    source.skipped_ripple(nearest, radius, 3.0 * source.coil.winding.wire.outer_mm())
  })

  smooth =
    worst_on_surface(coils, probe.smoothed(), sample, first_slice: steps_along / 2, enough: enough)
  smooth + probe.coil_share * ripple / probe.weakest_center
}
