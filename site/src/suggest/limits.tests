// Holds a suggestion against its limits by the slow model.
import ../rules/coil { Coil }
import ../rules/experiment { Experiment }
import ../rules/model { demand_as_built, extreme_shifts, inside_celsius }

// The copper is as hot as is allowed, and each coil is tried at each end of its spacing error.
pub fn expect_within_limits(coils: [Coil], experiment: Experiment) {
  (supply, hottest) = (experiment.supply, experiment.hottest)
  for shifts in extreme_shifts(coils.size, experiment) {
    demand = demand_as_built(coils, experiment, shifts, hottest)
    expect 100.0 * demand.amps <= F64(supply.amps.units)
    expect 100.0 * demand.volts <= F64(supply.volts.units)
    expect 100.0 * demand.watts <= F64(supply.watts.units)
    for coil in coils {
      expect inside_celsius(coil, demand.amps, experiment.cooling, F64(hottest)) <= F64(hottest)
    }
  }
}
