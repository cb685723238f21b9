// What the coils ask of the power supply, and how warm they get.
import ./coil { Coil }
import ./cooling { kelvin_per_watt }
import ./experiment { Celsius, Experiment, Supply, float }
import ./probe { Probe }
import ./wire { resistance_rise, room_celsius }

pub data Load { amps: F64, ohms: F64 }

pub fn Load.volts(self) -> F64 { @amps * @ohms }

pub fn Load.watts(self) -> F64 { @amps * @amps * @ohms }

// The coils as drawn, at room temperature, bringing the center up to the experiment's field.
pub fn usual_load(coils: [Coil], probe: Probe, experiment: Experiment) -> Load {
  claim identical(result.amps, amps_for(experiment, probe.center.abs()))

  Load { amps: experiment.coil_tesla() / probe.center.abs(), ohms: coils.sum(coil => coil.ohms()) }
}

// The supply has to manage more than that. Misplaced coils may need more current for the same
// field, and copper resists more when it's as hot as it's allowed to get.
pub fn peak_load(coils: [Coil], probe: Probe, experiment: Experiment) -> Load {
  claim identical(result.amps, amps_for(experiment, probe.weakest_center))
  claim identical(result.ohms, ohms_at(coils, experiment.hottest))

  Load {
    amps: experiment.coil_tesla() / probe.weakest_center,
    ohms: hot_ohms(coils.sum(coil => coil.ohms()), experiment),
  }
}

// What a resistance at room temperature comes to when the copper is as hot as it's allowed to get.
fn hot_ohms(ohms: F64, experiment: Experiment) -> F64 {
  ohms * (1.0 + resistance_rise * allowed_rise(experiment))
}

fn allowed_rise(experiment: Experiment) -> F64 { F64(experiment.hottest) - room_celsius }

// The current that makes up the difference between the background and the experiment's field, from
// coils that give `tesla_per_amp`.
pub spec fn amps_for(experiment: Experiment, tesla_per_amp: F64) -> F64 {
  F64(experiment.field.units - experiment.background.units) / 10_000_000.0 / tesla_per_amp
}

// Every coil is in series, and copper's resistance rises by 0.393% for each degree over 20 °C.
pub spec fn ohms_at(coils: [Coil], celsius: Celsius) -> F64 {
  coils.sum(coil => coil.ohms()) * (1.0 + 0.00393 * (F64(celsius) - 20.0))
}

pub fn Load.is_within(self, supply: Supply) -> Bool {
  @amps <= float(supply.amps)
    and @volts() <= float(supply.volts)
    and @watts() <= float(supply.watts)
}

// Estimates the temperature of a winding's inside, once it sheds heat as fast as it makes it, with
// all the copper that hot. That's infinite if the copper's rising resistance outruns the cooling.
fn steady_celsius(coils: [Coil], index: Int, amps: F64, experiment: Experiment) -> F64 {
  watts = Load { amps, ohms: coils[index].ohms() }.watts()
  watts_per_kelvin = 1.0 / kelvin_per_watt(coils, index, experiment) - watts * resistance_rise
  if watts_per_kelvin <= 0.0 { return F64.infinity() }
  room_celsius + watts / watts_per_kelvin
}

// Each coil's, in order.
pub fn temperatures(coils: [Coil], amps: F64, experiment: Experiment) -> List<F64> {
  List.filled_by(coils.size, index => steady_celsius(coils, index, amps, experiment))
}

// How much of the allowed rise in temperature each winding takes up. It's over 1 if it's too hot,
// but never infinite, so a search can tell which of two such windings is nearer to staying cool.
pub fn heat_shares(coils: [Coil], amps: F64, experiment: Experiment) -> List<F64> {
  rise = allowed_rise(experiment)
  List.filled_by(coils.size, index => {
    watts = Load { amps, ohms: hot_ohms(coils[index].ohms(), experiment) }.watts()
    watts * kelvin_per_watt(coils, index, experiment) / rise
  })
}

pub fn stays_cool(coils: [Coil], amps: F64, experiment: Experiment) -> Bool {
  claim result == every index in 0..coils.size {
    steady_celsius(coils, index, amps, experiment) <= F64(experiment.hottest)
  }

  are_allowed(temperatures(coils, amps, experiment), experiment)
}

// A temperature that isn't a number is never allowed.
pub fn are_allowed(celsius: [F64], experiment: Experiment) -> Bool {
  celsius.all(it => it <= F64(experiment.hottest))
}

// Whether the supply manages, and every coil stays cool, in the worst case.
pub fn can_run(coils: [Coil], probe: Probe, experiment: Experiment) -> Bool {
  peak = peak_load(coils, probe, experiment)
  peak.is_within(experiment.supply) and stays_cool(coils, peak.amps, experiment)
}
