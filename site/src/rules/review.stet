// Everything that's worked out about a layout, and whether it passes.
import ./clearance { Obstacle, is_clear, obstacle_for }
import ./coil { Coil }
import ./experiment { Experiment, Supply }
import ./lengths { mm }
import ./load {
  Load, amps_for, are_allowed, ohms_at, peak_load, stays_cool, temperatures, usual_load,
}
import ./probe { Probe }
import ./slices { looks_under }
import ./survey { Survey, is_even_everywhere }

// How the coils behave once they're switched on.
pub data Running {
  probe: Probe,
  survey: Survey,
  usual: Load,
  peak: Load,
  celsius: F64,  // This is inside the hottest coil.
  is_within_supply: Bool,
  is_cool: Bool,
}

pub type Review {
  pub readonly obstacles: List<Obstacle?>,  // There's one for each coil.
  pub readonly is_clear: Bool,
  pub readonly running: Running?,  // It's none if the coils make no field at the center.
}

pub fn Review.new(coils: [Coil], experiment: Experiment) -> Review {
  claim result.is_buildable() == can_be_built(coils, experiment)
  claim result.passes() == (can_be_built(coils, experiment) and is_even(coils, experiment))

  // However small a coil is, it can't hide between two slices of the sample.
  claim if result.running is some(running) {
    every coil in coils {
      looks_under(running.survey.checked.map(it => it.point), coil, experiment.sample)
    }
  }

  // A coil is marked as blocked just when the layout isn't clear.
  claim result.obstacles.size == coils.size
  claim result.obstacles.all(it => it is none) == is_clear(coils, experiment)

  Review {
    obstacles: List.filled_by(coils.size, index => obstacle_for(coils, index, experiment)),
    is_clear: is_clear(coils, experiment),
    running: probe_for(coils, experiment).map(probe => run(coils, probe, experiment)),
  }
}

pub fn Review.is_buildable(self) -> Bool {
  running = @running else return false
  @is_clear and running.is_within_supply and running.is_cool
}

pub fn Review.passes(self) -> Bool {
  running = @running else return false
  @is_buildable() and running.survey.is_even()
}

pub fn probe_for(coils: [Coil], experiment: Experiment) -> Probe? {
  claim if result is some(it) { it.sources.map(source => source.coil) == coils }
  claim if result is some(it) { it.error == F64(experiment.spacing_error.units) / 10.0 }
  claim if result is some(it) {
    from_coils = experiment.field.units - experiment.background.units
    identical(it.coil_share, F64(from_coils) / F64(experiment.field.units))
  }

  Probe.of(coils, mm(experiment.spacing_error), coil_share: experiment.coil_share())
}

fn run(coils: [Coil], probe: Probe, experiment: Experiment) -> Running {
  peak = peak_load(coils, probe, experiment)
  celsius = temperatures(coils, peak.amps, experiment)
  Running {
    survey: Survey(coils, probe, experiment),
    usual: usual_load(coils, probe, experiment),
    celsius: celsius.max() else 0.0,
    is_within_supply: peak.is_within(experiment.supply),
    is_cool: are_allowed(celsius, experiment),
    probe,
    peak,
  }
}

// Nothing is in the way, no limit of the supply is exceeded, and no coil overheats.
pub spec fn can_be_built(coils: [Coil], experiment: Experiment) -> Bool {
  probe = probe_for(coils, experiment) else return false
  amps = amps_for(experiment, probe.weakest_center)
  is_clear(coils, experiment)
    and can_supply(experiment.supply, amps, ohms_at(coils, experiment.hottest))
    and stays_cool(coils, amps, experiment)
}

spec fn can_supply(supply: Supply, amps: F64, ohms: F64) -> Bool {
  amps <= F64(supply.amps.units) / 100.0
    and amps * ohms <= F64(supply.volts.units) / 100.0
    and amps * amps * ohms <= F64(supply.watts.units) / 100.0
}

pub spec fn is_even(coils: [Coil], experiment: Experiment) -> Bool {
  probe = probe_for(coils, experiment) else return false
  is_even_everywhere(coils, probe, experiment)
}
