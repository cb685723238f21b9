import math { pi }
import ../examples
import ../rules/experiment { Fine, Rating, Sample, Supply, Support }
import ../rules/fixtures { bare, between }
import ../rules/lengths { Mm }

test "the first example can be met by every family that misses its post" {
  experiment = examples.vapor_cell().experiment
  found = Family.all.map(family => search(family, experiment)?.passes)
  expect found == [some(true), none, some(true), some(true)]
}

test "four coils meet a tolerance that two can only come near" {
  sample = Sample { shape: :sphere, diameter: 60, length: 60 }
  experiment = Experiment { ..bare, sample, tolerance: 0.02, axis_height: 150 }
  expect search(:helmholtz, experiment)?.passes == false
  expect search(:lee_whiting, experiment)?.passes == true
}

test "nothing is suggested for a field that the supply can't make, or where no coil fits" {
  experiment = each(
    Experiment { ..bare, field: 500 },
    Experiment { ..bare, supply: Supply { amps: 0.01, volts: 0.01, watts: 0.01 } },
    Experiment { ..bare, axis_height: 0.1 },
    Experiment { ..bare, sample: Sample { shape: :cylinder, diameter: 2000, length: 2000 } },
  )

  expect Family.all.all(family => search(family, experiment) is none)
}

fn experiment_from(bytes: [u8]) -> Experiment {
  support = Support {
    name: "Mount",
    side: :below,
    position: Mm.units(Int(bytes[0]) * 5),
    length: Mm.units(between(10.0, 400.0, bytes[1])),
    offset: 0,
    thickness: Mm.units(between(100.0, 2000.0, bytes[2])),
  }

  Experiment {
    ..bare,
    field: Fine.units(between(10.0, 100_000.0, bytes[3])),
    tolerance: Fine.units(between(1000.0, 50_000.0, bytes[4])),
    spacing_error: Mm.units(Int(bytes[5]) / 16),
    supports: [support],
    axis_height: 120,
    supply: Supply {
      amps: Rating.units(between(20.0, 1000.0, bytes[6])),
      volts: Rating.units(between(200.0, 6000.0, bytes[7])),
      watts: Rating.units(between(100.0, 20_000.0, bytes[8])),
    },
  }
}

// Works out the load from each turn's field on the axis, with none of the page's own physics.
fn amps_and_ohms(plan: Plan) -> (F64, F64) {
  var tesla_per_amp = 0.0, ohms = 0.0
  for coil in plan.coils() {
    (wire, layers) = (coil.winding.wire, coil.winding.layers())
    pitch = F64(wire.outer) * 1e-6
    for turn in 0..coil.winding.turns {
      layer = turn / layers.turns_each
      in_layer = if layer < layers.full { layers.turns_each } else { layers.left_over }
      offset = F64(turn % layers.turns_each) - F64(in_layer - 1) / 2.0
      z = mm(coil.position) / 1000.0 + offset * pitch
      radius = mm(coil.radius) / 1000.0 + (F64(layer) + 0.5) * pitch
      tesla_per_amp += 2e-7 * pi * radius * radius / radius.hypot(z).powi(3)
      ohms += 1.724e-8 * 8.0 * radius / (F64(wire.copper) * 1e-6).powi(2)
    }
  }

  (F64(plan.experiment.field.units) * 1e-7 / tesla_per_amp, ohms)
}

test "a suggestion is for the experiment that was given, and its turns keep within the supply" (
  family: Family,
  bytes: [u8; 9],
) {
  set_time_limit(120s)
  experiment = experiment_from(bytes)
  found = search(family, experiment) else return
  expect found.plan.experiment == experiment

  (amps, ohms) = amps_and_ohms(found.plan)
  expect found.load.amps.is_near(amps, 1e-4 * amps) and found.load.ohms.is_near(ohms, 1e-9 * ohms)
  expect 100.0 * amps <= F64(experiment.supply.amps.units)
  expect 100.0 * amps * ohms <= F64(experiment.supply.volts.units)
  expect 100.0 * amps * amps * ohms <= F64(experiment.supply.watts.units)
}
