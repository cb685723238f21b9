import ../examples
import ../rules/experiment { Celsius, Cooling, Fine, Sample, Supply }
import ../rules/fixtures { bare, between, water_cooled_pair, with_background }
import ../rules/model { demand_as_built }
import ./benches { experiment_from }
import ./limits { expect_within_limits }

test "the first example can be met by every family that misses its post" {
  experiment = examples.vapor_cell().experiment
  found = Family.all.map(family => search(family, experiment)?.passes)
  expect found == [some(true), none, some(true), some(true)]
}

test "four coils meet a tolerance that two can only come near" {
  sample = Sample { shape: :sphere, diameter: 60, length: 60 }
  experiment = Experiment { ..bare, sample, tolerance: 0.02, axis_height: 150 }
  expect search(:helmholtz, experiment)?.passes == false
  expect search(:lee_whiting, experiment)?.passes == true
}

test "nothing is suggested for a field that the supply can't make, or where no coil fits" {
  experiment = each(
    Experiment { ..bare, field: 500 },
    Experiment { ..bare, supply: Supply { amps: 0.01, volts: 0.01, watts: 0.01 } },
    Experiment { ..bare, axis_height: 0.1 },
    Experiment { ..bare, sample: Sample { shape: :cylinder, diameter: 2000, length: 2000 } },
  )

  expect Family.all.all(family => search(family, experiment) is none)
}

test "a suggestion keeps within the person's supply, even with its coils hot and misplaced" (
  family: Family,
  cooling: Cooling,
  hottest: Celsius,
  bytes: [u8; 9],
  background: i8?,
) {
  set_time_limit(120s)
  experiment =
    with_background(Experiment { ..experiment_from(bytes), cooling, hottest }, background else 0)
  found = search(family, experiment) else return
  expect found.plan.experiment == experiment

  coils = found.plan.coils()
  usual = demand_as_built(coils, experiment, coils.map(_ => 0.0), 20)
  expect found.load.amps.is_near(usual.amps, 1e-7 * usual.amps)
  expect found.load.ohms.is_near(usual.volts / usual.amps, 1e-9 * found.load.ohms)
  expect_within_limits(coils, experiment)
}

// The fields are strong enough that it's the heat which sets the size of the coils.
test "no winding of a suggestion is too hot inside, however the coils are misplaced" (
  family: Family,
  cooling: Cooling,
  hottest: Celsius,
  strength: u8,
  background: i8?,
) {
  set_time_limit(120s)
  field = Fine.units(between(500_000.0, 50_000.0, strength))
  usual = Experiment { ..water_cooled_pair().experiment, field, cooling, hottest }
  experiment = with_background(usual, background else 0)
  coils = search(family, experiment)?.plan.coils() else return
  expect_within_limits(coils, experiment)
}
