import ../examples
import ../rules/experiment { Celsius, Cooling, Fine, Rating, Sample, Supply, Support }
import ../rules/fixtures { bare, between, water_cooled_pair, with_background }
import ../rules/lengths { Mm }
import ../rules/model { demand_as_built, extreme_shifts, inside_celsius }

test "the first example can be met by every family that misses its post" {
  experiment = examples.vapor_cell().experiment
  found = Family.all.map(family => search(family, experiment)?.passes)
  expect found == [some(true), none, some(true), some(true)]
}

test "four coils meet a tolerance that two can only come near" {
  sample = Sample { shape: :sphere, diameter: 60, length: 60 }
  experiment = Experiment { ..bare, sample, tolerance: 0.02, axis_height: 150 }
  expect search(:helmholtz, experiment)?.passes == false
  expect search(:lee_whiting, experiment)?.passes == true
}

test "nothing is suggested for a field that the supply can't make, or where no coil fits" {
  experiment = each(
    Experiment { ..bare, field: 500 },
    Experiment { ..bare, supply: Supply { amps: 0.01, volts: 0.01, watts: 0.01 } },
    Experiment { ..bare, axis_height: 0.1 },
    Experiment { ..bare, sample: Sample { shape: :cylinder, diameter: 2000, length: 2000 } },
  )

  expect Family.all.all(family => search(family, experiment) is none)
}

pub fn experiment_from(bytes: [u8]) -> Experiment {
  support = Support {
    name: "Mount",
    side: :below,
    position: Mm.units(Int(bytes[0]) * 5),
    length: Mm.units(between(10.0, 400.0, bytes[1])),
    offset: 0,
    thickness: Mm.units(between(100.0, 2000.0, bytes[2])),
  }

  Experiment {
    ..bare,
    field: Fine.units(between(10.0, 100_000.0, bytes[3])),
    tolerance: Fine.units(between(1000.0, 50_000.0, bytes[4])),
    spacing_error: Mm.units(Int(bytes[5]) / 16),
    supports: [support],
    axis_height: 120,
    supply: Supply {
      amps: Rating.units(between(20.0, 1000.0, bytes[6])),
      volts: Rating.units(between(200.0, 6000.0, bytes[7])),
      watts: Rating.units(between(100.0, 20_000.0, bytes[8])),
    },
  }
}

test "a suggestion keeps within the person's supply, even with its coils hot and misplaced" (
  family: Family,
  cooling: Cooling,
  hottest: Celsius,
  bytes: [u8; 9],
  background: i8?,
) {
  set_time_limit(120s)
  experiment =
    with_background(Experiment { ..experiment_from(bytes), cooling, hottest }, background else 0)
  found = search(family, experiment) else return
  expect found.plan.experiment == experiment

  coils = found.plan.coils()
  usual = demand_as_built(coils, experiment, coils.map(_ => 0.0), 20)
  expect found.load.amps.is_near(usual.amps, 1e-7 * usual.amps)
  expect found.load.ohms.is_near(usual.volts / usual.amps, 1e-9 * found.load.ohms)
  for shifts in extreme_shifts(coils.size, experiment) {
    demand = demand_as_built(coils, experiment, shifts, hottest)
    expect 100.0 * demand.amps <= F64(experiment.supply.amps.units)
    expect 100.0 * demand.volts <= F64(experiment.supply.volts.units)
    expect 100.0 * demand.watts <= F64(experiment.supply.watts.units)
  }
}

// The fields are strong enough that it's the heat which sets the size of the coils.
test "no winding of a suggestion is too hot inside, however the coils are misplaced" (
  family: Family,
  cooling: Cooling,
  hottest: Celsius,
  strength: u8,
  background: i8?,
) {
  set_time_limit(120s)
  field = Fine.units(between(500_000.0, 50_000.0, strength))
  usual = Experiment { ..water_cooled_pair().experiment, field, cooling, hottest }
  experiment = with_background(usual, background else 0)
  coils = search(family, experiment)?.plan.coils() else return
  for shifts in extreme_shifts(coils.size, experiment) {
    amps = demand_as_built(coils, experiment, shifts, hottest).amps
    for coil in coils {
      expect inside_celsius(coil, amps, cooling, F64(hottest)) <= F64(hottest)
    }
  }
}
