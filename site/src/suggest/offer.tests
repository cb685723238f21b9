import ../examples
import ../rules/experiment { Celsius, Cooling, Sample }
import ../rules/fixtures { between, coil_at, empty }
import ../rules/lengths { Meters, mm }
import ../rules/model { tenths_needed }
import ../rules/review { probe_for }
import ../rules/spools { Spool, needs }
import ../rules/wire { Wire }
import ./benches { experiment_from }
import ./designs { all_designs }
import ./families { Family }
import ./limits { expect_within_limits }

fn vapor_cell_with(spools: [Spool]) -> Experiment {
  Experiment { ..examples.vapor_cell().experiment, spools }
}

test "a classic design passes on exactly the wire that it needs with no spools listed" {
  design = Design.classic(each(Family.helmholtz, Family.lee_whiting, Family.braunbek))
  usual = find_design(design, vapor_cell_with([])) else panic("the example has one")
  spools = needs(usual.plan.coils()).map(it => Spool { wire: it.wire, length: it.length })
  expect find_design(design, vapor_cell_with(spools))?.passes == true
}

// The usual search's square windings have 81 turns, which are too many, or 64, which are too few.
test "a winding is found between the usual steps, if that's all that a spool allows" {
  experiment = vapor_cell_with([Spool { wire: :awg18, length: 88 }])
  expect search(:helmholtz, experiment)?.passes != true
  expect find_design(:classic(:helmholtz), experiment)?.passes == true
}

test "four coils are wound from two spools if neither is enough alone" {
  spools: List<Spool> = [Spool { wire: :awg16, length: 48 }, Spool { wire: :awg18, length: 48 }]
  found = find_design(:classic(:braunbek), vapor_cell_with(spools)) else panic("there's enough")
  expect found.passes and needs(found.plan.coils()).size == 2
}

test "every design keeps to the spools, the supply and the temperature" (
  choice: u8,
  shelf: List<(Wire, u8)>,
  cooling: Cooling,
  hottest: Celsius,
  bytes: [u8; 9],
) {
  set_time_limit(120s)
  spools = Wire.all.filter_map(wire => {
    (_, byte) = try shelf.first_where(((listed, _)) => listed == wire)
    Spool { wire, length: Meters.units(between(5000.0, 20.0, byte)) }
  })

  experiment = Experiment { ..experiment_from(bytes), cooling, hottest, spools }
  found = find_design(all_designs()[Int(choice) % 7], experiment) else return
  coils = found.plan.coils()
  for wire in Wire.all {
    if spools.is_empty() { break }
    expect tenths_needed(wire, coils)
      <= spools.filter(it => it.wire == wire).sum(it => it.length.units)
  }

  expect_within_limits(coils, experiment)
}

test "a tube gets a solenoid, and every card that passes is even all along it" {
  set_time_limit(120s)
  experiment = each(
    Experiment {
      ..empty,
      field: 10,
      tolerance: 1,
      sample: Sample { shape: :cylinder, diameter: 2, length: 1200 },
      axis_height: 40,
      spacing_error: 0,
    },
    Experiment {
      ..empty,
      field: 15,
      tolerance: 1,
      sample: Sample { shape: :cylinder, diameter: 3, length: 400 },
      axis_height: 76,
      spacing_error: 0.2,
    },
  )

  design = each(all_designs())
  found = find_design(design, experiment)
  if design == :solenoid { expect found?.passes == true }
  if found?.passes != true { return }
  probe = probe_for(found?.plan.coils() else return, experiment) else panic("it has a field")
  steps = experiment.sample.length.units / 10
  for step in -steps..=steps {
    expect probe.read(F64(step) / 2.0, mm(experiment.sample.diameter) / 2.0).at_worst <= 0.0105
  }
}

test "a strong field that may run hot gets a pair and two solenoids, down to the turn" {
  plan = Plan { experiment: Experiment { ..empty, field: 30, hottest: 180 }, sets: [] }
  passing = all_designs()
    .filter_map(design => find_offer(design, plan))
    .filter(offer => offer.suggestion.passes)
  expect passing.map(offer => offer.title) == ["Fitted pair", "Solenoid", "Solenoid with end coils"]

  coils = passing.map(offer => offer.suggestion.plan.sets.map(set => set.coil))
  expect coils[0] == [coil_at(57.7, 38.5, turns: 1128, width: 110.4, depth: 49.8, wire: :awg12)]
  expect coils[1] == [coil_at(0, 15.5, turns: 2142, width: 211.8, depth: 19.4, wire: :awg16)]
  expect coils[2] == [
    coil_at(0, 15.5, turns: 1708, width: 135.5, depth: 15.6),
    coil_at(47.1, 38.1, turns: 81, width: 20, depth: 5.6),
  ]
}
