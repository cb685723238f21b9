import ./experiment { Cooling, Millitesla }
import ./fixtures { any_coil, bare, coil_at, helmholtz, probe_of, with_background }
import ./lengths { Length }
import ./model { field_as_built, inside_celsius }
import ./wire { Wire }

// For thin coils, 1 mT takes 1e-3 × 0.08555 / (0.8992e-6 × 100) = 0.9514 A. These are thick
// and a little far apart, and each of those costs another 0.03%.
test "the usual load follows from the field that's asked for" {
  load = usual_load(helmholtz, probe_of(helmholtz, 0.0), bare)
  expect load.amps.is_near(0.952, 0.0001)
  expect load.volts().is_near(0.952 * 2.250, 0.004)
  expect load.watts().is_near(0.952 * 0.952 * 2.250, 0.006)
}

test "at the usual current, any coil and the background together give the paper's field" (
  wire: Wire,
  shape: [u8; 6],
  field: Millitesla,
  strength: i8,
) {
  coils = [any_coil(wire, shape)]
  experiment = with_background(Experiment { ..bare, field }, strength)
  amps = usual_load(coils, probe_of(coils, 0.0), experiment).amps

  // These are in the ten-thousandths of a millitesla that the plan keeps.
  made = 1e7 * amps * field_as_built(coils, [0.0], 0.0, 0.0).axial.abs()
  expect (made + F64(experiment.background.units)).is_near(F64(field.units), 1e-7 * made)
}

// Moving each coil out by 1 mm weakens the field by 1.2 × 1 / 85.55, which is 1.4%.
test "the peak load allows for misplaced coils and hot copper" {
  load = peak_load(helmholtz, probe_of(helmholtz, 1.0), bare)
  expect load.amps.is_near(0.952 * 1.014, 0.002)
  expect load.ohms.is_near(2.250 * 1.1572, 0.002)
}

test "each of the supply's three limits is enough to refuse a load" {
  load = Load { amps: 2.0, ohms: 3.0 }
  expect load.is_within(Supply { amps: 2, volts: 6, watts: 12 })
  expect not load.is_within(Supply { amps: 1.99, volts: 6, watts: 12 })
  expect not load.is_within(Supply { amps: 2, volts: 5.99, watts: 12 })
  expect not load.is_within(Supply { amps: 2, volts: 6, watts: 11.99 })
  expect not Load { amps: F64.nan(), ohms: 3.0 }.is_within(bare.supply)
}

// The coil has 1.125 ohms, and a surface of 2π × 85.55 × 44.4 mm, or 0.02387 m². It's square, so
// its inside is 1 / (16 × 0.5 × 0.5375 m), or 0.2325 K, above its surface for each watt.
test "a coil settles where it sheds what it makes, unless it runs away" {
  celsius = steady_celsius(helmholtz, 0, 3.0, bare)
  made = 9.0 * 1.125 * (1.0 + 0.00393 * (celsius - 20.0))
  surface = celsius - 0.2325 * made
  expect made.is_near(10.0 * 0.02387 * (surface - 20.0), 0.02)
  expect steady_celsius(helmholtz, 0, 8.0, bare) == F64.infinity()
  expect not stays_cool(helmholtz, 3.0, bare)
  expect stays_cool(helmholtz, 3.0, Experiment { ..bare, cooling: :fan })
}

test "any coil stays cool just up to the current that takes its inside to the limit" (
  wire: Wire,
  shape: [u8; 6],
  hottest: Celsius,
) {
  cooling = each(Cooling.still_air, Cooling.fan, Cooling.water)
  coil = any_coil(wire, shape)
  rise_for_one_amp = inside_celsius(coil, 1.0, cooling, F64(hottest)) - 20.0
  amps = (F64(hottest - 20) / rise_for_one_amp).sqrt()

  experiment = Experiment { ..bare, cooling, hottest }
  expect not stays_cool([coil], 1.001 * amps, experiment)
  expect stays_cool([coil], 0.999 * amps, experiment)
  expect steady_celsius([coil], 0, amps, experiment).is_near(F64(hottest), 1e-6)
}

test "a bore is closed once the channel is as wide as it is, however few turns that holds" {
  celsius = [Length(39.9), 40].map(
    width => temperatures([coil_at(0, 20, turns: 9, width: width)], 3.0, bare)[0]
  )
  expect celsius[1] - 20.0 > 1.7 * (celsius[0] - 20.0)
}
