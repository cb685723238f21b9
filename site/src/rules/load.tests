import ./clearance { is_clear }
import ./experiment { Cooling, Millitesla, Sample }
import ./fixtures { any_coil, bare, between, coil_at, helmholtz, probe_of, with_background }
import ./heat_flow { hottest_rise }
import ./lengths { Length, Mm }
import ./model { field_as_built, inside_celsius }
import ./wire { Wire }

const roomy = Experiment {
  ..bare,
  sample: Sample { shape: :sphere, diameter: 1, length: 1 },
  axis_height: 2000,
}

// For thin coils, 1 mT takes 1e-3 × 0.08555 / (0.8992e-6 × 100) = 0.9514 A. These are thick
// and a little far apart, and each of those costs another 0.03%.
test "the usual load follows from the field that's asked for" {
  load = usual_load(helmholtz, probe_of(helmholtz, 0.0), bare)
  expect load.amps.is_near(0.952, 0.0001)
  expect load.volts().is_near(0.952 * 2.250, 0.004)
  expect load.watts().is_near(0.952 * 0.952 * 2.250, 0.006)
}

test "at the usual current, any coil and the background together give the paper's field" (
  wire: Wire,
  shape: [u8; 6],
  field: Millitesla,
  strength: i8,
) {
  coils = [any_coil(wire, shape)]
  experiment = with_background(Experiment { ..bare, field }, strength)
  amps = usual_load(coils, probe_of(coils, 0.0), experiment).amps

  // These are in the ten-thousandths of a millitesla that the plan keeps.
  made = 1e7 * amps * field_as_built(coils, [0.0], 0.0, 0.0).axial.abs()
  expect (made + F64(experiment.background.units)).is_near(F64(field.units), 1e-7 * made)
}

// Moving each coil out by 1 mm weakens the field by 1.2 × 1 / 85.55, which is 1.4%.
test "the peak load allows for misplaced coils and hot copper" {
  load = peak_load(helmholtz, probe_of(helmholtz, 1.0), bare)
  expect load.amps.is_near(0.952 * 1.014, 0.002)
  expect load.ohms.is_near(2.250 * 1.1572, 0.002)
}

test "each of the supply's three limits is enough to refuse a load" {
  load = Load { amps: 2.0, ohms: 3.0 }
  expect load.is_within(Supply { amps: 2, volts: 6, watts: 12 })
  expect not load.is_within(Supply { amps: 1.99, volts: 6, watts: 12 })
  expect not load.is_within(Supply { amps: 2, volts: 5.99, watts: 12 })
  expect not load.is_within(Supply { amps: 2, volts: 6, watts: 11.99 })
  expect not Load { amps: F64.nan(), ohms: 3.0 }.is_within(bare.supply)
}

// The coil has 1.125 ohms, and a surface of 2π × 85.55 × 44.4 mm, or 0.02387 m². It's square, so
// its inside is 1 / (16 × 0.5 × 0.5375 m), or 0.2325 K, above its surface for each watt.
test "a coil settles where it sheds what it makes, unless it runs away" {
  celsius = steady_celsius(helmholtz, 0, 3.0, bare)
  made = 9.0 * 1.125 * (1.0 + 0.00393 * (celsius - 20.0))
  surface = celsius - 0.2325 * made
  expect made.is_near(10.0 * 0.02387 * (surface - 20.0), 0.02)
  expect steady_celsius(helmholtz, 0, 8.0, bare) == F64.infinity()
  expect not stays_cool(helmholtz, 3.0, bare)
  expect stays_cool(helmholtz, 3.0, Experiment { ..bare, cooling: :fan })
}

test "any coil stays cool just up to the current that takes its inside to the limit" (
  wire: Wire,
  shape: [u8; 6],
  hottest: Celsius,
) {
  cooling = each(Cooling.still_air, Cooling.fan, Cooling.water)
  coil = any_coil(wire, shape)
  rise_for_one_amp = inside_celsius(coil, 1.0, cooling, F64(hottest)) - 20.0
  amps = (F64(hottest - 20) / rise_for_one_amp).sqrt()

  experiment = Experiment { ..bare, cooling, hottest }
  expect not stays_cool([coil], 1.001 * amps, experiment)
  expect stays_cool([coil], 0.999 * amps, experiment)
  expect steady_celsius([coil], 0, amps, experiment).is_near(F64(hottest), 1e-6)
}

// A full channel, whose left side and floor are at these tenths of a millimeter.
fn block(wire: Wire, left: Int, floor: Int, across: Int, layers: Int) -> Coil {
  reach = (across * wire.outer).ceil_div(200)
  coil_at(
    Mm.units(left + reach),
    Mm.units(floor),
    turns: across * layers,
    width: Mm.units(2 * reach),
    depth: Mm.units((layers * wire.outer).ceil_div(100)),
    wire: wire,
  )
}

// Whether the coils fail at the current that would take something to 60 °C, given its rise at 1 A.
fn are_as_hot_as(rise: F64, coils: [Coil], experiment: Experiment) -> Bool {
  not stays_cool(coils, (40.0 / rise).sqrt(), Experiment { ..experiment, hottest: 60 })
}

type Pieces = Int where 1 <= it <= 4

test "a winding is never cooler for being entered as several coils" (
  wire: Wire,
  cooling: Cooling,
  columns: Pieces,
  rows: Pieces,
  bytes: [u8; 4],
) {
  (across, layers) = (between(1.0, 60.0, bytes[0]), between(1.0, 12.0, bytes[1]))
  (floor, wall) = (between(30.0, 2000.0, bytes[2]), Int(bytes[3]) / 12)
  channel = block(wire, 0, floor, across, layers).winding.channel
  pieces = List.filled_by(columns * rows, at => {
    left = at % columns * (channel.width.units + 2 * wall)
    block(wire, left, floor + at / columns * (channel.depth.units + wall), across, layers)
  })

  whole = block(wire, 0, floor, columns * across, rows * layers)
  rise = inside_celsius(whole, 1.0, cooling, 60.0) - 20.0
  expect are_as_hot_as(0.999 * rise, pieces, Experiment {
    ..bare,
    cooling,
    former_wall: Mm.units(wall),
  })
}

// Each coil goes anywhere on top of the one before it, or against its end.
type Laid = List<(Wire, Bool, [u8; 3])> where 1 <= it.size <= 3

// The formula for a lone coil can itself give a rise that's nearly a fifth too small.
test "however coils lie on each other, they're nearly as hot as the flow of their heat makes them" (
  cooling: Cooling,
  radius: u8,
  laid: Laid,
) {
  var coils = List<Coil>(), left = 0, right = 0, top = between(50.0, 1000.0, radius), floor = top
  for (wire, is_on_top, bytes) in laid {
    (across, layers) = (between(4.0, 200.0, bytes[0]), between(2.0, 30.0, bytes[1]))
    if is_on_top { floor = top }
    left = if is_on_top { left + (right - left) * Int(bytes[2]) / 256 } else { right }
    coil = block(wire, left, floor, across, layers)
    if not is_clear(coils + [coil], Experiment { ..roomy, former_wall: 0 }) { break }
    coils.push(coil)
    right = left + coil.winding.channel.width.units
    top = floor + coil.winding.channel.depth.units
  }

  rise = hottest_rise(coils, cooling, 60.0)
  expect are_as_hot_as(0.8 * rise, coils, Experiment { ..bare, cooling, former_wall: 0 })
}

test "the hot spot is allowed for where two coils overlap, or where thick wire buries thin" {
  coils = each(
    [block(:awg32, 0, 445, 45, 2), block(:awg32, 73, 450, 46, 2)],
    [block(:awg28, 0, 50, 13, 2), block(:awg10, 0, 58, 4, 6)],
  )

  rise = hottest_rise(coils, :water, 60.0)
  expect are_as_hot_as(rise, coils, Experiment { ..bare, cooling: :water, former_wall: 0 })
}

fn are_apart(coils: [Coil], experiment: Experiment) -> Bool {
  together = temperatures(coils, 1.0, experiment)
  alone = coils.flat_map(coil => temperatures([coil], 1.0, experiment))
  expect together[0] >= alone[0] and together[1] >= alone[1]
  together == alone
}

// Each former is 2 mm thick, and each coil may be 0.5 mm out of place.
test "coils warm each other across a gap of under 5 mm, or under a tenth of its length" {
  (first, near, far) = each(
    (coil_at(0, 80), coil_at(21, 80), coil_at(21.1, 80)),
    (coil_at(0, 80), coil_at(-21, 85), coil_at(-21.1, 85)),
    (coil_at(0, 80), coil_at(3, 98), coil_at(3, 98.1)),
    (coil_at(0, 80), coil_at(0, 62), coil_at(0, 61.9)),
    (coil_at(0, 80, width: 195), coil_at(0, 113, width: 300), coil_at(0, 113.1, width: 300)),
  )

  experiment = Experiment { ..bare, spacing_error: 0.5 }
  expect not are_apart([first, near], experiment) and are_apart([first, far], experiment)
}

test "a bore is closed once the channel is as wide as it is, however few turns that holds" {
  celsius = [Length(39.9), 40].map(
    width => temperatures([coil_at(0, 20, turns: 9, width: width)], 3.0, bare)[0]
  )
  expect celsius[1] - 20.0 > 1.7 * (celsius[0] - 20.0)
}
