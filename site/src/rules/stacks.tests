import ./clearance { is_clear }
import ./experiment { Cooling, Sample }
import ./fixtures { bare, between, coil_at }
import ./heat_flow { hottest_rise }
import ./lengths { Mm }
import ./load { stays_cool, temperatures }
import ./model { inside_celsius }
import ./wire { Wire }

// A full channel, whose left side and floor are at these tenths of a millimeter.
fn block(wire: Wire, left: Int, floor: Int, across: Int, layers: Int) -> Coil {
  reach = (across * wire.outer).ceil_div(200)
  coil_at(
    Mm.units(left + reach),
    Mm.units(floor),
    turns: across * layers,
    width: Mm.units(2 * reach),
    depth: Mm.units((layers * wire.outer).ceil_div(100)),
    wire: wire,
  )
}

// Whether the coils fail at the current that would take something to 60 °C, given its rise at 1 A.
fn are_as_hot_as(rise: F64, coils: [Coil], experiment: Experiment) -> Bool {
  not stays_cool(coils, (40.0 / rise).sqrt(), Experiment { ..experiment, hottest: 60 })
}

type Pieces = Int where 1 <= it <= 4

test "a winding is never cooler for being entered as several coils" (
  wire: Wire,
  cooling: Cooling,
  columns: Pieces,
  rows: Pieces,
  bytes: [u8; 4],
) {
  (across, layers) = (between(1.0, 60.0, bytes[0]), between(1.0, 12.0, bytes[1]))
  (floor, wall) = (between(30.0, 2000.0, bytes[2]), Int(bytes[3]) / 12)
  channel = block(wire, 0, floor, across, layers).winding.channel
  pieces = List.filled_by(columns * rows, at => {
    left = at % columns * (channel.width.units + 2 * wall)
    block(wire, left, floor + at / columns * (channel.depth.units + wall), across, layers)
  })

  whole = block(wire, 0, floor, columns * across, rows * layers)
  rise = inside_celsius(whole, 1.0, cooling, 60.0) - 20.0
  expect are_as_hot_as(0.999 * rise, pieces, Experiment {
    ..bare,
    cooling,
    former_wall: Mm.units(wall),
  })
}

const roomy = Experiment {
  ..bare,
  sample: Sample { shape: :sphere, diameter: 1, length: 1 },
  axis_height: 2000,
}

// Each coil goes anywhere on top of the one before it, or against its end.
type Laid = List<(Wire, Bool, [u8; 3])> where 1 <= it.size <= 3

// The formula for a lone coil can itself give a rise that's nearly a fifth too small.
test "however coils lie on each other, they're nearly as hot as the flow of their heat makes them" (
  cooling: Cooling,
  radius: u8,
  laid: Laid,
) {
  var coils = List<Coil>(), left = 0, right = 0, top = between(50.0, 1000.0, radius), floor = top
  for (wire, is_on_top, bytes) in laid {
    (across, layers) = (between(4.0, 200.0, bytes[0]), between(2.0, 30.0, bytes[1]))
    if is_on_top { floor = top }
    left = if is_on_top { left + (right - left) * Int(bytes[2]) / 256 } else { right }
    coil = block(wire, left, floor, across, layers)
    if not is_clear(coils + [coil], Experiment { ..roomy, former_wall: 0 }) { break }
    coils.push(coil)
    right = left + coil.winding.channel.width.units
    top = floor + coil.winding.channel.depth.units
  }

  rise = hottest_rise(coils, cooling, 60.0)
  expect are_as_hot_as(0.8 * rise, coils, Experiment { ..bare, cooling, former_wall: 0 })
}

test "the hot spot is allowed for where two coils overlap, or where thick wire buries thin" {
  coils = each(
    [block(:awg32, 0, 445, 45, 2), block(:awg32, 73, 450, 46, 2)],
    [block(:awg28, 0, 50, 13, 2), block(:awg10, 0, 58, 4, 6)],
  )

  rise = hottest_rise(coils, :water, 60.0)
  expect are_as_hot_as(rise, coils, Experiment { ..bare, cooling: :water, former_wall: 0 })
}

fn are_apart(coils: [Coil], experiment: Experiment) -> Bool {
  together = temperatures(coils, 1.0, experiment)
  alone = coils.flat_map(coil => temperatures([coil], 1.0, experiment))
  expect together[0] >= alone[0] and together[1] >= alone[1]
  together == alone
}

// Each former is 2 mm thick, and each coil may be 0.5 mm out of place.
test "coils warm each other across a gap of under 5 mm, or under a tenth of its length" {
  (first, near, far) = each(
    (coil_at(0, 80), coil_at(21, 80), coil_at(21.1, 80)),
    (coil_at(0, 80), coil_at(-21, 85), coil_at(-21.1, 85)),
    (coil_at(0, 80), coil_at(3, 98), coil_at(3, 98.1)),
    (coil_at(0, 80), coil_at(0, 62), coil_at(0, 61.9)),
    (coil_at(0, 80, width: 195), coil_at(0, 113, width: 300), coil_at(0, 113.1, width: 300)),
  )

  experiment = Experiment { ..bare, spacing_error: 0.5 }
  expect not are_apart([first, near], experiment) and are_apart([first, far], experiment)
}
