// A slow model of the physics, which shares no formula or helper with the code. It lays each turn
// in its place, cuts it into short pieces, and adds those up by the law of Biot and Savart.
import math { pi }
import ./coil { Coil }
import ./experiment { Cooling, Experiment }
import ./sheet { Field }
import ./wire { Wire }

// In millimeters. The current is 1, or -1 if it runs backward.
data Turn { z: F64, radius: F64, current: F64 }

fn turns_of(coil: Coil) -> List<Turn> {
  winding = coil.winding
  pitch = F64(winding.wire.outer) / 1000.0
  per_layer = winding.channel.width.units * 100 / winding.wire.outer
  List.filled_by(winding.turns, turn => {
    layer = turn / per_layer
    in_layer = min(per_layer, winding.turns - layer * per_layer)
    offset = F64(turn % per_layer) - F64(in_layer - 1) / 2.0
    Turn {
      z: F64(coil.position.units) / 10.0 + offset * pitch,
      radius: F64(coil.radius.units) / 10.0 + (F64(layer) + 0.5) * pitch,
      current: if coil.is_reversed { -1.0 } else { 1.0 },
    }
  })
}

// In tesla per ampere.
pub fn biot_savart(coil: Coil, z: F64, r: F64) -> Field {
  var axial = 0.0, radial = 0.0
  for turn in turns_of(coil) {
    (along, radius) = (z - turn.z, turn.radius)

    // The pieces have to be short beside their distance from the point. Each stands for itself and
    // its mirror image.
    distance = along.hypot(radius - r)
    pieces = 4 + (16.0 * (radius * r).sqrt() / distance).to_int_clamped(0, 100_000)
    for piece in 0..pieces {
      cosine = (pi * (F64(piece) + 0.5) / F64(pieces)).cos()
      squared = distance * distance + 2.0 * r * radius * (1.0 - cosine)
      scale = turn.current * 2e-4 * pi * radius / F64(pieces) / (squared * squared.sqrt())
      axial += scale * (radius - r * cosine)
      radial += scale * along * cosine
    }
  }

  Field { axial, radial }
}

// One build, with each coil off along the axis by its own number of millimeters.
pub fn field_as_built(coils: [Coil], shifts: [F64], z: F64, r: F64) -> Field {
  var axial = 0.0, radial = 0.0
  for index, coil in coils {
    own = biot_savart(coil, z - shifts[index], r)
    axial += own.axial
    radial += own.radial
  }

  Field { axial, radial }
}

// How far that build's field is from the one at its center, as a fraction.
pub fn unevenness_as_built(coils: [Coil], shifts: [F64], z: F64, r: F64) -> F64 {
  (center, here) = (field_as_built(coils, shifts, 0.0, 0.0), field_as_built(coils, shifts, z, r))
  (here.axial - center.axial).hypot(here.radial) / center.axial.abs()
}

// The same for the whole field that the sample feels, once the current has been trimmed. The axis
// is taken to point the way that the coils' field does at the center.
pub fn unevenness_as_felt(
  coils: [Coil],
  experiment: Experiment,
  shifts: [F64],
  z: F64,
  r: F64,
) -> F64 {
  (center, here) = (field_as_built(coils, shifts, 0.0, 0.0), field_as_built(coils, shifts, z, r))
  amps = center.axial / center.axial.abs() * demand_as_built(coils, experiment, shifts, 20).amps
  background = F64(experiment.background.units) * 1e-7
  (at_center, at_point) = (amps * center.axial + background, amps * here.axial + background)
  (at_point - at_center).hypot(amps * here.radial) / at_center
}

// What one build asks of the supply, with its copper at some temperature.
pub data Demand { amps: F64, volts: F64, watts: F64 }

pub fn demand_as_built(
  coils: [Coil],
  experiment: Experiment,
  shifts: [F64],
  celsius: Int,
) -> Demand {
  tesla = F64(experiment.field.units) * 1e-7 - F64(experiment.background.units) * 1e-7
  amps = tesla / field_as_built(coils, shifts, 0.0, 0.0).axial.abs()
  ohms = coils.sum(coil => ohms_of(coil, F64(celsius)))
  Demand { amps, volts: amps * ohms, watts: amps * amps * ohms }
}

pub fn ohms_of(coil: Coil, celsius: F64) -> F64 {
  ohm_millimeters = 1.724e-5 * (1.0 + 0.00393 * (celsius - 20.0))
  area = pi * (F64(coil.winding.wire.copper) / 2000.0).powi(2)
  turns_of(coil).sum(turn => ohm_millimeters * 2.0 * pi * turn.radius / area)
}

// How hot a lone winding's inside would get if its copper stayed at `celsius`. It settles where the
// two agree, so it stays under a limit just if this does with the copper at that limit.
pub fn inside_celsius(coil: Coil, amps: F64, cooling: Cooling, celsius: F64) -> F64 {
  turns = turns_of(coil)
  width = span(turns.map(turn => turn.z), coil)
  depth = span(turns.map(turn => turn.radius), coil)
  length = turns.sum(turn => 2.0 * pi * turn.radius / 1000.0) / F64(turns.size)
  watts = amps * amps * ohms_of(coil, celsius)
  if coil.winding.channel.width.units < 2 * coil.radius.units {
    surface = 20.0 + watts / (transfer_of(cooling) * 2.0 * (width + depth) * length)
    return surface + watts * width * depth / (8.0 * 0.5 * length * (width * width + depth * depth))
  }

  area = width * (length + pi * depth) + 2.0 * depth * length
  surface = 20.0 + watts / (transfer_of(cooling) * area)
  surface + watts * width * depth / (2.0 * 0.5 * length * (width * width + 4.0 * depth * depth))
}

pub table transfer_of(cooling: Cooling) -> F64 {
  :still_air => 10.0
  :fan       => 30.0
  :water     => 300.0
}

// The meters that wires take up, if their centers are at these millimeters.
fn span(centers: [F64], coil: Coil) -> F64 {
  (low, high) = (centers.min() else panic("no turns"), centers.max() else panic("no turns"))
  (high - low) / 1000.0 + F64(coil.winding.wire.outer) / 1e6
}

// Every way of putting each coil at one end of its spacing error or the other.
pub fn extreme_shifts(count: Int, experiment: Experiment) -> List<List<F64>> {
  error = F64(experiment.spacing_error.units) / 10.0
  List.filled_by(1 << count, sides => {
    List.filled_by(count, index => if (sides >> index) % 2 == 0 { -error } else { error })
  })
}

// In tenths of a meter. Each coil's turns are rounded up to one, and it has a meter of leads.
pub fn tenths_needed(wire: Wire, coils: [Coil]) -> Int {
  var tenths = 0
  for coil in coils {
    if coil.winding.wire != wire { continue }
    millimeters = turns_of(coil).sum(turn => 2.0 * pi * turn.radius)
    tenths += (millimeters / 100.0).ceil().to_int_clamped() + 10
  }

  tenths
}
