import math { tau }
import ./fixtures { coil_at }
import ./lengths { Position }
import ./sheet { mu_0 }

// The slow model lays each turn in its place, cuts it into short pieces, and adds those up by the
// law of Biot and Savart. It shares no formula with the code.
fn biot_savart(coil: Coil, z: F64, r: F64) -> Field {
  pitch = F64(coil.winding.wire.outer) / 1000.0
  per_layer = coil.winding.channel.width.units * 100 / coil.winding.wire.outer
  var total = Field {}
  for turn in 0..coil.winding.turns {
    layer = turn / per_layer
    in_layer = min(per_layer, coil.winding.turns - layer * per_layer)
    along = mm(coil.position) + (F64(turn % per_layer) - F64(in_layer - 1) / 2.0) * pitch
    total = total.plus(one_turn(mm(coil.radius) + (F64(layer) + 0.5) * pitch, z - along, r))
  }

  total
}

fn one_turn(radius: F64, z: F64, r: F64) -> Field {
  pieces = 64
  var total = Field {}
  for piece in 0..pieces {
    cosine = (tau * F64(piece) / F64(pieces)).cos()
    squared = z * z + r * r + radius * radius - 2.0 * r * radius * cosine
    scale = mu_0 / 2.0 * radius / F64(pieces) / (squared * squared.sqrt())
    total = total.plus(Field { axial: scale * (radius - r * cosine), radial: scale * z * cosine })
  }

  total
}

fn agrees(coil: Coil, within: F64) -> Bool {
  [(0.0, 0.0), (12.0, 0.0), (-8.0, 9.0), (20.0, 12.0), (-300.0, 150.0)].all(((z, r)) => {
    expected = biot_savart(coil, z, r)
    Source(coil).field_at(z, r).minus(expected).strength() <= within * expected.strength()
  })
}

test "a short coil agrees with the sum of its turns, to a part per million" {
  coil = each(
    coil_at(40, 80),
    coil_at(-25, 60, turns: 1),
    coil_at(0, 60, turns: 20),
    coil_at(10, 60, turns: 37),
    coil_at(30, 30, turns: 265, width: 4.5, depth: 80),
    coil_at(50, 100, turns: 1000, width: 20, depth: 20, wire: :awg24),
  )

  expect agrees(coil, 1e-6)
}

// A sheet smooths over the separate turns, which shows most when it's longer than it is wide.
test "a long solenoid agrees with the sum of its turns, to 20 parts per million" {
  expect agrees(coil_at(0, 40, turns: each(225, 300), width: 250), 2e-5)
}

test "a Helmholtz pair gives the textbook 0.8992 µT·m for each ampere turn" {
  // One turn of this wire has its center 0.7 mm above the floor, at a radius of 100 mm.
  pair = [-50, 50].map(at => Source(coil_at(Position(at), 99.3, turns: 1, wire: :awg16)))
  expect total_field(pair, 0.0, 0.0).axial.is_near(8.992e-6, 0.002e-6)
}

test "a reversed coil cancels its twin" {
  coil = coil_at(40, 80)
  both = [Source(coil), Source(Coil { ..coil, is_reversed: true })]
  expect total_field(both, 5.0, 7.0).strength() == 0.0
}

test "the field is finite even on the edge of a sheet" {
  sheet = Sheet { radius: 50.0, length: 10.0, turns: 10.0 }
  expect sheet.field_at(each(0.0, 5.0, -5.0), 50.0).strength().is_finite()
}
