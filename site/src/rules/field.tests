import ./fixtures { any_coil, coil_at }
import ./lengths { Position }
import ./model { biot_savart }
import ./wire { Wire }

fn agrees_at(source: Source, z: F64, r: F64, within: F64) -> Bool {
  expected = biot_savart(source.coil, z, r)
  source.field_at(z, r).minus(expected).strength() <= within * expected.strength()
}

fn agrees(source: Source, within: F64) -> Bool {
  [(0.0, 0.0), (12.0, 0.0), (-8.0, 9.0), (20.0, 12.0), (-300.0, 150.0)].all(
    ((z, r)) => agrees_at(source, z, r, within)
  )
}

test "a short coil agrees with the sum of its turns, and smoothing costs a part per million" {
  coil = each(
    coil_at(40, 80),
    coil_at(-25, 60, turns: 1),
    coil_at(0, 60, turns: 20),
    coil_at(10, 60, turns: 37),
    coil_at(30, 30, turns: 265, width: 4.5, depth: 80),
    coil_at(50, 100, turns: 1000, width: 20, depth: 20, wire: :awg24),
  )

  expect agrees(Source(coil), 2e-8) and agrees(Source(coil).smoothed(), 1e-6)
}

// A sheet smooths over the separate turns, which shows most when it's longer than it is wide.
test "a long solenoid agrees with the sum of its turns, and smoothing costs 20 parts per million" {
  source = Source(coil_at(0, 40, turns: each(225, 300), width: 250))
  expect agrees(source, 2e-8) and agrees(source.smoothed(), 2e-5)
}

test "any coil agrees with the sum of its turns, from its own surface outward" (
  wire: Wire,
  shape: [u8; 6],
  along: i8,
  gap: u8,
) {
  coil = any_coil(wire, shape)
  source = Source(coil)
  (middle, floor) = (mm(coil.position), mm(coil.radius))
  (half_width, depth) = (mm(coil.winding.channel.width) / 2.0, mm(coil.winding.channel.depth))
  (slide, away) = (F64(along) / 100.0, (F64(gap) / 255.0).powi(3))

  // These are in the bore, beside a cheek, and at the center of the sample.
  expect agrees_at(source, middle + slide * half_width, floor * (1.0 - away), 2e-8)
  expect agrees_at(source, middle - half_width - 200.0 * away, floor + slide.abs() * depth, 2e-8)
  expect agrees_at(source, 0.0, 0.0, 2e-8)
}

// A ring's field far away goes as its radius squared, which is the hardest case for stand-ins.
test "a deep coil with a tiny bore agrees with the sum of its turns from far away" {
  coil = each(
    coil_at(0, 1, turns: 10, width: 1.8, depth: 4.5, wire: :awg20),
    coil_at(0, 1.8, turns: 646, width: 5.2, depth: 11.5, wire: :awg30),
  )

  expect agrees_at(Source(coil), each(-67.8, -144.3), each(1.0, 2.2), 2e-8)
}

test "a winding of a hundred thousand turns agrees with the sum of its turns" {
  coil = coil_at(0, each(1, 40), turns: 100_000, width: 100, depth: 100, wire: :awg32)
  expect agrees_at(Source(coil), each(0.0, 49.9), each(0.0, 0.9), 2e-8)
}

// The middle of this solenoid is on a turn, and half a pitch along is between two.
test "a ripple that's skipped is allowed for in full, and no more than four times over" {
  coil = coil_at(0, each(0.1, 0.5, 2, 20), turns: 901, width: 1000.2)
  r = max(mm(coil.radius) - each(0.0, 0.3, 1.0), 0.0)
  height = biot_savart(coil, 0.0, r).minus(biot_savart(coil, 0.555, r)).strength()
  expect height <= Source(coil).skipped_ripple(0.0, r, 20.0) <= 4.0 * height
}

test "a Helmholtz pair gives the textbook 0.8992 µT·m for each ampere turn" {
  // One turn of this wire has its center 0.7 mm above the floor, at a radius of 100 mm.
  pair = [-50, 50].map(at => Source(coil_at(Position(at), 99.3, turns: 1, wire: :awg16)))
  expect total_field(pair, 0.0, 0.0).axial.is_near(8.992e-6, 0.002e-6)
}

test "a reversed coil cancels its twin" {
  coil = coil_at(40, 80)
  both = [Source(coil), Source(Coil { ..coil, is_reversed: true })]
  expect total_field(both, 5.0, 7.0).strength() == 0.0
}

test "the field is finite even on the edge of a sheet" {
  sheet = Sheet { radius: 50.0, length: 10.0, turns: 10.0 }
  expect sheet.field_at(each(0.0, 5.0, -5.0), 50.0).strength().is_finite()
}

test "the field is finite even at the center of a wire" {
  coil = coil_at(0, 50, turns: 1)
  expect Source(coil).field_at(0.0, coil.layer_radius(0.0)).strength().is_finite()
}
