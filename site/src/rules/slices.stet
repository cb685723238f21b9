// A small coil could fall between two of a cylinder's slices, so it gets a slice of its own.
import ./coil { Coil }
import ./experiment { Sample }
import ./lattice { Point, is_at, sample_points, steps_along, steps_out }
import ./lengths { Position, mm }

// There's one for each place between the sample's ends that has a coil and no slice yet.
pub fn added_slices(sample: Sample, coils: [Coil]) -> List<Point> {
  claim every coil in coils {
    is_on_a_slice(sample, coil.position) or looks_under(result, coil, sample)
  }

  var points = List<Point>()
  for at, coil in coils {
    invariant every earlier in coils[..at] {
      is_on_a_slice(sample, earlier.position) or looks_under(points, earlier, sample)
    }

    position = coil.position
    if not is_between_ends(sample, position) or is_on_a_slice(sample, position) { continue }
    if coils[..at].any(earlier => earlier.position == position) { continue }

    spec before = points
    points.extend(List.filled_by(steps_out + 1, out => point_under(sample, position, out)))
    prove every out in 0..=8 { is_under(points[before.size + out], coil, sample, out) }
    prove looks_under(points, coil, sample)
  }

  points
}

// Only a cylinder has ends.
pub fn is_between_ends(sample: Sample, position: Position) -> Bool {
  sample.shape == :cylinder and 2 * position.units.abs() < sample.length.units
}

// One of the lattice's slices is at the center, and the rest are whole steps from it.
pub fn is_on_a_slice(sample: Sample, position: Position) -> Bool {
  steps_along * position.units % sample.length.units == 0
}

pub fn point_under(sample: Sample, position: Position, out: Int) -> Point {
  Point { z: mm(position), r: F64(out) / F64(steps_out) * (mm(sample.diameter) / 2.0), volume: 0.0 }
}

// If the coil is between a cylinder's ends, there are points under it, from the axis to the
// surface.
pub spec fn looks_under(points: [Point], coil: Coil, sample: Sample) -> Bool {
  sample.shape == :sphere
    or 2 * coil.position.units.abs() >= sample.length.units
    or every out in 0..=8 {
      any point in points { is_under(point, coil, sample, out) }
    }
}

spec fn is_under(point: Point, coil: Coil, sample: Sample, out: Int) -> Bool {
  require 0 <= out <= 8

  radius = F64(sample.diameter.units) / 10.0 / 2.0
  (point.z - F64(coil.position.units) / 10.0).abs() <= 1e-8
    and (point.r - F64(out) / 8.0 * radius).abs() <= 1e-9
}

// A coil that's exactly on one of the lattice's slices needs no other.
pub proof fn lattice_looks_under(coil: Coil, sample: Sample) {
  claim if is_on_a_slice(sample, coil.position) { looks_under(sample_points(sample), coil, sample) }

  if is_between_ends(sample, coil.position) and is_on_a_slice(sample, coil.position) {
    points = sample_points(sample)
    along = 12 + 24 * coil.position.units / sample.length.units
    prove 0 <= along <= 24 and sample.length.units * (along - 12) == 24 * coil.position.units
    same_slice(sample.length.units, along - 12, coil.position.units)
    prove every out in 0..=8 { is_at(points[9 * along + out], sample, along, out) }
    prove every out in 0..=8 { is_under(points[9 * along + out], coil, sample, out) }
  }
}

// These are two ways to work out one place, and they may round differently.
proof fn same_slice(length: Int, steps: Int, position: Int) {
  require 1 <= length <= 20_000 and -12 <= steps <= 12 and length * steps == 24 * position
  claim (F64(length) * F64(steps) / 240.0 - F64(position) / 10.0).abs() <= 1e-9
}
