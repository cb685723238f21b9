// The points at which the sample is checked. The field is the same all the way round the axis, so
// each point stands for a ring. They include the sample's surface, where the field is least even.
import math { pi }
import ./coil { Coil }
import ./ends { ends_of, places_between, stands_for }
import ./experiment { Sample }
import ./lengths { Position, mm }

// A lattice has this many steps from one end of the sample to the other, and out from its middle.
pub const steps_along = 24
pub const steps_out = 8

// `volume` is the part of the sample that's nearer this ring than any other, in cubic millimeters.
// The lattice shares out all of that, so a point that's added to it has none.
pub data Point { z: F64, r: F64, volume: F64 }

pub fn checked_points(sample: Sample, coils: [Coil]) -> List<Point> {
  claim result.size >= 225 and identical(result[..225], sample_points(sample)[..])
  claim every coil in coils { looks_under(result, coil, sample) }
  claim if sample.shape == :sphere { result.size == 225 }
  claim if sample.shape == :cylinder {
    every place in places_near_ends(sample, coils) {
      is_under_a_coil(place, coils)
        or any point in result { identical(point, point_on_side(sample, place)) }
    }
  }

  var points = points_in_slices(sample, coils)
  if sample.shape == :sphere { return points }
  places = places_near_ends(sample, coils).filter(place => not is_under_a_coil(place, coils))
  points.extend(places.map(place => point_on_side(sample, place)))

  points
}

fn is_under_a_coil(place: Int, coils: [Coil]) -> Bool {
  coils.any(coil => 24 * coil.position.units == place)
}

// Where a cylinder's slices are too far apart to follow a coil's ends, in 240ths of a millimeter.
fn places_near_ends(sample: Sample, coils: [Coil]) -> List<Int> {
  spec length = sample.length.units
  claim every z in -12 * length..=12 * length {
    (any slice in -12..=12 { stands_for(slice * length, z, ends_of(coils, sample)) })
      or any place in result { stands_for(place, z, ends_of(coils, sample)) }
  }

  (ends, step) = (ends_of(coils, sample), sample.length.units)
  var places = List<Int>()
  for slice in -12..12 {
    invariant slice == -12 or every z in -12 * length..=slice * length {
      (any other in -12..=12 { stands_for(other * length, z, ends) })
        or any place in places { stands_for(place, z, ends) }
    }

    places.extend(places_between(slice * step, (slice + 1) * step, ends, 8))
  }

  places
}

pub fn point_on_side(sample: Sample, place: Int) -> Point {
  claim if place.abs() <= 12 * sample.length.units {
    is_near(result, F64(place) / 240.0, F64(sample.diameter.units) / 20.0)
  }

  Point { z: F64(place) / 240.0, r: mm(sample.diameter) / 2.0, volume: 0.0 }
}

// A small coil could fall between two of the lattice's slices, so it gets a slice of its own.
fn points_in_slices(sample: Sample, coils: [Coil]) -> List<Point> {
  claim result.size >= 225 and identical(result[..225], sample_points(sample)[..])
  claim every coil in coils { looks_under(result, coil, sample) }
  claim if sample.shape == :sphere { result.size == 225 }

  var points = sample_points(sample)
  for at, coil in coils {
    invariant points.size >= 225 and identical(points[..225], sample_points(sample)[..])
    invariant every earlier in coils[..at] { looks_under(points, earlier, sample) }

    position = coil.position
    if not is_between_ends(sample, position) { continue }
    if coils[..at].any(earlier => earlier.position == position) { continue }
    if is_on_a_slice(sample, position) {
      proof lattice_looks_under(points, coil, sample)
      continue
    }

    spec before = points
    points.extend(List.filled_by(steps_out + 1, out => point_under(sample, position, out)))
    prove every earlier in coils[..at] { looks_under(points, earlier, sample) } by {
      still_looks_under(before, points, earlier, sample)
    }

    prove every out in 0..=8 { is_under(points[before.size + out], coil, sample, out) }
    prove looks_under(points, coil, sample)
  }

  points
}

// Only a cylinder has ends.
pub fn is_between_ends(sample: Sample, position: Position) -> Bool {
  sample.shape == :cylinder and 2 * position.units.abs() < sample.length.units
}

// One slice is at the center, and the rest are whole steps from it.
fn is_on_a_slice(sample: Sample, position: Position) -> Bool {
  steps_along * position.units % sample.length.units == 0
}

pub fn point_under(sample: Sample, position: Position, out: Int) -> Point {
  Point {
    z: mm(position),
    r: cell(out, steps_out).middle * (mm(sample.diameter) / 2.0),
    volume: 0.0,
  }
}

pub fn sample_points(sample: Sample) -> List<Point> {
  claim result.size == 225
  claim every along in 0..=24 {
    every out in 0..=8 { is_at(result[9 * along + out], sample, along, out) }
  }

  // However large a cylinder is, both of its rims are checked.
  spec end = F64(sample.length.units) / 20.0
  spec radius = F64(sample.diameter.units) / 20.0
  claim if sample.shape == :cylinder {
    is_near(result[8], -end, radius) and is_near(result[224], end, radius)
  }

  List.filled_by((steps_along + 1) * (steps_out + 1), index => {
    point_at(sample, index / (steps_out + 1), index % (steps_out + 1))
  })
}

// A cylinder has 25 slices from end to end, and a sphere has 25 spokes from pole to pole. Each has
// 9 points, in equal steps out to the surface.
spec fn is_at(point: Point, sample: Sample, along: Int, out: Int) -> Bool {
  require 0 <= along <= 24 and 0 <= out <= 8

  radius = F64(sample.diameter.units) / 10.0 / 2.0
  share = F64(out) / 8.0
  angle = pi * (F64(along) / 24.0)
  match sample.shape {
    :cylinder => is_near(point, F64(sample.length.units) * F64(along - 12) / 240.0, share * radius)
    :sphere => identical(
      (point.z, point.r),
      (-share * radius * angle.cos(), share * radius * angle.sin().abs()),
    )
  }
}

spec fn is_near(point: Point, z: F64, r: F64) -> Bool {
  (point.z - z).abs() <= 1e-9 and (point.r - r).abs() <= 1e-9
}

// If the coil is between a cylinder's ends, there are points under it, from the axis to the
// surface.
pub spec fn looks_under(points: [Point], coil: Coil, sample: Sample) -> Bool {
  sample.shape == :sphere
    or 2 * coil.position.units.abs() >= sample.length.units
    or every out in 0..=8 {
      any point in points { is_under(point, coil, sample, out) }
    }
}

spec fn is_under(point: Point, coil: Coil, sample: Sample, out: Int) -> Bool {
  require 0 <= out <= 8

  radius = F64(sample.diameter.units) / 10.0 / 2.0
  (point.z - F64(coil.position.units) / 10.0).abs() <= 1e-8
    and (point.r - F64(out) / 8.0 * radius).abs() <= 1e-9
}

// These are two ways to work out one place, and they may round differently.
proof fn same_slice(length: Int, steps: Int, position: Int) {
  require 1 <= length <= 20_000 and -12 <= steps <= 12 and length * steps == 24 * position
  claim (F64(length) * F64(steps) / 240.0 - F64(position) / 10.0).abs() <= 1e-9
}

// A coil that's exactly on one of the lattice's slices needs no other.
proof fn lattice_looks_under(points: [Point], coil: Coil, sample: Sample) {
  require points.size >= 225 and identical(points[..225], sample_points(sample)[..])
  require is_between_ends(sample, coil.position) and is_on_a_slice(sample, coil.position)
  claim looks_under(points, coil, sample)

  along = 12 + 24 * coil.position.units / sample.length.units
  prove 0 <= along <= 24 and sample.length.units * (along - 12) == 24 * coil.position.units
  same_slice(sample.length.units, along - 12, coil.position.units)
  prove every out in 0..=8 { is_at(points[9 * along + out], sample, along, out) }
  prove every out in 0..=8 { is_under(points[9 * along + out], coil, sample, out) }
}

// Adding points takes none away.
proof fn still_looks_under(before: [Point], after: [Point], coil: Coil, sample: Sample) {
  require after.size >= before.size and identical(after[..before.size], before)
  require looks_under(before, coil, sample)
  claim looks_under(after, coil, sample)
}

// A cylinder's lattice is square. A sphere's runs out along spokes, which all share its center.
pub fn point_at(sample: Sample, along: Int, out: Int) -> Point {
  require 0 <= along <= steps_along and 0 <= out <= steps_out
  claim is_at(result, sample, along, out)

  radius = mm(sample.diameter) / 2.0
  (u, v) = (cell(along, steps_along), cell(out, steps_out))
  match sample.shape {
    :cylinder => Point {
      z: (u.middle - 0.5) * mm(sample.length),
      r: v.middle * radius,
      volume: pi * radius.powi(2) * (v.to.powi(2) - v.from.powi(2)) * (u.to - u.from)
        * mm(sample.length),
    }
    :sphere => Point {
      z: -v.middle * radius * (pi * u.middle).cos(),
      r: v.middle * radius * (pi * u.middle).sin().abs(),
      volume: 2.0 / 3.0 * pi * radius.powi(3) * (v.to.powi(3) - v.from.powi(3))
        * ((pi * u.from).cos() - (pi * u.to).cos()),
    }
  }
}

// A step's place from 0 to 1, and the stretch that's nearer to it than to its neighbors.
data Cell { from: F64, middle: F64, to: F64 }

fn cell(step: Int, steps: Int) -> Cell {
  (middle, half) = (F64(step) / F64(steps), 0.5 / F64(steps))
  Cell { from: max(middle - half, 0.0), middle, to: min(middle + half, 1.0) }
}

test "a cylinder's points reach its rims, and their volumes add up to its own" {
  points = sample_points(Sample { shape: :cylinder, diameter: 20, length: 60 })
  for z in [-30.0, 0.0, 30.0] {
    for r in [0.0, 10.0] { expect points.any(point => point.z == z and point.r == r) }
  }

  expect points.all(point => point.z.abs() <= 30.0 and 0.0 <= point.r <= 10.0)
  expect points.sum(point => point.volume).is_near(6000.0 * pi, 1e-6)
}

test "a sphere's points reach its surface, and their volumes add up to its own" {
  points = sample_points(Sample { shape: :sphere, diameter: 60, length: 5 })
  expect points.count(point => point.z.hypot(point.r).is_near(30.0, 1e-9)) == 25
  expect points.all(point => point.z.hypot(point.r) <= 30.000001)
  expect points.any(point => point.z == -30.0) and points.any(point => point.z == 30.0)
  expect points.sum(point => point.volume).is_near(36_000.0 * pi, 1e-6)
}

test "a sample of any size is checked out to its surface, and no further" (sample: Sample) {
  (radius, end) = (mm(sample.diameter) / 2.0, mm(sample.axial_length()) / 2.0)
  depths = sample_points(sample).map(it => match sample.shape {
    :cylinder => min(radius - it.r, end - it.z.abs())
    :sphere => radius - it.z.hypot(it.r)
  })

  expect depths.all(depth => depth >= -1e-9)
  expect depths.count(depth => depth <= 1e-9) == if sample.shape == :sphere { 25 } else { 41 }
}
