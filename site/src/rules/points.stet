// The points at which the sample is checked. The field is the same all the way round the axis, so
// each point stands for a ring. They include the sample's surface, where the field is least even.
import math { pi }
import ./experiment { Sample }
import ./lengths { mm }

// A lattice has this many steps from one end of the sample to the other, and out from its middle.
pub const steps_along = 24
pub const steps_out = 8

// `volume` is the part of the sample that's nearer this ring than any other, in cubic millimeters.
pub data Point { z: F64, r: F64, volume: F64 }

pub fn sample_points(sample: Sample) -> List<Point> {
  claim result.size == 225

  List.filled_by((steps_along + 1) * (steps_out + 1), index => {
    point_at(sample, index / (steps_out + 1), index % (steps_out + 1))
  })
}

// A cylinder's lattice is square. A sphere's runs out along spokes, which all share its center.
pub fn point_at(sample: Sample, along: Int, out: Int) -> Point {
  radius = mm(sample.diameter) / 2.0
  (u, v) = (cell(along, steps_along), cell(out, steps_out))
  match sample.shape {
    :cylinder => Point {
      z: (u.middle - 0.5) * mm(sample.length),
      r: v.middle * radius,
      volume: pi * radius.powi(2) * (v.to.powi(2) - v.from.powi(2)) * (u.to - u.from)
        * mm(sample.length),
    }
    :sphere => Point {
      z: -v.middle * radius * (pi * u.middle).cos(),
      r: v.middle * radius * (pi * u.middle).sin().abs(),
      volume: 2.0 / 3.0 * pi * radius.powi(3) * (v.to.powi(3) - v.from.powi(3))
        * ((pi * u.from).cos() - (pi * u.to).cos()),
    }
  }
}

// A step's place from 0 to 1, and the stretch that's nearer to it than to its neighbors.
data Cell { from: F64, middle: F64, to: F64 }

fn cell(step: Int, steps: Int) -> Cell {
  (middle, half) = (F64(step) / F64(steps), 0.5 / F64(steps))
  Cell { from: max(middle - half, 0.0), middle, to: min(middle + half, 1.0) }
}

test "a cylinder's points reach its rims, and their volumes add up to its own" {
  points = sample_points(Sample { shape: :cylinder, diameter: 20, length: 60 })
  for z in [-30.0, 0.0, 30.0] {
    for r in [0.0, 10.0] { expect points.any(point => point.z == z and point.r == r) }
  }

  expect points.all(point => point.z.abs() <= 30.0 and 0.0 <= point.r <= 10.0)
  expect points.sum(point => point.volume).is_near(6000.0 * pi, 1e-6)
}

test "a sphere's points reach its surface, and their volumes add up to its own" {
  points = sample_points(Sample { shape: :sphere, diameter: 60, length: 5 })
  expect points.count(point => point.z.hypot(point.r).is_near(30.0, 1e-9)) == 25
  expect points.all(point => point.z.hypot(point.r) <= 30.000001)
  expect points.any(point => point.z == -30.0) and points.any(point => point.z == 30.0)
  expect points.sum(point => point.volume).is_near(36_000.0 * pi, 1e-6)
}
