// The 225 points that every sample has, wherever the coils are. The field is the same all the way
// round the axis, so each point stands for a ring. They include the sample's surface, where the
// field is least even.
import math { pi }
import ./experiment { Sample }
import ./lengths { mm }

// A lattice has this many steps from one end of the sample to the other, and out from its middle.
pub const steps_along = 24
pub const steps_out = 8

// `volume` is the part of the sample that's nearer this ring than any other, in cubic millimeters.
// The lattice shares out all of that, so a point that's added to it has none.
pub data Point { z: F64, r: F64, volume: F64 }

pub fn sample_points(sample: Sample) -> List<Point> {
  claim result.size == 225
  claim every along in 0..=24 {
    every out in 0..=8 { is_at(result[9 * along + out], sample, along, out) }
  }

  // However large a cylinder is, both of its rims are checked.
  spec end = F64(sample.length.units) / 20.0
  spec radius = F64(sample.diameter.units) / 20.0
  claim if sample.shape == :cylinder {
    is_near(result[8], -end, radius) and is_near(result[224], end, radius)
  }

  List.filled_by((steps_along + 1) * (steps_out + 1), index => {
    point_at(sample, index / (steps_out + 1), index % (steps_out + 1))
  })
}

// A cylinder's lattice is square. A sphere's runs out along spokes, which all share its center.
pub fn point_at(sample: Sample, along: Int, out: Int) -> Point {
  require 0 <= along <= steps_along and 0 <= out <= steps_out
  claim is_at(result, sample, along, out)

  radius = mm(sample.diameter) / 2.0
  (u, v) = (cell(along, steps_along), cell(out, steps_out))
  match sample.shape {
    :cylinder => Point {
      z: (u.middle - 0.5) * mm(sample.length),
      r: v.middle * radius,
      volume: pi * radius.powi(2) * (v.to.powi(2) - v.from.powi(2)) * (u.to - u.from)
        * mm(sample.length),
    }
    :sphere => Point {
      z: -v.middle * radius * (pi * u.middle).cos(),
      r: v.middle * radius * (pi * u.middle).sin().abs(),
      volume: 2.0 / 3.0 * pi * radius.powi(3) * (v.to.powi(3) - v.from.powi(3))
        * ((pi * u.from).cos() - (pi * u.to).cos()),
    }
  }
}

// A step's place from 0 to 1, and the stretch that's nearer to it than to its neighbors.
data Cell { from: F64, middle: F64, to: F64 }

fn cell(step: Int, steps: Int) -> Cell {
  (middle, half) = (F64(step) / F64(steps), 0.5 / F64(steps))
  Cell { from: max(middle - half, 0.0), middle, to: min(middle + half, 1.0) }
}

// A cylinder has 25 slices from end to end, and a sphere has 25 spokes from pole to pole. Each has
// 9 points, in equal steps out to the surface.
pub spec fn is_at(point: Point, sample: Sample, along: Int, out: Int) -> Bool {
  require 0 <= along <= 24 and 0 <= out <= 8

  radius = F64(sample.diameter.units) / 10.0 / 2.0
  share = F64(out) / 8.0
  angle = pi * (F64(along) / 24.0)
  match sample.shape {
    :cylinder => is_near(point, F64(sample.length.units) * F64(along - 12) / 240.0, share * radius)
    :sphere => identical(
      (point.z, point.r),
      (-share * radius * angle.cos(), share * radius * angle.sin().abs()),
    )
  }
}

pub spec fn is_near(point: Point, z: F64, r: F64) -> Bool {
  (point.z - z).abs() <= 1e-9 and (point.r - r).abs() <= 1e-9
}
