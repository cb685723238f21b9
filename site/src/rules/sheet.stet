// The exact field of a thin cylinder of current, which stands for one layer of a winding. The
// formulas are from Derby and Olbert, "Cylindrical magnets and ideal solenoids", Am. J. Phys. 78,
// 229 (2010).
import math { pi }

// The magnetic constant, in tesla millimeters per ampere.
pub const mu_0 = 4.0e-4 * pi

// In tesla per ampere, along the axis and away from it.
pub data Field { axial: F64 = 0.0, radial: F64 = 0.0 }

pub fn Field.plus(self, other: Field) -> Field {
  Field { axial: @axial + other.axial, radial: @radial + other.radial }
}

pub fn Field.minus(self, other: Field) -> Field {
  Field { axial: @axial - other.axial, radial: @radial - other.radial }
}

pub fn Field.strength(self) -> F64 { (@axial * @axial + @radial * @radial).sqrt() }

// Lengths are in millimeters.
pub data Sheet { radius: F64, length: F64, turns: F64 }

// The field at `z` along the axis from the sheet's middle, and `r` away from the axis.
pub fn Sheet.field_at(self, z: F64, r: F64) -> Field {
  // The formulas divide by zero at the sheet's own radius, so step just off it.
  off_sheet = if (r - @radius).abs() < 1e-7 { @radius - 1e-7 } else { r }
  near = @end_term(z + @length / 2.0, off_sheet)
  far = @end_term(z - @length / 2.0, off_sheet)
  scale = mu_0 * @turns / @length / pi
  Field { axial: scale * (near.axial - far.axial), radial: scale * (near.radial - far.radial) }
}

fn Sheet.end_term(self, z: F64, r: F64) -> Field {
  (sum, gap) = (@radius + r, @radius - r)
  farthest = (z * z + sum * sum).sqrt()
  modulus = (z * z + gap * gap).sqrt() / farthest
  ratio = gap / sum
  Field {
    axial: @radius / sum * z / farthest * elliptic(modulus, ratio.abs(), ratio),
    radial: @radius / farthest * elliptic(modulus, 1.0, -1.0),
  }
}

// Bulirsch's complete elliptic integral cel(modulus, root², 1, weight). Each round doubles the
// digits that are right, so it takes about five. The short names are his.
fn elliptic(modulus: F64, root: F64, weight: F64) -> F64 {
  var k = modulus, mean = 1.0, product = modulus
  var p = root, c = 1.0, s = weight / root
  for _ in 0..30 {
    g = product / p
    next_c = c + s / p
    s = 2.0 * (s + c * g)
    c = next_c
    p += g
    is_settled = (mean - k).abs() <= mean * 1e-8
    mean += k
    if is_settled { break }
    k = 2.0 * product.sqrt()
    product = k * mean
  }

  pi / 2.0 * (s + c * mean) / (mean * (mean + p))
}

// With these arguments it's Legendre's K, which is 1.8540746773 at m = 1/2.
expect elliptic(0.5.sqrt(), 1.0, 1.0).is_near(1.8540746773, 1e-10)
