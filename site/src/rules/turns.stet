// The field of a winding's separate turns, each of which is a thin ring at the center of its wire.
// Near a point they're added one by one. Further off, a few rings stand for a whole block of them.
import math { tau }
import ./sheet { Field, mu_0 }

// Some layers with the same number of turns in each, `pitch` apart both ways. `middle` and `radius`
// place the center of the block. Lengths are in millimeters.
pub data Block { middle: F64, radius: F64, across: Int, layers: Int, pitch: F64 }

// The field is within this fraction of the sum of every turn, anywhere outside the channel.
pub const accuracy = 2e-8

// To keep that accuracy, this many rings can stand for a row of turns that's no longer than this
// share of its distance from the point.
const three_ring_reach = 0.08
const four_ring_reach = 0.22
const five_ring_reach = 0.4

// For one ampere, at `z` along the axis and `r` away from it.
pub fn Block.field_at(self, z: F64, r: F64) -> Field {
  (along, out) = (z - @middle, r - @radius)
  distance = (along * along + out * out).sqrt() / @pitch
  most = max(@across, @layers)
  if most > 5 and F64(most) > five_ring_reach * distance {
    (first, second) = @halves()
    return first.field_at(z, r).plus(second.field_at(z, r))
  }

  // However far off a ring is, its field grows with its radius squared, so the layers of a small
  // coil never count as very distant.
  layers = stand_ins(@layers, min(distance, 2.0 * @radius / @pitch))
  columns = stand_ins(@across, distance)
  var axial = 0.0, radial = 0.0
  for layer in layers {
    radius = @radius + layer.offset * @pitch
    for column in columns {
      ring = ring_field(radius, @pitch / 2.0, along - column.offset * @pitch, r)
      axial += layer.turns * column.turns * ring.axial
      radial += layer.turns * column.turns * ring.radial
    }
  }

  Field { axial, radial }
}

// The separate turns make the field ripple. That's followed turn by turn where it's strong, unless
// the spacing error spans so many turns that it could stall the page.
fn Block.follows_ripple(self, out: F64, error: F64) -> Bool {
  out < 3.0 * @pitch and error <= 2.0 * @pitch
}

// How far the block can slide along the axis before its field at a point changes much, if it starts
// anywhere within `slide` of its place. That's the distance to its nearer end, or a pitch at most
// where its ripple is being followed. It's none if the point could be in the wire.
pub fn Block.smooth_length(self, z: F64, r: F64, slide: F64, error: F64) -> F64? {
  (past_end, out) = @gaps(z, r)
  along = max(past_end.abs() - slide, 0.0)
  to_end = (along * along + out * out).sqrt()
  is_alongside = past_end < slide
  if (if is_alongside { out } else { to_end }) < 0.49 * @pitch { return none }
  if is_alongside and @follows_ripple(out, error) { min(out, @pitch) } else { to_end }
}

// The most that a ripple which isn't followed could add, between the places that are tried.
pub fn Block.skipped_ripple(self, z: F64, r: F64, error: F64) -> F64 {
  (past_end, out) = @gaps(z, r)
  if past_end >= error or @follows_ripple(out, error) { return 0.0 }

  // This is from crest to trough, beside an endless row of straight wires.
  distance = max(out, @pitch / 2.0)
  straight = mu_0 / @pitch / (tau * distance / @pitch).sinh()

  // Rings focus it toward their axis. It's doubled to cover the roughness of that factor, and the
  // way that a ripple can hide a crest of the field beneath it.
  2.0 * straight * (1.0 + distance / (r + @pitch / 40.0)).sqrt()
}

// How far a point is beyond the last turn, which is negative if it's alongside them, and how far
// it is from the nearest layer.
fn Block.gaps(self, z: F64, r: F64) -> (F64, F64) {
  (
    (z - @middle).abs() - F64(@across - 1) * @pitch / 2.0,
    max((r - @radius).abs() - F64(@layers - 1) * @pitch / 2.0, 0.0),
  )
}

// Cuts across the longer side.
fn Block.halves(self) -> (Block, Block) {
  count = max(@across, @layers)
  (low, high) = (count / 2, count - count / 2)
  (down, up) = (F64(high) * @pitch / 2.0, F64(low) * @pitch / 2.0)
  if @across >= @layers {
    (
      Block { ..self, across: low, middle: @middle - down },
      Block { ..self, across: high, middle: @middle + up },
    )
  } else {
    (
      Block { ..self, layers: low, radius: @radius - down },
      Block { ..self, layers: high, radius: @radius + up },
    )
  }
}

// A ring that carries the current of `turns` turns, `offset` pitches from the middle of their row.
pub data StandIn { offset: F64, turns: F64 }

// For a row of `count` turns, whose middle is `distance` pitches from the point.
fn stand_ins(count: Int, distance: F64) -> List<StandIn> {
  n = F64(count)
  if count > 3 and n <= three_ring_reach * distance { return three_rings(n) }
  if count > 4 and n <= four_ring_reach * distance { return four_rings(n) }
  if count > 5 { return five_rings(n) }
  List.filled_by(count, turn => StandIn { offset: F64(turn) - (n - 1.0) / 2.0, turns: 1.0 })
}

// Gauss's three-point rule for a sum of `n` terms, which is exact up to fifth powers.
pub fn three_rings(n: F64) -> List<StandIn> {
  squared = (3.0 * n * n - 7.0) / 20.0
  (offset, turns) = (squared.sqrt(), n * (n * n - 1.0) / (24.0 * squared))
  [
    StandIn { offset: -offset, turns },
    StandIn { offset: 0.0, turns: n - 2.0 * turns },
    StandIn { offset, turns },
  ]
}

// The four-point rule is exact up to seventh powers. The squares of its offsets solve a quadratic.
fn four_rings(n: F64) -> List<StandIn> {
  n2 = n * n
  (near, far) = roots((3.0 * n2 - 13.0) / 14.0, 3.0 * (n2 - 1.0) * (n2 - 9.0) / 560.0)
  outer = n * ((n2 - 1.0) / 12.0 - near) / (2.0 * (far - near))
  [
    StandIn { offset: -far.sqrt(), turns: outer },
    StandIn { offset: -near.sqrt(), turns: n / 2.0 - outer },
    StandIn { offset: near.sqrt(), turns: n / 2.0 - outer },
    StandIn { offset: far.sqrt(), turns: outer },
  ]
}

// The five-point rule is exact up to ninth powers.
fn five_rings(n: F64) -> List<StandIn> {
  n2 = n * n
  (near, far) = roots(5.0 * (n2 - 7.0) / 18.0, (15.0 * n2 * n2 - 230.0 * n2 + 407.0) / 1008.0)
  squares = n * (n2 - 1.0) / 12.0
  fourths = squares * (3.0 * n2 - 7.0) / 20.0
  inner = (squares * far - fourths) / (2.0 * near * (far - near))
  outer = (fourths - squares * near) / (2.0 * far * (far - near))
  [
    StandIn { offset: -far.sqrt(), turns: outer },
    StandIn { offset: -near.sqrt(), turns: inner },
    StandIn { offset: 0.0, turns: n - 2.0 * (inner + outer) },
    StandIn { offset: near.sqrt(), turns: inner },
    StandIn { offset: far.sqrt(), turns: outer },
  ]
}

// The two numbers that have this sum and this product, with the smaller first.
fn roots(sum: F64, product: F64) -> (F64, F64) {
  spread = (sum * sum / 4.0 - product).sqrt()
  (sum / 2.0 - spread, sum / 2.0 + spread)
}

// The exact field of one ring, at `z` along the axis from its plane. Inside the wire, which has the
// radius `wire`, it's only kept finite.
fn ring_field(radius: F64, wire: F64, z: F64, r: F64) -> Field {
  (sum, gap) = (radius + r, radius - r)
  farthest = (z * z + sum * sum).sqrt()
  nearest = max((z * z + gap * gap).sqrt(), wire)

  // Legendre's integrals come from the arithmetic-geometric mean of those two distances. The tail
  // is the rest of the series for E / K, and keeping it apart saves digits near the axis.
  var mean = farthest, geometric = nearest, tail = 0.0, weight = 1.0
  for _ in 0..30 {
    half_gap = (mean - geometric) / 2.0
    product = mean * geometric
    mean -= half_gap
    tail += weight * half_gap * half_gap
    weight *= 2.0
    if half_gap < 0.01 * mean {
      // The last round needs no square root, and leaves an error under 1e-9.
      last = half_gap * half_gap / (4.0 * mean)
      mean -= last
      tail += weight * last * last
      break
    }

    geometric = product.sqrt()
  }

  cross = 2.0 * radius * r
  level = z * z + radius * radius + r * r
  scale = mu_0 / (4.0 * mean * farthest * farthest * nearest * nearest)
  Field {
    axial: scale * ((cross + tail) * nearest * nearest + 2.0 * radius * gap * (level - tail)),
    radial: if r == 0.0 { 0.0 } else { scale * z / r * (cross * cross - level * tail) },
  }
}

test "the stand-ins add up each power as the row itself does" {
  count = each(6, 7, 14, 200)
  row = List.filled_by(count, turn => F64(turn) - F64(count - 1) / 2.0)
  for rings in [three_rings(F64(count)), four_rings(F64(count)), five_rings(F64(count))] {
    for power in 0..2 * rings.size {
      found = rings.sum(it => it.turns * it.offset.powi(power))
      size = row.sum(it => it.abs().powi(power))
      expect found.is_near(row.sum(it => it.powi(power)), 1e-12 * size)
    }
  }
}
