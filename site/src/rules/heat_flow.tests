// A slow model of how heat gets out of coils, which knows nothing of the page's estimate. It cuts
// their channels into small rings, and solves for the heat that flows from each ring to the next.
// Only a face that's in the open sheds any, and that leaves out a bore as long as it's wide.
import math { tau }
import ./coil { Coil }
import ./experiment { Cooling }
import ./model { ohms_of, transfer_of }

// In meters.
data Span { from: F64, to: F64 }

fn Span.size(self) -> F64 { @to - @from }

fn Span.middle(self) -> F64 { (@from + @to) / 2.0 }

fn Span.holds(self, part: Span) -> Bool { @from < part.middle() < @to }

fn along(coil: Coil) -> Span {
  (middle, width) = (2 * coil.position.units, coil.winding.channel.width.units)
  Span { from: F64(middle - width) / 20_000.0, to: F64(middle + width) / 20_000.0 }
}

fn outward(coil: Coil) -> Span {
  top = coil.radius.units + coil.winding.channel.depth.units
  Span { from: F64(coil.radius.units) / 10_000.0, to: F64(top) / 10_000.0 }
}

// Seven cells between each edge and the next.
fn cells(spans: [Span]) -> List<Span> {
  edges = spans.flat_map(it => [it.from, it.to]).sorted()
  var found = List<Span>()
  for at in 1..edges.size {
    (from, step) = (edges[at - 1], (edges[at] - edges[at - 1]) / 7.0)
    if step == 0.0 { continue }
    for it in 0..7 {
      found.push(Span { from: from + step * F64(it), to: from + step * F64(it + 1) })
    }
  }

  found
}

// How far the hottest spot is above the room at 1 A, with all the copper at `celsius`.
pub fn hottest_rise(coils: [Coil], cooling: Cooling, celsius: F64) -> F64 {
  (zs, rs) = (cells(coils.map(along)), cells(coils.map(outward)))
  has_long_bore = zs[zs.size - 1].to - zs[0].from > 2.0 * rs[0].from - 1e-9
  count = zs.size * rs.size
  owners = List.filled_by(count, at => {
    coils.find_where(
      it => along(it).holds(zs[at / rs.size]) and outward(it).holds(rs[at % rs.size])
    )
  })

  // A row has a ring's own watts per kelvin, and then those to each later ring within reach.
  var rows = List.filled_by(count, _ => List.filled(rs.size + 1, 0.0))
  var watts = List.filled(count, 0.0)
  for at, owner in owners {
    coil = coils[owner else continue]
    (column, layer) = (at / rs.size, at % rs.size)
    (z, r) = (zs[column], rs[layer])
    whole = along(coil).size() * outward(coil).size() * outward(coil).middle()
    watts[at] = ohms_of(coil, celsius) * z.size() * r.size() * r.middle() / whole
    (end, side) = (tau * r.middle() * r.size(), tau * z.size())
    for (offset, next, own, area) in [
      (-rs.size, zs.get(column - 1).map(it => it.size()), z.size(), end),
      (rs.size, zs.get(column + 1).map(it => it.size()), z.size(), end),
      (-1, rs.get(layer - 1).map(it => it.size()), r.size(), side * r.from),
      (1, rs.get(layer + 1).map(it => it.size()), r.size(), side * r.to),
    ] {
      if next is some(size) and owners[at + offset] is not none {
        conductance = 0.5 * area / ((own + size) / 2.0)
        rows[at][0] += conductance
        if offset > 0 { rows[at][offset] = -conductance }
      } else if not (has_long_bore and layer == 0 and offset == -1) {
        rows[at][0] += area / (1.0 / transfer_of(cooling) + own / 2.0 / 0.5)
      }
    }
  }

  solve(rows, watts).max() else panic("there are rings")
}

// Gaussian elimination of a symmetric band. An empty row stands for air.
fn solve(take rows: List<List<F64>>, take values: List<F64>) -> List<F64> {
  for at in 0..rows.size {
    row = copy rows[at]
    for offset in 1..row.size {
      if row[offset] == 0.0 { continue }
      share = row[offset] / row[0]
      for later in offset..row.size { rows[at + offset][later - offset] -= share * row[later] }
      values[at + offset] -= share * values[at]
    }
  }

  for at, row in reverse rows {
    if row[0] == 0.0 { continue }
    for offset in 1..min(row.size, rows.size - at) {
      values[at] -= row[offset] * values[at + offset]
    }

    values[at] /= row[0]
  }

  values
}
