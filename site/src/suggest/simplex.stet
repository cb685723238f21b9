// Nelder and Mead's search for the lowest cost. It needs no slopes, which suits a cost that's the
// worst of many points, and that's infinite wherever a layout can't be built.

data Vertex { place: List<F64>, cost: F64 }

// The result never costs more than the start. `steps` says how far to look at first in each
// direction.
pub fn minimize(start: [F64], steps: [F64], rounds: Int, cost: fn([F64]) -> F64) -> List<F64> {
  require steps.size == start.size

  if start.is_empty() { return [] }
  var simplex: List<Vertex> = [vertex(start, cost)]
  for axis, step in steps {
    var place: List<F64> = start
    place[axis] += step
    simplex.push(vertex(place, cost))
  }

  for _ in 0..rounds {
    simplex.sort_by(it => it.cost)
    improve(edit simplex, cost)
  }

  simplex.min_by(it => it.cost)?.place else panic("a simplex has vertices")
}

// Replaces the worst vertex, which is the last, by one on the line from it through the others.
fn improve(edit simplex: List<Vertex>, cost: fn([F64]) -> F64) {
  last = simplex.size - 1
  worst = copy simplex[last]
  middle = List.filled_by(last, axis => simplex[..last].sum(it => it.place[axis]) / F64(last))
  reflected = vertex(blend(worst.place, middle, 2.0), cost)
  if reflected.cost < simplex[0].cost {
    further = vertex(blend(worst.place, middle, 3.0), cost)
    simplex[last] = if further.cost < reflected.cost { further } else { reflected }
  } else if reflected.cost < simplex[last - 1].cost {
    simplex[last] = reflected
  } else {
    nearer = vertex(blend(worst.place, middle, 0.5), cost)
    if nearer.cost < worst.cost { simplex[last] = nearer } else { shrink(edit simplex, cost) }
  }
}

fn shrink(edit simplex: List<Vertex>, cost: fn([F64]) -> F64) {
  for index in 1..simplex.size {
    simplex[index] = vertex(blend(simplex[index].place, simplex[0].place, 0.5), cost)
  }
}

fn vertex(place: [F64], cost: fn([F64]) -> F64) -> Vertex { Vertex { place, cost: cost(place) } }

fn blend(from: [F64], to: [F64], share: F64) -> List<F64> {
  List.filled_by(from.size, axis => from[axis] + share * (to[axis] - from[axis]))
}

test "the simplex follows a narrow, slanting valley to its lowest point" {
  found = minimize([0.0, 0.0], [1.0, 1.0], 200, at => {
    max(20.0 * (at[0] - 2.0 * at[1]).abs(), (at[0] + at[1] - 9.0).abs())
  })

  expect found[0].is_near(6.0, 0.01) and found[1].is_near(3.0, 0.01)
}

test "the simplex stops at a wall" {
  found = minimize([5.0], [1.0], 40, at => if at[0] < 2.0 { F64.infinity() } else { at[0] })
  expect 2.0 <= found[0] < 2.01
}
