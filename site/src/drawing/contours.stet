// Outlines round the low parts of a table of values, found by marching squares.

// The values are in rows, with one row for each y and one column for each x.
pub data Lattice { xs: List<F64>, ys: List<F64>, values: List<F64> }
  where values.size == xs.size * ys.size

// A side of a cell that an outline crosses, given by the places of its two ends in `values`.
data Crossing { inside: Int, outside: Int }

// Closed outlines round everything that's at or below the level. `value_at` gives the values
// between the lattice's own.
pub fn Lattice.outlines(self, level: F64, value_at: fn(F64, F64) -> F64) -> List<List<(F64, F64)>> {
  var links = @links(level)
  var outlines = List<List<(F64, F64)>>()
  for start in links.keys() {
    var outline = List<(F64, F64)>(), crossing = start
    while links.swap_remove(crossing) is some(next) {
      outline.push(@place_of(crossing, level, value_at))
      crossing = next
    }

    if not outline.is_empty() { outlines.push(outline) }
  }

  outlines
}

// For each crossing, the next one along its outline.
fn Lattice.links(self, level: F64) -> Map<Crossing, Crossing> {
  columns = @xs.size
  is_inside = List.filled_by(@values.size, at => @values[at] <= level and not @is_on_border(at))
  var links = Map<Crossing, Crossing>()
  for row in 1..@ys.size {
    for column in 1..columns {
      last = row * columns + column
      link_cell([last - columns - 1, last - columns, last, last - 1], is_inside, edit links)
    }
  }

  links
}

// Going round a cell, each side that leaves the region is joined to the next that comes back in.
fn link_cell(corners: [Int], is_inside: [Bool], edit links: Map<Crossing, Crossing>) {
  for side in 0..4 {
    leaving = corners[(side + 1) % 4]
    if not is_inside[corners[side]] or is_inside[leaving] { continue }
    var back = side + 2
    while not is_inside[corners[back % 4]] { back += 1 }

    exit = Crossing { inside: corners[side], outside: leaving }
    links[exit] = Crossing { inside: corners[back % 4], outside: corners[(back - 1) % 4] }
  }
}

// The border counts as outside, so that every outline closes.
fn Lattice.is_on_border(self, at: Int) -> Bool {
  (row, column) = (at / @xs.size, at % @xs.size)
  row == 0 or column == 0 or row == @ys.size - 1 or column == @xs.size - 1
}

// Guesses where the level is, looks at the value there, and then guesses once more.
fn Lattice.place_of(
  self,
  crossing: Crossing,
  level: F64,
  value_at: fn(F64, F64) -> F64,
) -> (F64, F64) {
  (inside, outside) = (@node(crossing.inside), @node(crossing.outside))
  (x, y) = between(inside, outside, level)
  guess = Node { x, y, value: value_at(x, y) }
  if guess.value <= level { between(guess, outside, level) } else { between(inside, guess, level) }
}

data Node { x: F64, y: F64, value: F64 }

fn Lattice.node(self, at: Int) -> Node {
  Node { x: @xs[at % @xs.size], y: @ys[at / @xs.size], value: @values[at] }
}

fn between(low: Node, high: Node, level: F64) -> (F64, F64) {
  share = if high.value > level { (level - low.value) / (high.value - low.value) } else { 1.0 }
  (low.x + share * (high.x - low.x), low.y + share * (high.y - low.y))
}

// The points as the commands of an SVG path.
pub fn line_through(points: [(F64, F64)]) -> Text {
  if points.is_empty() { return "" }
  "M" + points.map(((x, y)) => "{x.to_fixed(2)} {y.to_fixed(2)}").join("L")
}
