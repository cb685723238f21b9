fn outlines_of(level: F64, value: fn(F64, F64) -> F64) -> List<List<(F64, F64)>> {
  steps = List.filled_by(21, step => F64(step - 10))
  values = steps.flat_map(y => steps.map(x => value(x, y)))
  Lattice { xs: steps, ys: steps, values }.outlines(level, value)
}

test "a bowl has one round outline, whose points follow each other" {
  [outline] = outlines_of(5.5, (x, y) => (x - 2.0).hypot(y)) else panic("not one outline")
  for index, (x, y) in outline {
    expect (x - 2.0).hypot(y).is_near(5.5, 0.03)
    (next_x, next_y) = outline[(index + 1) % outline.size]
    expect (next_x - x).hypot(next_y - y) < 1.5
  }
}

test "islands and holes have outlines of their own" {
  expect outlines_of(2.5, (x, y) => (x.abs() - 5.0).hypot(y)).size == 2
  expect outlines_of(1.5, (x, y) => (x.hypot(y) - 5.0).abs()).size == 2
}

test "a region may be empty, or fill the lattice" {
  expect outlines_of(0.5, (_, _) => 1.0).is_empty()
  [outline] = outlines_of(0.5, (_, _) => 0.0) else panic("not one outline")
  expect outline.all(((x, y)) => max(x.abs(), y.abs()) == 10.0)
}
