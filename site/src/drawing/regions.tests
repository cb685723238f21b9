import ../examples
import ../pages { points_of }
import ../rules/review { probe_for }

test "each outline runs where its deviation equals the tolerance" {
  plan = examples.vapor_cell()
  probe = probe_for(plan.coils(), plan.experiment) else panic("it has a field")
  regions = Regions(plan, probe)

  // Far from the center there are specks where the field happens to match, and those are rougher.
  even = points_of(regions.even).filter(((z, y)) => z.hypot(y) < 60.0)
  as_drawn = points_of(regions.even_as_drawn).filter(((z, y)) => z.hypot(y) < 60.0)
  expect even.size > 50 and as_drawn.size > 50
  expect even.all(((z, y)) => probe.read(z, y.abs()).at_worst.is_near(0.005, 0.00005))
  expect as_drawn.all(((z, y)) => probe.read(z, y.abs()).as_drawn.is_near(0.005, 0.00005))
}
