import ../examples
import ../pages { points_of }
import ../rules/coil { CoilSet }
import ../rules/experiment { Experiment, Fine, Percent }
import ../rules/fixtures { bare, coil_at }
import ../rules/review { probe_for }

test "each outline runs where its deviation equals the tolerance" {
  plan = examples.vapor_cell()
  probe = probe_for(plan.coils(), plan.experiment) else panic("it has a field")
  regions = Regions(plan, probe)

  // Far from the center there are specks where the field happens to match, and those are rougher.
  even = points_of(regions.even).filter(((z, y)) => z.hypot(y) < 60.0)
  as_drawn = points_of(regions.even_as_drawn).filter(((z, y)) => z.hypot(y) < 60.0)
  expect even.size > 50 and as_drawn.size > 50
  expect even.all(((z, y)) => probe.read(z, y.abs()).at_worst.is_near(0.005, 0.00005))
  expect as_drawn.all(((z, y)) => probe.read(z, y.abs()).as_drawn.is_near(0.005, 0.00005))
}

fn outlines_with(background: Fine, tolerance: Percent) -> (Text, Text) {
  var plan = examples.vapor_cell()
  plan.experiment = Experiment { ..plan.experiment, background, tolerance }
  regions = Regions(plan, probe_for(plan.coils(), plan.experiment) else panic("it has a field"))
  (regions.even, regions.even_as_drawn)
}

// 0.5% of the 2 mT is 0.4% of the coils' 2.5, or 1% of their 1.
test "with a background, the outlines run where the whole field is off by the tolerance" {
  expect outlines_with(-0.5, 0.5) == outlines_with(0, 0.4)
  expect outlines_with(1, 0.5) == outlines_with(0, 1)
}

// By the separate turns, the field is 0.1% off at 9.94 mm from the axis, well inside the sample.
test "the outline follows the separate turns of thick wire round the sample" {
  coil = coil_at(0, 11.5, turns: 56, width: 151.7, depth: 6, wire: :awg10)
  sample = Sample { shape: :cylinder, diameter: 23, length: 4 }
  plan = Plan {
    experiment: Experiment { ..bare, sample, former_wall: 0 },
    sets: [CoilSet { coil, is_pair: false }],
  }

  probe = probe_for(plan.coils(), plan.experiment) else panic("it has a field")
  crossings = points_of(Regions(plan, probe).even).filter(((z, _)) => z == 0.0)
  expect (crossings.map(((_, y)) => y.abs()).min() else 0.0).is_near(9.94, 0.1)
}
