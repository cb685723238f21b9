// The regions of the bench where the field is even.
import ../rules/experiment { Sample }
import ../rules/lengths { mm }
import ../rules/plan { Plan }
import ../rules/probe { Probe, Reading }
import ./camera { reach }
import ./contours { Lattice, line_through }

// Each is an SVG path in millimeters.
pub data Regions {
  even: Text,           // It's within tolerance, whatever the spacing errors.
  even_as_drawn: Text,  // It's within tolerance if every coil is placed exactly.
  halos: List<Text>,    // These are looser and looser, and show how the field falls away.
}

const halo_levels = [3.0, 10.0, 30.0]

// A rough one takes less than half the time, which keeps a drag smooth.
pub fn Regions.new(plan: Plan, probe: Probe, is_rough: Bool = false) -> Regions {
  steps = if is_rough { 24 } else { 40 }
  (along, out) = reach(plan)
  sample = plan.experiment.sample
  zs = spread(mm(sample.axial_length()) / 2.0, 1.2 * max(along, out), steps)
  ys = spread(mm(sample.diameter) / 2.0, 1.2 * out, steps)

  smoothed = probe.smoothed()
  gauge = Gauge { near: if is_rough { smoothed } else { probe }, far: smoothed, sample }

  // The field is the same above the axis and below it, so only one half is worked out.
  rows = ys[steps..].map(r => zs.map(z => gauge.read(z, r)))
  readings = (rows[1..].reversed() + rows).flat_map(row => row)

  at_worst = Lattice { xs: zs, ys, values: readings.map(reading => reading.at_worst) }
  as_drawn = Lattice { xs: zs, ys, values: readings.map(reading => reading.as_drawn) }
  tolerance = plan.experiment.allowed_deviation()

  // Beyond a fifth of the field, an outline would only trace the coils.
  looser = halo_levels.map(it => it * tolerance).filter(level => level < 0.2)
  Regions {
    even: outline(at_worst, tolerance, (z, y) => gauge.read(z, y).at_worst),
    even_as_drawn: outline(as_drawn, tolerance, (z, y) => gauge.read(z, y).as_drawn),
    halos: looser.map(level => outline(at_worst, level, (z, y) => gauge.read(z, y).at_worst)),
  }
}

// In and just round the sample, an outline has to agree with the checked points. Beyond that, a
// smoothed field is quicker and looks the same.
data Gauge { near: Probe, far: Probe, sample: Sample }

fn Gauge.read(self, z: F64, y: F64) -> Reading {
  is_near = z.abs() <= 0.6 * mm(@sample.axial_length()) and y.abs() <= 0.6 * mm(@sample.diameter)
  if is_near { @near.read(z, y.abs()) } else { @far.read(z, y.abs()) }
}

// Steps out to `far` on each side, which are finest within `near` of the middle, where the sample
// is.
fn spread(near: F64, far: F64, steps: Int) -> List<F64> {
  last = (far / near).asinh()
  List.filled_by(2 * steps + 1, step => near * (last * F64(step - steps) / F64(steps)).sinh())
}

fn outline(lattice: Lattice, level: F64, value_at: fn(F64, F64) -> F64) -> Text {
  lattice.outlines(level, value_at).map(points => line_through(points) + "Z").join("")
}
