// The field along the axis, as curves for the two charts.
import ../rules/experiment { Experiment }
import ../rules/lengths { mm }
import ../rules/probe { Probe, Reading }

pub type Curve = List<(F64, F64)>

const steps = 120

fn places(reach: F64) -> List<F64> {
  List.filled_by(steps + 1, step => reach * (2.0 * F64(step) / F64(steps) - 1.0))
}

fn curve(reach: F64, height: fn(F64) -> F64) -> Curve { places(reach).map(z => (z, height(z))) }

// In millitesla, at the current that gives the experiment's field. The parts are the coils', and
// the total includes the background too.
pub data Sum { parts: List<Curve>, total: Curve }

pub fn Sum.new(probe: Probe, experiment: Experiment, reach: F64) -> Sum {
  scale = 1000.0 * experiment.coil_tesla() / probe.center
  background = F64(experiment.background.units) / 10_000.0
  parts = probe.sources.map(source => curve(reach, z => scale * source.field_at(z, 0.0).axial))
  total =
    List.filled_by(steps + 1, at => (parts[0][at].0, background + parts.sum(part => part[at].1)))
  Sum { parts, total }
}

// In percent of the field at the center. Spacing errors keep it between `lowest` and `highest`.
pub data CloseUp { reach: F64, as_drawn: Curve, lowest: Curve, highest: Curve }

pub fn CloseUp.new(probe: Probe, experiment: Experiment) -> CloseUp {
  reach = 0.7 * mm(experiment.sample.axial_length())
  readings = places(reach).map(z => (z, probe.read(z, 0.0)))
  CloseUp {
    reach,
    as_drawn: changes(readings, 0.0),
    lowest: changes(readings, -1.0),
    highest: changes(readings, 1.0),
  }
}

fn changes(readings: [(F64, Reading)], side: F64) -> Curve {
  readings.map(((z, it)) => (z, 100.0 * (it.change + side * (it.at_worst - it.as_drawn))))
}
