// The field's evenness over the whole sample.
import ./coil { Coil }
import ./experiment { Experiment }
import ./lattice { Point }
import ./points { checked_points }
import ./probe { Probe, Reading }

pub data Checked { point: Point, reading: Reading }

pub type Survey { pub readonly checked: List<Checked>, pub readonly tolerance: F64 }

pub fn Survey.new(coils: [Coil], probe: Probe, experiment: Experiment) -> Survey {
  claim result.is_even() == is_even_everywhere(coils, probe, experiment)
  claim identical(result.checked.map(it => it.point), checked_points(experiment.sample, coils))

  Survey {
    checked: checked_points(experiment.sample, coils)
      .map(point => Checked { point, reading: probe.read(point.z, point.r) }),
    tolerance: experiment.allowed_deviation(),
  }
}

// The tolerance is kept in parts per million.
pub spec fn is_even_everywhere(coils: [Coil], probe: Probe, experiment: Experiment) -> Bool {
  every point in checked_points(experiment.sample, coils) {
    probe.read(point.z, point.r).at_worst <= F64(experiment.tolerance.units) / 1_000_000.0
  }
}

// A reading that isn't a number is never within tolerance.
pub fn Survey.accepts(self, checked: Checked) -> Bool { checked.reading.at_worst <= @tolerance }

pub fn Survey.is_even(self) -> Bool { @checked.all(it => @accepts(it)) }

pub fn Survey.misses(self) -> Int { @checked.count(it => not @accepts(it)) }

pub fn Survey.worst(self) -> F64 { @checked.map(it => it.reading.at_worst).max() else 0.0 }

pub fn Survey.worst_as_drawn(self) -> F64 { @checked.map(it => it.reading.as_drawn).max() else 0.0 }

// How much of the sample's volume is even. A miss is never rounded up to 100.
pub fn Survey.even_percent(self) -> Int {
  claim 0 <= result <= 100
  claim (result == 100) == @is_even()

  if @is_even() { return 100 }
  even = @checked.filter(it => @accepts(it)).sum(it => it.point.volume)
  (100.0 * even / @checked.sum(it => it.point.volume)).to_int_clamped(0, 99)
}
