import ./experiment { Sample, Supply }
import ./fixtures { bare, coil_at }
import ./model { unevenness_as_built }

const helmholtz = [coil_at(-42.8, 80), coil_at(42.8, 80)]

test "a sound layout passes, and any one fault fails it" {
  expect Review(helmholtz, bare).passes()
  faulty = each(
    Experiment { ..bare, tolerance: 0.01 },
    Experiment { ..bare, axis_height: 91 },
    Experiment { ..bare, supply: Supply { ..bare.supply, volts: 2.4 } },
    Experiment { ..bare, field: 3 },
  )

  expect not Review(helmholtz, faulty).passes()
}

test "no coils is a failure" {
  review = Review([], bare)
  expect review.running is none and not review.passes()
}

test "the temperature is that of the hottest coil" {
  thin = coil_at(0, 60, turns: 100, wire: :awg26)
  running = Review([thin] + helmholtz, bare).running else panic("these have a field")
  expect running.celsius == steady_celsius(thin, running.peak.amps, :still_air)
  expect running.celsius > steady_celsius(helmholtz[0], running.peak.amps, :still_air)
}

test "a large winding that's snug on the sample fails if a build partway through its error would" {
  coils = [coil_at(13.1, 5, turns: 8775, width: 150, depth: 72.2)]
  experiment = Experiment {
    ..bare,
    tolerance: 1.25,
    sample: Sample { shape: :cylinder, diameter: 9.8, length: 13 },
    spacing_error: 4.8,
    former_wall: 0.1,
  }

  expect unevenness_as_built(coils, [4.2], -6.5, 4.9) > 0.0125
  review = Review(coils, experiment)
  expect review.is_buildable() and not review.passes()
}
