import math { pi }
import ./coil { Coil }
import ./experiment { Percent, Sample, Shape }
import ./fixtures { bare, between, coil_at, helmholtz, probe_of }
import ./lengths { Length, Mm, Position, mm }
import ./model { extreme_shifts, unevenness_as_built }

fn survey_of(coils: [Coil], experiment: Experiment) -> Survey {
  Survey(coils, probe_of(coils, mm(experiment.spacing_error)), experiment)
}

test "a small sample between Helmholtz coils is even, and a long one isn't" {
  expect survey_of(helmholtz, bare).is_even()
  rod = Sample { shape: :cylinder, diameter: 1, length: 60 }
  survey = survey_of(helmholtz, Experiment { ..bare, sample: rod })

  // The field is 0.1% down at 14.7 mm, so 11 of the 25 slices pass, which are 11/24 of the rod.
  expect survey.misses() == 14 * 9
  expect survey.even_percent() == 45
}

test "spacing errors can fail a layout that's even as drawn" {
  survey = survey_of(helmholtz, Experiment { ..bare, spacing_error: 3 })
  expect survey.worst_as_drawn() < 0.001 < survey.worst()
  expect not survey.is_even()
}

test "missing at the two rims alone is a failure" {
  worst = survey_of(helmholtz, bare).worst()
  tolerance = Percent.units((worst * 1e6).to_int_clamped(100, 200_000))
  survey = survey_of(helmholtz, Experiment { ..bare, tolerance })
  expect survey.misses() == 2 and survey.even_percent() == 99
}

test "the share is of the volume, and not of the points" {
  disc = Sample { shape: :cylinder, diameter: 64, length: 0.1 }

  // Across the axis it's 0.1% down at 18.5 mm, so the rings pass out to 18 mm of the 32.
  expect survey_of(helmholtz, Experiment { ..bare, sample: disc }).even_percent() == 31
}

// The figures in these two come from summing the turns. Smoothed into sheets, they read 27 and 41
// parts per million too low, which was enough to pass. The page adds 0.12 for its own error.
test "a solenoid of thick wire is judged by its separate turns" {
  solenoid = coil_at(0, 13.6, turns: 56, width: 151.7, depth: 6, wire: :awg10)
  sample = Sample { shape: :cylinder, diameter: 20.2, length: 4.2 }
  experiment = Experiment { ..bare, sample, spacing_error: 0.5, former_wall: 1, tolerance: 0.054 }
  survey = survey_of([solenoid], experiment)
  expect survey.worst().is_near(0.00055387 + 1.2e-7, 1e-8) and not survey.is_even()
}

test "a short pair close to the sample is judged by its separate turns" {
  coils = [Position(-10.9), 10.9].map(
    at => coil_at(at, 17.9, turns: 25, width: 11.8, depth: 12, wire: :awg12)
  )
  sample = Sample { shape: :cylinder, diameter: 15.8, length: 6.1 }
  experiment = Experiment { ..bare, sample, spacing_error: 0.5, former_wall: 1, tolerance: 1.375 }
  survey = survey_of(coils, experiment)
  expect survey.worst().is_near(0.01376655 + 1.2e-7, 1e-8) and not survey.is_even()
}

type Span = Int where 1 <= it <= 1600

// The surface's points, worked out without the code's lattice.
fn surface_of(sample: Sample, coils: [Coil]) -> List<(F64, F64)> {
  (radius, end) = (mm(sample.diameter) / 2.0, mm(sample.length) / 2.0)
  steps = List.filled_by(25, step => F64(step) / 24.0)
  match sample.shape {
    :sphere => steps.map(it => (radius * (pi * it).cos(), radius * (pi * it).sin().abs()))
    :cylinder => steps.map(it => (end * (2.0 * it - 1.0), radius))
      + List.filled_by(18, at => (if at < 9 { -end } else { end }, radius * F64(at % 9) / 8.0))
      + coils.map(coil => (mm(coil.position), radius)).filter(((z, _)) => z.abs() < end)
  }
}

test "the verdict on a sample of any size agrees with builds that are summed turn by turn" (
  shape: Shape,
  diameter: Span,
  length: Span,
) {
  coils = [coil_at(-400, 900, turns: 3), coil_at(520, 1000, turns: 4)]
  sample = Sample { shape, diameter: Length(diameter), length: Length(length) }
  experiment = Experiment { ..bare, sample, spacing_error: 2 }
  survey = survey_of(coils, experiment)
  added = survey.checked[225..].map(it => (it.point.z, mm(sample.diameter) / 2.0))
  surface = surface_of(sample, coils) + added
  worst = extreme_shifts(2, experiment)
      .flat_map(shifts => surface.map(((z, r)) => unevenness_as_built(coils, shifts, z, r)))
      .max()
    else panic("there are points")
  as_drawn = surface.map(((z, r)) => unevenness_as_built(coils, [0.0, 0.0], z, r)).max()
    else panic("there are points")
  expect survey.worst_as_drawn().is_near(as_drawn, 1e-7 * (1.0 + as_drawn))
  expect worst <= survey.worst()
  if survey.is_even() { expect worst <= 0.001 }
}

type Flaws = List<[u8; 5]> where 1 <= it.size <= 2

// Each flaw is a coil of any width, anywhere along the tube or just beyond it. Its channel may be
// far wider than its wire, and its last layer may be a part one. The wire is fine enough for the
// ripple of its turns to fade before it reaches the sample.
test "no spot along a tube is much less even than the worst point that's checked" (
  size: [u8; 2],
  error: u8,
  flaws: Flaws,
) {
  set_time_limit(120s)
  (length, radius) = (between(12_000.0, 200.0, size[0]), between(5.0, 100.0, size[1]))
  var coils: List<Coil> = [coil_at(0, 60, turns: 1800, width: 2000, depth: 1.2)]
  for bytes in flaws {
    width = between(5.0, 4000.0, bytes[2])
    coil = coil_at(
      Mm.units((Int(bytes[0]) - 120) * length / 230),
      Mm.units(radius + between(8.0, 300.0, bytes[1])),
      turns: between(1.0, 3.0 * F64(width * 100 / 462), bytes[3]),
      width: Mm.units(width),
      depth: 1.4,
      wire: :awg26,
    )

    coils.push(Coil { ..coil, is_reversed: bytes[4] % 2 == 1 })
  }

  sample = Sample { shape: :cylinder, diameter: Mm.units(2 * radius), length: Mm.units(length) }
  experiment = Experiment { ..bare, sample, spacing_error: Mm.units(Int(error) / 32) }
  probe = Probe.of(coils, mm(experiment.spacing_error)) else return
  worst = Survey(coils, probe, experiment).worst()
  for tenths in -length / 2..=length / 2 by 7 {
    expect probe.read(F64(tenths) / 10.0, F64(radius) / 10.0).at_worst <= 1.02 * worst
  }
}
