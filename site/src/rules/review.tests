import ./experiment { Sample, Shape, Supply }
import ./fixtures { bare, coil_at, helmholtz, with_background }
import ./lengths { Mm }
import ./model { extreme_shifts, unevenness_as_built, unevenness_as_felt }

test "a sound layout passes, and any one fault fails it" {
  expect Review(helmholtz, bare).passes()
  faulty = each(
    Experiment { ..bare, tolerance: 0.01 },
    Experiment { ..bare, axis_height: 91 },
    Experiment { ..bare, supply: Supply { ..bare.supply, volts: 2.4 } },
    Experiment { ..bare, field: 3 },
  )

  expect not Review(helmholtz, faulty).passes()
}

// With no background, these need 0.952 A and warm by about 5 °C.
test "the supply and the heat are judged by the current that the background leaves" {
  tight = each(
    Experiment { ..bare, supply: Supply { ..bare.supply, amps: 1 } },
    Experiment { ..bare, hottest: 25 },
  )

  expect Review(helmholtz, Experiment { ..tight, background: 0.1 }).is_buildable()
  expect not Review(helmholtz, Experiment { ..tight, background: -0.1 }).is_buildable()
}

// This pair does its worst at the ends of the sample.
test "with any background, evenness is that of the whole field that the sample feels" (
  strength: i8,
  is_reversed: Bool,
) {
  coils =
    [coil_at(-47, 80, turns: 10), coil_at(47, 80, turns: 10)].map(it => Coil { ..it, is_reversed })
  experiment = with_background(Experiment { ..bare, spacing_error: 0.5, tolerance: 0.5 }, strength)
  survey = Review(coils, experiment).running?.survey else panic("these have a field")
  points = survey.checked.map(it => it.point).filter(it => it.z.abs() == 10.0)

  as_drawn = points.map(it => unevenness_as_felt(coils, experiment, [0.0, 0.0], it.z, it.r)).max()
    else panic("there are points")
  worst = extreme_shifts(2, experiment)
      .flat_map(
        shifts => points.map(it => unevenness_as_felt(coils, experiment, shifts, it.z, it.r))
      )
      .max()
    else panic("there are points")
  expect survey.worst_as_drawn().is_near(as_drawn, 1e-4 * as_drawn)
  expect worst <= survey.worst() <= 1.1 * worst
  if survey.is_even() { expect worst <= 0.005 }
}

test "no coils is a failure" {
  review = Review([], bare)
  expect review.running is none and not review.passes()
}

test "the temperature is that of the hottest coil" {
  thin = coil_at(0, 60, turns: 100, wire: :awg26)
  running = Review([thin] + helmholtz, bare).running else panic("these have a field")
  expect running.celsius == temperatures([thin], running.peak.amps, bare)[0]
  expect running.celsius > temperatures(helmholtz, running.peak.amps, bare)[0]
}

test "a large winding that's snug on the sample fails if a build partway through its error would" {
  coils = [coil_at(13.1, 5, turns: 8775, width: 150, depth: 72.2)]
  experiment = Experiment {
    ..bare,
    tolerance: 1.25,
    sample: Sample { shape: :cylinder, diameter: 9.8, length: 13 },
    spacing_error: 4.8,
    former_wall: 0.1,
  }

  expect unevenness_as_built(coils, [4.2], -6.5, 4.9) > 0.0125
  review = Review(coils, experiment)
  expect review.is_buildable() and not review.passes()
}

type Places = List<i8> where it.size <= 4

// The small turns are from one end of the sample to the other, and a little beyond. They often
// share a place, or fall on a slice. They spoil the field under them by about 1%, and little
// elsewhere.
test "the field is checked under each coil round a cylinder, and once for each place" (
  shape: Shape,
  size: u8,
  places: Places,
) {
  length = 6000 - 12 * Int(size) + Int(size) % 2
  sample = Sample { shape, diameter: 10, length: Mm.units(length) }
  spots = places.map(place => Int(place) * length / 240)
  turns = spots.map(at => coil_at(Mm.units(at), 8, turns: 1, width: 1.2, depth: 1.2))
  coils = [coil_at(0, 30, turns: 5400, width: 2000, depth: 3.4)] + turns
  review = Review(coils, Experiment { ..bare, sample, tolerance: 0.5 })
  survey = review.running?.survey else panic("these have a field")

  within = if shape == :sphere { [] } else { spots.filter(at => -length < 2 * at < length) }
  for at in within {
    under = unevenness_as_built(coils, coils.map(_ => 0.0), F64(at) / 10.0, 5.0)
    expect under <= survey.worst()
    if under > 0.005 { expect not review.passes() and survey.even_percent() < 100 }
  }

  // These are in 240ths of a millimeter, which makes each a whole number.
  slices = List.filled_by(25, slice => (slice - 12) * length) + within.map(at => 24 * at)
  points = survey.checked.map(it => it.point)
  if shape == :sphere {
    expect points.size == 225
  } else {
    // Any others are on the side, and no two of those are in one place.
    expect points.count(it => it.r < 5.0) == 8 * Set.of(slices).size
    side = points.filter(it => it.r == 5.0).map(it => (240.0 * it.z).round().to_int_clamped())
    expect Set.of(side).size == side.size and slices.all(it => side.has(it))
  }
}
