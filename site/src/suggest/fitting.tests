import random { Rng }
import ../examples { Example }
import ../rules/clearance { is_clear }
import ../rules/coil { coils_of, overall_length }
import ../rules/experiment { Cooling, Fine, Rating, Sample, Supply }
import ../rules/fixtures { empty }
import ../rules/lengths { Meters, nearest_length, nearest_position }
import ../rules/model { extreme_shifts, unevenness_as_felt }
import ../rules/review { Review }
import ../rules/spools { Spool, needs }
import ./benches {
  around, flanged_chamber, long_cell, mounted_cell, strong_field, usual, wide_chamber,
}

fn passing(design: Design, experiment: Experiment) -> Suggestion {
  found = fit(design, experiment) else panic("nothing was found")
  expect found.passes
  found
}

// Each comes with the heat and the need of wire of a layout that passed when it was made by hand.
const made_by_hand = [
  (Design.solenoid, long_cell(), 6.0, Spool { wire: :awg18, length: 59.1 }),
  (Design.solenoid_with_ends, mounted_cell(), 6.65, Spool { wire: :awg18, length: 67 }),
  (Design.fitted_pair, wide_chamber(), 17.9, Spool { wire: :awg14, length: 206.6 }),
  (Design.fitted_pair, flanged_chamber(), 25.3, Spool { wire: :awg16, length: 119.6 }),
  (Design.fitted_pair, strong_field(), 190.0, Spool { wire: :awg12, length: 117 }),
]

test "each bench gets a layout that's no hotter than one made by hand, nor twice as heavy" {
  (design, experiment, watts, spool) = made_by_hand[each(0..5)]
  found = passing(design, experiment)
  expect found.load.watts() <= watts
  grams = F64(spool.length.units) / 10.0 * spool.wire.grams_per_meter()
  expect found.plan.coils().sum(coil => coil.grams()) <= 2.0 * grams
}

test "each bench can be met from just the wire that the layout made by hand needs" {
  (design, experiment, _, spool) = made_by_hand[each(0..5)]
  _ = passing(design, Experiment { ..experiment, spools: [spool] })
}

test "a solenoid is no longer than it has to be" {
  expect overall_length(passing(:solenoid, long_cell()).plan.coils()) <= 300
  expect overall_length(passing(:solenoid, Example.flow_tube.plan().experiment).plan.coils()) <= 300
}

test "a solenoid is made just even enough for the whole field, with a background either way" {
  experiment = Experiment { ..long_cell(), background: each(-2.5, 2.5) }
  coils = passing(:solenoid, experiment).plan.coils()
  at_the_end = extreme_shifts(1, experiment)
      .map(shifts => unevenness_as_felt(coils, experiment, shifts, 75.0, 0.0))
      .max()
    else panic("there are two")
  expect 0.009 <= at_the_end <= 0.01
}

test "end coils even out a solenoid that would miss without them" {
  var plan = passing(:solenoid_with_ends, mounted_cell()).plan
  plan.sets.truncate(1)
  expect Suggestion.of(plan)?.passes == false
}

// The solenoid's one layer takes over 21 m, and the end coils' leads alone take 2 m. That layer
// needs a fan.
test "end coils come from a second spool if the solenoid uses up the first" {
  spools: List<Spool> = [Spool { wire: :awg20, length: 23 }, Spool { wire: :awg18, length: 4 }]
  found = passing(:solenoid_with_ends, Experiment { ..mounted_cell(), spools, cooling: :fan })
  expect found.plan.sets.map(set => set.coil.winding.wire) == [:awg20, :awg18]
}

test "thick wire is kept far enough from the sample for its ripple to fade" {
  spools: List<Spool> = [Spool { wire: :awg10, length: 1000 }]
  _ = passing(:solenoid, Experiment { ..usual, tolerance: 0.05, former_wall: 0, spools })
}

// Each ratio from `low` to `high` is as likely as any other.
fn random_size(low: F64, high: F64, edit rng: Rng) -> F64 { low * (high / low).pow(rng.float()) }

// A bench that's built round a random layout, with 5% to spare in evenness, current, voltage and
// wire.
fn bench_round(design: Design, edit rng: Rng) -> Experiment? {
  var experiment = Experiment {
    ..usual,
    sample: Sample {
      shape: if rng.chance(0.3) { :sphere } else { :cylinder },
      diameter: nearest_length(random_size(2.0, 60.0, edit rng)),
      length: nearest_length(random_size(5.0, 200.0, edit rng)),
    },
  }

  sketcher = Sketcher(design, experiment)
  coils = coils_of(try sketcher.sketch(List.filled_by(sketcher.gene_count(), _ => rng.float())))
  for _ in 0..10 {
    sizes = List.filled_by(3, _ => nearest_length(random_size(5.0, 200.0, edit rng)))
    position = nearest_position(400.0 * rng.float() - 200.0)
    experiment.supports.push(around(position, sizes[0], sizes[1], sizes[2]))
    if not is_clear(coils, experiment) { _ = experiment.supports.pop() }
  }

  review = Review(coils, experiment)
  running = try review.running
  if not review.is_buildable() or running.survey.worst() > 0.03 { return none }
  spare = (1.05 * 1e6 * running.survey.worst()).ceil().to_int_clamped()
  experiment.tolerance = Fine.units(max(spare, 100))
  experiment.supply.amps = Rating.units((105.0 * running.peak.amps).ceil().to_int_clamped())
  experiment.supply.volts = Rating.units((105.0 * running.peak.volts()).ceil().to_int_clamped())
  experiment.spools = needs(coils).map(need => {
    Spool { wire: need.wire, length: Meters.units(min(need.length.units * 21 / 20, 1_000_000)) }
  })

  experiment
}

test "a layout is found on benches that are cluttered and tight, but are known to have one" {
  set_time_limit(120s)
  design = each(Design.fitted_pair, Design.solenoid, Design.solenoid_with_ends)
  var rng = random.new(each(0..12))
  loop {
    _ = passing(design, bench_round(design, edit rng) else continue)
    return
  }
}

fn grams(found: Suggestion) -> F64 { found.plan.coils().sum(coil => coil.grams()) }

test "a strong field gets a light solenoid, however hot that's allowed to be" {
  experiment = Experiment { ..empty, field: 30, hottest: each(120, 180) }
  expect grams(passing(:solenoid, experiment)) < 8000.0
}

// At 60 °C, a plain solenoid misses 0.1% once its bore sheds no heat.
test "twice the tolerance doesn't lose a card, or double its copper" {
  set_time_limit(120s)
  design = each(Design.fitted_pair, Design.solenoid, Design.solenoid_with_ends)
  tight = Experiment {
    ..empty,
    field: 40,
    tolerance: 0.1,
    sample: Sample { shape: :cylinder, diameter: 10, length: 50 },
    supply: Supply { amps: 2, volts: 30, watts: 60 },
    cooling: :fan,
    hottest: each(60, 90),
  }

  found = fit(design, tight) else panic("there's at least a near miss")
  expect found.passes
    == (design == :solenoid_with_ends or (design, tight.hottest) == (:solenoid, 90))
  if not found.passes { return }
  expect grams(found) < 8000.0
  expect grams(passing(design, Experiment { ..tight, tolerance: 0.2 })) <= 2.0 * grams(found)
}

test "a solenoid is found that's cool enough with no air through its bore" {
  _ = passing(:solenoid, Experiment { ..empty, field: 20 })
}

fn random_count(low: F64, high: F64, edit rng: Rng) -> Int {
  random_size(low, high, edit rng).to_int_clamped()
}

// It's for a field of 10 to 60 mT, where the supply and the heat decide the size of the coils.
fn strong_bench(edit rng: Rng) -> Experiment {
  Experiment {
    ..empty,
    field: Fine.units(random_count(100_000.0, 600_000.0, edit rng)),
    tolerance: Fine.units(random_count(500.0, 20_000.0, edit rng)),
    sample: Sample {
      shape: if rng.chance(0.2) { :sphere } else { :cylinder },
      diameter: nearest_length(random_size(3.0, 40.0, edit rng)),
      length: nearest_length(random_size(8.0, 200.0, edit rng)),
    },
    axis_height: nearest_length(random_size(70.0, 250.0, edit rng)),
    supply: Supply {
      amps: Rating.units(random_count(150.0, 1500.0, edit rng)),
      volts: Rating.units(random_count(1500.0, 6000.0, edit rng)),
      watts: Rating.units(random_count(5000.0, 50_000.0, edit rng)),
    },
    cooling: Cooling.all[rng.below(5) / 2],
    hottest: random_count(50.0, 130.0, edit rng),
  }
}

fn loosenings(tight: Experiment) -> List<Experiment> {
  supply = tight.supply
  [
    Experiment { ..tight, tolerance: tight.tolerance * 2 },
    Experiment { ..tight, hottest: tight.hottest * 3 / 2 },
    Experiment { ..tight, supply: Supply { ..supply, amps: supply.amps * 2 } },
    Experiment { ..tight, supply: Supply { ..supply, volts: supply.volts * 2 } },
    Experiment { ..tight, supply: Supply { ..supply, watts: supply.watts * 2 } },
  ]
}

// More copper is a fair price for fewer turns or less heat, at the README's rates.
fn trouble(found: Suggestion) -> F64 {
  grams(found)
    + F64(found.plan.coils().sum(coil => coil.winding.turns))
    + 100.0 * found.load.watts()
}

// The seeds are fixed, since the search doesn't promise this for every bench.
test "whichever limit is loosened, a card still passes, and is about as light" {
  set_time_limit(300s)
  design = each(Design.fitted_pair, Design.solenoid, Design.solenoid_with_ends)
  var rng = random.new(each(0..if design == :solenoid { 24 } else { 6 }))
  tight = strong_bench(edit rng)
  found = fit(design, tight) else return
  if not found.passes { return }
  for looser in loosenings(tight) {
    // Hotter copper needs more volts and watts, which the supply may not have.
    if Suggestion.of(Plan { ..found.plan, experiment: looser })?.passes != true { continue }
    other = passing(design, looser)
    expect trouble(other) <= 1.25 * trouble(found) and grams(other) <= 3.0 * grams(found)
  }
}
