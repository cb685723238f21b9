import ../examples
import ../rules/experiment { Fine, Rating, Supply }
import ../rules/fixtures { between }
import ../rules/lengths { Mm }

// Every number in a sentence, in order.
fn numbers(text: Str) -> List<F64> {
  text.replace("%", " ").words().list().filter_map(word => word.to_float())
}

// The nearest limit that's met, or the nearest that isn't.
fn units_near(needed: F64, is_met: Bool, least: Int, most: Int) -> Int {
  (needed.ceil().to_int_clamped() - if is_met { 0 } else { 1 }).clamp(least, most)
}

fn expect_fair(shown: F64, exact: F64, limit: F64) {
  expect (shown <= limit) == (exact <= limit)
  expect exact <= shown <= 1.01 * exact
}

test "each figure is rounded up, and is on the same side of its limit as the exact one" (
  bytes: [u8; 2],
  has_error: Bool,
  are_met: [Bool; 4],
) {
  var plan = examples.vapor_cell()
  plan.experiment.field = Fine.units(between(20_000_000.0, 10.0, bytes[0]))
  plan.experiment.spacing_error = if has_error { 0.5 } else { 0 }
  plan.sets[0].coil.position = Mm.units(400 + 2 * Int(bytes[1]))
  Running { peak, usual, survey, .. } =
    Review(plan.coils(), plan.experiment).running else panic("it has a field")
  needed = [peak.amps, peak.volts(), peak.watts()]
  limits = List.filled_by(3, at => units_near(100.0 * needed[at], are_met[at], 1, 10_000_000))
  tolerance = units_near(1e6 * survey.worst(), are_met[3], 100, 200_000)
  plan.experiment.tolerance = Fine.units(tolerance)
  plan.experiment.supply = Supply {
    amps: Rating.units(limits[0]),
    volts: Rating.units(limits[1]),
    watts: Rating.units(limits[2]),
  }

  [even, _, supply, _] = findings(plan, Review(plan.coils(), plan.experiment)) else panic("four")
  percent = F64(tolerance) / 10_000.0
  expect_fair(numbers(even.figure)[0], 100.0 * survey.worst(), percent)
  expect_fair(numbers(even.detail).last() else 0.0, 100.0 * survey.worst_as_drawn(), percent)

  // A supply that fails lists only what's over.
  listed = [0, 1, 2].filter(at => supply.is_met or needed[at] > F64(limits[at]) / 100.0)
  pairs = numbers(supply.detail).chunks(2).list()
  expect pairs.map(pair => pair[1]) == listed.map(at => F64(limits[at]) / 100.0)
  for place, at in listed { expect_fair(pairs[place][0], needed[at], pairs[place][1]) }

  // The setting is rounded to the nearest, but mustn't seem to break a limit that it meets.
  for at, exact in [usual.amps, usual.volts()] {
    limit = F64(limits[at]) / 100.0
    if exact <= limit { expect numbers(supply.figure)[at] <= limit }
  }
}
