import ../examples
import ../rules/experiment { Celsius, Experiment, Limit, Rating, Supply, Support }
import ../rules/fixtures { between, solenoid_and_turn, vapor_cell_at }
import ../rules/lengths { Allowance, Length, Position, mm }
import ../rules/model { demand_as_built, extreme_shifts }
import ../rules/spools { Spool }

test "respacing finds the best spacing, and then has nothing more to offer" {
  found = respaced(examples.vapor_cell()) else panic("the example can be bettered")
  expect found.passes
  for tenths in 400..700 by 5 {
    other = vapor_cell_at(Position.units(tenths))
    expect found.worst <= (Suggestion.of(other)?.worst else 1.0)
  }

  expect respaced(found.plan) is none
}

test "respacing stops short of a support, with room for the spacing error" {
  var plan = examples.vapor_cell()
  plan.experiment.supports[0] = Support { ..plan.experiment.supports[0], length: 88 }
  found = respaced(plan) else panic("there's some room")
  expect found.plan.sets[0].coil.position == 54.5 and not found.passes
}

test "no spacing is offered if the supply can't drive any" {
  var plan = examples.vapor_cell()
  plan.experiment.supply.amps = 0.5
  expect respaced(plan) is none
}

// The best spacing needs over 9 W, and closer coils need less.
test "respacing keeps to the person's own power limit, even where that spoils the field" {
  var plan = vapor_cell_at(42)
  plan.experiment.supply.watts = 9
  found = respaced(plan) else panic("they can move a little further apart")
  expect found.plan.experiment == plan.experiment and not found.passes
}

// At 10 mm the coils are through the post, at 57 they need 11 W, and at 100 they overheat.
test "respacing rescues coils that can't be built where they are" {
  (position, watts) = each((Position(10), Limit(90)), (57, 9), (100, 90))
  var plan = vapor_cell_at(position)
  plan.experiment.supply.watts = watts
  expect Suggestion.of(plan) is none
  expect respaced(plan)?.passes == (watts == 90)
}

test "wherever a pair starts, it's respaced if there's a centimeter in which it could be built" (
  start: Position,
  bytes: [u8; 3],
) {
  var plan = examples.vapor_cell()
  plan.experiment.supports[0].length = Length(between(1.0, 150.0, bytes[0]))
  plan.experiment.supply.watts = Limit(between(90.0, 5.0, bytes[1]))
  plan.experiment.hottest = Celsius(between(150.0, 27.0, bytes[2]))
  has_room = List
    .filled_by(26, step => Position(5 * step))
    .any(at => can_be_built_at(plan, at) and can_be_built_at(plan, at + 10))

  plan.sets[0].coil.position = Position.units(start.units % 2000)
  if has_room and Suggestion.of(plan) is none { expect respaced(plan) is not none }
}

fn can_be_built_at(take plan: Plan, position: Position) -> Bool {
  plan.sets[0].coil.position = position
  Suggestion.of(plan) is not none
}

test "two pairs that are in each other's way, and in the cold finger's, are pulled apart" {
  var plan = examples.Example.cryostat.plan()
  plan.sets[0].coil.position = each(0, 10, 80)
  plan.sets[1].coil.position = each(0, 20)
  plan.sets[1].coil.radius = each(101, 135)
  expect Suggestion.of(plan) is none and respaced(plan) is not none
}

test "a layout with a spot out of tolerance under a small coil isn't suggested as passing" {
  found = Suggestion.of(solenoid_and_turn(112.5)) else panic("it can be built")
  expect not found.passes and found.worst.is_near(0.028, 0.0001)
}

test "a suggestion can't be used once the experiment has changed" {
  var plan = examples.vapor_cell()
  found = respaced(plan) else panic("the example can be bettered")
  plan.experiment.supply.watts = 5
  before = plan
  found.apply_to(edit plan)
  expect plan == before
}

test "a suggestion can't be used with other spools than it was found for" {
  var plan = examples.vapor_cell()
  found = respaced(plan) else panic("the example can be bettered")
  plan.experiment.spools = [Spool { wire: :awg18, length: 500 }]
  before = plan
  found.apply_to(edit plan)
  expect plan == before
}

test "a suggestion can't be used with another background than it was found for" {
  var plan = examples.vapor_cell()
  found = respaced(plan) else panic("the example can be bettered")
  plan.experiment.background = -0.05
  before = plan
  found.apply_to(edit plan)
  expect plan == before
}

test "her own coils are respaced the same, whatever her spools" {
  var plan = examples.vapor_cell()
  usual = respaced(plan) else panic("the example can be bettered")
  plan.experiment.spools = [Spool { wire: :awg32, length: 1 }]
  expect respaced(plan)?.plan.sets == usual.plan.sets
  expect Suggestion.from_spools(plan) is none
}

fn limit_of(needed: F64, hundredths_over: Int) -> Limit {
  Rating.units((100.0 * needed).floor().to_int_clamped() + hundredths_over)
}

test "each limit is held against the hottest and most misplaced build" (
  hottest: Celsius,
  error: Allowance,
) {
  var plan = examples.vapor_cell()
  plan.experiment = Experiment { ..plan.experiment, hottest, spacing_error: error, cooling: :water }
  worst = extreme_shifts(2, plan.experiment)
      .map(shifts => demand_as_built(plan.coils(), plan.experiment, shifts, hottest))
      .max_by(it => it.amps)
    else panic("there are four")

  // The check counts each coil's larger swing as a loss, even if it's a gain. The two differ by the
  // square of the error.
  spare = 1.000001 + 1e-4 * mm(error).powi(2)
  ample = Supply {
    amps: limit_of(spare * worst.amps, 1),
    volts: limit_of(spare * worst.volts, 1),
    watts: limit_of(spare * spare * worst.watts, 1),
  }

  plan.experiment.supply = ample
  expect Suggestion.of(plan) is not none
  plan.experiment.supply = each(
    Supply { ..ample, amps: limit_of(worst.amps, 0) },
    Supply { ..ample, volts: limit_of(worst.volts, 0) },
    Supply { ..ample, watts: limit_of(worst.watts, 0) },
  )

  expect Suggestion.of(plan) is none
}
