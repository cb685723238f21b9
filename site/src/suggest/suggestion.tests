import ../examples
import ../rules/experiment { Support }
import ../rules/lengths { Position }

test "respacing finds the best spacing, and then has nothing more to offer" {
  found = respaced(examples.vapor_cell()) else panic("the example can be bettered")
  expect found.passes
  for tenths in 400..700 by 5 {
    var other = examples.vapor_cell()
    other.sets[0].coil.position = Position.units(tenths)
    expect found.worst <= (Suggestion.of(other)?.worst else 1.0)
  }

  expect respaced(found.plan) is none
}

test "respacing stops short of a support, with room for the spacing error" {
  var plan = examples.vapor_cell()
  plan.experiment.supports[0] = Support { ..plan.experiment.supports[0], length: 88 }
  found = respaced(plan) else panic("there's some room")
  expect found.plan.sets[0].coil.position == 54.5 and not found.passes
}

test "no spacing is offered if the supply can't drive any" {
  var plan = examples.vapor_cell()
  plan.experiment.supply.amps = 0.5
  expect respaced(plan) is none
}

// The best spacing needs over 9 W, and closer coils need less.
test "respacing keeps to the person's own power limit, even where that spoils the field" {
  var plan = examples.vapor_cell()
  plan.sets[0].coil.position = 42
  plan.experiment.supply.watts = 9
  found = respaced(plan) else panic("they can move a little further apart")
  expect found.plan.experiment == plan.experiment and not found.passes
}

test "a suggestion can't be used once the experiment has changed" {
  var plan = examples.vapor_cell()
  found = respaced(plan) else panic("the example can be bettered")
  plan.experiment.supply.watts = 5
  before = plan
  found.apply_to(edit plan)
  expect plan == before
}
