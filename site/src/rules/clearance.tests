import ./fixtures { bare, coil_at }

// The fixture's coil is 11.1 mm square, so with its former it reaches 7.55 mm to each side.
fn obstacle_of(coil: Coil, experiment: Experiment) -> Obstacle? {
  obstacle_for([coil], 0, experiment)
}

const post = Support {
  name: "Post",
  side: :below,
  position: 0,
  length: 12.9,
  offset: 10,
  thickness: 290,
}

test "a former may touch the sample, but not cut into it" {
  expect obstacle_of(coil_at(0, 12), bare) is none
  expect obstacle_of(coil_at(0, 11.9), bare) == some(:sample)
  expect obstacle_of(coil_at(17.6, 5), bare) is none
}

test "a coil has to clear the bench" {
  expect obstacle_of(coil_at(0, 288.9), bare) is none
  expect obstacle_of(coil_at(0, 289), bare) == some(:bench)
}

test "the spacing error counts against the room beside a support" {
  held = Experiment { ..bare, supports: [post] }
  expect obstacle_of(coil_at(14, 80), held) is none
  expect obstacle_of(coil_at(-13.9, 80), held) == some(:support(0))
  expect obstacle_of(coil_at(14, 80), Experiment { ..held, spacing_error: 0.1 })
    == some(:support(0))
}

test "two coils can both be misplaced toward each other" {
  coils = [coil_at(0, 80), coil_at(16.1, 80)]
  expect is_clear(coils, Experiment { ..bare, spacing_error: 0.5 })
  expect obstacle_for(coils, 0, Experiment { ..bare, spacing_error: 0.6 }) == some(:coil(1))
  expect obstacle_for(coils, 1, Experiment { ..bare, spacing_error: 0.6 }) == some(:coil(0))
}

test "one coil can sit inside another" {
  expect is_clear([coil_at(0, 80), coil_at(0, 93.1)], bare)
  expect not is_clear([coil_at(0, 80), coil_at(0, 93)], bare)
  expect not is_clear([coil_at(0, 80), coil_at(0, 80)], bare)
}
