import ./experiment { Supply }
import ./fixtures { bare, coil_at }

const helmholtz = [coil_at(-42.8, 80), coil_at(42.8, 80)]

test "a sound layout passes, and any one fault fails it" {
  expect Review(helmholtz, bare).passes()
  faulty = each(
    Experiment { ..bare, tolerance: 0.01 },
    Experiment { ..bare, axis_height: 91 },
    Experiment { ..bare, supply: Supply { ..bare.supply, volts: 2.4 } },
    Experiment { ..bare, field: 3 },
  )

  expect not Review(helmholtz, faulty).passes()
}

test "no coils is a failure" {
  review = Review([], bare)
  expect review.running is none and not review.passes()
}
