// The page has to draw any plan that can be typed in, however absurd.
import test_tabs { css }
import ./pages { open_with, outcome }
import ./rules/coil { Coil, CoilSet }
import ./rules/experiment { Experiment, Sample }
import ./rules/fixtures { bare, coil_at }
import ./rules/plan { Plan }

fn expect_a_clean_failure(coil: Coil, experiment: Experiment) {
  tab = open_with(Plan { experiment, sets: [CoilSet { coil, is_pair: true }] })
  expect outcome(tab) == "Doesn't pass"
  expect tab.count(css(".coil")) == 2 and tab.count(css(".build-sheet tbody tr")) == 3
  expect tab.count(css("[d*=NaN], [d*=nan], [d*=inf], [d*=Inf]")) == 0
  screen = tab.screen().lower_ascii()
  expect not screen.contains("nan") and not screen.contains("inf")
}

test "the smallest and the largest coils are drawn, and fail cleanly" with test_tabs {
  set_time_limit(120s)
  coil = each(
    coil_at(0, 0.1, turns: 1, width: 0.3, depth: 0.3, wire: :awg32),
    coil_at(2000, 0.1, turns: 1, width: 0.3, depth: 0.3, wire: :awg32),
    coil_at(-2000, 2000),
    coil_at(10, 9.4),
    coil_at(0, 0.1, turns: 64_513_024, width: 2000, depth: 2000, wire: :awg32),
  )

  expect_a_clean_failure(coil, Experiment { ..bare, spacing_error: 20 })
}

test "the smallest and the largest experiments are drawn, and fail cleanly" with test_tabs {
  set_time_limit(120s)
  experiment = each(
    Experiment { ..bare, field: 2000 },
    Experiment { ..bare, field: 2000, background: -1999.9999 },
    Experiment { ..bare, field: 2000, background: 1999.9999, axis_height: 0.1 },
    Experiment { ..bare, field: 0.0001, axis_height: 0.1 },
    Experiment { ..bare, sample: Sample { shape: :sphere, diameter: 2000, length: 0.1 } },
    Experiment { ..bare, sample: Sample { shape: :cylinder, diameter: 0.1, length: 2000 } },
    Experiment {
      ..bare,
      sample: Sample { shape: :cylinder, diameter: 0.1, length: 0.1 },
      axis_height: 1,
    },
  )

  expect_a_clean_failure(coil_at(42.8, 80), experiment)
}

// Each of these is close enough to the sample to be tried all along its spacing error.
test "a long winding of fine wire that touches the sample is drawn, and fails cleanly"
    with test_tabs {
  set_time_limit(120s)
  coil = each(
    coil_at(0, 10, turns: 3200, width: 200, depth: 1, wire: :awg32),
    coil_at(100, 10, turns: 3200, width: 200, depth: 1, wire: :awg32),
    coil_at(0, 10, turns: 64_513_024, width: 2000, depth: 2000, wire: :awg32),
  )

  expect_a_clean_failure(coil, Experiment { ..bare, spacing_error: 20, former_wall: 0 })
}
