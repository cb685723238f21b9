import ../rules/fixtures { solenoid_and_turn }
import ../rules/review { Review }

test "a small coil can't hide between the slices that the quick look reads" {
  plan = solenoid_and_turn(each(100, 112.5, 125, -287.5))
  survey = Review(plan.coils(), plan.experiment).running?.survey else panic("it has a field")
  expect survey.worst() > 0.02 and unevenness(plan).is_near(survey.worst(), 1e-9)
}
