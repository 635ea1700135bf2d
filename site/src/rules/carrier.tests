import ./samples { turned }

fn outcome(journey: Journey) -> (Ending, Int, Int) { (journey.ending, journey.end, journey.miles) }

test "straight posts take the carrier by the shortest road" {
  journey = drive(turned([]), 3, 5)
  expect journey.steps.map(step => step.place) == [3, 0, 1, 2]
  expect outcome(journey) == (:on_time, 5, 11)
}

test "a turned post makes him late, or sends him to the wrong village or in circles" {
  expect outcome(drive(turned([1]), 3, 5)) == (:late, 5, 13)
  expect outcome(drive(turned([2]), 3, 5)) == (:wrong_village, 6, 3)
  expect outcome(drive(turned([3]), 3, 5)) == (:wrong_village, 3, 4)
  expect outcome(drive(turned([0, 1]), 3, 5)) == (:in_circles, 0, 8)
}

test "he stops at a post that doesn't name his village" {
  expect outcome(drive(turned([]), 5, 3)) == (:no_sign, 2, 4)
}
