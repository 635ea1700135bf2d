import ./samples { triangle }

test "a lane from a village is a clue, and so is a mileage that matches the next post's" {
  signage = Signage(triangle())
  expect clue_along(signage, 0, 0) == Clue { exit: 0, village: 3, miles_here: 2, miles_there: 0 }
  expect clue_along(signage, 0, 1) == Clue { exit: 1, village: 4, miles_here: 4, miles_there: 1 }
}

test "a by-road shows nothing" { expect clue_along(Signage(triangle()), 0, 2) is none }

test "a legible figure is no clue if there's none to match it with" {
  var signage = Signage(triangle())
  signage.wear(2, 2, 0)
  expect has_clue(signage, 2)

  // Post 2 still has figures for villages 4 and 6, but now post 1 has neither.
  signage.wear(1, 1, 0)
  signage.wear(1, 0, 0)
  expect not has_clue(signage, 2)
}
