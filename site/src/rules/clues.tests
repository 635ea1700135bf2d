import ./samples { triangle }

test "a lane from a village is a clue, and so is a mileage that matches the next post's" {
  district = District(triangle())
  expect clue_along(district, 0, 0) == Clue { exit: 0, village: 3, miles_here: 2, miles_there: 0 }
  expect clue_along(district, 0, 1) == Clue { exit: 1, village: 4, miles_here: 4, miles_there: 1 }
}

test "a by-road shows nothing" { expect clue_along(District(triangle()), 0, 2) is none }

test "a legible figure is no clue if there's none to match it with" {
  var district = District(triangle())
  district.wear(2, 2, 0)
  expect has_clue(district, 2)

  // Post 2 still has figures for villages 4 and 6, but now post 1 has neither.
  district.wear(1, 1, 0)
  district.wear(1, 0, 0)
  expect not has_clue(district, 2)
}
