import ./samples { triangle }

test "a lane from a village is a clue, and so is a mileage that matches the next post's" {
  district = District(triangle())
  expect clue_along(district, 0, 0) == Clue { exit: 0, village: 3, miles_here: 2, miles_there: 0 }
  expect clue_along(district, 0, 1) == Clue { exit: 1, village: 4, miles_here: 4, miles_there: 1 }
}

test "a by-road shows nothing" { expect clue_along(District(triangle()), 0, 2) is none }

test "the gale turns posts that have a clue, and spares one whose figures are all worn away" {
  var district = District(triangle())
  for exit, arm in copy district.arms[2] {
    for row in 0..arm.lines.size { district.wear(2, exit, row) }
  }

  gusts = [Gust { place: 0, lanes: 3 }, Gust { place: 1, lanes: 1 }, Gust { place: 2, lanes: 2 }]
  expect after_gale(district, gusts).turns == [3, 1, 0, 0, 0, 0, 0]
}

test "a legible figure is no clue if there's none to match it with" {
  var district = District(triangle())
  district.wear(2, 2, 0)
  expect has_clue(district, 2)

  // Post 2 still has figures for villages 4 and 6, but now post 1 has neither.
  district.wear(1, 1, 0)
  district.wear(1, 0, 0)
  expect not has_clue(district, 2)
}
