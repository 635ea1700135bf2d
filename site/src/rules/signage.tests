import ./samples { lettering, triangle }

test "each arm names the villages that lie its way, nearest first" {
  signage = Signage(triangle())
  expect lettering(signage.arms[0]) == ["3:2", "4:4 5:9", "", "6:1"]
  expect lettering(signage.arms[1]) == ["6:4 3:5", "4:1", "5:6"]
  expect lettering(signage.arms[3]) == [""]
}

test "an arm has room for only the nearest two" {
  expect lettering(Signage(triangle()).arms[2]) == ["", "4:3 6:6", "5:4"]
}

test "a village that two lanes reach equally soon isn't named" {
  expect lettering(Signage(triangle(long: 5)).arms[0]) == ["3:2", "4:4", "", "6:1"]
}

test "lichen hides a figure, but not the name beside it" {
  var signage = Signage(triangle())
  expect signage.reading(0, 5) == 9
  signage.wear(0, 1, 1)
  expect lettering(signage.arms[0])[1] == "4:4 5:?"
  expect signage.reading(0, 5) is none and signage.reading(0, 4) == 4
}

test "a village can be read from itself, but not from a post that leaves it out" {
  signage = Signage(triangle())
  expect signage.reading(3, 3) == 0
  expect signage.reading(2, 3) is none and signage.reading(4, 3) is none
}
