import ./samples { exits_of, triangle }

test "a distance goes the long way round when that's shorter" {
  expect triangle().distance(0, 2) == 5
  expect triangle().distance(3, 5) == 11
  expect triangle(long: 4).distance(3, 5) == 10
  expect triangle().distance(5, 5) == 0
}

test "two exits both lead toward a place when they tie" {
  roads = triangle(long: 5)
  expect roads.leads_toward(0, 1, 5) and roads.leads_toward(0, 2, 5)
  expect not roads.leads_toward(0, 0, 5)
}

test "a survey refuses lanes that make no sense" {
  expect Roads.survey(exits_of(4, [(0, 1, 1), (2, 3, 1)])) is none
  expect Roads.survey(exits_of(2, [(0, 1, 0)])) is none
  uneven: List<List<Lane>> = [
    [Lane { to: 1, back: 0, miles: 2 }],
    [Lane { to: 0, back: 0, miles: 3 }],
  ]
  expect Roads.survey(uneven) is none
}

type Place = Int where 0 <= it < 6
type Miles = Int where 1 <= it <= 9

test "a survey accepts any lanes that are joined up" (extra: List<(Place, Place, Miles)>) {
  var lanes = List.filled_by(5, place => (place, place + 1, 9))
  for (from, to, miles) in extra {
    if from != to { lanes.push((from, to, miles)) }
  }

  expect Roads.survey(exits_of(6, lanes)) is not none
}
