import ./samples { both_ways, triangle }

// From post 0 by post 1 to post 2, and then on to village 5.
const to_village: List<Step> = [
  Step { place: 0, exit: 1 },
  Step { place: 1, exit: 2 },
  Step { place: 2, exit: 2 },
]

test "a route has two lanes or more, and stops at the first figure after that" {
  signage = Signage(triangle())
  expect find_route(signage, both_ways(signage.roads, to_village[..1]), 0) is none
  walked = both_ways(signage.roads, to_village[..each(2, 3)])
  expect find_route(signage, walked, 0) == Route { village: 5, steps: to_village[..2] }
}

test "a route needs the figures at its ends, and not those between" {
  var signage = Signage(triangle())
  signage.wear(1, 2, 0)
  signage.wear(2, 2, 0)
  expect find_route(signage, both_ways(signage.roads, to_village[..2]), 0) is none
  walked = both_ways(signage.roads, to_village)
  expect find_route(signage, walked, 0) == Route { village: 5, steps: to_village }
  signage.wear(0, 1, 1)
  expect find_route(signage, walked, 0) is none
}

test "a way round is no route, and nor is one with a lane that she hasn't walked" {
  signage = Signage(triangle())
  by_road = Step { place: 0, exit: 2 }
  walked = both_ways(signage.roads, [to_village[0], by_road, to_village[2]])
  expect find_route(signage, walked, 0) is none
}
