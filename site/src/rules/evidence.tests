import ./roads { Roads }
import ./samples { both_ways, overgrown }

const from_village = Step { place: 3, exit: 0 }
const between_0_and_1 = Step { place: 0, exit: 1 }

test "a post with a clue settles its neighbour, which has no figures" {
  signage = overgrown([1])
  expect settled_posts(signage, both_ways(signage.roads, [from_village])) == [0]
  expect settled_posts(signage, both_ways(signage.roads, [between_0_and_1])) == []
  expect settled_posts(signage, both_ways(signage.roads, [between_0_and_1, from_village])) == [0, 1]
}

// Two forks, each with two villages, and no figure that can be read.
fn twin_forks() -> Signage {
  exits = samples.exits_of(6, [(0, 1, 1), (0, 2, 1), (0, 3, 2), (1, 4, 1), (1, 5, 2)])
  var signage = Signage(Roads.survey(exits) else panic("the forks are joined up"))
  for place in 0..2 {
    for (exit, row) in [(0, 0), (0, 1), (1, 0), (2, 0)] { signage.wear(place, exit, row) }
  }

  signage
}

test "two posts can't each rest on the other" {
  signage = twin_forks()
  walked = both_ways(signage.roads, [Step { place: 0, exit: 0 }])
  expect can_settle(signage, walked, [0], 1) and can_settle(signage, walked, [1], 0)
  expect settled_posts(signage, walked) == []
}
