import ./samples { both_ways, overgrown }

// Post 1's lanes go to post 0, village 4 and post 2, and its arms are for 6 and 3, 4, and 5.
const to_posts: List<Step> = [Step { place: 1, exit: 0 }, Step { place: 1, exit: 2 }]

test "one neighbour can rule out two positions, with no figure to be read" {
  signage = overgrown([0, 1, 2])
  walked = both_ways(signage.roads, to_posts)
  bars: List<Bar> = [Bar { exit: 0, village: 4 }, Bar { exit: 0, village: 5 }]
  expect rule_out(signage, walked, [0], 1) == bars

  // Post 2 adds nothing that's needed.
  expect rule_out(signage, walked, [2, 0], 1) == bars
}

test "two positions ruled out aren't enough at a crossroads" {
  signage = overgrown([0])
  expect rule_out(signage, both_ways(signage.roads, to_posts), [1], 0) is none
}

test "a neighbour rules nothing out unless it's settled, and she has walked the lane to it" {
  signage = overgrown([1])
  expect rule_out(signage, both_ways(signage.roads, to_posts), [], 1) is none
  expect rule_out(signage, both_ways(signage.roads, to_posts[1..]), [0], 1) is none
}
