import ./samples { overgrown }

const gusts = [Gust { place: 0, turn: 3 }, Gust { place: 1, turn: 1 }, Gust { place: 2, turn: 2 }]

test "the gale turns posts that have a clue, and spares one whose figures are all worn away" {
  expect after_gale(overgrown([2]), gusts).turns == [3, 1, 0, 0, 0, 0, 0]
}

test "the gale does turn a post with no figures, if ruling out settles it" {
  expect after_gale(overgrown([1]), gusts).turns == [3, 1, 2, 0, 0, 0, 0]
}
