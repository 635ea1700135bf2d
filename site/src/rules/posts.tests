import ./samples { lettering, triangle }

test "turning a post clockwise moves each arm on to the next exit" {
  var posts = Posts(Signage(triangle()))
  posts.turn(0, :clockwise)
  expect lettering(posts.arms_at(0)) == ["6:1", "3:2", "4:4 5:9", ""]
  expect not posts.are_straight()
}

test "a post comes straight again if it's turned back, or all the way round" {
  var posts = Posts(Signage(triangle()))
  posts.turn(1, :anticlockwise)
  expect lettering(posts.arms_at(1)) == ["4:1", "5:6", "6:4 3:5"]
  posts.turn(1, :clockwise)
  expect posts.are_straight()
  for _ in 0..3 { posts.turn(1, :clockwise) }
  expect posts.are_straight()
}
