import ./samples { triangle }
import ./signage { Signage }

// She starts in village 3 and walks to post 0, which is turned by one lane.
fn after(moves: [Move]) -> Ramble {
  var posts = Posts(Signage(triangle()))
  posts.turn(0, :clockwise)
  var ramble = Ramble(posts, Step { place: 3, exit: 0 })
  for move in moves { ramble.make(move) }
  ramble
}

test "walking adds up the miles, and notes each place once" {
  ramble = after([:walk(1), :walk(2), :walk(0)])
  expect (ramble.at, ramble.came_by, ramble.miles) == (0, 2, 14)
  expect ramble.found == [3, 0, 1, 2] and ramble.posts_found() == [0, 1, 2]
  expect ramble.has_walked(1, 0) and not ramble.has_walked(1, 1)
}

test "a move that makes no sense changes nothing" {
  expect after([:walk(4), :walk(-1), :send_for_carrier]) == after([])
  expect after([:walk(0), :turn(:clockwise), :toggle_ribbon, :ask_for_hint]) == after([:walk(0)])
}

test "turning a post unties its ribbon" {
  expect after([:toggle_ribbon]).ribbons.has(0)
  expect not after([:toggle_ribbon, :toggle_ribbon]).ribbons.has(0)
  expect not after([:toggle_ribbon, :turn(:clockwise)]).ribbons.has(0)
}

test "the carrier ends the game only once every post is straight" {
  early = after([:walk(1), :walk(2), :send_for_carrier])
  expect not early.is_over and early.wasted_trips == 1
  done = after([:turn(:anticlockwise), :walk(1), :walk(2), :send_for_carrier])
  expect done.is_over and done.wasted_trips == 0
  expect not done.allows(:turn(:clockwise))
}

test "a hint comes only from lanes that she has walked" {
  expect after([]).known_clue()?.village == 3

  // She reaches post 2 by the by-road, which shows nothing, and then tries another lane.
  expect after([:walk(2)]).known_clue() is none
  expect after([:walk(2), :walk(2), :walk(0)]).known_clue()?.village == 5
}

test "a hint looks down every lane that she has walked, and not just the one that she came by" {
  // She has been from post 2 to village 5, and has now come back to it by the by-road.
  ramble = after([:walk(2), :walk(2), :walk(0), :walk(0), :walk(2)])
  expect (ramble.at, ramble.came_by) == (2, 0)
  expect ramble.known_clue() == Clue { exit: 2, village: 5, miles_here: 4, miles_there: 0 }
}

test "she finds her way by the shortest lanes that she knows" {
  expect after([:walk(2)]).way_to(3) == [0, 0]
  expect after([:walk(2), :walk(1), :walk(0)]).way_to(2) == [1, 2]
  expect after([]).way_to(1) is none
}

type Exit = Int where 0 <= it < 4

// The fewest miles to `goal` by lanes that she has walked, found by trying every way.
fn known_miles(ramble: Ramble, from: Int, goal: Int, passed: [Int]) -> Int? {
  if from == goal { return 0 }
  var lengths = List<Int>()
  for exit, lane in ramble.posts.signage.roads.exits[from] {
    if not ramble.has_walked(from, exit) or passed.has(lane.to) { continue }
    if known_miles(ramble, lane.to, goal, passed + [from]) is some(rest) {
      lengths.push(lane.miles + rest)
    }
  }

  lengths.min()
}

test "her way to any place is the shortest that keeps to lanes she has walked" (exits: List<Exit>) {
  before = after(exits.map(exit => Move.walk(exit)))
  for goal in 0..7 {
    way = before.way_to(goal)
    expect (way is not none) == before.found.has(goal)
    var ramble = copy before
    for exit in way else continue { ramble.make(:walk(exit)) }
    expect ramble.at == goal and ramble.walked == before.walked
    expect ramble.miles - before.miles == known_miles(before, before.at, goal, [])
  }
}
