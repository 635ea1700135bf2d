// Small districts for the tests of the rules.
import ./posts { Posts }
import ./roads { Lane, Roads, Step }
import ./signage { Arm, Signage }
import ./walked { Walked }

// Each lane is (one end, the other end, miles). A place's exits come in the order given.
pub fn exits_of(places: Size, lanes: [(Int, Int, Int)]) -> List<List<Lane>> {
  var exits = List.filled(places, List<Lane>())
  for (from, to, miles) in lanes {
    (exit, back) = (exits[from].size, exits[to].size)
    exits[from].push(Lane { to, back, miles })
    exits[to].push(Lane { to: from, back: exit, miles })
  }

  exits
}

// Junctions 0, 1 and 2 make a triangle, and 3 to 6 are villages.
//
//     (3) -2- [0] -3- [1] -1- (4)
//            /   \     |2
//          1/  long\   |
//        (6)        \ [2] -4- (5)
pub fn triangle(long: Int = 7) -> Roads {
  lanes = [(0, 3, 2), (0, 1, 3), (0, 2, long), (0, 6, 1), (1, 4, 1), (1, 2, 2), (2, 5, 4)]
  Roads.survey(exits_of(7, lanes)) else panic("the triangle is joined up")
}

// Writes each arm as its villages and their miles, such as "4:4 5:9".
pub fn lettering(arms: [Arm]) -> List<Text> {
  arms.map(arm => {
    arm.lines.map(line => "{line.village}:{line.miles.map(n => "{n}") else "?"}").join(" ")
  })
}

// These lanes, from both their ends, as they're kept once she has walked them.
pub fn both_ways(roads: Roads, steps: [Step]) -> Walked {
  lanes = steps.map(step => roads.lane(step.place, step.exit))
  :only(Set.of(steps + lanes.map(lane => Step { place: lane.to, exit: lane.back })))
}

// The triangle, with lichen over every figure on these posts.
pub fn overgrown(posts: [Int]) -> Signage {
  var signage = Signage(triangle())
  for place in posts {
    for exit, arm in copy signage.arms[place] {
      for row in 0..arm.lines.size { signage.wear(place, exit, row) }
    }
  }

  signage
}

// The triangle, with each of its three posts turned clockwise by this many lanes.
pub fn turned(turns: [Int], long: Int = 7) -> Posts {
  var posts = Posts(Signage(triangle(long: long)))
  for place, turn in turns {
    for _ in 0..turn { posts.turn(place, :clockwise) }
  }

  posts
}
