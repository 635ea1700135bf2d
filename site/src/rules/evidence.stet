// Which posts are settled by the lanes that she has walked, and by what. Nothing here is told how
// any post now stands.
import ./carrier { Step }
import ./clues { Clue }
import ./district { District }
import ./roads { Roads }
import ./routes { Route }
import ./ruling_out { Bar }

pub type Evidence = clue(Clue) | route(Route) | ruling_out(List<Bar>)

// The lanes that it speaks of, if it's about the post at `place`.
pub fn Evidence.lanes(self, place: Int) -> List<Step> {
  match self {
    :clue(clue) => [Step { place, exit: clue.exit }]
    :route(route) => route.steps
    :ruling_out(bars) => Set.of(bars.map(bar => Step { place, exit: bar.exit })).keys()
  }
}

pub spec fn has_clue_in(district: District, walked: Set<Step>, place: Int) -> Bool {
  any clue: Clue {
    clues.is_clue(district, place, clue) and walked.has(Step { place, exit: clue.exit })
  }
}

pub spec fn has_route_in(district: District, walked: Set<Step>, place: Int) -> Bool {
  any route: Route { routes.is_route(district, walked, place, route) }
}

// Whether this post is settled, once the `earlier` ones are.
spec fn follows(district: District, walked: Set<Step>, earlier: [Int], place: Int) -> Bool {
  district.roads.has_exit(place, 0)
    and not district.roads.is_village(place)
    and (has_clue_in(district, walked, place)
      or has_route_in(district, walked, place)
      or ruling_out.leaves_one(district, walked, earlier, place))
}

// Each post in a chain rests only on those before it, so no two rest on each other.
spec fn is_chain(district: District, walked: Set<Step>, posts: [Int]) -> Bool {
  every i in 0..posts.size { follows(district, walked, posts[..i], posts[i]) }
}

spec data Chain { posts: [Int] }

pub spec fn is_settled(district: District, walked: Set<Step>, place: Int) -> Bool {
  any chain: Chain {
    is_chain(district, walked, chain.posts) and chain.posts.has(place)
  }
}

// All the posts that are settled, in an order that she could work them out in. Those with a clue or
// a route come first.
pub fn settled_posts(district: District, walked: Set<Step>) -> List<Int> {
  claim is_chain(district, walked, result)
  claim every place: Int { result.has(place) == is_settled(district, walked, place) }

  var settled = List<Int>()
  loop {
    next = List.filled_by(district.roads.size(), place => place).filter(place => {
      not settled.has(place) and can_settle(district, walked, settled, place)
    })

    if next.is_empty() { return settled }
    settled.extend(next)
  }
}

fn can_settle(district: District, walked: Set<Step>, earlier: [Int], place: Int) -> Bool {
  claim result == follows(district, walked, earlier, place)

  if not district.roads.has_exit(place, 0) or district.roads.is_village(place) { return false }
  has_clue = any exit in 0..district.roads.exits[place].size {
    walked.has(Step { place, exit }) and clues.clue_along(district, place, exit) is not none
  }

  has_clue
    or routes.find_route(district, walked, place) is not none
    or ruling_out.rule_out(district, walked, earlier, place) is not none
}

// What she has walked, once she has been down every lane.
pub fn every_lane(roads: Roads) -> Set<Step> {
  claim every step: Step { result.has(step) == roads.has_exit(step.place, step.exit) }

  var steps = Set<Step>()
  for place, lanes in roads.exits {
    for exit in 0..lanes.size { steps.add(Step { place, exit }) }
  }

  steps
}

pub type Sort = clue | route | neither

// The best that a post's own figures offer, with every lane walked.
pub fn sort_of(district: District, place: Int) -> Sort {
  require district.roads.has(place)
  spec walked = every_lane(district.roads)
  claim (result == :clue) == has_clue_in(district, walked, place)
  claim if result != :clue { (result == :route) == has_route_in(district, walked, place) }

  if clues.has_clue(district, place) { return :clue }
  if routes.find_route(district, every_lane(district.roads), place) is none {
    :neither
  } else {
    :route
  }
}
