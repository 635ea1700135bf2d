// Which posts are settled by the lanes that she has walked, and by what. Nothing here is told how
// any post now stands.
import ./clues { Clue }
import ./roads { Step }
import ./routes { Route }
import ./ruling_out { Bar }
import ./signage { Signage }
import ./walked { Walked }

part proofs/evidence

pub type Evidence = clue(Clue) | route(Route) | ruling_out(List<Bar>)

// The lanes that it speaks of, if it's about the post at `place`.
pub fn Evidence.lanes(self, place: Int) -> List<Step> {
  match self {
    :clue(clue) => [Step { place, exit: clue.exit }]
    :route(route) => route.steps
    :ruling_out(bars) => Set.of(bars.map(bar => Step { place, exit: bar.exit })).keys()
  }
}

pub spec fn has_clue_in(signage: Signage, walked: Walked, place: Int) -> Bool {
  any clue: Clue {
    clues.is_clue(signage, place, clue) and walked.has(Step { place, exit: clue.exit })
  }
}

pub spec fn has_route_in(signage: Signage, walked: Walked, place: Int) -> Bool {
  any route: Route { routes.is_route(signage, walked, place, route) }
}

// Whether this post is settled, once the `earlier` ones are.
spec fn follows(signage: Signage, walked: Walked, earlier: [Int], place: Int) -> Bool {
  opaque
  0 <= place < signage.roads.size()
    and signage.roads.has_exit(place, 0)
    and not signage.roads.is_village(place)
    and (has_clue_in(signage, walked, place)
      or has_route_in(signage, walked, place)
      or ruling_out.leaves_one(signage, walked, earlier, place))
}

// Each post in a chain rests only on those before it, so no two rest on each other.
spec fn is_chain(signage: Signage, walked: Walked, posts: [Int]) -> Bool {
  every i in 0..posts.size { follows(signage, walked, posts[..i], posts[i]) }
}

data Chain { posts: List<Int> }

pub spec fn is_settled(signage: Signage, walked: Walked, place: Int) -> Bool {
  any chain: Chain {
    is_chain(signage, walked, chain.posts) and chain.posts.has(place)
  }
}

// All the posts that are settled, in an order that she could work them out in. Those with a clue or
// a route come first.
pub fn settled_posts(signage: Signage, walked: Walked) -> List<Int> {
  claim is_chain(signage, walked, result)
  claim every place: Int { result.has(place) == is_settled(signage, walked, place) }

  var settled = List<Int>()
  loop {
    next = List.filled_by(signage.roads.size(), place => place).filter(place => {
      not settled.has(place) and can_settle(signage, walked, settled, place)
    })

    if next.is_empty() {
      prove every chain: Chain {
        if is_chain(signage, walked, chain.posts) {
          every post in chain.posts { settled.has(post) }
        }
      } by {
        none_is_missed(signage, walked, settled, chain.posts)
      }

      return settled
    }

    spec earlier = settled
    settled.extend(next)
    proof chain_grows(signage, walked, earlier, settled)
  }
}

// The bars are enough by themselves, and come from settled posts that don't rest on this one.
pub spec fn is_ruling(signage: Signage, walked: Walked, place: Int, bars: [Bar]) -> Bool {
  any chain: Chain {
    is_chain(signage, walked, chain.posts)
      and not chain.posts.has(place)
      and ruling_out.leave_only_straight(signage, walked, chain.posts, place, bars)
  }
}

// What settles a post that has no clue or route, if anything does.
pub fn bars_for(signage: Signage, walked: Walked, place: Int) -> List<Bar>? {
  require signage.roads.has_exit(place, 0)
  claim if result is some(bars) {
    is_settled(signage, walked, place) and is_ruling(signage, walked, place, bars)
  }

  claim if result is none and is_settled(signage, walked, place) {
    has_clue_in(signage, walked, place) or has_route_in(signage, walked, place)
  }

  // A neighbour that's settled later may itself rest on this post.
  settled = settled_posts(signage, walked)
  index = try settled.find(place)
  earlier = Chain { posts: settled[..index] }
  prove every i in 0..index { earlier.posts[..i] == settled[..i] }
  prove is_chain(signage, walked, earlier.posts) and not earlier.posts.has(place)
  prove follows(signage, walked, earlier.posts, place)
  ruling_out.rule_out(signage, walked, earlier.posts, place)
}

// Walking more lanes never unsettles a post.
pub proof fn stays_settled(signage: Signage, walked: Walked, more: Walked, place: Int) {
  require more.includes(walked, signage.roads)
  require is_settled(signage, walked, place)
  claim is_settled(signage, more, place)

  prove every chain: Chain {
    if is_chain(signage, walked, chain.posts) { is_chain(signage, more, chain.posts) }
  } by {
    prove every i in 0..chain.posts.size {
      follows(signage, more, chain.posts[..i], chain.posts[i])
    } by {
      still_follows(signage, walked, more, chain.posts[..i], chain.posts[..i], chain.posts[i])
    }
  }
}

fn can_settle(signage: Signage, walked: Walked, earlier: [Int], place: Int) -> Bool {
  claim result == follows(signage, walked, earlier, place)

  if not signage.roads.has_exit(place, 0) or signage.roads.is_village(place) { return false }
  for exit in 0..signage.roads.exits[place].size {
    invariant every clue: Clue {
      not (clue.exit < exit
        and clues.is_clue(signage, place, clue)
        and walked.has(Step { place, exit: clue.exit }))
    }

    if walked.has(Step { place, exit }) and clues.clue_along(signage, place, exit) is not none {
      return true
    }
  }

  routes.find_route(signage, walked, place) is not none
    or ruling_out.rule_out(signage, walked, earlier, place) is not none
}

pub type Sort = clue | route | neither

// The best that a post's own figures offer, with every lane walked.
pub fn sort_of(signage: Signage, place: Int) -> Sort {
  require signage.roads.has(place)
  claim (result == :clue) == has_clue_in(signage, :every_lane, place)
  claim if result != :clue {
    (result == :route) == has_route_in(signage, :every_lane, place)
  }

  if clues.has_clue(signage, place) { return :clue }
  if routes.find_route(signage, :every_lane, place) is none { :neither } else { :route }
}
