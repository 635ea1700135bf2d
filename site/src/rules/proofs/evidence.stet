// The lemmas about chains of settled posts.
part of evidence

proof fn still_follows(
  signage: Signage,
  walked: Walked,
  more: Walked,
  earlier: [Int],
  later: [Int],
  place: Int,
) {
  require more.includes(walked, signage.roads) and every post in earlier { later.has(post) }
  claim if follows(signage, walked, earlier, place) { follows(signage, more, later, place) }

  if follows(signage, walked, earlier, place) {
    ruling_out.still_leaves_one(signage, walked, more, earlier, later, place)
    prove every route: Route {
      if routes.is_route(signage, walked, place, route) {
        routes.is_route(signage, more, place, route)
      }
    } by {
      routes.stays_a_route(signage, walked, more, place, route)
    }
  }
}

proof fn chain_grows(signage: Signage, walked: Walked, chain: [Int], longer: [Int]) {
  require is_chain(signage, walked, chain)
  require chain.size <= longer.size and longer[..chain.size] == chain
  require every i in chain.size..longer.size { follows(signage, walked, chain, longer[i]) }
  claim is_chain(signage, walked, longer)

  prove every i in 0..longer.size { follows(signage, walked, longer[..i], longer[i]) } by {
    still_follows(signage, walked, walked, chain[..min(i, chain.size)], longer[..i], longer[i])
  }
}

// Once no more posts follow from the settled ones, no chain can reach any other.
proof fn none_is_missed(signage: Signage, walked: Walked, settled: [Int], chain: [Int]) {
  require every place: Int {
    if follows(signage, walked, settled, place) { settled.has(place) }
  }

  claim if is_chain(signage, walked, chain) {
    every post in chain { settled.has(post) }
  }

  if chain.size > 0 and is_chain(signage, walked, chain) {
    before = chain[..chain.size - 1]
    none_is_missed(signage, walked, settled, before)
    still_follows(signage, walked, walked, before, settled, chain[chain.size - 1])
  }
}

// A clue or a route settles a post with no help from any other. Nothing settles a village.
pub proof fn needs_no_help(signage: Signage, walked: Walked, place: Int) {
  require signage.roads.has(place)
  claim if signage.roads.is_village(place) {
    not is_settled(signage, walked, place)
  } else if has_clue_in(signage, walked, place) or has_route_in(signage, walked, place) {
    is_settled(signage, walked, place)
  }

  alone = Chain { posts: [place] }
  if follows(signage, walked, alone.posts[..0], place) {
    prove is_chain(signage, walked, alone.posts) and alone.posts.has(place)
  }
}
