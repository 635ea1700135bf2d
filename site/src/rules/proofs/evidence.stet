// The lemmas about chains of settled posts.
part of evidence

proof fn still_follows(
  district: District,
  walked: Walked,
  more: Walked,
  earlier: [Int],
  later: [Int],
  place: Int,
) {
  require more.includes(walked, district.roads) and every post in earlier { later.has(post) }
  claim if follows(district, walked, earlier, place) { follows(district, more, later, place) }

  if follows(district, walked, earlier, place) {
    ruling_out.still_leaves_one(district, walked, more, earlier, later, place)
    prove every route: Route {
      if routes.is_route(district, walked, place, route) {
        routes.is_route(district, more, place, route)
      }
    } by {
      routes.stays_a_route(district, walked, more, place, route)
    }
  }
}

proof fn chain_grows(district: District, walked: Walked, chain: [Int], longer: [Int]) {
  require is_chain(district, walked, chain)
  require chain.size <= longer.size and longer[..chain.size] == chain
  require every i in chain.size..longer.size { follows(district, walked, chain, longer[i]) }
  claim is_chain(district, walked, longer)

  prove every i in 0..longer.size { follows(district, walked, longer[..i], longer[i]) } by {
    still_follows(district, walked, walked, chain[..min(i, chain.size)], longer[..i], longer[i])
  }
}

// Once no more posts follow from the settled ones, no chain can reach any other.
proof fn none_is_missed(district: District, walked: Walked, settled: [Int], chain: [Int]) {
  require every place: Int {
    if follows(district, walked, settled, place) { settled.has(place) }
  }

  claim if is_chain(district, walked, chain) {
    every post in chain { settled.has(post) }
  }

  if chain.size > 0 and is_chain(district, walked, chain) {
    before = chain[..chain.size - 1]
    none_is_missed(district, walked, settled, before)
    still_follows(district, walked, walked, before, settled, chain[chain.size - 1])
  }
}

// A clue or a route settles a post with no help from any other. Nothing settles a village.
pub proof fn needs_no_help(district: District, walked: Walked, place: Int) {
  require district.roads.has(place)
  claim if district.roads.is_village(place) {
    not is_settled(district, walked, place)
  } else if has_clue_in(district, walked, place) or has_route_in(district, walked, place) {
    is_settled(district, walked, place)
  }

  alone = Chain { posts: [place] }
  if follows(district, walked, alone.posts[..0], place) {
    prove is_chain(district, walked, alone.posts) and alone.posts.has(place)
  }
}
