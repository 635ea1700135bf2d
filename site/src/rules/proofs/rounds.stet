// What makes a round a full one, and what such a round tells her of the posts.
part of rounds

// Straight posts would take him from each of these villages to the next, and past every post.
pub spec fn is_full_round(signage: Signage, stops: [Int]) -> Bool {
  roads = signage.roads
  stops.size >= 2
    and (every stop in stops { roads.is_village(stop) })
    and (every i in 1..stops.size {
      stops[i - 1] != stops[i] and is_signed(signage, stops[i - 1], stops[i])
    })
    and every place in 0..roads.size() {
      roads.is_village(place)
        or any i in 1..stops.size { is_on_way(signage, stops[i - 1], stops[i], place) }
    }
}

// A full round goes well just when every post is straight.
pub proof fn round_tries_every_post(posts: Posts, stops: [Int]) {
  require is_full_round(posts.signage, stops)
  claim went_well(drive_round(posts, stops)) == posts.are_straight()
}

// If it goes wrong, then a post that he followed on that very journey is turned.
pub proof fn a_turned_post_misled_him(posts: Posts, stops: [Int], journey: Journey) {
  require is_full_round(posts.signage, stops)
  require drive_round(posts, stops).has(journey) and journey.ending != :on_time
  claim any place in journey.posts_followed(posts.signage) {
    0 <= place < posts.turns.size and posts.turns[place] != 0
  }
}
