// The gale, which only turns a post if the lanes have evidence that settles it.
import ./district { District }
import ./evidence { is_settled }
import ./posts { Posts }

// The wind tries to turn the post at `place` clockwise, by this many lanes.
pub data Gust { place: Int, lanes: Int }

pub fn after_gale(district: District, gusts: [Gust]) -> Posts {
  require every gust in gusts { district.roads.has(gust.place) }
  claim result.district == district

  // The brief's third rule: a post is turned only if there's evidence that settles it.
  claim every place, turn in result.turns { turn == 0 or is_settled(district, :every_lane, place) }

  settled = evidence.settled_posts(district, :every_lane)
  var posts = Posts(district)
  for gust in gusts {
    if not settled.has(gust.place) { continue }
    for _ in 0..gust.lanes { posts.turn(gust.place, :clockwise) }
  }

  posts
}
