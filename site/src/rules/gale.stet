// The gale, which only turns a post if the lanes have evidence that settles it.
import ./evidence { is_settled }
import ./posts { Posts }
import ./signage { Signage }

// The wind tries to turn the post at `place` clockwise, by `turn` lanes.
pub data Gust { place: Int, turn: Int }

pub fn after_gale(signage: Signage, gusts: [Gust]) -> Posts {
  require every gust in gusts { signage.roads.has(gust.place) }
  claim result.signage == signage

  // The brief's third rule: a post is turned only if there's evidence that settles it.
  claim every place, turn in result.turns { turn == 0 or is_settled(signage, :every_lane, place) }

  settled = evidence.settled_posts(signage, :every_lane)
  var posts = Posts(signage)
  for gust in gusts {
    if not settled.has(gust.place) { continue }
    for _ in 0..gust.turn { posts.turn(gust.place, :clockwise) }
  }

  posts
}
