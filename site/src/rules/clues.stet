// The simplest evidence that settles which way a post should face.
import ./posts { Posts }
import ./signage { Signage }

// Down `exit`, the village is nearer by just the length of the lane, so its arm belongs there.
// `miles_there` is 0 if the lane comes straight from that village. Otherwise it's the figure on the
// next post, which is as good whether or not that post has been turned.
pub data Clue { exit: Int, village: Int, miles_here: Int, miles_there: Int }

// This uses only what a rambler can find out: a lane's length, and what's written at its two ends.
pub spec fn is_clue(signage: Signage, place: Int, clue: Clue) -> Bool {
  roads = signage.roads
  roads.has_exit(place, clue.exit)
    and roads.has(clue.village)
    and clue.village != place
    and signage.reading(place, clue.village) == clue.miles_here
    and signage.reading(roads.lane(place, clue.exit).to, clue.village) == clue.miles_there
    and clue.miles_here == roads.lane(place, clue.exit).miles + clue.miles_there
}

// What walking one lane shows about the post at `place`.
pub fn clue_along(signage: Signage, place: Int, exit: Int) -> Clue? {
  require signage.roads.has_exit(place, exit)
  claim if result is some(clue) { clue.exit == exit and is_clue(signage, place, clue) }
  claim if result is none {
    every clue: Clue { clue.exit != exit or not is_clue(signage, place, clue) }
  }

  lane = signage.roads.lane(place, exit)
  for village in 0..signage.roads.size() {
    if village == place { continue }
    miles_here = signage.reading(place, village) else continue
    miles_there = signage.reading(lane.to, village) else continue
    if miles_here - lane.miles == miles_there {
      return Clue { exit, village, miles_here, miles_there }
    }
  }

  none
}

pub fn has_clue(signage: Signage, place: Int) -> Bool {
  require signage.roads.has(place)
  claim result == any clue: Clue { is_clue(signage, place, clue) }

  any exit in 0..signage.roads.exits[place].size { clue_along(signage, place, exit) is not none }
}

// A clue never misleads. Of all the ways that the post could stand, the straight one is the only
// one with the clue's village over the clue's lane.
pub proof fn clue_settles_post(posts: Posts, place: Int, clue: Clue) {
  require is_clue(posts.signage, place, clue)
  claim posts.arm_over(place, clue.exit).names(clue.village) == (posts.turns[place] == 0)
}
