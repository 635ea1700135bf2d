// The carrier has no map. He goes from village to village wherever the signposts send him.
import ./posts { Posts }
import ./roads { Roads, Step }
import ./signage { Signage }

part proofs/carrier

pub type Ending = on_time | late | wrong_village | no_sign | in_circles

// A drive from one village toward `goal`, which stops at the place `end`.
pub data Journey { from: Int, goal: Int, steps: List<Step>, miles: Int, end: Int, ending: Ending }

pub fn Journey.passes(self, place: Int) -> Bool { @steps.any(step => step.place == place) }

pub fn Journey.posts_followed(self, signage: Signage) -> List<Int> {
  claim every place: Int {
    result.has(place) == (@passes(place) and not signage.roads.is_village(place))
  }

  @steps.map(step => step.place).filter(place => not signage.roads.is_village(place))
}

// He follows the arm for `goal` at each post, until he gets there or something goes wrong.
pub fn drive(posts: Posts, from: Int, goal: Int) -> Journey {
  require posts.signage.roads.has(from) and posts.signage.roads.has(goal)

  // He's on time just when he gets there and every post that he followed was straight.
  claim (result.ending == :on_time) == (result.end == goal and were_straight(posts, result.steps))
  claim if result.ending == :on_time { result.miles == posts.signage.roads.distance(from, goal) }
  claim result.miles == result.steps.sum(step => miles_of(posts, step))
  claim result.from == from and result.goal == goal and follows_signs(posts, result)
  claim tries_the_posts(posts, result)

  // What's said to have gone wrong did happen.
  spec signage = posts.signage
  claim match result.ending {
    :on_time => result.end == goal
    :late => result.end == goal and result.miles > signage.roads.distance(from, goal)
    :wrong_village => result.end != goal and signage.roads.is_village(result.end)
    :no_sign => every arm in signage.arms[result.end] { not arm.names(goal) }
    :in_circles => result.passes(result.end)
  }

  roads = posts.signage.roads
  var trip = Journey { from, goal, steps: [], miles: 0, end: from, ending: :no_sign }
  while trip.end != goal {
    invariant trip.miles == trip.steps.sum(step => miles_of(posts, step))
    invariant follows_signs(posts, trip) and miles_lost(roads, trip) >= 0
    invariant (miles_lost(roads, trip) == 0) == were_straight(posts, trip.steps)
    invariant if were_straight(posts, trip.steps) { is_on_course(signage, trip) }

    place = trip.end
    if roads.is_village(place) and not trip.steps.is_empty() {
      return Journey { ..trip, ending: :wrong_village }
    }

    if trip.passes(place) { return Journey { ..trip, ending: :in_circles } }
    exit = exit_toward(posts, place, goal) else return trip
    lane = roads.lane(place, exit)
    trip.steps.push(Step { place, exit })
    trip.miles += lane.miles
    trip.end = lane.to
  }

  Journey {
    ..trip,
    ending: if trip.miles == roads.distance(from, goal) { :on_time } else { :late },
  }
}

// The exit under the arm that names the goal. There's only one way out of a village.
fn exit_toward(posts: Posts, place: Int, goal: Int) -> Int? {
  require posts.signage.roads.has(place) and posts.signage.roads.has(goal) and place != goal
  spec roads = posts.signage.roads
  claim if result is some(exit) {
    roads.has_exit(place, exit)
      and roads.leads_toward(place, exit, goal) == (posts.turns[place] == 0)
      and (roads.is_village(place) or posts.arm_over(place, exit).names(goal))
  }

  claim (result is none) == (signed_exit(posts.signage, place, goal) is none)
  claim if posts.turns[place] == 0 { result == signed_exit(posts.signage, place, goal) }

  if posts.signage.roads.is_village(place) { return 0 }
  for exit in 0..posts.signage.arms[place].size {
    if posts.arm_over(place, exit).names(goal) { return exit }
  }

  // However the post stands, each of its arms is over some exit.
  spec arms = posts.signage.arms[place]
  prove every home, arm in arms {
    exit = home + posts.turns[place]
    posts.arm_over(place, if exit < arms.size { exit } else { exit - arms.size }) == arm
      and not arm.names(goal)
  }

  none
}
