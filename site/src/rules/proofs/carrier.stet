// What the claims about one drive are stated in, and what holds while he's on the road.
part of carrier

// Each step begins where the last one ended, and leaves a post by the lane under the goal's arm.
pub spec fn follows_signs(posts: Posts, journey: Journey) -> Bool {
  roads = posts.signage.roads
  (journey.steps.first()?.place else journey.end) == journey.from
    and every i, step in journey.steps {
      roads.has_exit(step.place, step.exit)
        and roads.exits[step.place][step.exit].to
          == (journey.steps.get(i + 1)?.place else journey.end)
        and (roads.is_village(step.place)
          or posts.arm_over(step.place, step.exit).names(journey.goal))
    }
}

// Where the signs go all the way, nothing but a turned post can spoil his journey. If nothing does,
// he passes every place that's on the way.
pub spec fn tries_the_posts(posts: Posts, journey: Journey) -> Bool {
  (signage, from, goal) = (posts.signage, journey.from, journey.goal)
  is_on_time = journey.ending == :on_time
  signage.roads.has(from)
    and signage.roads.has(goal)
    and is_on_time == (is_signed(signage, from, goal) and were_straight(posts, journey.steps))
    and (not is_on_time or every place: Int {
      is_on_way(signage, from, goal, place) == journey.passes(place)
    })
}

spec fn miles_of(posts: Posts, step: Step) -> Int {
  posts.signage.roads.exits.get(step.place)?.get(step.exit)?.miles else 0
}

spec fn were_straight(posts: Posts, steps: [Step]) -> Bool {
  every step in steps { posts.turns.get(step.place) == 0 }
}

// The exit that he'd take if the post were straight.
spec fn signed_exit(signage: Signage, place: Int, goal: Int) -> Int? {
  require signage.roads.has(place) and signage.roads.has(goal) and place != goal
  claim if result is some(exit) {
    signage.roads.has_exit(place, exit) and signage.roads.leads_toward(place, exit, goal)
  }

  if signage.roads.is_village(place) { return 0 }
  signage.arms[place].find_where(arm => arm.names(goal))
}

// Whether straight posts would take him all the way to the goal.
pub spec fn is_signed(signage: Signage, from: Int, goal: Int) -> Bool {
  require signage.roads.has(from) and signage.roads.has(goal)
  decreases signage.roads.distance(from, goal)

  if from == goal { return true }
  exit = signed_exit(signage, from, goal) else return false
  is_signed(signage, signage.roads.exits[from][exit].to, goal)
}

// Whether straight posts would send him through `place` on the way.
pub spec fn is_on_way(signage: Signage, from: Int, goal: Int, place: Int) -> Bool {
  require signage.roads.has(from) and signage.roads.has(goal)
  decreases signage.roads.distance(from, goal)

  if from == goal { return false }
  exit = signed_exit(signage, from, goal) else return false
  from == place or is_on_way(signage, signage.roads.exits[from][exit].to, goal, place)
}

// How much longer than the shortest his journey will be, if he goes on by the best way.
spec fn miles_lost(roads: Roads, trip: Journey) -> Int {
  require roads.has(trip.from) and roads.has(trip.goal) and roads.has(trip.end)

  trip.miles + roads.distance(trip.end, trip.goal) - roads.distance(trip.from, trip.goal)
}

// He has come just as straight posts would bring him. Each lane took him nearer, so he hasn't gone
// in a circle or to another village.
spec fn is_on_course(signage: Signage, trip: Journey) -> Bool {
  (roads, from, goal, here) = (signage.roads, trip.from, trip.goal, trip.end)
  roads.has(from)
    and roads.has(goal)
    and roads.has(here)
    and is_signed(signage, from, goal) == is_signed(signage, here, goal)
    and (every place: Int {
      is_on_way(signage, from, goal, place)
        == (trip.passes(place) or is_on_way(signage, here, goal, place))
    })
    and (every step in trip.steps {
      roads.has(step.place) and roads.distance(step.place, goal) > roads.distance(here, goal)
    })
    and (trip.steps.is_empty() or here == goal or not roads.is_village(here))
}
