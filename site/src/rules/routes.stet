// A route is like a clue, but its two figures are several lanes apart.
import ./posts { Posts }
import ./roads { Step }
import ./signage { Signage }
import ./walked { Walked }

// At the end of these steps, the village is nearer by just their total length. So its arm belongs
// over the first of them.
pub data Route { village: Int, steps: List<Step> }

// This uses only the lanes in `walked`, and what's written at the route's two ends.
pub spec fn is_route(signage: Signage, walked: Walked, place: Int, route: Route) -> Bool {
  signage.roads.has(place)
    and signage.roads.has(route.village)
    and route.steps.size >= 2
    and signage.reading(place, route.village) is some(miles_here)
    and miles_by(signage, walked, place, route.steps, route.village) == miles_here
}

// The steps' total length, plus the village's figure where they end. It's none if they don't lead
// on from one another, if she hasn't walked them all, or if that figure can't be read.
spec fn miles_by(signage: Signage, walked: Walked, from: Int, steps: [Step], village: Int) -> Int? {
  require signage.roads.has(from) and signage.roads.has(village)
  claim if result is some(miles) { miles >= signage.roads.distance(from, village) }
  claim if result is not none {
    every step in steps { walked.has(step) }
  }

  step = steps.first() else return signage.reading(from, village)
  if not (step.place == from and signage.roads.has_exit(from, step.exit) and walked.has(step)) {
    return none
  }

  lane = signage.roads.lane(from, step.exit)
  lane.miles + try miles_by(signage, walked, lane.to, steps[1..], village)
}

// A route from `place` with the fewest lanes, if there's any.
pub fn find_route(signage: Signage, walked: Walked, place: Int) -> Route? {
  require signage.roads.has(place)
  claim if result is some(route) { is_route(signage, walked, place, route) }
  claim every other: Route {
    if is_route(signage, walked, place, other) {
      result is some(route) and route.steps.size <= other.steps.size
    }
  }

  var best: Route? = none
  for village in 0..signage.roads.size() {
    invariant every other: Route {
      if other.village < village and is_route(signage, walked, place, other) {
        best is some(route) and route.steps.size <= other.steps.size
      }
    }

    if signage.reading(place, village) is none { continue }
    steps = steps_to_figure(signage, walked, place, village, 2) else continue
    if best is some(route) and route.steps.size <= steps.size { continue }
    best = Route { village, steps }
  }

  best
}

spec data Way { steps: [Step] }

// The fewest steps toward the village, but at least `least`, that end where its figure can be read.
// No other steps could add up, so keeping to these saves time and tells her nothing new.
fn steps_to_figure(
  signage: Signage,
  walked: Walked,
  from: Int,
  village: Int,
  least: Int,
) -> List<Step>? {
  require signage.roads.has(from) and signage.roads.has(village)
  spec distance = signage.roads.distance(from, village)
  claim if result is some(steps) {
    steps.size >= least and miles_by(signage, walked, from, steps, village) == distance
  }

  claim every way: Way {
    if way.steps.size >= least and miles_by(signage, walked, from, way.steps, village) == distance {
      result is some(steps) and steps.size <= way.steps.size
    }
  }

  if least <= 0 and signage.reading(from, village) is not none { return [] }
  var best: List<Step>? = none
  for exit, lane in signage.roads.exits[from] {
    invariant every way: Way {
      if way.steps.size >= max(least, 1)
          and way.steps[0].exit < exit
          and miles_by(signage, walked, from, way.steps, village) == distance {
        best is some(steps) and steps.size <= way.steps.size
      }
    }

    prove every way: Way {
      if way.steps.size >= 1
          and way.steps[0].exit == exit
          and miles_by(signage, walked, from, way.steps, village) == distance {
        onward = Way { steps: way.steps[1..] }
        signage.roads.leads_toward(from, exit, village)
          and miles_by(signage, walked, lane.to, onward.steps, village)
            == signage.roads.distance(lane.to, village)
      }
    }

    step = Step { place: from, exit }
    if not (signage.roads.leads_toward(from, exit, village) and walked.has(step)) { continue }
    rest = steps_to_figure(signage, walked, lane.to, village, least - 1) else continue
    if best is some(steps) and steps.size <= 1 + rest.size { continue }
    best = [step] + rest
  }

  best
}

// A route never misleads. Of all the ways that the post could stand, the straight one is the only
// one with the route's village over its first lane.
pub proof fn route_settles_post(posts: Posts, walked: Walked, place: Int, route: Route) {
  require is_route(posts.signage, walked, place, route)
  claim posts.arm_over(place, route.steps[0].exit).names(route.village) == (posts.turns[place] == 0)
}

pub proof fn stays_a_route(
  signage: Signage,
  walked: Walked,
  more: Walked,
  place: Int,
  route: Route,
) {
  require more.includes(walked, signage.roads) and is_route(signage, walked, place, route)
  claim is_route(signage, more, place, route)

  miles_stay(signage, walked, more, place, route.steps, route.village)
}

proof fn miles_stay(
  signage: Signage,
  walked: Walked,
  more: Walked,
  from: Int,
  steps: [Step],
  village: Int,
) {
  require signage.roads.has(from)
    and signage.roads.has(village)
    and more.includes(walked, signage.roads)
  claim if miles_by(signage, walked, from, steps, village) is some(miles) {
    miles_by(signage, more, from, steps, village) == miles
  }

  if steps.first() is some(step) and signage.roads.has_exit(from, step.exit) {
    miles_stay(signage, walked, more, signage.roads.lane(from, step.exit).to, steps[1..], village)
  }
}
