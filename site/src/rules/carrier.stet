// The carrier has no map. He goes from village to village wherever the signposts send him.
import ./district { District }
import ./posts { Posts }

// Leaving a place by one of its exits.
pub data Step { place: Int, exit: Int }

pub type Ending = on_time | late | wrong_village | no_sign | in_circles

// A drive from one village toward `goal`, which stops at the place `end`.
pub data Journey { from: Int, goal: Int, steps: List<Step>, miles: Int, end: Int, ending: Ending }

// The exit under the arm that names the goal. There's only one way out of a village.
fn exit_toward(posts: Posts, place: Int, goal: Int) -> Int? {
  require posts.district.roads.has(place) and posts.district.roads.has(goal) and place != goal
  spec roads = posts.district.roads
  claim if result is some(exit) {
    roads.has_exit(place, exit)
      and roads.leads_toward(place, exit, goal) == (posts.turns[place] == 0)
  }

  if posts.district.roads.is_village(place) { return 0 }
  for exit in 0..posts.district.arms[place].size {
    if posts.arm_over(place, exit).names(goal) { return exit }
  }

  none
}

pub fn drive(posts: Posts, from: Int, goal: Int) -> Journey {
  require posts.district.roads.has(from) and posts.district.roads.has(goal)

  // He's on time just when he gets there and every post that he followed was straight.
  claim (result.ending == :on_time) == (result.end == goal and were_straight(posts, result.steps))
  claim if result.ending == :on_time { result.miles == posts.district.roads.distance(from, goal) }
  claim result.miles == result.steps.sum(step => miles_of(posts, step))

  roads = posts.district.roads
  var trip = Journey { from, goal, steps: [], miles: 0, end: from, ending: :no_sign }
  while trip.end != goal {
    invariant trip.miles == trip.steps.sum(step => miles_of(posts, step))
    invariant trip.miles + roads.distance(trip.end, goal) >= roads.distance(from, goal)
    invariant (trip.miles + roads.distance(trip.end, goal) == roads.distance(from, goal))
      == were_straight(posts, trip.steps)

    place = trip.end
    if roads.is_village(place) and not trip.steps.is_empty() {
      return Journey { ..trip, ending: :wrong_village }
    }

    if trip.steps.any(step => step.place == place) {
      return Journey { ..trip, ending: :in_circles }
    }

    exit = exit_toward(posts, place, goal) else return trip
    lane = roads.lane(place, exit)
    trip.steps.push(Step { place, exit })
    trip.miles += lane.miles
    trip.end = lane.to
  }

  Journey {
    ..trip,
    ending: if trip.miles == roads.distance(from, goal) { :on_time } else { :late },
  }
}

spec fn miles_of(posts: Posts, step: Step) -> Int {
  posts.district.roads.exits.get(step.place)?.get(step.exit)?.miles else 0
}

spec fn were_straight(posts: Posts, steps: [Step]) -> Bool {
  every step in steps { posts.turns.get(step.place) == 0 }
}

// Drives from each stop to the next, and gives up after the first journey that goes wrong.
pub fn drive_round(posts: Posts, stops: [Int]) -> List<Journey> {
  var journeys = List<Journey>()
  for i in 1..stops.size {
    journey = drive(posts, stops[i - 1], stops[i])
    journeys.push(journey)
    if journey.ending != :on_time { break }
  }

  journeys
}

// Finds a short list of villages for him to call at, such that straight signs will take him from
// each to the next and past every post. His round then goes well only when they're all straight.
pub fn plan_round(district: District) -> List<Int>? {
  posts = Posts(district)
  roads = district.roads
  villages = List.filled_by(roads.size(), place => place).filter(place => roads.is_village(place))
  signed = villages
    .flat_map(from => villages.filter(goal => goal != from).map(goal => drive(posts, from, goal)))
    .filter(journey => journey.ending == :on_time)
  junction_count = roads.size() - villages.size
  villages
    .filter_map(start => round_from(start, signed, junction_count))
    .min_by(stops => stops.size)
}

// Goes each time to whichever new village takes him past the most posts that he hasn't passed.
fn round_from(start: Int, signed: [Journey], junction_count: Int) -> List<Int>? {
  var stops: List<Int> = [start]
  var passed = Set<Int>()
  var at = start
  while passed.size < junction_count {
    journey = try signed
      .filter(next => next.from == at and not stops.has(next.goal))
      .max_by(next => next.steps[1..].count(step => not passed.has(step.place)))
    for step in journey.steps[1..] { passed.add(step.place) }
    stops.push(journey.goal)
    at = journey.goal
  }

  stops
}
