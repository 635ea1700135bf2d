// The carrier has no map. He goes from village to village wherever the signposts send him.
import ./posts { Posts }
import ./roads { Step }
import ./signage { Signage }

pub type Ending = on_time | late | wrong_village | no_sign | in_circles

// A drive from one village toward `goal`, which stops at the place `end`.
pub data Journey { from: Int, goal: Int, steps: List<Step>, miles: Int, end: Int, ending: Ending }

pub fn Journey.passes(self, place: Int) -> Bool { @steps.any(step => step.place == place) }

// The exit under the arm that names the goal. There's only one way out of a village.
fn exit_toward(posts: Posts, place: Int, goal: Int) -> Int? {
  require posts.signage.roads.has(place) and posts.signage.roads.has(goal) and place != goal
  spec roads = posts.signage.roads
  claim if result is some(exit) {
    roads.has_exit(place, exit)
      and roads.leads_toward(place, exit, goal) == (posts.turns[place] == 0)
      and (roads.is_village(place) or posts.arm_over(place, exit).names(goal))
  }

  claim (result is none) == (signed_exit(posts.signage, place, goal) is none)
  claim if posts.turns[place] == 0 { result == signed_exit(posts.signage, place, goal) }

  if posts.signage.roads.is_village(place) { return 0 }
  for exit in 0..posts.signage.arms[place].size {
    if posts.arm_over(place, exit).names(goal) { return exit }
  }

  // However the post stands, each of its arms is over some exit.
  spec arms = posts.signage.arms[place]
  prove every home, arm in arms {
    exit = home + posts.turns[place]
    posts.arm_over(place, if exit < arms.size { exit } else { exit - arms.size }) == arm
      and not arm.names(goal)
  }

  none
}

// The exit that he'd take if the post were straight.
spec fn signed_exit(signage: Signage, place: Int, goal: Int) -> Int? {
  require signage.roads.has(place) and signage.roads.has(goal) and place != goal
  claim if result is some(exit) {
    signage.roads.has_exit(place, exit) and signage.roads.leads_toward(place, exit, goal)
  }

  if signage.roads.is_village(place) { return 0 }
  signage.arms[place].find_where(arm => arm.names(goal))
}

// Whether straight posts would take him all the way to the goal.
pub spec fn is_signed(signage: Signage, from: Int, goal: Int) -> Bool {
  require signage.roads.has(from) and signage.roads.has(goal)
  decreases signage.roads.distance(from, goal)

  if from == goal { return true }
  exit = signed_exit(signage, from, goal) else return false
  is_signed(signage, signage.roads.exits[from][exit].to, goal)
}

// Whether straight posts would send him through `place` on the way.
pub spec fn is_on_way(signage: Signage, from: Int, goal: Int, place: Int) -> Bool {
  require signage.roads.has(from) and signage.roads.has(goal)
  decreases signage.roads.distance(from, goal)

  if from == goal { return false }
  exit = signed_exit(signage, from, goal) else return false
  from == place or is_on_way(signage, signage.roads.exits[from][exit].to, goal, place)
}

pub fn drive(posts: Posts, from: Int, goal: Int) -> Journey {
  require posts.signage.roads.has(from) and posts.signage.roads.has(goal)

  // He's on time just when he gets there and every post that he followed was straight.
  claim (result.ending == :on_time) == (result.end == goal and were_straight(posts, result.steps))
  claim if result.ending == :on_time { result.miles == posts.signage.roads.distance(from, goal) }
  claim result.miles == result.steps.sum(step => miles_of(posts, step))
  claim result.from == from and result.goal == goal and follows_signs(posts, result)
  claim tries_the_posts(posts, result)

  // What's said to have gone wrong did happen.
  spec signage = posts.signage
  claim match result.ending {
    :on_time => result.end == goal
    :late => result.end == goal and result.miles > signage.roads.distance(from, goal)
    :wrong_village => result.end != goal and signage.roads.is_village(result.end)
    :no_sign => every arm in signage.arms[result.end] { not arm.names(goal) }
    :in_circles => result.passes(result.end)
  }

  roads = posts.signage.roads
  var trip = Journey { from, goal, steps: [], miles: 0, end: from, ending: :no_sign }
  while trip.end != goal {
    invariant trip.miles == trip.steps.sum(step => miles_of(posts, step))
    invariant trip.miles + roads.distance(trip.end, goal) >= roads.distance(from, goal)
    invariant (trip.miles + roads.distance(trip.end, goal) == roads.distance(from, goal))
      == were_straight(posts, trip.steps)
    invariant follows_signs(posts, trip)
    invariant if were_straight(posts, trip.steps) {
      is_signed(signage, from, goal) == is_signed(signage, trip.end, goal)
    }

    invariant if were_straight(posts, trip.steps) {
      every place: Int {
        is_on_way(signage, from, goal, place)
          == (trip.passes(place) or is_on_way(signage, trip.end, goal, place))
      }
    }

    invariant if were_straight(posts, trip.steps) {
      every step in trip.steps {
        roads.distance(step.place, goal) > roads.distance(trip.end, goal)
      }
    }

    invariant if were_straight(posts, trip.steps) and not trip.steps.is_empty() {
      trip.end == goal or not roads.is_village(trip.end)
    }

    place = trip.end
    if roads.is_village(place) and not trip.steps.is_empty() {
      return Journey { ..trip, ending: :wrong_village }
    }

    if trip.passes(place) { return Journey { ..trip, ending: :in_circles } }
    exit = exit_toward(posts, place, goal) else return trip
    lane = roads.lane(place, exit)
    trip.steps.push(Step { place, exit })
    trip.miles += lane.miles
    trip.end = lane.to
  }

  Journey {
    ..trip,
    ending: if trip.miles == roads.distance(from, goal) { :on_time } else { :late },
  }
}

// Each step begins where the last one ended, and leaves a post by the lane under the goal's arm.
spec fn follows_signs(posts: Posts, journey: Journey) -> Bool {
  roads = posts.signage.roads
  (journey.steps.first()?.place else journey.end) == journey.from
    and every i, step in journey.steps {
      roads.has_exit(step.place, step.exit)
        and roads.exits[step.place][step.exit].to
          == (journey.steps.get(i + 1)?.place else journey.end)
        and (roads.is_village(step.place)
          or posts.arm_over(step.place, step.exit).names(journey.goal))
    }
}

// Where the signs go all the way, nothing but a turned post can spoil his journey. If nothing does,
// he passes every place that's on the way.
spec fn tries_the_posts(posts: Posts, journey: Journey) -> Bool {
  (signage, from, goal) = (posts.signage, journey.from, journey.goal)
  is_on_time = journey.ending == :on_time
  signage.roads.has(from)
    and signage.roads.has(goal)
    and is_on_time == (is_signed(signage, from, goal) and were_straight(posts, journey.steps))
    and (not is_on_time or every place: Int {
      is_on_way(signage, from, goal, place) == journey.passes(place)
    })
}

spec fn miles_of(posts: Posts, step: Step) -> Int {
  posts.signage.roads.exits.get(step.place)?.get(step.exit)?.miles else 0
}

spec fn were_straight(posts: Posts, steps: [Step]) -> Bool {
  every step in steps { posts.turns.get(step.place) == 0 }
}

// Straight posts would take him from each of these villages to the next, and past every post.
pub spec fn is_full_round(signage: Signage, stops: [Int]) -> Bool {
  roads = signage.roads
  stops.size >= 2
    and (every stop in stops { roads.is_village(stop) })
    and (every i in 1..stops.size {
      stops[i - 1] != stops[i] and is_signed(signage, stops[i - 1], stops[i])
    })
    and every place in 0..roads.size() {
      roads.is_village(place)
        or any i in 1..stops.size { is_on_way(signage, stops[i - 1], stops[i], place) }
    }
}

// Drives from each stop to the next, and gives up after the first journey that goes wrong.
pub fn drive_round(posts: Posts, stops: [Int]) -> List<Journey> {
  require stops.size >= 2 and every stop in stops { posts.signage.roads.has(stop) }
  claim 1 <= result.size < stops.size
  claim every i, journey in result {
    (journey.from, journey.goal) == (stops[i], stops[i + 1])
      and follows_signs(posts, journey)
      and tries_the_posts(posts, journey)
  }

  // So all that's claimed of one drive holds for each journey that the page tells of.
  claim every journey in result { journey == drive(posts, journey.from, journey.goal) }
  claim every journey in result[..result.size - 1] { journey.ending == :on_time }
  spec last = result[result.size - 1]
  claim last.ending != :on_time or result.size == stops.size - 1

  var journeys = List<Journey>()
  for i in 1..stops.size {
    journey = drive(posts, stops[i - 1], stops[i])
    journeys.push(journey)
    if journey.ending != :on_time { break }
  }

  journeys
}

// A full round goes well just when every post is straight.
pub proof fn round_tries_every_post(posts: Posts, stops: [Int]) {
  require is_full_round(posts.signage, stops)
  claim went_well(drive_round(posts, stops)) == posts.are_straight()
}

// If it goes wrong, then a post that he followed on that very journey is turned.
pub proof fn a_turned_post_misled_him(posts: Posts, stops: [Int], journey: Journey) {
  require is_full_round(posts.signage, stops)
  require drive_round(posts, stops).has(journey) and journey.ending != :on_time
  claim any place in journey.posts_followed(posts.signage) {
    0 <= place < posts.turns.size and posts.turns[place] != 0
  }
}

// The page tells of his last journey, and calls it a win if that was on time.
pub fn went_well(journeys: [Journey]) -> Bool { journeys.last()?.ending == :on_time }

pub fn Journey.posts_followed(self, signage: Signage) -> List<Int> {
  claim every place: Int {
    result.has(place) == (@passes(place) and not signage.roads.is_village(place))
  }

  @steps.map(step => step.place).filter(place => not signage.roads.is_village(place))
}

// Tries a round out, with every post straight.
pub fn check_round(signage: Signage, stops: [Int]) -> Bool {
  claim if result { is_full_round(signage, stops) }

  roads = signage.roads
  if stops.size < 2 or not stops.all(stop => roads.is_village(stop)) { return false }
  journeys = drive_round(Posts(signage), stops)
  journeys.all(journey => journey.ending == :on_time and journey.from != journey.goal)
    and every place in 0..roads.size() {
      roads.is_village(place) or journeys.any(journey => journey.passes(place))
    }
}

// Finds a short list of villages for him to call at, such that straight signs will take him from
// each to the next and past every post. It needs no proof, since `check_round` tries its answer.
pub fn plan_round(signage: Signage) -> List<Int>? {
  posts = Posts(signage)
  roads = signage.roads
  villages = List.filled_by(roads.size(), place => place).filter(place => roads.is_village(place))
  signed = villages
    .flat_map(from => villages.filter(goal => goal != from).map(goal => drive(posts, from, goal)))
    .filter(journey => journey.ending == :on_time)
  junction_count = roads.size() - villages.size
  villages
    .filter_map(start => round_from(start, signed, junction_count))
    .min_by(stops => stops.size)
}

// Goes each time to whichever new village takes him past the most posts that he hasn't passed.
fn round_from(start: Int, signed: [Journey], junction_count: Int) -> List<Int>? {
  var stops: List<Int> = [start]
  var passed = Set<Int>()
  var at = start
  while passed.size < junction_count {
    journey = try signed
      .filter(next => next.from == at and not stops.has(next.goal))
      .max_by(next => next.steps[1..].count(step => not passed.has(step.place)))
    for step in journey.steps[1..] { passed.add(step.place) }
    stops.push(journey.goal)
    at = journey.goal
  }

  stops
}
