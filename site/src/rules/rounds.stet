// The carrier's round, which is a list of villages that he drives between, and how one is planned.
import ./carrier { Journey, drive, follows_signs, is_on_way, is_signed, tries_the_posts }
import ./posts { Posts }
import ./signage { Signage }

part proofs/rounds

// Drives from each stop to the next, and gives up after the first journey that goes wrong.
pub fn drive_round(posts: Posts, stops: [Int]) -> List<Journey> {
  require stops.size >= 2 and every stop in stops { posts.signage.roads.has(stop) }
  claim 1 <= result.size < stops.size
  claim every i, journey in result { (journey.from, journey.goal) == (stops[i], stops[i + 1]) }
  claim every journey in result[..result.size - 1] { journey.ending == :on_time }
  spec last = result[result.size - 1]
  claim last.ending != :on_time or result.size == stops.size - 1

  // So all that's claimed of one drive holds for each journey that the page tells of.
  claim every journey in result { journey == drive(posts, journey.from, journey.goal) }

  // `drive` claims these two, but the prover only uses that of a call that's known to return, and
  // the one in the claim above isn't. `check_round` needs `tries_the_posts`, and the lemmas in
  // proofs/rounds.stet need both.
  claim every journey in result {
    follows_signs(posts, journey) and tries_the_posts(posts, journey)
  }

  var journeys = List<Journey>()
  for i in 1..stops.size {
    journey = drive(posts, stops[i - 1], stops[i])
    journeys.push(journey)
    if journey.ending != :on_time { break }
  }

  journeys
}

// The page tells of his last journey, and calls it a win if that was on time.
pub fn went_well(journeys: [Journey]) -> Bool { journeys.last()?.ending == :on_time }

// Tries a round out, with every post straight.
pub fn check_round(signage: Signage, stops: [Int]) -> Bool {
  claim if result { is_full_round(signage, stops) }

  roads = signage.roads
  if stops.size < 2 or not stops.all(stop => roads.is_village(stop)) { return false }
  journeys = drive_round(Posts(signage), stops)
  journeys.all(journey => journey.ending == :on_time and journey.from != journey.goal)
    and every place in 0..roads.size() {
      roads.is_village(place) or journeys.any(journey => journey.passes(place))
    }
}

// Finds a short list of villages for him to call at, such that straight signs will take him from
// each to the next and past every post. It needs no proof, since `check_round` tries its answer.
pub fn plan_round(signage: Signage) -> List<Int>? {
  posts = Posts(signage)
  roads = signage.roads
  villages = List.filled_by(roads.size(), place => place).filter(place => roads.is_village(place))
  signed = villages
    .flat_map(from => villages.filter(goal => goal != from).map(goal => drive(posts, from, goal)))
    .filter(journey => journey.ending == :on_time)
  junction_count = roads.size() - villages.size
  villages
    .filter_map(start => round_from(start, signed, junction_count))
    .min_by(stops => stops.size)
}

// Goes each time to whichever new village takes him past the most posts that he hasn't passed.
fn round_from(start: Int, signed: [Journey], junction_count: Int) -> List<Int>? {
  var stops: List<Int> = [start]
  var passed = Set<Int>()
  var at = start
  while passed.size < junction_count {
    journey = try signed
      .filter(next => next.from == at and not stops.has(next.goal))
      .max_by(next => next.steps[1..].count(step => not passed.has(step.place)))
    for step in journey.steps[1..] { passed.add(step.place) }
    stops.push(journey.goal)
    at = journey.goal
  }

  stops
}
