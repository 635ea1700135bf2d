// The figures that she chalks over the lichen. They follow from her ribbons and her lanes, so they
// aren't saved, and they're no part of the signage that Hint reads.
import ./ramble { Ramble }
import ./roads { Roads, Step }
import ./signage { Line, Signage }

// The chalked miles on a post, by village.
pub fn on_post(walker: Ramble, place: Int) -> Map<Int, Int> {
  require walker.posts.signage.roads.has(place)
  claim every village: Int {
    result.has(village)
      == (walker.ribbons.has(place) and is_due(walker.posts.signage, walker.walked, place, village))
  }

  claim every village, miles in result {
    miles == walker.posts.signage.roads.distance(place, village)
  }

  // Chalk is as true as paint, and tells of no village that she hasn't been to.
  claim every village, miles in result {
    roads.is_shortest(walker.posts.signage.roads, place, village, miles)
      and walker.found.has(village)
  }

  // It covers nothing that she could read, however the post stands.
  claim every arm in walker.posts.arms_at(place) {
    every line in arm.lines { line.miles is none or not result.has(line.village) }
  }

  var figures = Map<Int, Int>()
  if not walker.ribbons.has(place) { return figures }
  signage = walker.posts.signage
  for village in 0..signage.roads.size() {
    invariant every other: Int {
      figures.has(other) == (other < village and is_due(signage, walker.walked, place, other))
    }

    if not is_hidden(signage, place, village) { continue }

    // The long way round would put a false figure on the post, and could lead her to turn it wrong.
    steps = shortest_way(signage.roads, walker.walked, place, village) else continue
    spec way = Way { steps }
    prove miles_along(signage.roads, walker.walked, place, way.steps, village)
      == signage.roads.distance(place, village)
    proof roads.distance_is_shortest(signage.roads, place, village)
    figures[village] = signage.roads.distance(place, village)
  }

  figures
}

// Lichen hides the village's figure, and she has walked the lanes of a shortest way there.
spec fn is_due(signage: Signage, walked: Set<Step>, place: Int, village: Int) -> Bool {
  signage.roads.has(place)
    and signage.roads.has(village)
    and (any arm in signage.arms[place] { arm.lines.has(Line { village, miles: none }) })
    and any way: Way {
      miles_along(signage.roads, walked, place, way.steps, village)
        == signage.roads.distance(place, village)
    }
}

spec data Way { steps: [Step] }

// The steps' total length. It's none unless she has walked them all, and they lead on from one
// another to `goal`.
spec fn miles_along(roads: Roads, walked: Set<Step>, from: Int, steps: [Step], goal: Int) -> Int? {
  require roads.has(from) and roads.has(goal)
  claim if result is some(miles) { miles >= roads.distance(from, goal) }

  step = steps.first() else return if from == goal { 0 } else { none }
  if not (step.place == from and roads.has_exit(from, step.exit) and walked.has(step)) {
    return none
  }

  lane = roads.lane(from, step.exit)
  lane.miles + try miles_along(roads, walked, lane.to, steps[1..], goal)
}

// A post gets the same chalk whichever way it stands, and however the others do.
pub proof fn is_same_however_turned(one: Ramble, other: Ramble, place: Int, village: Int) {
  require one.posts.signage == other.posts.signage and one.posts.signage.roads.has(place)
  require identical(one.walked, other.walked) and one.ribbons.has(place) == other.ribbons.has(place)
  claim on_post(one, place).get(village) == on_post(other, place).get(village)
}

// Whether the post names the village, with lichen over its figure.
fn is_hidden(signage: Signage, place: Int, village: Int) -> Bool {
  require signage.roads.has(place) and signage.roads.has(village)
  claim result == any arm in signage.arms[place] { arm.lines.has(Line { village, miles: none }) }

  signage.arms[place].any(arm => arm.names(village)) and signage.reading(place, village) is none
}

// One of the shortest ways by road to `goal`, if she has walked all the lanes of any.
fn shortest_way(roads: Roads, walked: Set<Step>, from: Int, goal: Int) -> List<Step>? {
  require roads.has(from) and roads.has(goal)
  spec distance = roads.distance(from, goal)
  claim if result is some(steps) {
    miles_along(roads, walked, from, steps, goal) == distance
  } else {
    every way: Way {
      miles_along(roads, walked, from, way.steps, goal) != distance
    }
  }

  claim if result is not none and from != goal {
    any step in walked {
      roads.has_exit(step.place, step.exit) and roads.lane(step.place, step.exit).to == goal
    }
  }

  if from == goal { return [] }
  for exit, lane in roads.exits[from] {
    invariant every way: Way {
      if miles_along(roads, walked, from, way.steps, goal) == distance { way.steps[0].exit >= exit }
    }

    prove every way: Way {
      if miles_along(roads, walked, from, way.steps, goal) == distance
          and way.steps[0].exit == exit {
        onward = Way { steps: way.steps[1..] }
        roads.leads_toward(from, exit, goal)
          and miles_along(roads, walked, lane.to, onward.steps, goal)
            == roads.distance(lane.to, goal)
      }
    }

    step = Step { place: from, exit }
    if not (walked.has(step) and roads.leads_toward(from, exit, goal)) { continue }
    if shortest_way(roads, walked, lane.to, goal) is some(rest) { return [step] + rest }
  }

  none
}
