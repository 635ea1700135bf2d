// A route is like a clue, but its two figures are several lanes apart.
import ./carrier { Step }
import ./district { District }

// At the end of these steps, the village is nearer by just their total length. So its arm belongs
// over the first of them.
pub data Route { village: Int, steps: List<Step> }

// This uses only the lanes in `walked`, and what's written at the route's two ends.
pub spec fn is_route(district: District, walked: Set<Step>, place: Int, route: Route) -> Bool {
  district.roads.has(place)
    and district.roads.has(route.village)
    and route.steps.size >= 2
    and district.reading(place, route.village) is some(miles_here)
    and miles_by(district, walked, place, route.steps, route.village) == miles_here
}

// The steps' total length, plus the village's figure where they end. It's none if they don't lead
// on from one another, if she hasn't walked them all, or if that figure can't be read.
spec fn miles_by(
  district: District,
  walked: Set<Step>,
  from: Int,
  steps: [Step],
  village: Int,
) -> Int? {
  require district.roads.has(from) and district.roads.has(village)
  claim if result is some(miles) { miles >= district.roads.distance(from, village) }

  step = steps.first() else return district.reading(from, village)
  if not (step.place == from and district.roads.has_exit(from, step.exit) and walked.has(step)) {
    return none
  }

  lane = district.roads.lane(from, step.exit)
  lane.miles + try miles_by(district, walked, lane.to, steps[1..], village)
}

// A route from `place` with the fewest lanes, if there's any.
pub fn find_route(district: District, walked: Set<Step>, place: Int) -> Route? {
  require district.roads.has(place)
  claim if result is some(route) { is_route(district, walked, place, route) }
  claim every other: Route {
    if is_route(district, walked, place, other) {
      result is some(route) and route.steps.size <= other.steps.size
    }
  }

  var best: Route? = none
  for village in 0..district.roads.size() {
    if district.reading(place, village) is none { continue }
    steps = steps_to_figure(district, walked, place, village, 2) else continue
    if best is some(route) and route.steps.size <= steps.size { continue }
    best = Route { village, steps }
  }

  best
}

spec data Way { steps: [Step] }

// The fewest steps toward the village, but at least `least`, that end where its figure can be read.
// No other steps could add up, so keeping to these saves time and tells her nothing new.
fn steps_to_figure(
  district: District,
  walked: Set<Step>,
  from: Int,
  village: Int,
  least: Int,
) -> List<Step>? {
  require district.roads.has(from) and district.roads.has(village)
  spec distance = district.roads.distance(from, village)
  claim if result is some(steps) {
    steps.size >= least and miles_by(district, walked, from, steps, village) == distance
  }

  claim every way: Way {
    if way.steps.size >= least
        and miles_by(district, walked, from, way.steps, village) == distance {
      result is some(steps) and steps.size <= way.steps.size
    }
  }

  if least <= 0 and district.reading(from, village) is not none { return [] }
  var best: List<Step>? = none
  for exit, lane in district.roads.exits[from] {
    step = Step { place: from, exit }
    if not (district.roads.leads_toward(from, exit, village) and walked.has(step)) { continue }
    rest = steps_to_figure(district, walked, lane.to, village, least - 1) else continue
    if best is some(steps) and steps.size <= 1 + rest.size { continue }
    best = [step] + rest
  }

  best
}
