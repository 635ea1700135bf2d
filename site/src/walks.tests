// Walks through a district, for any test that needs one. They're worked out without the page.
import random
import ./district { District }
import ./rules/ramble { Move }
import ./rules/roads { Step }

// A walk from her first post that goes up and down every lane, apart from the one that she came by.
pub fn grand_tour(district: District) -> List<Step> {
  first = district.land.exits[district.start.place][0]
  var steps = List<Step>()
  tour_from(district, Step { place: first.to, exit: first.back }, edit steps)
  steps
}

fn tour_from(district: District, way_back: Step, edit steps: List<Step>) {
  for exit, lane in district.land.exits[way_back.place] {
    (out, back) = (Step { place: way_back.place, exit }, Step { place: lane.to, exit: lane.back })
    if out == way_back or steps.has(out) or steps.has(back) { continue }
    is_new = not steps.any(step => step.place == lane.to)
    steps.push(out)
    if is_new { tour_from(district, back, edit steps) }
    steps.push(back)
  }
}

pub fn moves_along(steps: [Step]) -> List<Move> { steps.map(step => Move.walk(step.exit)) }

// A walk of this many lanes from her first post, which takes a new lane whenever there is one.
pub fn explore(district: District, seed: Int, lane_count: Int) -> List<Step> {
  var rng = random.new(seed), steps: List<Step> = [district.start], known = Set<Step>()
  for i in 0..lane_count {
    lane = district.land.exits[steps[i].place][steps[i].exit]
    known.add(steps[i])
    known.add(Step { place: lane.to, exit: lane.back })
    ways = List.filled_by(district.land.exits[lane.to].size, exit => Step { place: lane.to, exit })
    way = rng.choice(ways.filter(step => not known.has(step))) else rng.choice(ways)
    steps.push(way else panic("every place has a lane"))
  }

  steps[1..]
}

// The moves of a grand tour that leaves out every other village, and the places that it visits.
pub fn partial_tour(district: District, mends_posts: Bool) -> (List<Move>, List<Int>) {
  var moves = List<Move>(), visits: List<Int> = [district.start.place]
  for step in grand_tour(district) {
    ends = [step.place, district.land.exits[step.place][step.exit].to]
    if ends.any(place => district.names.has(place) and place % 2 == 1) { continue }
    if not visits.has(step.place) {
      visits.push(step.place)
      if mends_posts {
        moves.grow_by(district.posts.turns[step.place], :turn(:anticlockwise))
      }
    }

    moves.push(:walk(step.exit))
  }

  (moves, visits)
}

// What the page should call each place, given the places that she has been to, in order.
pub fn names_for(district: District, visits: [Int]) -> Map<Int, Text> {
  var names = district.names
  for place in visits {
    letter = Char(u8(65 + names.size - district.names.size))
    if not names.has(place) { names[place] = "Post {letter}" }
  }

  names
}
