import random
import ./helpers { grand_tour }
import ./puzzle { Number, Outing }
import ./rules/carrier { Step }

test "a mishap is told with the right places and miles" {
  district = puzzle.make(:stroll, 1)
  var walker = Ramble(district.posts, district.start)
  for exit in [2, 0, 0] { walker.make(:walk(exit)) }

  // He goes from Oakley to Ickford by Posts A, D, C and B, where A and B alone would do.
  steps = [(4, 0), (0, 0), (3, 2), (2, 1), (1, 2)].map(((place, exit)) => Step { place, exit })
  late = Journey { from: 4, goal: 5, steps, miles: 14, end: 5, ending: :late }
  expect mishap(district, walker, late)
    == "He reached Ickford, but it took 14 miles and should have been 6."
  expect suspects(district, walker, late) == "At least one of Posts A, B, C and D misled him."
  expect mishap(district, walker, Journey { ..late, end: 3, ending: :no_sign })
    == "He followed the signs for Ickford to Post D, which doesn't mention it."
}

// The figures that can be read at a place, by village.
fn figures_at(district: Puzzle, place: Int) -> Map<Int, Int> {
  var figures = Map<Int, Int>()
  if district.names.has(place) { figures[place] = 0 }
  for line in district.posts.district.arms[place].flat_map(arm => arm.lines) {
    if line.miles is some(figure) { figures[line.village] = figure }
  }

  figures
}

// Everything that a hint could truly say where she stands, given the lanes that she has walked.
fn true_hints(district: Puzzle, walker: Ramble, walked: [Step]) -> List<Text> {
  verdict = if walker.posts.turns[walker.at] == 0 {
    "It's there now."
  } else {
    "It isn't there yet."
  }

  var hints = List<Text>()
  for exit, lane in district.land.exits[walker.at] {
    if not walked.any(step => step == Step { place: walker.at, exit }) { continue }
    direction = compass(district.land.sites[walker.at].bearing(exit))
    for village, there in figures_at(district, lane.to) {
      here = there + lane.miles
      if figures_at(district, walker.at).get(village) != here { continue }
      name = district.names[village]
      reason = if there == 0 {
        "The {direction} lane goes straight to {name}"
      } else {
        "{name} is {here} miles from here, and {there} from Post {letter(walker, lane.to)}. "
          + "The {direction} lane makes up the other {lane.miles}"
      }

      hints.push("{reason}, so that's where its arm belongs. {verdict}")
    }
  }

  hints
}

test "on a long wander, each hint is true, and says that nothing matches only if nothing does" {
  number = each(1..=10)
  district = puzzle.make(:trek, number)
  first = district.land.exits[district.start.place][0]
  var walker = Ramble(district.posts, district.start), rng = random.new(number)
  var walked: List<Step> = [Step { place: first.to, exit: first.back }]
  for _ in 0..100 {
    if walker.is_at_post() {
      if rng.chance(0.3) { walker.make(:turn(:clockwise)) }
      hints = true_hints(district, walker, walked)
      said = hint(district, walker)
      expect if hints.is_empty() { said.starts_with("No mileages match") } else { hints.has(said) }
    }

    exit = rng.below(district.land.exits[walker.at].size)
    lane = district.land.exits[walker.at][exit]
    walked.extend([Step { place: walker.at, exit }, Step { place: lane.to, exit: lane.back }])
    walker.make(:walk(exit))
  }
}

// She has been everywhere, and has left each post turned by this many lanes.
fn left_turned(district: Puzzle, turns: [Int]) -> Ramble {
  var walker = Ramble(district.posts, district.start)
  for step in grand_tour(district) {
    while walker.is_at_post() and walker.posts.turns[step.place] != turns[step.place] {
      walker.make(:turn(:clockwise))
    }

    walker.make(:walk(step.exit))
  }

  walker
}

// Sends for the carrier, and returns the posts that the page would blame.
fn blamed(district: Puzzle, turns: [Int]) -> List<Int> {
  var walker = left_turned(district, turns)
  walker.make(:send_for_carrier)
  journeys = carrier.drive_round(walker.posts, district.round)
  expect walker.is_over == turns.all(turn => turn == 0)
  expect walker.is_over == journeys.all(journey => journey.ending == :on_time)
  if walker.is_over { return [] }
  said = suspects(district, walker, journeys[journeys.size - 1]).replace(",", "").words().list()
  walker.posts_found().filter(post => said.has(letter(walker, post)))
}

test "if she leaves just one post turned, by any amount, it's among those that are blamed" {
  outing = each(Outing.stroll, Outing.ramble, Outing.trek)
  district = puzzle.make(outing, each(1..=10))
  for post in 0..outing.junctions {
    for lanes in 1..district.land.exits[post].size {
      turns = List.filled_by(outing.junctions, other => if other == post { lanes } else { 0 })
      expect blamed(district, turns).has(post)
    }
  }
}

test "however she leaves the posts, she wins or a turned one is blamed" (
  outing: Outing,
  number: Number,
  spins: List<(u8, u8)>,
) {
  district = puzzle.make(outing, number)
  var turns = List.filled(outing.junctions, 0)
  for (which, lanes) in spins {
    post = Int(which) % outing.junctions
    turns[post] = Int(lanes) % district.land.exits[post].size
  }

  expect blamed(district, turns).any(post => turns[post] != 0) == turns.any(turn => turn != 0)
}
