// A slow, plain account of the evidence, which shares no reasoning with the rules. It reads the
// posts as they stand, and knows neither the true distances nor which way is straight.
import ./rules/posts { Posts }
import ./rules/roads { Step }
import ./rules/signage { Arm }

// Two figures that differ by just the length of these steps. With one step, it's a clue.
pub data Match { village: Int, steps: List<Step>, end: Int, here: Int, there: Int }

// The figures that can be read at a place, by village.
fn figures_at(posts: Posts, place: Int) -> Map<Int, Int> {
  var figures = Map<Int, Int>()
  if posts.signage.roads.exits[place].size == 1 { figures[place] = 0 }
  for line in posts.arms_at(place).flat_map(arm => arm.lines) {
    if line.miles is some(figure) { figures[line.village] = figure }
  }

  figures
}

// Every clue and route of a post, found by trying every way that its figures leave room for.
pub fn matches(posts: Posts, walked: [Step], place: Int) -> List<Match> {
  figures = figures_at(posts, place)
  var found = List<Match>(), ways: List<(List<Step>, Int, Int)> = [([], place, 0)]
  while ways.pop() is some((so_far, from, miles)) {
    for exit, lane in posts.signage.roads.exits[from] {
      (step, total) = (Step { place: from, exit }, miles + lane.miles)
      if not walked.has(step) or so_far.any(earlier => earlier.place == lane.to) { continue }
      steps = so_far + [step]
      for village, there in figures_at(posts, lane.to) {
        if figures.get(village) != there + total { continue }
        found.push(Match { village, steps, end: lane.to, here: there + total, there })
      }

      if figures.any((_, figure) => figure > total) { ways.push((steps, lane.to, total)) }
    }
  }

  found
}

// Each way that a post could stand, as the arm over each exit.
pub fn positions(posts: Posts, place: Int) -> List<List<Arm>> {
  arms = posts.arms_at(place)
  List.filled_by(arms.size, cut => arms[cut..] + arms[..cut])
}

// The position that the evidence settles on, for each post that it settles with no help from the
// post `without`.
pub fn settle(posts: Posts, walked: [Step], without: Int? = none) -> Map<Int, List<Arm>> {
  exits = posts.signage.roads.exits
  places = Set.of(walked.map(step => step.place))
    .filter(place => exits[place].size > 1 and place != without)
  var settled = Map<Int, List<Arm>>()
  for place in places {
    found = matches(posts, walked, place)
    if found.is_empty() { continue }
    left = positions(posts, place)
      .filter(arms => found.all(one => arms[one.steps[0].exit].names(one.village)))
    expect left.size == 1
    settled[place] = left[0]
  }

  for _ in places {
    for place in places {
      if settled.has(place) { continue }
      var left = positions(posts, place)
      for exit, lane in exits[place] {
        if not walked.has(Step { place, exit }) or not settled.has(lane.to) { continue }
        for line in settled[lane.to][lane.back].lines {
          left.retain(arms => not arms[exit].names(line.village))
        }
      }

      if left.size == 1 { settled[place] = left[0] }
    }
  }

  settled
}
