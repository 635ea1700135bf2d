import ./model
import ./words

test "a size and a number always make the same district" {
  expect make(:ramble, 7) == make(:ramble, 7)
  expect make(:ramble, 7).land != make(:ramble, 8).land
}

// The Floyd-Warshall method, which shares nothing with the survey.
fn plain_distances(lanes: Land) -> List<List<Int>> {
  size = lanes.exits.size
  var miles = List.filled_by(size, a => List.filled_by(size, b => if a == b { 0 } else { 9999 }))
  for place, exits in lanes.exits {
    for lane in exits { miles[place][lane.to] = lane.miles }
  }

  for via in 0..size {
    for a in 0..size {
      for b in 0..size {
        miles[a][b] = min(miles[a][b], miles[a][via] + miles[via][b])
      }
    }
  }

  miles
}

fn check_figures(puzzle: Puzzle) {
  miles = plain_distances(puzzle.land)
  for place, arms in puzzle.posts.signage.arms {
    for arm in arms {
      for line in arm.lines {
        expect puzzle.names.has(line.village)
        expect line.miles is none or line.miles == miles[place][line.village]
      }
    }
  }
}

// Each arm names the nearest two of the villages that its lane reaches sooner than any other does.
fn check_names(puzzle: Puzzle, outing: Outing) {
  miles = plain_distances(puzzle.land)
  for place, lanes in puzzle.land.exits[..outing.junctions] {
    for exit, lane in lanes {
      its_way = puzzle.names.keys().filter(village => {
        by_lane = lane.miles + miles[lane.to][village]
        lanes.count(other => other.miles + miles[other.to][village] <= by_lane) == 1
      })

      nearest = its_way.sorted_by(village => (miles[place][village], village))
      expect puzzle.posts.signage.arms[place][exit].lines.map(line => line.village)
        == nearest[..min(2, nearest.size)]
    }
  }
}

fn check_places(puzzle: Puzzle, outing: Outing) {
  expect puzzle.land.exits.size == outing.junctions + outing.villages
  expect Set.of(puzzle.names.values().map(name => name[0])).size == outing.villages
  expect puzzle.names.has(puzzle.start.place)
  for place, lanes in puzzle.land.exits {
    expect puzzle.names.has(place) == (place >= outing.junctions)
    expect if puzzle.names.has(place) { lanes.size == 1 } else { 3 <= lanes.size <= 4 }
    expect puzzle.land.sites[place].exit_count == lanes.size

    // A hint names a lane by its direction, so no two can share one.
    bearings = List.filled_by(lanes.size, exit => puzzle.land.sites[place].bearing(exit))
    expect Set.of(bearings.map(words.compass)).size == lanes.size
  }
}

fn check_round(puzzle: Puzzle, outing: Outing) {
  journeys = carrier.drive_round(Posts(puzzle.posts.signage), puzzle.round)
  expect journeys.all(journey => journey.ending == :on_time)
  for place in 0..outing.junctions {
    expect journeys.any(journey => journey.steps.any(step => step.place == place))
  }

  expect carrier.drive_round(puzzle.posts, puzzle.round).any(journey => journey.ending != :on_time)
}

fn all_steps(puzzle: Puzzle) -> List<Step> {
  puzzle.land.exits.flat_map(lanes => lanes.map(lane => Step { place: lane.to, exit: lane.back }))
}

test "every district has true figures, evidence for each post, and a round that passes them all" {
  set_time_limit(120s)
  outing = each(Outing.stroll, Outing.ramble, Outing.trek, Outing.expedition)
  for number in 1..=999 {
    puzzle = make(outing, number)
    check_places(puzzle, outing)
    check_names(puzzle, outing)
    check_figures(puzzle)
    check_round(puzzle, outing)
    expect outing == :expedition
      or every place in 0..outing.junctions { clues.has_clue(puzzle.posts.signage, place) }
    settled = model.settle(puzzle.posts, all_steps(puzzle))
    expect every place in 0..outing.junctions {
      settled.get(place) == puzzle.posts.signage.arms[place]
    }

    expect outing.gusts <= puzzle.posts.turns.count(turn => turn != 0) <= outing.gusts + 1
  }
}

test "every expedition has posts that need a route and posts that need ruling out, turned or not" {
  set_time_limit(120s)
  var posts = [0, 0], straight = [0, 0]
  for number in 1..=999 {
    puzzle = make(:expedition, number)

    // How each post with only a route is turned, and each with no match at all.
    var sorts = [List<Int>(), List<Int>()]
    for place in 0..12 {
      found = model.matches(puzzle.posts, all_steps(puzzle), place)
      if found.any(one => one.steps.size == 1) { continue }
      sorts[if found.is_empty() { 1 } else { 0 }].push(puzzle.posts.turns[place])

      // Lichen still spares the figure for a village that's just down the lane.
      expect not puzzle.land.exits[place].any(lane => puzzle.names.has(lane.to))
    }

    for i, turns in sorts {
      expect turns.size >= 2 and turns.any(turn => turn != 0)
      posts[i] += turns.size
      straight[i] += turns.count(turn => turn == 0)
    }
  }

  // Over a quarter of each sort are straight, so she can't just assume that one is turned.
  for i in 0..2 { expect straight[i] * 4 > posts[i] }
}

test "a stroll begins at a turned post, and has no lichen" {
  puzzle = make(:stroll, each(1..=20))
  expect puzzle.posts.turns[puzzle.land.exits[puzzle.start.place][0].to] != 0
  expect worn_count(puzzle) == 0
}

test "a trek has lichen" { expect worn_count(make(:trek, each(1..=20))) >= 5 }

fn worn_count(puzzle: Puzzle) -> Int {
  arms = puzzle.posts.signage.arms.flat_map(post => post)
  arms.sum(arm => arm.lines.count(line => line.miles is none))
}
