import ./words

test "a size and a number always make the same district" {
  expect make(:ramble, 7) == make(:ramble, 7)
  expect make(:ramble, 7).land != make(:ramble, 8).land
}

// The Floyd-Warshall method, which shares nothing with the survey.
fn plain_distances(lanes: Land) -> List<List<Int>> {
  size = lanes.exits.size
  var miles = List.filled_by(size, a => List.filled_by(size, b => if a == b { 0 } else { 9999 }))
  for place, exits in lanes.exits {
    for lane in exits { miles[place][lane.to] = lane.miles }
  }

  for via in 0..size {
    for a in 0..size {
      for b in 0..size {
        miles[a][b] = min(miles[a][b], miles[a][via] + miles[via][b])
      }
    }
  }

  miles
}

fn check_figures(puzzle: Puzzle) {
  miles = plain_distances(puzzle.land)
  for place, arms in puzzle.posts.district.arms {
    for arm in arms {
      for line in arm.lines {
        expect puzzle.names.has(line.village)
        expect line.miles is none or line.miles == miles[place][line.village]
      }
    }
  }
}

// Each arm names the nearest two of the villages that its lane reaches sooner than any other does.
fn check_names(puzzle: Puzzle, outing: Outing) {
  miles = plain_distances(puzzle.land)
  for place, lanes in puzzle.land.exits[..outing.junctions] {
    for exit, lane in lanes {
      its_way = puzzle.names.keys().filter(village => {
        by_lane = lane.miles + miles[lane.to][village]
        lanes.count(other => other.miles + miles[other.to][village] <= by_lane) == 1
      })

      nearest = its_way.sorted_by(village => (miles[place][village], village))
      expect puzzle.posts.district.arms[place][exit].lines.map(line => line.village)
        == nearest[..min(2, nearest.size)]
    }
  }
}

fn check_places(puzzle: Puzzle, outing: Outing) {
  expect puzzle.land.exits.size == outing.junctions + outing.villages
  expect Set.of(puzzle.names.values().map(name => name[0])).size == outing.villages
  expect puzzle.names.has(puzzle.start.place)
  for place, lanes in puzzle.land.exits {
    expect puzzle.names.has(place) == (place >= outing.junctions)
    expect if puzzle.names.has(place) { lanes.size == 1 } else { 3 <= lanes.size <= 4 }
    expect puzzle.land.sites[place].exit_count == lanes.size

    // A hint names a lane by its direction, so no two can share one.
    bearings = List.filled_by(lanes.size, exit => puzzle.land.sites[place].bearing(exit))
    expect Set.of(bearings.map(words.compass)).size == lanes.size
  }
}

fn check_round(puzzle: Puzzle, outing: Outing) {
  journeys = carrier.drive_round(Posts(puzzle.posts.district), puzzle.round)
  expect journeys.all(journey => journey.ending == :on_time)
  for place in 0..outing.junctions {
    expect journeys.any(journey => journey.steps.any(step => step.place == place))
  }

  expect carrier.drive_round(puzzle.posts, puzzle.round).any(journey => journey.ending != :on_time)
}

test "every district has true figures, a clue for each post, and a round that passes them all" {
  set_time_limit(120s)
  outing = each(Outing.stroll, Outing.ramble, Outing.trek)
  for number in 1..=999 {
    puzzle = make(outing, number)
    check_places(puzzle, outing)
    check_names(puzzle, outing)
    check_figures(puzzle)
    check_round(puzzle, outing)
    expect every place in 0..outing.junctions { clues.has_clue(puzzle.posts.district, place) }
    expect outing.gusts <= puzzle.posts.turns.count(turn => turn != 0) <= outing.gusts + 1
  }
}

test "a stroll begins at a turned post, and has no lichen" {
  puzzle = make(:stroll, each(1..=20))
  expect puzzle.posts.turns[puzzle.land.exits[puzzle.start.place][0].to] != 0
  expect worn_count(puzzle) == 0
}

test "a trek has lichen" { expect worn_count(make(:trek, each(1..=20))) >= 5 }

fn worn_count(puzzle: Puzzle) -> Int {
  arms = puzzle.posts.district.arms.flat_map(post => post)
  arms.sum(arm => arm.lines.count(line => line.miles is none))
}
