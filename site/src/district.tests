import ./model
import ./words

test "a size and a number always make the same district" {
  expect District(:ramble, 7) == District(:ramble, 7)
  expect District(:ramble, 7).land != District(:ramble, 8).land
}

// The Floyd-Warshall method, which shares nothing with the survey.
fn plain_distances(land: Land) -> List<List<Int>> {
  size = land.exits.size
  var miles = List.filled_by(size, a => List.filled_by(size, b => if a == b { 0 } else { 9999 }))
  for place, lanes in land.exits {
    for lane in lanes { miles[place][lane.to] = lane.miles }
  }

  for via in 0..size {
    for a in 0..size {
      for b in 0..size {
        miles[a][b] = min(miles[a][b], miles[a][via] + miles[via][b])
      }
    }
  }

  miles
}

fn check_figures(district: District) {
  miles = plain_distances(district.land)
  for place, arms in district.posts.signage.arms {
    for arm in arms {
      for line in arm.lines {
        expect district.names.has(line.village)
        expect line.miles is none or line.miles == miles[place][line.village]
      }
    }
  }
}

// Each arm names the nearest two of the villages that its lane reaches sooner than any other does.
fn check_names(district: District, outing: Outing) {
  miles = plain_distances(district.land)
  for place, lanes in district.land.exits[..outing.junctions] {
    for exit, lane in lanes {
      its_way = district.names.keys().filter(village => {
        by_lane = lane.miles + miles[lane.to][village]
        lanes.count(other => other.miles + miles[other.to][village] <= by_lane) == 1
      })

      nearest = its_way.sorted_by(village => (miles[place][village], village))
      expect district.posts.signage.arms[place][exit].lines.map(line => line.village)
        == nearest[..min(2, nearest.size)]
    }
  }
}

fn check_places(district: District, outing: Outing) {
  expect district.land.exits.size == outing.junctions + outing.villages
  expect Set.of(district.names.values().map(name => name[0])).size == outing.villages
  expect district.names.has(district.start.place)
  for place, lanes in district.land.exits {
    expect district.names.has(place) == (place >= outing.junctions)
    expect if district.names.has(place) { lanes.size == 1 } else { 3 <= lanes.size <= 4 }
    expect district.land.sites[place].exit_count == lanes.size
    expect district.posts.signage.arms[place].count(arm => arm.lines.is_empty()) <= 1

    // A hint names a lane by its direction, so no two can share one.
    bearings = List.filled_by(lanes.size, exit => district.land.sites[place].bearing(exit))
    expect Set.of(bearings.map(words.compass)).size == lanes.size
  }
}

fn check_round(district: District, outing: Outing) {
  journeys = rounds.drive_round(Posts(district.posts.signage), district.round)
  expect journeys.all(journey => journey.ending == :on_time)
  for place in 0..outing.junctions {
    expect journeys.any(journey => journey.steps.any(step => step.place == place))
  }

  expect rounds.drive_round(district.posts, district.round)
    .any(journey => journey.ending != :on_time)
}

fn all_steps(district: District) -> List<Step> {
  district.land.exits.flat_map(lanes => lanes.map(lane => Step { place: lane.to, exit: lane.back }))
}

test "every district has true figures, evidence for each post, and a round that passes them all" {
  set_time_limit(120s)
  outing = each(Outing.stroll, Outing.ramble, Outing.trek, Outing.expedition)
  for number in 1..=999 {
    district = District(outing, number)
    check_places(district, outing)
    check_names(district, outing)
    check_figures(district)
    check_round(district, outing)
    expect outing == :expedition
      or every place in 0..outing.junctions { clues.has_clue(district.posts.signage, place) }
    settled = model.settle(district.posts, all_steps(district))
    expect every place in 0..outing.junctions {
      settled.get(place) == district.posts.signage.arms[place]
    }

    expect outing.gusts <= district.posts.turns.count(turn => turn != 0) <= outing.gusts + 1
  }
}

test "every expedition has posts that need a route and posts that need ruling out, turned or not" {
  set_time_limit(120s)
  var posts = [0, 0], straight = [0, 0]
  for number in 1..=999 {
    district = District(:expedition, number)

    // How each post with only a route is turned, and each with no match at all.
    var sorts = [List<Int>(), List<Int>()]
    for place in 0..12 {
      found = model.matches(district.posts, all_steps(district), place)
      if found.any(one => one.steps.size == 1) { continue }
      sorts[if found.is_empty() { 1 } else { 0 }].push(district.posts.turns[place])

      // Lichen still spares the figure for a village that's just down the lane.
      expect not district.land.exits[place].any(lane => district.names.has(lane.to))
    }

    for i, turns in sorts {
      expect turns.size >= 2 and turns.any(turn => turn != 0)
      posts[i] += turns.size
      straight[i] += turns.count(turn => turn == 0)
    }
  }

  // Over a quarter of each sort are straight, so she can't just assume that one is turned.
  for i in 0..2 { expect straight[i] * 4 > posts[i] }
}

test "a stroll begins at a turned post, and has no lichen" {
  district = District(:stroll, each(1..=20))
  expect district.posts.turns[district.land.exits[district.start.place][0].to] != 0
  expect worn_count(district) == 0
}

test "a trek has lichen" { expect worn_count(District(:trek, each(1..=20))) >= 5 }

fn worn_count(district: District) -> Int {
  arms = district.posts.signage.arms.flat_map(post => post)
  arms.sum(arm => arm.lines.count(line => line.miles is none))
}
