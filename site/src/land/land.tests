import ../rules/roads { Roads }

fn some_land(seed: Int) -> Land {
  var rng = random.new(seed)
  loop {
    if grid.try_grid(edit rng, 12, 8) is some(plan) { return lay_out(edit rng, plan) }
  }
}

test "junctions have three or four lanes, villages have one, and they all join up" {
  land = some_land(each(0..40))
  expect land.exits.size == 20
  expect land.exits[..12].all(lanes => 3 <= lanes.size <= 4)
  expect land.exits[12..].all(lanes => lanes.size == 1)
  expect Roads.survey(land.exits) is not none
}

test "each lane runs from its own mouth to the far one, and leaves the way its arm points" {
  land = some_land(each(0..40))
  for place, site in land.sites {
    for exit, lane in land.exits[place] {
      trail = land.trails[place][exit]
      expect (trail.at(0.0) - site.mouth(exit)).length() < 0.01
      expect (trail.at(trail.length()) - land.sites[lane.to].mouth(lane.back)).length() < 0.01
      expect turn_between(site.bearing(exit), trail.bearing_at(0.0)).abs() < 20.0
    }
  }
}

test "there's room for a hedge between any two lanes" {
  trails = some_land(each(0..15)).trails.flat_map(from_place => from_place)
  for trail in trails {
    for other in trails {
      if other == trail or other == trail.reversed() { continue }
      expect trail.points.all(a => other.points.all(b => (a - b).length() > 10.0))
    }
  }
}
