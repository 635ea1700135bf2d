// The roads, and what their signposts say. This is how the county put them up, and posts.stet has
// how they stand.
import ./roads { Roads, distance_is_shortest, is_shortest }

// A line of lettering. It has no miles if lichen has grown over the figure.
pub data Line { village: Int, miles: Int? }

// An arm with no lines is on a by-road, which isn't the one best way to any village.
pub data Arm { lines: List<Line> }

pub fn Arm.names(self, village: Int) -> Bool {
  claim result == any line in @lines { line.village == village }

  @lines.any(line => line.village == village)
}

// `arms[place][exit]` belongs over that exit. A village has no post, so its one arm is blank.
pub type Signage { pub readonly roads: Roads, pub readonly arms: List<List<Arm>> }
  claim @arms.size == @roads.size()
  claim every place, post in @arms { post.size == @roads.exits[place].size }
  claim every place, post in @arms {
    every exit, arm in post {
      every line in arm.lines { is_true(@roads, place, exit, line) }
    }
  }
  claim every post in @arms {
    every arm in post { names_each_once(arm.lines) }
  }

spec fn is_true(roads: Roads, place: Int, exit: Int, line: Line) -> Bool {
  roads.has_exit(place, exit)
    and not roads.is_village(place)
    and roads.is_village(line.village)
    and is_only_best_way(roads, place, exit, line.village)
    and (line.miles is none or line.miles == roads.distance(place, line.village))
}

spec fn names_each_once(lines: [Line]) -> Bool {
  every later in 0..lines.size {
    every earlier in 0..later { lines[earlier].village != lines[later].village }
  }
}

// A village that two lanes reach equally soon isn't named, since neither arm would be wrong.
fn is_only_best_way(roads: Roads, place: Int, exit: Int, village: Int) -> Bool {
  require roads.has_exit(place, exit) and roads.has(village)

  roads.leads_toward(place, exit, village) and every other in 0..roads.exits[place].size {
    other == exit or not roads.leads_toward(place, other, village)
  }
}

const lines_per_arm = 2

pub fn Signage.new(take roads: Roads) -> Signage {
  claim result.roads == old roads

  arms = List.filled_by(roads.size(), place => letter_post(roads, place))
  Signage { roads, arms }
}

fn letter_post(roads: Roads, place: Int) -> List<Arm> {
  require roads.has(place)
  claim result.size == roads.exits[place].size
  claim every exit, arm in result {
    every line in arm.lines { is_true(roads, place, exit, line) }
  }

  claim every arm in result { names_each_once(arm.lines) }

  List.filled_by(roads.exits[place].size, exit => letter_arm(roads, place, exit))
}

// An arm names the nearest villages that lie its way.
fn letter_arm(roads: Roads, place: Int, exit: Int) -> Arm {
  require roads.has_exit(place, exit)
  claim every line in result.lines { is_true(roads, place, exit, line) }
  claim names_each_once(result.lines)

  var lines = List<Line>()
  if roads.is_village(place) { return Arm { lines } }
  for village in 0..roads.size() {
    if roads.is_village(village) and is_only_best_way(roads, place, exit, village) {
      lines.push(Line { village, miles: roads.distance(place, village) })
    }
  }

  lines.sort_by(line => line.miles else 0)
  lines.truncate(min(lines.size, lines_per_arm))
  Arm { lines }
}

// Lets lichen grow over one figure.
pub fn Signage.wear(edit self, place: Int, exit: Int, row: Int) {
  require @roads.has_exit(place, exit) and 0 <= row < @arms[place][exit].lines.size
  claim @roads == old @roads

  @arms[place][exit].lines[row].miles = none
}

// How far the village is from a place, if a rambler who stood there could read that. It doesn't
// depend on which way the post faces.
pub fn Signage.reading(self, place: Int, village: Int) -> Int? {
  require @roads.has(place) and @roads.has(village)
  claim if result is some(miles) { miles == @roads.distance(place, village) }
  claim if result is some(miles) and place != village {
    any arm in @arms[place] { arm.lines.has(Line { village, miles }) }
  }

  // Nothing that she could read there is overlooked.
  claim if result is none {
    place != village and every arm in @arms[place] {
      every line in arm.lines { line.village != village or line.miles is none }
    }
  }

  if place == village { return 0 }
  for arm in @arms[place] {
    for line in arm.lines {
      if line.village == village { return line.miles }
    }
  }

  none
}

// The brief's first rule: every figure on every arm is the shortest distance by road.
pub proof fn mileages_are_shortest(signage: Signage, place: Int, exit: Int, line: Line) {
  require signage.roads.has_exit(place, exit) and signage.arms[place][exit].lines.has(line)
  claim if line.miles is some(miles) { is_shortest(signage.roads, place, line.village, miles) }

  // Nobody who follows a straight arm goes a yard too far, and any other lane would be longer.
  claim every other, lane in signage.roads.exits[place] {
    by_lane = lane.miles + signage.roads.distance(lane.to, line.village)
    best = signage.roads.distance(place, line.village)
    if other == exit { by_lane == best } else { by_lane > best }
  }

  distance_is_shortest(signage.roads, place, line.village)
}
