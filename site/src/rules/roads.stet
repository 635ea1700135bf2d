// The lanes of a district, and the shortest distances along them. Places are numbered from 0, and
// the lanes that leave a place are its exits, which are numbered clockwise.

// A lane, as seen from one end. At the far end, it's exit number `back` of the place `to`.
pub data Lane { to: Int, back: Int, miles: Int }

// Leaving a place by one of its exits.
pub data Step { place: Int, exit: Int }

pub type Roads { pub readonly exits: List<List<Lane>>, distances: List<List<Int>> }
  claim are_two_way(@exits)
  claim @distances.size == @exits.size
  claim every goal, row in @distances { are_distances(@exits, goal, row) }

// Returns none if a lane's two ends disagree, or if some place can't be reached from another.
pub fn Roads.survey(take exits: List<List<Lane>>) -> Roads? {
  claim if result is some(roads) { roads.exits == old exits }

  if not are_two_way(exits) { return none }
  distances = List.filled_by(exits.size, goal => measure_to(exits, goal))
  if not every goal in 0..exits.size { are_distances(exits, goal, distances[goal]) } { return none }
  Roads { exits, distances }
}

pub fn Roads.size(self) -> Size { @exits.size }

pub fn Roads.has(self, place: Int) -> Bool { 0 <= place < @exits.size }

pub fn Roads.has_exit(self, place: Int, exit: Int) -> Bool {
  @has(place) and 0 <= exit < @exits[place].size
}

// A village is at the end of a lane. Every other place is a junction.
pub fn Roads.is_village(self, place: Int) -> Bool { @has(place) and @exits[place].size == 1 }

pub fn Roads.lane(self, place: Int, exit: Int) -> Lane {
  require @has_exit(place, exit)
  claim @has_exit(result.to, result.back) and result.miles >= 1

  @exits[place][exit]
}

// `distance_is_shortest`, below, proves that this is the shortest distance by road.
pub fn Roads.distance(self, from: Int, goal: Int) -> Int {
  require @has(from) and @has(goal)

  @distances[goal][from]
}

// Whether one of the shortest ways from `place` to `goal` begins with this exit.
pub fn Roads.leads_toward(self, place: Int, exit: Int, goal: Int) -> Bool {
  require @has_exit(place, exit) and @has(goal)

  lane = @lane(place, exit)
  @distance(place, goal) - lane.miles == @distance(lane.to, goal)
}

fn are_two_way(exits: [List<Lane>]) -> Bool {
  every place in 0..exits.size {
    every exit in 0..exits[place].size { has_way_back(exits, place, exit) }
  }
}

fn has_way_back(exits: [List<Lane>], place: Int, exit: Int) -> Bool {
  require 0 <= place < exits.size and 0 <= exit < exits[place].size

  lane = exits[place][exit]
  lane.miles >= 1
    and 0 <= lane.to < exits.size
    and 0 <= lane.back < exits[lane.to].size
    and exits[lane.to][lane.back] == Lane { to: place, back: exit, miles: lane.miles }
}

// This is the Bellman-Ford method. It needs no proof, since `are_distances` checks its answer.
fn measure_to(exits: [List<Lane>], goal: Int) -> List<Int> {
  var row = List.filled_by(exits.size, place => if place == goal { 0 } else { unreached })
  for _ in 0..exits.size {
    for place, lanes in exits {
      for lane in lanes {
        if row[lane.to] == unreached { continue }
        by_lane = row[lane.to] + lane.miles
        if row[place] == unreached or by_lane < row[place] { row[place] = by_lane }
      }
    }
  }

  row
}

const unreached = -1

// Whether `row` has each place's distance to `goal`. It does if no lane is a short cut, and every
// place but the goal has a lane that brings it nearer by just that lane's length.
fn are_distances(exits: [List<Lane>], goal: Int, row: [Int]) -> Bool {
  row.size == exits.size
    and row.get(goal) == 0
    and row.all(miles => miles >= 0)
    and every place in 0..row.size { is_distance(exits[place], row, place, goal) }
}

fn is_distance(lanes: [Lane], row: [Int], place: Int, goal: Int) -> Bool {
  require 0 <= place < row.size

  lanes.all(lane => 0 <= lane.to < row.size and row[place] - lane.miles <= row[lane.to])
    and (place == goal or lanes.any(lane => row[place] - lane.miles == row[lane.to]))
}

// A way is a list of exits to take, one after another. This gives its length, or none if it can't
// be walked or doesn't end at the goal.
pub spec fn way_miles(roads: Roads, from: Int, way: [Int], goal: Int) -> Int? {
  exit = way.first() else return if from == goal { 0 } else { none }
  if not (0 <= from < roads.exits.size and 0 <= exit < roads.exits[from].size) { return none }
  lane = roads.exits[from][exit]
  lane.miles + try way_miles(roads, lane.to, way[1..], goal)
}

pub spec data Way { exits: [Int] }

// Some way is exactly this long, and none is shorter.
pub spec fn is_shortest(roads: Roads, from: Int, goal: Int, miles: Int) -> Bool {
  (any way: Way { way_miles(roads, from, way.exits, goal) == miles }) and every way: Way {
    if way_miles(roads, from, way.exits, goal) is some(length) { length >= miles }
  }
}

pub proof fn distance_is_shortest(roads: Roads, from: Int, goal: Int) {
  require roads.has(from) and roads.has(goal)
  claim is_shortest(roads, from, goal, roads.distance(from, goal))

  prove every way: Way {
    if way_miles(roads, from, way.exits, goal) is some(length) {
      length >= roads.distance(from, goal)
    }
  } by {
    no_way_is_shorter(roads, from, way.exits, goal)
  }

  way = best_way(roads, from, goal)
  prove way_miles(roads, from, way.exits, goal) == roads.distance(from, goal)
}

proof fn no_way_is_shorter(roads: Roads, from: Int, way: [Int], goal: Int) {
  require roads.has(from) and roads.has(goal)
  claim if way_miles(roads, from, way, goal) is some(length) {
    length >= roads.distance(from, goal)
  }

  if way.first() is some(exit) and 0 <= exit < roads.exits[from].size {
    no_way_is_shorter(roads, roads.exits[from][exit].to, way[1..], goal)
  }
}

spec fn best_way(roads: Roads, from: Int, goal: Int) -> Way {
  require roads.has(from) and roads.has(goal)
  decreases roads.distance(from, goal)
  claim way_miles(roads, from, result.exits, goal) == roads.distance(from, goal)

  if from == goal { return Way { exits: [] } }
  row = roads.distances[goal]
  exit = roads.exits[from].find_where(lane => row[from] - lane.miles == row[lane.to]) else 0
  Way { exits: [exit] + best_way(roads, roads.exits[from][exit].to, goal).exits }
}
