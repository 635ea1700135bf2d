// The lie of the land: where each place is, and how each lane winds.
import math { pi }
import random { Rng }
import ../rules/roads { Lane }
import ./grid { Cell, Grid }
import ./point { Point, Trail, along, turn_between }

// Each place is a round clearing, and its lanes begin at the rim.
pub const clearing_radius = 8.0

// A place's exits are evenly spaced, so a post that's been turned still points down its lanes, and
// nothing but its lettering gives it away.
pub data Site { at: Point, first_bearing: F64, exit_count: Int }

pub fn Site.bearing(self, exit: Int) -> F64 {
  (@first_bearing + 360.0 * F64(exit) / F64(@exit_count)).floor_mod(360.0)
}

pub fn Site.mouth(self, exit: Int) -> Point { @at + along(@bearing(exit), clearing_radius) }

// `trails[place][exit]` runs from that exit's mouth to the mouth at the far end.
pub data Land { sites: List<Site>, trails: List<List<Trail>>, exits: List<List<Lane>> }

// A lane from the middle of one place to the middle of the next.
pub fn Land.middle_line(self, place: Int, exit: Int) -> Trail {
  (from, to) = (@sites[place].at, @sites[@exits[place][exit].to].at)
  Trail { points: [from] + @trails[place][exit].points + [to] }
}

pub fn lay_out(edit rng: Rng, plan: Grid) -> Land {
  points = scatter(edit rng, plan.cells)
  neighbours = List.filled_by(points.size, place => clockwise_from(place, plan, points))
  sites = List.filled_by(points.size, place => {
    fit_site(points[place], neighbours[place].map(other => points[other]))
  })

  var land = Land { sites, trails: [], exits: [] }
  for place, others in neighbours {
    var trails = List<Trail>(), lanes = List<Lane>()
    for exit, to in others {
      back = neighbours[to].find(place) else panic("a link has two ends")
      trail = if to < place {
        land.trails[to][back].reversed()
      } else {
        wind(edit rng, land.sites[place], exit, land.sites[to], back)
      }

      miles = if to < place { land.exits[to][back].miles } else { miles_of(trail) }
      lanes.push(Lane { to, back, miles })
      trails.push(trail)
    }

    land.trails.push(trails)
    land.exits.push(lanes)
  }

  land
}

// Lanes are drawn far shorter than their mileage, but a longer one never counts for less.
fn miles_of(trail: Trail) -> Int { ((trail.length() - 8.0) / 6.5).to_int_clamped(1, 9) }

// Stretches, jogs and tilts the grid, until it no longer looks like one.
fn scatter(edit rng: Rng, cells: [Cell]) -> List<Point> {
  eastings = uneven_marks(edit rng, grid.columns + 2)
  southings = uneven_marks(edit rng, grid.rows + 2)
  tilt = F64(rng.between(-20, 20))
  cells.map(cell => {
    east = eastings[cell.column + 1] + F64(rng.between(-5, 5))
    south = southings[cell.row + 1] + F64(rng.between(-5, 5))
    along(90.0 + tilt, east) + along(180.0 + tilt, south)
  })
}

fn uneven_marks(edit rng: Rng, count: Int) -> List<F64> {
  var marks: List<F64> = [0.0]
  for i in 1..count { marks.push(marks[i - 1] + F64(rng.between(38, 56))) }
  marks
}

fn clockwise_from(place: Int, plan: Grid, points: [Point]) -> List<Int> {
  plan.links
    .filter_map(((a, b)) => if a == place { b } else if b == place { a } else { none })
    .sorted_by(other => (points[other] - points[place]).bearing())
}

// Swings a place's evenly spaced exits round to face its neighbours as nearly as they can.
fn fit_site(at: Point, neighbours: [Point]) -> Site {
  rough = Site { at, first_bearing: (neighbours[0] - at).bearing(), exit_count: neighbours.size }
  var error = 0.0
  for exit, other in neighbours {
    error += turn_between(rough.bearing(exit), (other - at).bearing())
  }

  Site { ..rough, first_bearing: rough.first_bearing + error / F64(neighbours.size) }
}

const points_per_lane = 16

// A Bézier curve that leaves each clearing squarely, with a bend or two in the middle.
fn wind(edit rng: Rng, from: Site, exit: Int, to: Site, back: Int) -> Trail {
  (start, end) = (from.mouth(exit), to.mouth(back))
  span = (end - start).length()
  lead = start + along(from.bearing(exit), span * 0.35)
  tail = end + along(to.bearing(back), span * 0.35)
  sway = along((end - start).bearing() + 90.0, span * (rng.float() * 0.2 - 0.1))
  bends = F64(rng.between(1, 2))
  points = List.filled_by(points_per_lane + 1, i => {
    t = F64(i) / F64(points_per_lane)
    middle = lead.mix(tail, t)
    curve = start.mix(lead, t).mix(middle, t).mix(middle.mix(tail.mix(end, t), t), t)
    curve + sway * ((pi * t).sin() * (pi * t * bends).sin())
  })

  Trail { points }
}
