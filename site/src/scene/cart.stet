// The carrier's cart on a journey, and the view from just behind it.
import ../land/land { Land, Site }
import ../land/point { Point, Trail, along }
import ../rules/roads { Step }
import ./camera { Camera }
import ./scenery { Prop }

// She follows this many metres behind.
const gap = 7.5

const tick_milliseconds = 100.0

// `marks` has how far along the path the cart is at each tick.
pub data Drive { path: Trail, marks: List<F64> }

pub fn plan_drive(land: Land, steps: [Step]) -> Drive {
  require not steps.is_empty()

  start = land.sites[steps[0].place]
  var points: List<Point> = [start.at + along(start.bearing(0), 2.0)]
  for i, step in steps {
    points.extend(land.trails[step.place][step.exit].points)
    lane = land.exits[step.place][step.exit]
    site = land.sites[lane.to]
    if steps.get(i + 1) is some(next) {
      points.extend(round_the_post(site, lane.back, next.exit))
    } else {
      // He pulls up to one side, so that the sign can be seen.
      points.push(site.at + along(site.bearing(lane.back) + 65.0, 2.7))
    }
  }

  path = Trail { points }.rounded().rounded()
  Drive { path, marks: pace(land, path) }
}

// He cuts the corner, or goes right round the post if it sends him back the way he came.
fn round_the_post(site: Site, way_in: Int, way_out: Int) -> List<Point> {
  bearing = site.bearing(way_in)
  if way_in == way_out {
    return [70.0, 140.0, 220.0, 290.0].map(sweep => site.at + along(bearing + sweep, 4.0))
  }

  sweep = (site.bearing(way_out) - bearing).floor_mod(360.0)
  [site.at + along(bearing + if sweep < 181.0 { sweep / 2.0 } else { sweep / 2.0 + 180.0 }, 3.0)]
}

// He trots along the lanes, and slows down to read each post.
fn pace(land: Land, path: Trail) -> List<F64> {
  length = path.length()
  var marks = List<F64>(), metres = gap
  while metres < length {
    marks.push(metres)
    at = path.at(metres - gap / 2.0)
    to_nearest =
      land.sites.map(site => (site.at - at).length()).min() else panic("a district has places")
    metres += (to_nearest * 0.2).clamp(1.2, 3.0)
  }

  marks + [length]
}

pub fn Drive.milliseconds(self) -> F64 { F64(@marks.size) * tick_milliseconds }

// How far along the path the cart is when `share` of the time has gone.
pub fn Drive.metres(self, share: F64) -> F64 {
  ticks = share * F64(@marks.size - 1)
  tick = ticks.floor().to_int_clamped(0, @marks.size - 2)
  @marks[tick] + (@marks[tick + 1] - @marks[tick]) * (ticks - F64(tick))
}

pub fn Drive.eye(self, metres: F64) -> Camera {
  at = @path.at(metres - gap)
  Camera { at, bearing: (@path.at(metres) - at).bearing() }
}

// It jolts a little as it goes.
pub fn Drive.cart(self, metres: F64) -> Prop {
  Prop { id: -1, subject: :cutout(:cart), at: @path.at(metres), size: 1.0 + 0.012 * metres.sin() }
}
