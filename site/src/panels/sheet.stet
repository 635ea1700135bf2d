// Fits some places onto the sheet of paper that the map is drawn on.
import ../land/point { Point }

pub const width = 420.0
pub const height = 380.0

// The margins leave room for the villages' names.
const margin = Point { x: 42.0, y: 36.0 }

pub data Sheet { middle: Point, scale: F64 }

// A map of only a place or two is drawn no larger than this.
const largest_scale = 2.1

pub fn fit(places: [Point]) -> Sheet {
  require not places.is_empty()

  var low = places[0], high = places[0]
  for place in places {
    low = Point { x: min(low.x, place.x), y: min(low.y, place.y) }
    high = Point { x: max(high.x, place.x), y: max(high.y, place.y) }
  }

  room = Point { x: width, y: height } - margin * 2.0
  crowding = max((high.x - low.x) / room.x, (high.y - low.y) / room.y)
  Sheet { middle: low.mix(high, 0.5), scale: 1.0 / max(crowding, 1.0 / largest_scale) }
}

pub fn Sheet.mix(self, other: Sheet, share: F64) -> Sheet {
  Sheet { middle: @middle.mix(other.middle, share), scale: @scale + (other.scale - @scale) * share }
}

pub fn Sheet.spot(self, ground: Point) -> Point {
  (ground - @middle) * @scale + Point { x: width, y: height } / 2.0
}

pub fn Sheet.path(self, points: [Point]) -> Text {
  "M{points.map(point => @spot(point).text()).join("L")}"
}

test "the farthest places come just inside the margins" {
  paper = fit([Point { x: -100.0 }, Point { x: 236.0, y: 100.0 }])
  expect paper.spot(Point { x: -100.0 }) == Point { x: 42.0, y: 140.0 }
  expect paper.spot(Point { x: 236.0, y: 100.0 }) == Point { x: 378.0, y: 240.0 }
}
