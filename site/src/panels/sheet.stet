// Fits a district onto the sheet of paper that its map is drawn on.
import ../land/land { Land }
import ../land/point { Point }

pub const width = 420.0
pub const height = 400.0

// The margins leave room for the villages' names.
const margin = Point { x: 42.0, y: 34.0 }

pub data Sheet { middle: Point, scale: F64 }

pub fn fit(lanes: Land) -> Sheet {
  var low = lanes.sites[0].at, high = lanes.sites[0].at
  for site in lanes.sites {
    low = Point { x: min(low.x, site.at.x), y: min(low.y, site.at.y) }
    high = Point { x: max(high.x, site.at.x), y: max(high.y, site.at.y) }
  }

  room = Point { x: width, y: height } - margin * 2.0
  Sheet {
    middle: low.mix(high, 0.5),
    scale: min(room.x / (high.x - low.x), room.y / (high.y - low.y)),
  }
}

pub fn Sheet.spot(self, ground: Point) -> Point {
  (ground - @middle) * @scale + Point { x: width, y: height } / 2.0
}

pub fn Sheet.path(self, points: [Point]) -> Text {
  "M{points.map(point => @spot(point).text()).join("L")}"
}
