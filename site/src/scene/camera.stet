// Perspective. The picture's origin is on the horizon, straight ahead, and its y points down.
import ../land/point { Point, along }

pub const half_width = 500.0
pub const eye_height = 1.6

// At a depth of one metre, a metre is this long in the picture.
const focal_length = 560.0

// The ground is cut off this close to the eye, well below the bottom of the picture.
const nearest = 0.5

pub data Camera { at: Point, bearing: F64 }

// Where something on the ground is, in metres to the right of the line of sight and along it.
pub data Sighting { side: F64, depth: F64 }

pub fn Camera.sight(self, point: Point) -> Sighting {
  (ahead, offset) = (along(@bearing), point - @at)
  Sighting {
    side: offset.y * ahead.x - offset.x * ahead.y,
    depth: offset.x * ahead.x + offset.y * ahead.y,
  }
}

// How long a metre looks there.
pub fn Sighting.scale(self) -> F64 { focal_length / max(@depth, nearest) }

pub fn Sighting.in_picture(self, height: F64 = 0.0) -> Point {
  Point { x: @side, y: eye_height - height } * @scale()
}

// Where something as far off as a cloud appears across the picture, if it's in front at all.
pub fn Camera.skyline(self, bearing: F64) -> F64? {
  seen = @sight(@at + along(bearing, 1000.0))
  if seen.depth > 300.0 { seen.in_picture().x } else { none }
}

// The SVG path of a shape that lies flat on the ground, without the part that's behind the eye.
pub fn Camera.ground_path(self, outline: [Point]) -> Text {
  seen = outline.map(point => @sight(point))
  var corners = List<Point>()
  for i, corner in seen {
    next = seen[(i + 1) % seen.size]
    if corner.depth >= nearest { corners.push(corner.in_picture()) }
    if (corner.depth >= nearest) != (next.depth >= nearest) {
      share = (nearest - corner.depth) / (next.depth - corner.depth)
      side = corner.side + (next.side - corner.side) * share
      corners.push(Sighting { side, depth: nearest }.in_picture())
    }
  }

  if corners.is_empty() { "" } else { "M{corners.map(corner => corner.text()).join("L")}Z" }
}

test "what's to the right looks to the right, and half the size at twice the depth" {
  facing_east = Camera { at: Point { x: 1.0 }, bearing: 90.0 }
  expect facing_east.sight(Point { x: 8.0, y: 2.0 }).in_picture().text() == "160.0 128.0"
  expect facing_east.sight(Point { x: 15.0, y: 2.0 }).in_picture().text() == "80.0 64.0"
}

test "the ground behind the eye is cut away" {
  facing_north = Camera { at: Point {}, bearing: 0.0 }
  ahead = [Point { y: -4.0 }, Point { x: 1.0, y: 3.0 }, Point { x: -1.0, y: 3.0 }]
  expect facing_north.ground_path(ahead) == "M0.0 224.0L560.0 1792.0L-560.0 1792.0Z"
  expect facing_north.ground_path(ahead[1..]) == ""
}
