// Positions on the ground are in metres, with x to the east and y to the south, as on a map.
// Bearings are in degrees, clockwise from north.

pub data Point { x: F64 = 0.0, y: F64 = 0.0 }
pub Point is vector

// The point that's this far from the origin along a bearing.
pub fn along(bearing: F64, metres: F64 = 1.0) -> Point {
  Point { x: bearing.to_radians().sin(), y: -bearing.to_radians().cos() } * metres
}

pub fn Point.length(self) -> F64 { (@x * @x + @y * @y).sqrt() }
pub fn Point.bearing(self) -> F64 { @x.atan2(-@y).to_degrees().floor_mod(360.0) }
pub fn Point.mix(self, other: Point, share: F64) -> Point { self + (other - self) * share }

// As it's written in an SVG path.
pub fn Point.text(self) -> Text { "{@x.to_fixed(1)} {@y.to_fixed(1)}" }

// The smaller turn from one bearing to another, which is negative if it's to the left.
pub fn turn_between(from: F64, to: F64) -> F64 { (to - from + 180.0).floor_mod(360.0) - 180.0 }

pub fn mix_bearings(from: F64, to: F64, share: F64) -> F64 { from + turn_between(from, to) * share }

// A line through some points, such as the middle of a lane.
pub data Trail { points: List<Point> } where points.size >= 2

pub fn Trail.length(self) -> F64 {
  var metres = 0.0
  for i in 1..@points.size { metres += (@points[i] - @points[i - 1]).length() }
  metres
}

// The point that's this far along. Past either end, the trail goes straight on.
pub fn Trail.at(self, metres: F64) -> Point {
  var left = metres
  for i in 1..@points.size {
    span = (@points[i] - @points[i - 1]).length()
    if span > 0.0 and (left <= span or i == @points.size - 1) {
      return @points[i - 1].mix(@points[i], left / span)
    }

    left -= span
  }

  @points[@points.size - 1]
}

pub fn Trail.bearing_at(self, metres: F64) -> F64 {
  (@at(metres + 0.5) - @at(metres - 0.5)).bearing()
}

// The point that's `offset` metres to the right of the trail.
pub fn Trail.beside(self, metres: F64, offset: F64) -> Point {
  @at(metres) + along(@bearing_at(metres) + 90.0, offset)
}

pub fn Trail.reversed(self) -> Trail { Trail { points: @points.reversed() } }

// Cuts each corner, and leaves the two ends where they are.
pub fn Trail.rounded(self) -> Trail {
  var points: List<Point> = [@points[0]]
  for i in 1..@points.size {
    points.push(@points[i - 1].mix(@points[i], 0.25))
    points.push(@points[i - 1].mix(@points[i], 0.75))
  }

  points.push(@points[@points.size - 1])
  Trail { points }
}

expect turn_between(350.0, 10.0) == 20.0 and turn_between(10.0, 350.0) == -20.0
expect Point { x: 2.0 }.bearing() == 90.0 and Point { y: 2.0 }.bearing() == 180.0

test "a trail is measured round its corners, and goes straight on past its end" {
  trail = Trail { points: [Point {}, Point { x: 4.0 }, Point { x: 4.0, y: 2.0 }] }
  expect trail.length() == 6.0
  expect trail.at(5.0) == Point { x: 4.0, y: 1.0 } and trail.at(8.0) == Point { x: 4.0, y: 4.0 }
  expect (trail.beside(1.0, 3.0) - Point { x: 1.0, y: 3.0 }).length() < 0.001
}
