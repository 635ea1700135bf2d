// Where the rambler stands and looks.
import ../land/land { Site }
import ../land/point { Point, Trail, along, turn_between }
import ./camera { Camera }
import ./timer { ease }

// She stands this many metres from the post, and looks straight at it.
const standing_distance = 6.3

// The lane that she faces is this many degrees to the right of the post. From there, no arm is
// end on.
const lane_offset = 42.0

// The lane that she faces when she arrives: straight on at a crossroads, and to the right at a
// fork.
pub fn lane_ahead(site: Site, came_by: Int) -> Int { (came_by + 2) % site.exit_count }

pub fn bearing_to_face(site: Site, exit: Int) -> F64 {
  if site.exit_count == 1 { site.bearing(0) + 180.0 } else { site.bearing(exit) - lane_offset }
}

pub fn standing(site: Site, bearing: F64) -> Camera {
  Camera { at: site.at - along(bearing, standing_distance), bearing }
}

// A walk from one standing place to the next, which ends with her looking at `post`.
pub data Walk { path: Trail, first_bearing: F64, post: Point }

pub fn plan_walk(from: Camera, lane: Trail, to: Site, facing: Int) -> Walk {
  end = standing(to, bearing_to_face(to, facing))
  path = Trail { points: [from.at] + lane.points + [end.at] }
  Walk { path: path.rounded().rounded(), first_bearing: from.bearing, post: to.at }
}

// Her eyes when `share` of the walk's time has gone. If the lane is behind her, she begins to turn
// round before she sets off.
pub fn Walk.eye(self, share: F64) -> Camera {
  swing = turn_between(@looking_ahead(0.0).bearing, @first_bearing)
  delay = swing.abs() / 180.0 * 0.2
  eye = @looking_ahead(@path.length() * ease((share - delay) / (1.0 - delay)))
  Camera { ..eye, bearing: eye.bearing + swing * (1.0 - ease(share / (0.25 + delay))) }
}

// She looks a few steps up the lane, until the next post catches her eye.
fn Walk.looking_ahead(self, metres: F64) -> Camera {
  at = @path.at(metres)
  ahead = @path.at(min(metres + 8.0, @path.length()))
  target = ahead.mix(@post, ease((metres - @path.length() + 18.0) / 12.0))
  Camera { at, bearing: (target - at).bearing() }
}
