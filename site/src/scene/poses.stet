// Where the rambler stands and looks.
import ../land/land { Site }
import ../land/point { along }
import ./camera { Camera }

// She stands this many metres from the post, and looks straight at it.
const standing_distance = 6.3

// The lane that she faces is this many degrees to the right of the post. From there, no arm is
// end on.
const lane_offset = 42.0

pub fn bearing_to_face(site: Site, exit: Int) -> F64 {
  if site.exit_count == 1 { site.bearing(0) + 180.0 } else { site.bearing(exit) - lane_offset }
}

pub fn standing(site: Site, bearing: F64) -> Camera {
  Camera { at: site.at - along(bearing, standing_distance), bearing }
}
