// The game that's being played, and the rambler's movements.
import ./land/point { mix_bearings }
import ./puzzle
import ./rules/ramble { Ramble }
import ./scene/camera { Camera }
import ./scene/poses
import ./scene/scenery
import ./scene/timer { Timer, ease }
import ./words

pub live district = puzzle.make(:stroll, 1)
pub live hedges = scenery.plant(@district.land)

pub var walker = Ramble(@district.posts, @district.start)
pub live site = @district.land.sites[@walker.at]

// The exit that she's looking down.
pub var facing = lane_ahead()

// Her eyes while she's on the move.
var moving_eye: Camera? = none
pub live eye = @moving_eye else poses.standing(@site, poses.bearing_to_face(@site, @facing))

pub fn name_of(place: Int) -> Text { words.place_name(@district, @walker, place) }

pub fn direction_of(place: Int, exit: Int) -> Text {
  words.compass(@district.land.sites[place].bearing(exit))
}

// This is straight on at a crossroads, and to the right at a fork.
fn lane_ahead() -> Int { (@walker.came_by + 2) % @walker.lanes().size }

// Steps round the post, to face the lane that's this many to the right.
pub action look(lanes: Int) {
  restart if running

  from = @eye.bearing
  @facing = (@facing + lanes).floor_mod(@site.exit_count)
  to = poses.bearing_to_face(@site, @facing)
  @moving_eye = poses.standing(@site, from)
  var clock = Timer(550.0)
  while await clock.next() is some(share) {
    @moving_eye = poses.standing(@site, mix_bearings(from, to, ease(share)))
  }

  @moving_eye = none
}
