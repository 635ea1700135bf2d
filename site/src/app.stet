import ./puzzle
import ./scene/lane_view { LaneView }
import ./scene/poses
import ./scene/scenery

live district = puzzle.make(:stroll, 1)
live hedges = scenery.plant(@district.land)

view Page() {
  site = @district.land.sites[0]
  eye = poses.standing(site, poses.bearing_to_face(site, 0))

  <main><LaneView eye={eye} scenery={@hedges} label="The lanes"/></main>
}
