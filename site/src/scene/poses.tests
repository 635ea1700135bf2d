import ../district { District }

test "every walk goes smoothly from one standing place to the next, and misses the posts" {
  land = District(:ramble, each(1..=3)).land
  for place, site in land.sites {
    for exit, lane in land.exits[place] {
      for facing in 0..site.exit_count {
        far = land.sites[lane.to]
        ahead = lane_ahead(far, lane.back)
        from = standing(site, bearing_to_face(site, facing))
        walk = plan_walk(from, land.trails[place][exit], far, ahead)
        var last = from
        for frame in 0..=150 {
          eye = walk.eye(F64(frame) / 150.0)
          expect (eye.at - last.at).length() < 1.2
          expect turn_between(last.bearing, eye.bearing).abs() < 8.0
          expect (eye.at - site.at).length() > 1.2 and (eye.at - far.at).length() > 1.2
          last = eye
        }

        expect (last.at - standing(far, bearing_to_face(far, ahead)).at).length() < 0.01
        expect turn_between(last.bearing, bearing_to_face(far, ahead)).abs() < 0.01
      }
    }
  }
}
