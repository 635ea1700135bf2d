import ../district { District }
import ../rules/posts { Posts }
import ../rules/rounds

test "the cart keeps clear of the signs and pulls up at the journey's end, right or wrong" {
  district = District(:trek, each(1..=5))
  is_after_gale = each(true, false)
  standing = if is_after_gale { district.posts } else { Posts(district.posts.signage) }
  for journey in rounds.drive_round(standing, district.round) {
    drive = plan_drive(district.land, journey.steps)
    for frame in 0..=400 {
      at = drive.cart(drive.metres(F64(frame) / 400.0)).at
      expect district.land.sites.all(site => (site.at - at).length() > 1.5)
    }

    expect (drive.cart(drive.metres(1.0)).at - district.land.sites[journey.end].at).length() < 4.0
  }
}
