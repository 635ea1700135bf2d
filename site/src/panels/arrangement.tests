import ../outing { Outing }
import ../rules/roads { Step }
import ../scene/cart
import ../walks { explore, grand_tour }

// Something that's drawn on the map, as a box round it.
data Mark { what: Text, low: Point, high: Point }

fn mark(what: Str, middle: Point, width: F64, height: F64) -> Mark {
  half = Point { x: width, y: height } / 2.0
  Mark { what, low: middle - half, high: middle + half }
}

fn touch(a: Mark, b: Mark) -> Bool {
  a.low.x < b.high.x and b.low.x < a.high.x and a.low.y < b.high.y and b.low.y < a.high.y
}

// The lanes from these places, apart from the ones that she has walked either way.
fn stubs_of(district: District, places: [Int], walked: [Step]) -> List<Step> {
  var stubs = List<Step>()
  for place in places {
    for exit, lane in district.land.exits[place] {
      (out, back) = (Step { place, exit }, Step { place: lane.to, exit: lane.back })
      if not walked.has(out) and not walked.has(back) { stubs.push(out) }
    }
  }

  stubs
}

// The stubs that a map of these places has, however many lanes she has walked between them.
fn ways_off(district: District, places: [Int]) -> List<Step> {
  stubs_of(district, places, [])
    .filter(step => not places.has(district.land.exits[step.place][step.exit].to))
}

// What would make a name, a mileage or a stub hard to read, on a map of these places.
fn faults(district: District, places: [Int], stubs: [Step]) -> List<Text> {
  paper = sheet.fit(places.map(place => district.land.sites[place].at))
  arranged = Arrangement(district, places, stubs, paper)
  var marks = List<Mark>(), names = List<Mark>(), found = List<Text>()

  // The mileages that she'll add by walking between these places.
  var to_come = List<Mark>()
  for place in places {
    spot = paper.spot(district.land.sites[place].at)
    marks.push(mark("place {place}", spot, 16.0, 16.0))
    for exit, lane in district.land.exits[place] {
      if not places.has(lane.to) { continue }
      line = district.land.middle_line(place, exit)
      figure = mark("a mileage", paper.spot(line.at(line.length() / 2.0)), 8.0, 10.0)
      if stubs.has(Step { place, exit }) or stubs.has(Step { place: lane.to, exit: lane.back }) {
        to_come.push(figure)
      } else {
        marks.push(figure)
      }
    }

    name = district.names.get(place) else continue
    names.push(mark(name, spot + arranged.name_offset(place), name_width(name), name_height))
    if not touch(names[names.size - 1], mark("", spot, 8.0, 32.0)) {
      found.push("{name} isn't just above or below its house")
    }
  }

  for stub in stubs {
    post = paper.spot(district.land.sites[stub.place].at)
    tip = stub_tip(district.land, places, paper, stub)
    is_blocked =
      places.any(other => (paper.spot(district.land.sites[other].at) - tip).length() < 14.1)
    if (tip - post).length() < 24.0 and not is_blocked { found.push("a stub is too short") }
    for tenths in 0..=10 {
      rim = post + along((tip - post).bearing(), 13.5)
      ink = mark("a stub", rim.mix(tip, F64(tenths) / 10.0), 2.4, 2.4)
      if (marks + names).first_where(other => touch(ink, other)) is some(other) {
        found.push("a stub is over {other.what}")
      }
    }
  }

  for i, name in names {
    for other in marks + to_come + names[..i] {
      if touch(name, other) { found.push("{name.what} is over {other.what}") }
    }

    if name.low.x < 0.0
        or name.low.y < 0.0
        or name.high.x > sheet.width
        or name.high.y > sheet.height {
      found.push("{name.what} is off the sheet")
    }
  }

  found
}

test "in every district, the names and the stubs stay clear of all else as the map grows" {
  set_time_limit(300s)
  is_tour = each(true, false)
  outing = each(Outing.stroll, Outing.ramble, Outing.trek, Outing.expedition)
  var spoiled = List<Text>()
  for number in 1..=999 {
    district = District(outing, number)
    var places: List<Int> = [district.start.place]
    steps = [district.start]
      + if is_tour { grand_tour(district) } else { explore(district, number, 60) }
    for i, step in steps {
      if places.has(step.place) { continue }
      places.push(step.place)
      if faults(district, places, stubs_of(district, places, steps[..i])).first() is some(fault) {
        spoiled.push("No. {number}: {fault}")
        break
      }
    }
  }

  expect spoiled == []
}

// What's wrong with the cart's place, on a map of these places, once he has come down a lane.
fn cart_faults(district: District, places: [Int], last_step: Step) -> List<Text> {
  paper = sheet.fit(places.map(place => district.land.sites[place].at))
  stop = district.land.exits[last_step.place][last_step.exit].to
  path = cart.plan_drive(district.land, [last_step]).path
  end = path.at(path.length())
  arranged = Arrangement(district, places, ways_off(district, places), paper)
  parked = paper.spot(end) + arranged.cart_offset(stop, end)
  body = mark("the cart", parked, cart_size.x, cart_size.y)
  var found = List<Text>()
  for place in places {
    spot = paper.spot(district.land.sites[place].at)
    if not district.names.has(place) and touch(body, mark("", spot, 14.0, 16.0)) {
      found.push("at {stop} it's over the letter of post {place}")
    }

    if district.names.has(stop) and touch(body, mark("", spot, 17.5, 17.5)) {
      found.push("at {stop} it's over place {place}")
    }

    if place == stop and (parked - spot).length() > 36.0 { found.push("it's far from {stop}") }
  }

  if district.names.get(stop) is some(name) {
    middle = paper.spot(district.land.sites[stop].at) + arranged.name_offset(stop)
    if touch(body, mark(name, middle, name_width(name), name_height)) {
      found.push("at {stop} it's over the name")
    }
  }

  if body.low.x < 0.0
      or body.low.y < 0.0
      or body.high.x > sheet.width
      or body.high.y > sheet.height {
    found.push("at {stop} it's off the sheet")
  }

  found
}

test "wherever he stops in any district, the cart is close by, and hides no letter, nor his village" {
  set_time_limit(300s)
  outing = each(Outing.stroll, Outing.ramble, Outing.trek, Outing.expedition)
  var spoiled = List<Text>()
  for number in 1..=999 {
    district = District(outing, number)
    everywhere = List.filled_by(district.land.sites.size, place => place)
    for stop, lanes in district.land.exits {
      way_in = lanes[number % lanes.size]

      // He's only sent for once every post is on the map. It may have few villages, or all.
      fewest = everywhere.filter(
        place => not district.names.has(place) or [district.start.place, stop].has(place)
      )
      for places in [fewest, everywhere] {
        for fault in cart_faults(district, places, Step { place: way_in.to, exit: way_in.back }) {
          spoiled.push("No. {number}: {fault}")
        }
      }
    }
  }

  expect spoiled == []
}

test "the names stay clear of the posts and all else, as the carrier adds villages to the map" {
  set_time_limit(300s)
  outing = each(Outing.stroll, Outing.ramble, Outing.trek, Outing.expedition)
  var spoiled = List<Text>()
  for number in 1..=999 {
    district = District(outing, number)
    var places = [district.start.place] + List.filled_by(outing.junctions, post => post)
    stubs = ways_off(district, places)
    for village in district.round {
      if not places.has(village) { places.push(village) }
      spoiled.extend(faults(district, places, stubs).map(fault => "No. {number}: {fault}"))
    }
  }

  expect spoiled == []
}

// Whether a badge that's drawn here would hide any of the mark.
fn hides(badge: Point, other: Mark) -> Bool {
  nearest = Point {
    x: badge.x.clamp(other.low.x, other.high.x),
    y: badge.y.clamp(other.low.y, other.high.y),
  }

  (nearest - badge).length() < badge_radius
}

test "on every district's full map, a badge is nearest its own post, and hides no letter or figure" {
  set_time_limit(300s)
  outing = each(Outing.stroll, Outing.ramble, Outing.trek, Outing.expedition)
  var spoiled = List<Text>()
  for number in 1..=999 {
    district = District(outing, number)
    places = List.filled_by(district.land.sites.size, place => place)
    paper = sheet.fit(district.land.sites.map(site => site.at))
    spots = district.land.sites.map(site => paper.spot(site.at))
    var lettering = spots[..outing.junctions].map(spot => mark("a letter", spot, 12.0, 12.0))
    arranged = Arrangement(district, places, [], paper)
    for village, name in district.names {
      middle = spots[village] + arranged.name_offset(village)
      lettering.push(mark(name, middle, name_width(name), name_height))
    }

    for place, lanes in district.land.exits {
      for exit in 0..lanes.size {
        line = district.land.middle_line(place, exit)
        lettering.push(mark("a mileage", paper.spot(line.at(line.length() / 2.0)), 8.0, 10.0))
      }
    }

    for post in 0..outing.junctions {
      at = spots[post] + arranged.badge_offset(post)
      expect places.min_by(place => (spots[place] - at).length()) == post
      if lettering.first_where(other => hides(at, other)) is some(other) {
        spoiled.push("No. {number}: post {post}'s is over {other.what}")
      }
    }
  }

  expect spoiled == []
}

// The mileages are drawn over all else, each with an outline of bare paper.
test "on every district's full map, no mileage hides a post's letter or another mileage" {
  set_time_limit(300s)
  outing = each(Outing.stroll, Outing.ramble, Outing.trek, Outing.expedition)
  var spoiled = List<Text>()
  for number in 1..=999 {
    district = District(outing, number)
    paper = sheet.fit(district.land.sites.map(site => site.at))
    var lettering = district.land.sites[..outing.junctions].map(
      site => mark("a letter", paper.spot(site.at), 12.0, 12.0)
    )
    for place, lanes in district.land.exits {
      for exit, lane in lanes {
        if lane.to < place { continue }
        line = district.land.middle_line(place, exit)
        figure = mark("a mileage", paper.spot(line.at(line.length() / 2.0)), 11.0, 14.0)
        if lettering.first_where(other => touch(figure, other)) is some(other) {
          spoiled.push("No. {number}: a mileage is over {other.what}")
        }

        lettering.push(figure)
      }
    }
  }

  expect spoiled == []
}
