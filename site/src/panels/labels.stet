// Where the stubs, the villages' names, the posts' badges and the carrier's cart go on the map.
import ../district { District }
import ../land/land { Land, Site }
import ../land/point { Point, along }
import ../rules/roads { Step }
import ./sheet { Sheet }

pub const name_height = 16.0

// Fonts differ, so this errs on the wide side.
pub fn name_width(name: Str) -> F64 { name.bytes.sum(letter => letter_width(letter)) }

table letter_width(letter: u8) -> F64 {
  'A'..='Z' or 'm' or 'w'         => 12.0
  'f' or 'i' or 'l' or 'r' or 't' => 5.5
  else                            => 8.0
}

// The room that something takes up on the sheet.
data Footprint { middle: Point, size: Point }

// How much of the others' area it lies over.
fn Footprint.covers(self, others: [Footprint]) -> F64 {
  others.sum(other => {
    (reach, apart) = ((@size + other.size) / 2.0, @middle - other.middle)
    max(reach.x - apart.x.abs(), 0.0) * max(reach.y - apart.y.abs(), 0.0)
  })
}

pub const post_radius = 11.0

// A stub shrinks with the map, but the posts don't, so it has a least length on the sheet.
const stub_metres = 17.6
const shortest_stub = 26.0

// A stub stops this far from the middle of another place.
const stub_berth = post_radius + 3.0

// Where the stub of a lane that she hasn't walked ends. It goes only by the way that the lane sets
// off and by the places on the map, so it gives nothing else away.
pub fn stub_tip(land: Land, places: [Int], paper: Sheet, stub: Step) -> Point {
  site = land.sites[stub.place]
  (at, way) = (paper.spot(site.at), along(site.bearing(stub.exit)))
  var length = max(stub_metres * paper.scale, shortest_stub)
  for other in places {
    apart = paper.spot(land.sites[other].at) - at
    (ahead, aside) = (apart.x * way.x + apart.y * way.y, apart.x * way.y - apart.y * way.x)
    if ahead > 0.0 and aside.abs() < stub_berth {
      length = min(length, ahead - (stub_berth * stub_berth - aside * aside).sqrt())
    }
  }

  at + way * length
}

// The places, the mileages between them and the stubs.
fn marks_on(land: Land, places: [Int], stubs: [Step], paper: Sheet) -> List<Footprint> {
  var marks = List<Footprint>()
  for stub in stubs {
    (at, tip) = (paper.spot(land.sites[stub.place].at), stub_tip(land, places, paper, stub))
    for share in [0.45, 0.6, 0.75, 0.9, 1.0] {
      marks.push(Footprint { middle: at.mix(tip, share), size: Point { x: 4.0, y: 4.0 } })
    }
  }

  for place in places {
    marks.push(Footprint {
      middle: paper.spot(land.sites[place].at),
      size: Point { x: 18.0, y: 18.0 },
    })

    for exit, lane in land.exits[place] {
      if lane.to < place or not places.has(lane.to) { continue }
      line = land.middle_line(place, exit)
      middle = paper.spot(line.at(line.length() / 2.0))
      marks.push(Footprint { middle, size: Point { x: 10.0, y: 12.0 } })
    }
  }

  marks
}

// A name whose middle is this far above or below its house only just clears it.
const tightest = 17.1

// Where a name could go, best first. The best is centred, on the side away from the lane. As a last
// resort, it's tucked in closer to its house.
fn choices_for(name: Str, site: Site, paper: Sheet) -> List<Footprint> {
  size = Point { x: name_width(name), y: name_height }
  sides = if site.mouth(0).y < site.at.y { [18.0, -20.0] } else { [-20.0, 18.0] }
  roomy = [0.0, -0.15, 0.15, -0.3, 0.3, -0.45, 0.45, -0.55, 0.55].flat_map(
    shift => sides.map(y => Point { x: size.x * shift, y })
  )
  tucked =
    roomy.map(offset => Point { ..offset, y: if offset.y < 0.0 { -tightest } else { tightest } })
  (roomy + tucked)
    .map(offset => paper.spot(site.at) + offset)
    .filter(middle => size.x / 2.0 <= middle.x <= sheet.width - size.x / 2.0)
    .map(middle => Footprint { middle, size })
}

// For each village among `places`, how far the middle of its name is from its house. Each name
// takes the first choice that covers least, and then chooses again once it has seen where the
// others went.
pub fn place_names(
  district: District,
  places: [Int],
  stubs: [Step],
  paper: Sheet,
) -> Map<Int, Point> {
  marks = marks_on(district.land, places, stubs, paper)
  var taken = Map<Int, Footprint>(), offsets = Map<Int, Point>()
  for _ in 0..3 {
    for village in places {
      name = district.names.get(village) else continue
      site = district.land.sites[village]
      taken.swap_remove(village)

      // Another name can move out of the way, and a mark can't.
      names = taken.values()
      choices = choices_for(name, site, paper)
      best = choices.min_by(choice => (choice.covers(marks), choice.covers(names)))
        else panic("the sheet's margins leave room for a name")
      taken[village] = best
      offsets[village] = best.middle - paper.spot(site.at)
    }
  }

  offsets
}

fn names_on(district: District, places: [Int], stubs: [Step], paper: Sheet) -> Map<Int, Footprint> {
  var names = Map<Int, Footprint>()
  for village, offset in place_names(district, places, stubs, paper) {
    names[village] = Footprint {
      middle: paper.spot(district.land.sites[village].at) + offset,
      size: Point { x: name_width(district.names[village]), y: name_height },
    }
  }

  names
}

pub const badge_radius = 7.0

// How far the middle of a badge is from the middle of its post, whose rim it just overlaps.
const badge_gap = 16.0

// For each post among `places`, how far its badge would be from it. It goes between two of the
// post's lanes, wherever it covers least.
pub fn place_badges(
  district: District,
  places: [Int],
  stubs: [Step],
  paper: Sheet,
) -> Map<Int, Point> {
  marks = marks_on(district.land, places, stubs, paper)
    + names_on(district, places, stubs, paper).values()
  size = Point { x: badge_radius, y: badge_radius } * 2.0
  var offsets = Map<Int, Point>()
  for post in places {
    if district.names.has(post) { continue }
    site = district.land.sites[post]
    at = paper.spot(site.at)
    others = marks.filter(other => other.middle != at)
    choices = [0.5, 0.35, 0.65].flat_map(
      share => List.filled_by(site.exit_count, exit => Footprint {
        middle: at + along(site.bearing(exit) + share * 360.0 / F64(site.exit_count), badge_gap),
        size,
      })
    )

    best = choices.min_by(choice => choice.covers(others)) else panic("a post has lanes")
    offsets[post] = best.middle - at
  }

  offsets
}

pub const cart_size = Point { x: 24.0, y: 22.0 }

// How far the middle of the cart is from the place that he has stopped at.
const parking_gap = 32.0

// A village's name takes up some of the room, so on a crowded map he draws up closer to its house.
const tight_gap = 24.0

// How far the cart is drawn from `at`, where he pulls up at the place `stop`. It would hide a
// post's letter or a village's house, so it stands to one side, wherever it covers least.
pub fn park_cart(
  district: District,
  places: [Int],
  stubs: [Step],
  paper: Sheet,
  stop: Int,
  at: Point,
) -> Point {
  marks = marks_on(district.land, places, stubs, paper)
  by_village = names_on(district, places, stubs, paper)
  names = by_village.values()
  (spot, pulled_up) = (paper.spot(district.land.sites[stop].at), paper.spot(at))
  var choices = parking_round(spot, parking_gap, pulled_up)
  if by_village.get(stop) is some(name) {
    choices.append(parking_round(spot, tight_gap, pulled_up))
    choices.retain(choice => choice.covers([name]) == 0.0)
  }

  best = choices.min_by(choice => (choice.covers(marks), choice.covers(names)))
    else panic("the sheet's margins leave room for the cart")
  best.middle - pulled_up
}

// Where the cart could stand on the sheet, this far from a spot. The nearest to him comes first.
fn parking_round(spot: Point, gap: F64, pulled_up: Point) -> List<Footprint> {
  List
    .filled_by(24, i => spot + along(15.0 * F64(i), gap))
    .filter(middle => cart_size.x / 2.0 <= middle.x <= sheet.width - cart_size.x / 2.0)
    .filter(middle => cart_size.y / 2.0 <= middle.y <= sheet.height - cart_size.y / 2.0)
    .map(middle => Footprint { middle, size: cart_size })
    .sorted_by(choice => (choice.middle - pulled_up).length())
}
