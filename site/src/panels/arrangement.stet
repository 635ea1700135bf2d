// Where things go on the map, so as not to hide one another: the stubs, the mileages, the villages'
// names, the posts' badges and the carrier's cart. Sizes are in the sheet's units.
import ../district { District }
import ../land/land { Land, Site }
import ../land/point { Point, along }
import ../rules/roads { Step }
import ./sheet { Sheet }

pub const name_height = 16.0

// Fonts differ, so this errs on the wide side.
pub fn name_width(name: Str) -> F64 { name.bytes.sum(letter => letter_width(letter)) }

table letter_width(letter: u8) -> F64 {
  'A'..='Z' or 'm' or 'w'         => 12.0
  'f' or 'i' or 'l' or 'r' or 't' => 5.5
  else                            => 8.0
}

// The room that something takes up on the sheet.
data Footprint { middle: Point, size: Point }

// How much of the others' area it lies over.
fn Footprint.covers(self, others: [Footprint]) -> F64 {
  others.sum(other => {
    (reach, apart) = ((@size + other.size) / 2.0, @middle - other.middle)
    max(reach.x - apart.x.abs(), 0.0) * max(reach.y - apart.y.abs(), 0.0)
  })
}

pub const post_radius = 11.0

// A stub shrinks with the map, but the posts don't, so it has a least length on the sheet.
const stub_metres = 17.6
const shortest_stub = 26.0

// A stub stops this far from the middle of another place.
const stub_berth = post_radius + 3.0

// Where the stub of a lane that she hasn't walked ends. It goes only by the way that the lane sets
// off and by the places on the map, so it gives nothing else away.
pub fn stub_tip(land: Land, places: [Int], paper: Sheet, stub: Step) -> Point {
  site = land.sites[stub.place]
  (at, way) = (paper.spot(site.at), along(site.bearing(stub.exit)))
  var length = max(stub_metres * paper.scale, shortest_stub)
  for other in places {
    apart = paper.spot(land.sites[other].at) - at
    (ahead, aside) = (apart.x * way.x + apart.y * way.y, apart.x * way.y - apart.y * way.x)
    if ahead > 0.0 and aside.abs() < stub_berth {
      length = min(length, ahead - (stub_berth * stub_berth - aside * aside).sqrt())
    }
  }

  at + way * length
}

// A lane's mileage goes halfway along it.
pub fn mileage_spot(land: Land, paper: Sheet, road: Step) -> Point {
  line = land.middle_line(road.place, road.exit)
  paper.spot(line.at(line.length() / 2.0))
}

// One map, with its names laid out. A badge and the cart then fit in round all of it.
pub type Arrangement {
  paper: Sheet,
  sites: Map<Int, Site>,       // The places that are on it.
  marks: List<Footprint>,      // What can't move: the places, the mileages and the stubs.
  names: Map<Int, Footprint>,  // By village.
}

pub fn Arrangement.new(
  district: District,
  places: [Int],
  stubs: [Step],
  paper: Sheet,
) -> Arrangement {
  var map = Arrangement {
    paper,
    sites: Map.of(places, place => (place, district.land.sites[place])),
    marks: marks_on(district.land, places, stubs, paper),
    names: Map(),
  }

  // Each name chooses again once it has seen where the others went.
  for _ in 0..naming_passes {
    for place in places {
      if district.names.get(place) is some(name) { map.place_name(place, name) }
    }
  }

  map
}

fn Arrangement.spot_of(self, place: Int) -> Point { @paper.spot(@sites[place].at) }

// The room for a house or a post's letter, and for a mileage's one digit.
const place_size = Point { x: 18.0, y: 18.0 }
const mileage_size = Point { x: 10.0, y: 12.0 }

// A stub slants, so it's counted as a row of dots, at these shares of the way from its post's
// middle.
const stub_dots = [0.45, 0.6, 0.75, 0.9, 1.0]
const dot_size = Point { x: 4.0, y: 4.0 }

// A lane between two of the places has room kept for its mileage, even before she has walked it.
fn marks_on(land: Land, places: [Int], stubs: [Step], paper: Sheet) -> List<Footprint> {
  var marks = List<Footprint>()
  for stub in stubs {
    (at, tip) = (paper.spot(land.sites[stub.place].at), stub_tip(land, places, paper, stub))
    for share in stub_dots {
      marks.push(Footprint { middle: at.mix(tip, share), size: dot_size })
    }
  }

  for place in places {
    marks.push(Footprint { middle: paper.spot(land.sites[place].at), size: place_size })
    for exit, lane in land.exits[place] {
      if lane.to < place or not places.has(lane.to) { continue }
      middle = mileage_spot(land, paper, Step { place, exit })
      marks.push(Footprint { middle, size: mileage_size })
    }
  }

  marks
}

const naming_passes = 3

// Moves a village's name to the first choice that covers least.
fn Arrangement.place_name(edit self, village: Int, name: Str) {
  @names.swap_remove(village)

  // Another name can move out of the way, and a mark can't.
  others = @names.values()
  choices = choices_for(name, @sites[village], @paper)
  best = choices.min_by(choice => (choice.covers(@marks), choice.covers(others)))
    else panic("the sheet's margins leave room for a name")
  @names[village] = best
}

// How far down from the middle of its house the middle of a name goes.
const below_house = 18.0
const above_house = -20.0

// A name whose middle is this far above or below its house only just clears it.
const tightest = 17.1

// How far a name may slide to one side, as shares of its width.
const name_shifts = [0.0, -0.15, 0.15, -0.3, 0.3, -0.45, 0.45, -0.55, 0.55]

// Where a name could go, best first. The best is centred, on the side away from the lane. As a last
// resort, it's tucked in closer to its house.
fn choices_for(name: Str, site: Site, paper: Sheet) -> List<Footprint> {
  size = Point { x: name_width(name), y: name_height }
  is_lane_above = site.mouth(0).y < site.at.y
  sides = if is_lane_above { [below_house, above_house] } else { [above_house, below_house] }
  roomy = name_shifts.flat_map(shift => sides.map(y => Point { x: size.x * shift, y }))
  tucked =
    roomy.map(offset => Point { ..offset, y: if offset.y < 0.0 { -tightest } else { tightest } })
  (roomy + tucked)
    .map(offset => paper.spot(site.at) + offset)
    .filter(middle => size.x / 2.0 <= middle.x <= sheet.width - size.x / 2.0)
    .map(middle => Footprint { middle, size })
}

// How far the middle of a village's name is from its house.
pub fn Arrangement.name_offset(self, village: Int) -> Point {
  @names[village].middle - @spot_of(village)
}

pub const badge_radius = 7.0

// How far the middle of a badge is from the middle of its post, whose rim it just overlaps.
const badge_gap = 16.0

// How far round a badge may go from one lane to the next, best first.
const badge_shares = [0.5, 0.35, 0.65]

// How far a post's badge is from it. It goes between two of its lanes, wherever it covers least.
pub fn Arrangement.badge_offset(self, post: Int) -> Point {
  (site, at) = (@sites[post], @spot_of(post))
  others = (@marks + @names.values()).filter(other => other.middle != at)
  size = Point { x: badge_radius, y: badge_radius } * 2.0
  choices = badge_shares.flat_map(share => List.filled_by(site.exit_count, exit => Footprint {
    middle: at + along(site.bearing(exit) + share * 360.0 / F64(site.exit_count), badge_gap),
    size,
  }))

  best = choices.min_by(choice => choice.covers(others)) else panic("a post has lanes")
  best.middle - at
}

pub const cart_size = Point { x: 24.0, y: 22.0 }

// How far the middle of the cart is from the place that he has stopped at.
const parking_gap = 32.0

// A village's name takes up some of the room, so on a crowded map he draws up closer to its house.
const tight_gap = 24.0

// How far the cart is drawn from `at`, where he pulls up at the place `stop`. It would hide a
// post's letter or a village's house, so it stands to one side, wherever it covers least.
pub fn Arrangement.cart_offset(self, stop: Int, at: Point) -> Point {
  (spot, pulled_up) = (@spot_of(stop), @paper.spot(at))
  var choices = parking_round(spot, parking_gap, pulled_up)
  if @names.get(stop) is some(name) {
    choices.append(parking_round(spot, tight_gap, pulled_up))
    choices.retain(choice => choice.covers([name]) == 0.0)
  }

  names = @names.values()
  best = choices.min_by(choice => (choice.covers(@marks), choice.covers(names)))
    else panic("the sheet's margins leave room for the cart")
  best.middle - pulled_up
}

// Where the cart could stand on the sheet, this far from a spot. The nearest to him comes first.
fn parking_round(spot: Point, gap: F64, pulled_up: Point) -> List<Footprint> {
  List
    .filled_by(24, i => spot + along(15.0 * F64(i), gap))
    .filter(middle => cart_size.x / 2.0 <= middle.x <= sheet.width - cart_size.x / 2.0)
    .filter(middle => cart_size.y / 2.0 <= middle.y <= sheet.height - cart_size.y / 2.0)
    .map(middle => Footprint { middle, size: cart_size })
    .sorted_by(choice => (choice.middle - pulled_up).length())
}
