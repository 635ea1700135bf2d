// Plants the hedges, builds the villages, and works out which of it all can be seen.
import random { Rng }
import ../land/land { Land, Site, clearing_radius }
import ../land/point { Point, Trail, along, turn_between }
import ./camera { Camera, half_width }
import ./sprites { Sprite }

// A sign is a junction's post or a village's name board.
pub type Subject = cutout(Sprite) | sign(place: Int)

fn Subject.reach(self) -> F64 {
  match self {
    :cutout(sprite) => sprite.reach
    :sign(_) => 3.3
  }
}

pub data Prop { id: Int, subject: Subject, at: Point, size: F64 = 1.0, is_mirrored: Bool = false }

// The ground of one lane or clearing, as the outlines of its three coats.
pub data Patch { centre: Point, verge: List<Point>, road: List<Point>, turf: List<Point> }

pub data Scenery { props: List<Prop> = [], patches: List<Patch> = [] }

// These are metres from the middle of a lane.
const road_edge = 1.5
const verge_edge = 2.7
const hedge_line = 4.0

pub const sight_range = 64.0

// Flowers and pebbles are too small to be worth drawing from any farther than this.
const detail_range = 22.0

pub fn plant(land: Land) -> Scenery {
  var rng = random.new(0)
  var scenery = Scenery {}
  for place, site in land.sites {
    scenery.props.push(Prop { id: scenery.props.size, subject: :sign(place), at: site.at })
    scenery.add_clearing(edit rng, site)
    if site.exit_count == 1 { scenery.add_village(edit rng, site) }
    for exit, lane in land.exits[place] {
      if place < lane.to { scenery.add_lane(edit rng, land.trails[place][exit]) }
    }
  }

  scenery
}

fn Scenery.add(edit self, edit rng: Rng, choices: [Sprite], at: Point) {
  subject = Subject.cutout(choices[rng.below(choices.size)])
  size = 0.92 + rng.float() * 0.2
  @props.push(Prop { id: @props.size, subject, at, size, is_mirrored: rng.chance(0.5) })
}

fn Scenery.add_lane(edit self, edit rng: Rng, trail: Trail) {
  steps = (trail.length() / 1.7).to_int_clamped(1, 100)
  marks = List.filled_by(steps + 1, i => trail.length() * F64(i) / F64(steps))
  for metres in marks {
    for side in [-1.0, 1.0] {
      @add(edit rng, sprites.hedges, trail.beside(metres, side * hedge_line))
      if rng.chance(0.5) {
        @add(edit rng, sprites.flowers, trail.beside(metres, side * 1.95))
      }
    }

    @add(edit rng, [:pebbles], trail.beside(metres, rng.float() * 2.0 - 1.0))
  }

  oak_side = if rng.chance(0.5) { 8.0 } else { -8.0 }
  @add(edit rng, [:oak], trail.beside(trail.length() * (0.3 + rng.float() * 0.4), oak_side))

  // The road runs on into the clearing at each end, so that there's no seam.
  overrun = [-4.0] + marks + [trail.length() + 4.0]
  @patches.push(Patch {
    centre: trail.at(trail.length() / 2.0),
    verge: band(trail, overrun, verge_edge),
    road: band(trail, overrun, road_edge),
    turf: band(trail, marks, 0.2),
  })
}

fn Scenery.add_clearing(edit self, edit rng: Rng, site: Site) {
  for i in 0..36 {
    bearing = site.first_bearing + 10.0 * F64(i)
    if any exit in 0..site.exit_count { turn_between(site.bearing(exit), bearing).abs() < 29.0 } {
      continue
    }

    // A village's hedge stands well back, behind its houses.
    is_set_back = site.exit_count == 1 and 10 <= i <= 26
    radius = if is_set_back { 17.0 } else { clearing_radius + 1.0 }
    @add(edit rng, sprites.hedges, site.at + along(bearing, radius))
    if is_set_back {
      @add(edit rng, sprites.hedges, site.at + along(bearing + 5.0, radius))
    }

    @add(edit rng, sprites.flowers, site.at + along(bearing, 6.0 + rng.float() * 1.0))
    @add(edit rng, [:pebbles], site.at + along(bearing, 1.6 + rng.float() * 3.0))
  }

  for i in 0..3 {
    @add(edit rng, [:buttercups], site.at + along(120.0 * F64(i), 0.55))
  }

  verge = if site.exit_count == 1 { 16.0 } else { clearing_radius - 0.3 }
  @patches.push(Patch {
    centre: site.at,
    verge: disc(site.at, verge),
    road: disc(site.at, 5.2),
    turf: disc(site.at, 1.1),
  })
}

fn Scenery.add_village(edit self, edit rng: Rng, site: Site) {
  back = site.first_bearing + 180.0
  @add(edit rng, [:church], site.at + along(back + F64(rng.between(-14, 14)), 15.5))
  for side in [-1.0, 1.0] {
    @add(edit rng, [:thatched_cottage, :brick_cottage], site.at + along(back + side * 46.0, 12.0))
    @add(edit rng, [:oak], site.at + along(back + side * 42.0, 19.0))
  }
}

// This and `disc` both go clockwise, so that where they overlap in one path, there's no hole.
fn band(trail: Trail, marks: [F64], reach: F64) -> List<Point> {
  marks.map(metres => trail.beside(metres, -reach))
    + marks.reversed().map(metres => trail.beside(metres, reach))
}

fn disc(centre: Point, radius: F64) -> List<Point> {
  List.filled_by(36, i => centre + along(10.0 * F64(i), radius))
}

// The lanes and clearings whose ground may be in view.
pub fn Scenery.patches_near(self, eye: Camera) -> List<Patch> {
  @patches.filter(patch => {
    seen = eye.sight(patch.centre)
    (patch.centre - eye.at).length() < sight_range + 10.0 and seen.side.abs() < seen.depth + 38.0
  })
}

// A prop as it appears: where its foot is, and how long a metre of it is.
pub data SeenProp {
  key id: Int,
  subject: Subject,
  foot: Point,
  scale: F64,
  range: F64,
  is_mirrored: Bool,
}

// The props in view, from the farthest to the nearest, which is the order to paint them in.
pub fn Scenery.props_in_view(self, eye: Camera, traffic: Prop?) -> List<SeenProp> {
  var props = @props.filter_map(prop => prop.seen_from(eye))
  if traffic?.seen_from(eye) is some(prop) { props.push(prop) }
  props.sort_by(prop => prop.range)
  without_hidden(props).reversed()
}

fn Prop.seen_from(self, eye: Camera) -> SeenProp? {
  range = (@at - eye.at).length()
  if range > sight_range or (range > detail_range and @subject.reach() < 1.0) { return none }
  seen = eye.sight(@at)
  foot = seen.in_picture()
  scale = seen.scale() * @size
  if seen.depth < 1.0 or foot.x.abs() - @subject.reach() * scale > half_width { return none }
  SeenProp { id: @id, subject: @subject, foot, scale, range, is_mirrored: @is_mirrored }
}

const strip_count = 100

// Most of what's in range is behind a hedge, and painting it would only slow the frames. This takes
// props from the nearest outward, and notes the range of the first hedge in each upright strip.
fn without_hidden(props: [SeenProp]) -> List<SeenProp> {
  var hedge_ranges = List.filled(strip_count, sight_range)
  var shown = List<SeenProp>()
  for prop in props {
    (left, right) = strips_under(prop, prop.subject.reach())
    is_tall = prop.subject is :cutout(:oak) | :cutout(:church)
    if not is_tall and hedge_ranges[left..=right].all(range => range < prop.range * 0.8) {
      continue
    }

    shown.push(prop)
    if prop.subject is :cutout(sprite) and sprites.hedges.has(sprite) {
      (from, to) = strips_under(prop, 1.2)
      for strip in from..=to { hedge_ranges[strip] = min(hedge_ranges[strip], prop.range) }
    }
  }

  shown
}

fn strips_under(prop: SeenProp, reach: F64) -> (Int, Int) {
  spread = reach * prop.scale
  (strip_at(prop.foot.x - spread), strip_at(prop.foot.x + spread))
}

fn strip_at(x: F64) -> Int {
  ((x / half_width + 1.0) / 2.0 * F64(strip_count)).to_int_clamped(0, strip_count - 1)
}
