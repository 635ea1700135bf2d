// Makes a whole district from its size and its number. The same two always give the same district.
import random { Rng }
import ./land/grid
import ./land/land { Land, lay_out }
import ./outing { Going, Outing }
import ./rules/clues { Clue }
import ./rules/evidence { Sort }
import ./rules/gale { Gust }
import ./rules/posts { Posts }
import ./rules/roads { Roads, Step }
import ./rules/rounds
import ./rules/signage { Signage }

pub type Number = Int where 1 <= it <= 999, "Districts are numbered from 1 to 999."

pub type District {
  pub readonly outing: Outing,
  pub readonly land: Land,
  pub readonly posts: Posts,           // As the gale left them.
  pub readonly names: Map<Int, Text>,  // The villages' names.
  pub readonly start: Step,            // The rambler has just walked this lane, out of a village.
  pub readonly round: List<Int>,       // The villages that the carrier calls at.
}
  // The map and the cards show the very lanes that the figures were measured along.
  claim @land.exits == @posts.signage.roads.exits
  // The brief's third rule, and more: every post is settled, whether or not it's turned.
  claim is_settled_throughout(@posts.signage)
  // This doesn't go by the tables in outing.stet, so that a slip in them can't weaken it.
  claim if @outing == :expedition {
    has_two_with_one_turned(@posts, :route) and has_two_with_one_turned(@posts, :neither)
  } else {
    has_clues_throughout(@posts.signage)
  }
  claim rounds.is_full_round(@posts.signage, @round)

spec fn has_clues_throughout(signage: Signage) -> Bool {
  every place in 0..signage.roads.size() {
    signage.roads.is_village(place) or any clue: Clue { clues.is_clue(signage, place, clue) }
  }
}

spec fn is_settled_throughout(signage: Signage) -> Bool {
  every place in 0..signage.roads.size() {
    signage.roads.is_village(place) or evidence.is_settled(signage, :every_lane, place)
  }
}

proof fn clues_settle_all(signage: Signage) {
  claim if has_clues_throughout(signage) { is_settled_throughout(signage) }

  if has_clues_throughout(signage) {
    prove every place in 0..signage.roads.size() {
      signage.roads.is_village(place) or evidence.is_settled(signage, :every_lane, place)
    } by {
      evidence.needs_no_help(signage, :every_lane, place)
    }
  }
}

// Whether at least two posts are of this sort, and at least one of those is turned.
fn has_two_with_one_turned(posts: Posts, sort: Sort) -> Bool {
  signage = posts.signage
  of_sort = List.filled_by(signage.roads.size(), place => place).filter(place => {
    not signage.roads.is_village(place) and evidence.sort_of(signage, place) == sort
  })

  of_sort.size >= 2 and of_sort.any(place => posts.turns[place] != 0)
}

// No two begin with the same letter, so they're easy to tell apart at a glance.
const village_names: List<Text> = [
  "Ashby", "Bramley", "Cobham", "Dunmow", "Elstow", "Foxton", "Goring", "Hatch", "Ickford",
  "Kersey", "Lydden", "Marden", "Nettlebed", "Oakley", "Pluckley", "Quarley", "Ripple", "Sandon",
  "Tilty", "Ugley", "Wendle", "Yarnton",
]

// Not every try makes a good district, but the tests show that each number soon comes to one.
pub fn District.new(outing: Outing, number: Number) -> District {
  claim result.outing == outing

  var rng = random.stream(number, Int(outing))
  loop {
    if try_district(edit rng, outing) is some(district) { return district }
  }
}

// The random numbers have to be drawn in just this order, or every saved game would change.
fn try_district(edit rng: Rng, outing: Outing) -> District? {
  going = outing.going
  land = lay_out(edit rng, try grid.try_grid(edit rng, outing.junctions, outing.villages))
  var signage = Signage(try Roads.survey(land.exits))
  if has_twin_by_roads(signage) or not can_be_solved(signage, going) { return none }
  round = try rounds.plan_round(signage)
  signage = try smother_posts(edit rng, signage, going)
  grow_lichen(edit rng, edit signage, outing)
  if not rounds.check_round(signage, round) { return none }

  start = Step { place: outing.junctions + rng.below(outing.villages), exit: 0 }
  first_post = signage.roads.lane(start.place, start.exit).to
  posts = gale.after_gale(signage, blow(edit rng, signage, outing, first_post))
  if not going.hard_sorts.all(sort => has_two_with_one_turned(posts, sort)) { return none }

  var names = Map<Int, Text>()
  for i, name in rng.sample(village_names, outing.villages) { names[outing.junctions + i] = name }
  District { outing, land, posts, names, start, round }
}

// Whether some post has two by-roads. Their arms would look alike, so Hint couldn't say where "the
// By-road arm" belongs, or tell from it whether the post is straight.
fn has_twin_by_roads(signage: Signage) -> Bool {
  signage.arms.any(arms => arms.count(arm => arm.lines.is_empty()) > 1)
}

// Whether every post has the evidence that this going calls for. The gale would spare a post that
// wasn't settled, but a rambler could never be sure of it.
fn can_be_solved(signage: Signage, going: Going) -> Bool {
  claim if result { is_settled_throughout(signage) }
  claim if result and going.all_clued { has_clues_throughout(signage) }

  roads = signage.roads
  if going.all_clued {
    proof clues_settle_all(signage)
    return every place in 0..roads.size() {
      roads.is_village(place) or clues.has_clue(signage, place)
    }
  }

  settled = evidence.settled_posts(signage, :every_lane)
  every place in 0..roads.size() { roads.is_village(place) or settled.has(place) }
}

// Any figure that can be read gives a route, if only to the village itself. So a post only needs
// ruling out if lichen smothers all of it. This is none if too few posts can spare their figures.
fn smother_posts(edit rng: Rng, take signage: Signage, going: Going) -> Signage? {
  proved require can_be_solved(signage, going)
  claim if result is some(smothered) {
    smothered.roads == old signage.roads and can_be_solved(smothered, going)
  }

  // Even a shuffle would change the numbers that are drawn afterward.
  if going.smothered == 0 { return signage }
  roads = signage.roads
  var inland = List.filled_by(roads.size(), place => place).filter(place => {
    not roads.is_village(place) and not roads.exits[place].any(lane => roads.is_village(lane.to))
  })

  rng.shuffle(edit inland)
  var count = 0
  for place in inland {
    var worn = signage
    for exit, arm in signage.arms[place] {
      for row in 0..arm.lines.size { worn.wear(place, exit, row) }
    }

    if not can_be_solved(worn, going) { continue }
    signage = worn
    count += 1
    if count == going.smothered { return signage }
  }

  none
}

// Lichen spares the figure for a village that's just down the lane, and any that the district
// couldn't be solved without.
fn grow_lichen(edit rng: Rng, edit signage: Signage, outing: Outing) {
  proved require can_be_solved(signage, outing.going)
  claim signage.roads == old signage.roads and can_be_solved(signage, outing.going)

  for place, arms in copy signage.arms {
    for exit, arm in arms {
      if signage.roads.is_village(signage.roads.lane(place, exit).to) { continue }
      for row in 0..arm.lines.size {
        if not rng.chance(outing.lichen) { continue }
        var worn = signage
        worn.wear(place, exit, row)
        if can_be_solved(worn, outing.going) { signage = worn }
      }
    }
  }
}

// The number of gusts varies, so it can't be counted on.
fn blow(edit rng: Rng, signage: Signage, outing: Outing, first_post: Int) -> List<Gust> {
  var places = List.filled_by(outing.junctions, place => place)
  rng.shuffle(edit places)
  if outing.going.starts_turned { places.sort_by(place => place != first_post) }
  places.truncate(outing.gusts + rng.below(2))
  var gusts = List<Gust>()
  for place in places {
    gusts.push(Gust { place, turn: rng.between(1, signage.arms[place].size - 1) })
  }

  gusts
}
