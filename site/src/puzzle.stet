// Makes a whole district from its size and its number. The same two always give the same district.
import json { Json }
import random { Rng }
import ./land/grid
import ./land/land { Land }
import ./rules/carrier { Step }
import ./rules/clues { Clue, Gust }
import ./rules/district { District }
import ./rules/posts { Posts }
import ./rules/roads { Roads }

// `lichen` is the chance that it tries to grow over each figure.
pub table Outing | title: Str | junctions: Int | villages: Int | gusts: Int | lichen: F64 {
  stroll         | "A stroll" | 4              | 5             | 2          | 0.0
  ramble         | "A ramble" | 8              | 7             | 4          | 0.25
  trek           | "A trek"   | 12             | 8             | 7          | 0.55
}

pub Outing is Json

pub type Number = Int where 1 <= it <= 999, "Districts are numbered from 1 to 999."

pub type Puzzle {
  pub readonly land: Land,
  pub readonly posts: Posts,           // As the gale left them.
  pub readonly names: Map<Int, Text>,  // The villages' names.
  pub readonly start: Step,            // The rambler has just walked this lane, out of a village.
  pub readonly round: List<Int>,       // The villages that the carrier calls at.
}
  // The map and the cards show the very lanes that the figures were measured along.
  claim @land.exits == @posts.district.roads.exits
  // The brief's third rule, and more: every post has a clue, whether or not it's turned.
  claim has_clues_throughout(@posts.district)
  claim carrier.is_full_round(@posts.district, @round)

spec fn has_clues_throughout(signs: District) -> Bool {
  every place in 0..signs.roads.size() {
    signs.roads.is_village(place) or any clue: Clue { clues.is_clue(signs, place, clue) }
  }
}

// No two begin with the same letter, so they're easy to tell apart at a glance.
const village_names: List<Text> = [
  "Ashby", "Bramley", "Cobham", "Dunmow", "Elstow", "Foxton", "Goring", "Hatch", "Ickford",
  "Kersey", "Lydden", "Marden", "Nettlebed", "Oakley", "Pluckley", "Quarley", "Ripple", "Sandon",
  "Tilty", "Ugley", "Wendle", "Yarnton",
]

// Not every try makes a good district, but the tests show that each number soon comes to one.
pub fn make(outing: Outing, number: Number) -> Puzzle {
  var rng = random.stream(number, Int(outing))
  loop {
    if try_puzzle(edit rng, outing) is some(puzzle) { return puzzle }
  }
}

fn try_puzzle(edit rng: Rng, outing: Outing) -> Puzzle? {
  lanes = land.lay_out(edit rng, try grid.try_grid(edit rng, outing.junctions, outing.villages))
  var signs = District(try Roads.survey(lanes.exits))
  if not is_well_signed(signs) { return none }
  round = try carrier.plan_round(signs)
  grow_lichen(edit rng, edit signs, outing.lichen)
  if not carrier.check_round(signs, round) { return none }

  start = Step { place: outing.junctions + rng.below(outing.villages), exit: 0 }
  first_post = signs.roads.lane(start.place, start.exit).to
  gusts = blow(edit rng, signs, outing, first_post)
  var names = Map<Int, Text>()
  for i, name in rng.sample(village_names, outing.villages) { names[outing.junctions + i] = name }
  Puzzle { land: lanes, posts: clues.after_gale(signs, gusts), names, start, round }
}

// The gale would spare a post that had no clue, but a rambler could never be sure of it.
fn is_well_signed(signs: District) -> Bool {
  claim if result { has_clues_throughout(signs) }

  every place, arms in signs.arms {
    signs.roads.is_village(place)
      or (clues.has_clue(signs, place) and arms.count(arm => arm.lines.is_empty()) <= 1)
  }
}

// Lichen spares the figure for a village that's just down the lane, and any that a post's last
// clue needs.
fn grow_lichen(edit rng: Rng, edit signs: District, chance: F64) {
  proved require has_clues_throughout(signs)
  claim signs.roads == old signs.roads and has_clues_throughout(signs)

  for place, arms in copy signs.arms {
    for exit, arm in arms {
      if signs.roads.is_village(signs.roads.lane(place, exit).to) { continue }
      for row in 0..arm.lines.size {
        if not rng.chance(chance) { continue }
        var worn = signs
        worn.wear(place, exit, row)
        if is_well_signed(worn) { signs = worn }
      }
    }
  }
}

// The number of gusts varies, so it can't be counted on. A stroll's first post is always turned,
// to show how the game goes.
fn blow(edit rng: Rng, signs: District, outing: Outing, first_post: Int) -> List<Gust> {
  var places = List.filled_by(outing.junctions, place => place)
  rng.shuffle(edit places)
  if outing == :stroll { places.sort_by(place => place != first_post) }
  places.truncate(outing.gusts + rng.below(2))
  var gusts = List<Gust>()
  for place in places {
    gusts.push(Gust { place, lanes: rng.between(1, signs.arms[place].size - 1) })
  }

  gusts
}
