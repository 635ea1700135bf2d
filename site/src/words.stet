// What things are called.
import ./district { District }
import ./rules/carrier { Journey }
import ./rules/clues { Clue }
import ./rules/ramble { Ramble }
import ./rules/routes { Route }
import ./rules/ruling_out { Bar }

const compass_points: List<Text> = [
  "north", "north-east", "east", "south-east", "south", "south-west", "west", "north-west",
]

pub fn compass(bearing: F64) -> Text {
  compass_points[(bearing / 45.0).round().to_int_clamped().floor_mod(8)]
}

expect compass(350.0) == "north" and compass(23.0) == "north-east" and compass(260.0) == "west"

pub fn direction_of(district: District, place: Int, exit: Int) -> Text {
  compass(district.land.sites[place].bearing(exit))
}

pub fn capitalized(text: Str) -> Text { text[..1].upper_ascii() + text[1..] }

pub fn miles(count: Int) -> Text { count.with_noun("mile", "miles") }

fn listed(items: [Text]) -> Text {
  last = items.size - 1
  if last == 0 { items[0] } else { "{items[..last].join(", ")} and {items[last]}" }
}

// Posts are lettered in the order that she finds them.
pub fn letter(walker: Ramble, place: Int) -> Text {
  index = walker.posts_found().find(place) else panic("only a post that she has found is named")
  "ABCDEFGHIJKLMNOPQRSTUVWXYZ"[index..index + 1]
}

pub fn place_name(district: District, walker: Ramble, place: Int) -> Text {
  district.names.get(place) else "Post {letter(walker, place)}"
}

// What to think about where she's standing. It never says whether the post is right.
pub fn prompt(district: District, walker: Ramble) -> Text {
  lane = walker.lanes()[walker.came_by]
  (from, length) = (place_name(district, walker, lane.to), miles(lane.miles))
  if not walker.is_at_post() {
    return "The lane ends at {place_name(district, walker, walker.at)}. It's {length} back to {from}."
  }

  question = if district.names.has(lane.to) {
    "Does {from}'s arm point back the way you came?"
  } else {
    "Was any village exactly {length} nearer there? If so, its arm should point back that way."
  }

  opening = if walker.found.size == 2 { "A gale has spun some of the signposts. " } else { "" }
  advice = if district.outing.going.all_clued {
    ""
  } else {
    " Some posts need a route, or ruling out."
  }

  "{opening}You've come {length} from {from}. {question}{advice}"
}

// Reasons from what she has seen to where one arm belongs.
pub fn hint(district: District, walker: Ramble) -> Text {
  evidence = walker.known_evidence()
    else return "Hint can't settle this post yet. Try a lane that you haven't walked."

  (reason, exit) = match evidence {
    :clue(clue) => (explain_clue(district, walker, clue), clue.exit)
    :route(route) => (explain_route(district, walker, route), route.steps[0].exit)
    :ruling_out(bars) => (explain_ruling_out(district, walker, bars), bars[0].exit)
  }

  is_there = walker.posts.arm_over(walker.at, exit) == walker.posts.signage.arms[walker.at][exit]
  "{reason} {if is_there { "It's there now." } else { "It isn't there yet." }}"
}

fn explain_clue(district: District, walker: Ramble, clue: Clue) -> Text {
  lane = walker.lanes()[clue.exit]
  village = place_name(district, walker, clue.village)
  direction = direction_of(district, walker.at, clue.exit)
  if lane.to == clue.village {
    "The {direction} lane goes straight to {village}, so that's where its arm belongs."
  } else {
    "{village} is {miles(clue.miles_here)} from here, and {clue.miles_there} from "
      + "{place_name(district, walker, lane.to)}. The {direction} lane makes up the other "
      + "{lane.miles}, so that's where its arm belongs."
  }
}

fn explain_route(district: District, walker: Ramble, route: Route) -> Text {
  signage = walker.posts.signage
  lanes = route.steps.map(step => signage.roads.lane(step.place, step.exit))
  end = lanes[lanes.size - 1].to
  here = signage.reading(walker.at, route.village) else panic("a route begins at a figure")
  there = signage.reading(end, route.village) else panic("a route ends at a figure")
  village = place_name(district, walker, route.village)
  end_name = if end == route.village { "itself" } else { place_name(district, walker, end) }
  between = route.steps[1..].map(step => letter(walker, step.place))
  "{village} is {miles(here)} from here and {there} from {end_name}, and the way there by "
    + "{if between.size == 1 { "Post" } else { "Posts" }} {listed(between)} is "
    + "{listed(lanes.map(lane => "{lane.miles}"))}, which make {lanes.sum(lane => lane.miles)}. "
    + "{village}'s arm belongs {direction_of(district, walker.at, route.steps[0].exit)}."
}

// Each neighbour gets a sentence. The last is about the lane to the first of them.
fn explain_ruling_out(district: District, walker: Ramble, bars: [Bar]) -> Text {
  var sentences = List<Text>()
  for exit in Set.of(bars.map(bar => bar.exit)) {
    neighbour = place_name(district, walker, walker.lanes()[exit].to)
    villages = bars.filter(bar => bar.exit == exit).map(bar => district.names[bar.village])
    premise = if sentences.is_empty() {
      "{neighbour}'s arm for {listed(villages)} belongs over the lane that leads here"
    } else {
      "{neighbour}'s for {listed(villages)} does too"
    }

    barred = match villages {
      [one] => "{one}'s arm can't"
      [one, other] => "neither {one}'s arm nor {other}'s can"
      else => panic("an arm names at most two villages")
    }

    sentences.push("{premise}, so {barred} point {direction_of(district, walker.at, exit)}.")
  }

  lines = walker.posts.signage.arms[walker.at][bars[0].exit].lines
  names = lines.map(line => district.names[line.village])
  arm = match names {
    [] => "The By-road arm"
    [one] => "{one}'s arm"
    else => "The arm for {listed(names)}"
  }

  "{sentences.join(" ")} {arm} belongs {direction_of(district, walker.at, bars[0].exit)}."
}

pub fn mishap(district: District, walker: Ramble, journey: Journey) -> Text {
  goal = place_name(district, walker, journey.goal)
  end = place_name(district, walker, journey.end)
  best = walker.posts.signage.roads.distance(journey.from, journey.goal)
  match journey.ending {
    :on_time => "He reached {goal} in good time."
    :late => "He reached {goal}, but it took {miles(journey.miles)} and should have been {best}."
    :wrong_village => "He followed the signs for {goal}, and ended up in {end}."
    :no_sign => "He followed the signs for {goal} to {end}, which doesn't mention it."
    :in_circles => "He followed the signs for {goal}, and they brought him back to {end}."
  }
}

// `rounds.a_turned_post_misled_him` proves that one of these is turned.
pub fn suspects(district: District, walker: Ramble, journey: Journey) -> Text {
  letters =
    journey.posts_followed(district.posts.signage).map(place => letter(walker, place)).sorted()
  if letters.size == 1 { return "Post {letters[0]} misled him." }
  "At least one of Posts {listed(letters)} misled him."
}

pub fn summary(district: District, walker: Ramble) -> Text {
  turned = district.posts.turns.count(turn => turn != 0)
  hints = if walker.hinted.is_empty() {
    "no hints"
  } else {
    walker.hinted.size.with_noun("hint", "hints")
  }

  carrier = match walker.wasted_trips {
    0 => "The carrier never took a wrong turning."
    1 => "The carrier went astray once before this."
    else => "The carrier went astray {walker.wasted_trips} times before this."
  }

  "The gale had turned {turned} of the {walker.post_count()} posts. You set them right in "
    + "{miles(walker.miles)}, with {hints}. {carrier}"
}
