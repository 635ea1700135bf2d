// What things are called.
import ./puzzle { Puzzle }
import ./rules/carrier { Journey }
import ./rules/ramble { Ramble }

const compass_points: List<Text> = [
  "north", "north-east", "east", "south-east", "south", "south-west", "west", "north-west",
]

pub fn compass(bearing: F64) -> Text {
  compass_points[(bearing / 45.0).round().to_int_clamped().floor_mod(8)]
}

expect compass(350.0) == "north" and compass(23.0) == "north-east" and compass(260.0) == "west"

pub fn capitalized(text: Str) -> Text { text[..1].upper_ascii() + text[1..] }

pub fn miles(count: Int) -> Text { count.with_noun("mile", "miles") }

// Posts are lettered in the order that she finds them.
pub fn letter(walker: Ramble, place: Int) -> Text {
  index = walker.posts_found().find(place) else panic("only a post that she has found is named")
  "ABCDEFGHIJKLMNOPQRSTUVWXYZ"[index..index + 1]
}

pub fn place_name(district: Puzzle, walker: Ramble, place: Int) -> Text {
  district.names.get(place) else "Post {letter(walker, place)}"
}

// What to think about where she's standing. It never says whether the post is right.
pub fn prompt(district: Puzzle, walker: Ramble) -> Text {
  lane = walker.lanes()[walker.came_by]
  (from, length) = (place_name(district, walker, lane.to), miles(lane.miles))
  if not walker.is_at_post() {
    return "The lane ends at {place_name(district, walker, walker.at)}. It's {length} back to {from}."
  }

  question = if district.names.has(lane.to) {
    "Does {from}'s arm point back the way you came?"
  } else {
    "Was any village exactly {length} nearer there? If so, its arm should point back that way."
  }

  opening = if walker.found.size == 2 { "A gale has spun some of the signposts. " } else { "" }
  "{opening}You've come {length} from {from}. {question}"
}

// Reasons from what she has seen to where one arm belongs.
pub fn hint(district: Puzzle, walker: Ramble) -> Text {
  clue = walker.known_clue()
    else return "No mileages match along the lanes that you've walked from here. Try another lane."

  lane = walker.lanes()[clue.exit]
  village = place_name(district, walker, clue.village)
  direction = compass(district.land.sites[walker.at].bearing(clue.exit))
  reason = if lane.to == clue.village {
    "The {direction} lane goes straight to {village}, so that's where its arm belongs."
  } else {
    "{village} is {miles(clue.miles_here)} from here, and {clue.miles_there} from "
      + "{place_name(district, walker, lane.to)}. The {direction} lane makes up the other "
      + "{lane.miles}, so that's where its arm belongs."
  }

  is_there = walker.posts.arm_over(walker.at, clue.exit).names(clue.village)
  "{reason} {if is_there { "It's there now." } else { "It isn't there yet." }}"
}

pub fn mishap(district: Puzzle, walker: Ramble, journey: Journey) -> Text {
  goal = place_name(district, walker, journey.goal)
  end = place_name(district, walker, journey.end)
  best = walker.posts.district.roads.distance(journey.from, journey.goal)
  match journey.ending {
    :on_time => "He reached {goal} in good time."
    :late => "He reached {goal}, but it took {miles(journey.miles)} and should have been {best}."
    :wrong_village => "He followed the signs for {goal}, and ended up in {end}."
    :no_sign => "He followed the signs for {goal} to {end}, which doesn't mention it."
    :in_circles => "He followed the signs for {goal}, and they brought him back to {end}."
  }
}

// `carrier.a_turned_post_misled_him` proves that one of these is turned.
pub fn suspects(district: Puzzle, walker: Ramble, journey: Journey) -> Text {
  letters =
    journey.posts_followed(district.posts.district).map(place => letter(walker, place)).sorted()
  last = letters.size - 1
  if last == 0 { return "Post {letters[0]} misled him." }
  "At least one of Posts {letters[..last].join(", ")} and {letters[last]} misled him."
}

pub fn summary(district: Puzzle, walker: Ramble) -> Text {
  turned = district.posts.turns.count(turn => turn != 0)
  hints = if walker.hinted.is_empty() {
    "no hints"
  } else {
    walker.hinted.size.with_noun("hint", "hints")
  }

  carrier = match walker.wasted_trips {
    0 => "The carrier never took a wrong turning."
    1 => "The carrier went astray once before this."
    else => "The carrier went astray {walker.wasted_trips} times before this."
  }

  "The gale had turned {turned} of the {walker.post_count()} posts. You set them right in "
    + "{miles(walker.miles)}, with {hints}. {carrier}"
}
