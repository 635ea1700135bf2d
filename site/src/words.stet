// What things are called.
import ./puzzle { Puzzle }
import ./rules/ramble { Ramble }

const compass_points: List<Text> = [
  "north", "north-east", "east", "south-east", "south", "south-west", "west", "north-west",
]

pub fn compass(bearing: F64) -> Text {
  compass_points[(bearing / 45.0).round().to_int_clamped().floor_mod(8)]
}

pub fn capitalized(text: Str) -> Text { text[..1].upper_ascii() + text[1..] }

pub fn miles(count: Int) -> Text { count.with_noun("mile", "miles") }

// Posts are lettered in the order that she finds them.
pub fn letter(walker: Ramble, place: Int) -> Text {
  index = walker.posts_found().find(place) else return "?"
  "ABCDEFGHIJKLMNOPQRSTUVWXYZ"[index..index + 1]
}

pub fn place_name(district: Puzzle, walker: Ramble, place: Int) -> Text {
  district.names.get(place) else "Post {letter(walker, place)}"
}

expect compass(350.0) == "north" and compass(23.0) == "north-east" and compass(260.0) == "west"
