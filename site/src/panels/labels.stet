// Where the villages' names go on the map.
import ../land/point { Point }
import ../puzzle { Puzzle }
import ./sheet { Sheet }

pub const name_height = 16.0

// Fonts differ, so this errs on the wide side.
pub fn name_width(name: Str) -> F64 { name.bytes.sum(letter => letter_width(letter)) }

table letter_width(letter: u8) -> F64 {
  'A'..='Z' or 'm' or 'w'         => 12.0
  'f' or 'i' or 'l' or 'r' or 't' => 5.5
  else                            => 8.0
}

// For each village among `places`, how far the middle of its name is from its house.
pub fn place_names(district: Puzzle, places: [Int], _paper: Sheet) -> Map<Int, Point> {
  villages = places.filter(place => district.names.has(place))
  Map.of(villages, village => {
    site = district.land.sites[village]
    (village, Point { y: if site.mouth(0).y < site.at.y { 18.0 } else { -20.0 } })
  })
}
