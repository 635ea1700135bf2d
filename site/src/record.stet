// What's saved of a game. Its moves are played again through the rules, so nothing that's been
// written in the browser's storage can make a game that breaks them.
import json { Json }
import ./puzzle { Number, Outing, Puzzle }
import ./rules/carrier
import ./rules/ramble { Move, Ramble }

pub data Record { outing: Outing = :stroll, number: Number = 1, moves: List<Move> = [] }
pub Record is Json

pub fn replay(district: Puzzle, moves: [Move]) -> Ramble {
  claim result.posts.district == district.posts.district

  var walker = Ramble(district.posts, district.start)
  for move in moves { walker.make(move) }
  walker
}

// After any moves in any district, the carrier's round goes well just when sending for him wins.
pub fn round_agrees_with_game(district: Puzzle, moves: [Move]) -> Bool {
  claim result

  var walker = replay(district, moves)
  if not walker.allows(:send_for_carrier) { return true }
  walker.make(:send_for_carrier)
  proof carrier.round_tries_every_post(walker.posts, district.round)
  carrier.went_well(carrier.drive_round(walker.posts, district.round)) == walker.is_over
}
