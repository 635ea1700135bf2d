// What's saved of a game. Its moves are played again through the rules, so nothing that's been
// written in the browser's storage can make a game that breaks them.
import json { Json }
import ./puzzle { Number, Outing, Puzzle }
import ./rules/ramble { Move, Ramble }

pub data Record { outing: Outing = :stroll, number: Number = 1, moves: List<Move> = [] }
pub Record is Json

pub fn replay(district: Puzzle, moves: [Move]) -> Ramble {
  var walker = Ramble(district.posts, district.start)
  for move in moves { walker.make(move) }
  walker
}
