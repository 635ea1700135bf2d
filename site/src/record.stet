// What's saved of a game. Its moves are played again through the rules, so nothing that's been
// written in the browser's storage can make a game that breaks them.
import json { Json }
import ./puzzle { Number, Outing, Puzzle }
import ./rules/carrier { Journey }
import ./rules/ramble { Move, Ramble }

pub data Record { outing: Outing = :stroll, number: Number = 1, moves: List<Move> = [] }
pub Record is Json

pub fn replay(district: Puzzle, moves: [Move]) -> Ramble {
  claim result.posts.district == district.posts.district

  var walker = Ramble(district.posts, district.start)
  for move in moves { walker.make(move) }
  walker
}

// The carrier's journeys the last time that she sent for him, if she has.
pub fn last_round(district: Puzzle, walker: Ramble) -> List<Journey> {
  require walker.posts.district == district.posts.district
  claim result
    == if walker.posts_when_sent is some(sent) {
      carrier.drive_round(sent, district.round)
    } else {
      []
    }

  // After any moves in any district, it went well just when she has won.
  claim carrier.went_well(result) == walker.is_over

  posts = walker.posts_when_sent else return []
  proof carrier.round_tries_every_post(posts, district.round)
  carrier.drive_round(posts, district.round)
}
