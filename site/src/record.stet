// What's saved of a game. Its moves are played again through the rules, so nothing that's been
// written in the browser's storage can make a game that breaks them.
import json { Json }
import ./district { District, Number }
import ./outing { Outing }
import ./rules/carrier { Journey }
import ./rules/evidence
import ./rules/ramble { Move, Ramble }
import ./rules/roads { Step }
import ./rules/rounds

pub data Record { outing: Outing = :stroll, number: Number = 1, moves: List<Move> = [] }
pub Record is Json

pub fn replay(district: District, moves: [Move]) -> Ramble {
  claim result.posts.signage == district.posts.signage

  var walker = Ramble(district.posts, district.start)
  for move in moves { walker.make(move) }
  walker
}

// In any district, once she has walked every lane, Hint can explain whichever post she's at.
pub proof fn she_never_has_to_guess(district: District, walker: Ramble) {
  spec signage = district.posts.signage

  require walker.posts.signage == signage and walker.is_at_post()
  require every step: Step {
    if signage.roads.has_exit(step.place, step.exit) { walker.has_walked(step.place, step.exit) }
  }

  claim walker.known_evidence() is not none

  evidence.stays_settled(signage, :every_lane, :only(walker.walked), walker.at)
}

// The carrier's journeys the last time that she sent for him, if she has.
pub fn last_round(district: District, walker: Ramble) -> List<Journey> {
  require walker.posts.signage == district.posts.signage
  claim result
    == if walker.posts_when_sent is some(sent) {
      rounds.drive_round(sent, district.round)
    } else {
      []
    }

  // After any moves in any district, it went well just when she has won.
  claim rounds.went_well(result) == walker.is_over

  posts = walker.posts_when_sent else return []
  proof rounds.round_tries_every_post(posts, district.round)
  rounds.drive_round(posts, district.round)
}
