// How the signposts stand. A post swivels in one piece, and clicks round from lane to lane.
import json { Json }
import ./signage { Arm, Signage }

// `turns[place]` is how many lanes that post has been turned, clockwise, from where it belongs.
pub type Posts { pub readonly signage: Signage, pub readonly turns: List<Int> }
  claim @turns.size == @signage.roads.size()
  claim every place, turn in @turns { turn == 0 or 0 < turn < @signage.arms[place].size }

pub type Spin = clockwise | anticlockwise
pub Spin is Json

// Every post starts straight.
pub fn Posts.new(take signage: Signage) -> Posts {
  claim result.signage == old signage and result.are_straight()

  Posts { turns: List.filled(signage.roads.size(), 0), signage }
}

pub fn Posts.are_straight(self) -> Bool {
  claim result == every place in 0..@signage.roads.size() { @turns[place] == 0 }

  @turns.all(turn => turn == 0)
}

// The arm that now points down an exit.
pub fn Posts.arm_over(self, place: Int, exit: Int) -> Arm {
  require @signage.roads.has_exit(place, exit)

  arm_if_turned(@signage.arms[place], @turns[place], exit)
}

// The arm that would point down an exit, if a post were turned clockwise by `turn` lanes.
pub fn arm_if_turned(arms: [Arm], turn: Int, exit: Int) -> Arm {
  require 0 <= turn < arms.size and 0 <= exit < arms.size

  home = exit - turn
  arms[if home < 0 { home + arms.size } else { home }]
}

// The arms as they stand, one for each exit.
pub fn Posts.arms_at(self, place: Int) -> List<Arm> {
  require @signage.roads.has(place)

  // The brief's second rule: a turned post keeps its arms in the same circular order.
  spec arms = @signage.arms[place]
  spec cut = arms.size - @turns[place]
  claim result == arms[cut..] + arms[..cut]

  List.filled_by(@signage.arms[place].size, exit => @arm_over(place, exit))
}

// Moves each of a post's arms on to the next lane.
pub fn Posts.turn(edit self, place: Int, spin: Spin) {
  require @signage.roads.has_exit(place, 0)
  claim @signage == old @signage
  claim every other, turn in @turns { other == place or turn == old @turns[other] }
  spec step = if spin == :clockwise { 1 } else { -1 }
  claim @turns[place] == (old @turns[place] + step).floor_mod(@signage.arms[place].size)

  last = @signage.arms[place].size - 1
  turn = @turns[place]
  @turns[place] = match spin {
    :clockwise => if turn == last { 0 } else { turn + 1 }
    :anticlockwise => if turn == 0 { last } else { turn - 1 }
  }
}
