// Two straight posts never point at each other for the same village. So the posts that are settled
// can rule out some of the ways that their neighbours could stand. It needs no figures.
import ./posts { arm_if_turned }
import ./roads { Step }
import ./signage { Signage }
import ./walked { Walked }

// The neighbour down `exit` has an arm for the village that belongs over the lane to here. So this
// post's arm for that village is barred from that lane.
pub data Bar { exit: Int, village: Int }

// She only knows where a neighbour's arms belong if it's among the `settled` posts.
pub spec fn is_bar(signage: Signage, walked: Walked, settled: [Int], place: Int, bar: Bar) -> Bool {
  if not signage.roads.has_exit(place, bar.exit) { return false }
  lane = signage.roads.lane(place, bar.exit)
  walked.has(Step { place, exit: bar.exit })
    and settled.has(lane.to)
    and signage.arms[lane.to][lane.back].names(bar.village)
}

// Whether the barred arm would be over the bar's lane, if the post were turned by `turn` lanes.
pub fn Bar.rules_out(self, signage: Signage, place: Int, turn: Int) -> Bool {
  signage.roads.has_exit(place, @exit)
    and 0 <= turn < signage.arms[place].size
    and arm_if_turned(signage.arms[place], turn, @exit).names(@village)
}

spec fn is_ruled_out(
  signage: Signage,
  walked: Walked,
  settled: [Int],
  place: Int,
  turn: Int,
) -> Bool {
  any bar: Bar {
    is_bar(signage, walked, settled, place, bar) and bar.rules_out(signage, place, turn)
  }
}

// Whether all of a post's settled neighbours together leave it just one position.
pub spec fn leaves_one(signage: Signage, walked: Walked, settled: [Int], place: Int) -> Bool {
  signage.roads.has(place) and any left in 0..signage.arms[place].size {
    every turn in 0..signage.arms[place].size {
      is_ruled_out(signage, walked, settled, place, turn) == (turn != left)
    }
  }
}

pub proof fn straight_is_never_ruled_out(
  signage: Signage,
  walked: Walked,
  settled: [Int],
  place: Int,
) {
  claim not is_ruled_out(signage, walked, settled, place, 0)
}

// So the one position that's left can only be the straight one.
proof fn only_straight_is_left(signage: Signage, walked: Walked, settled: [Int], place: Int) {
  require signage.roads.has_exit(place, 0)
  claim leaves_one(signage, walked, settled, place) == every turn in 1..signage.arms[place].size {
    is_ruled_out(signage, walked, settled, place, turn)
  }

  straight_is_never_ruled_out(signage, walked, settled, place)
}

pub proof fn still_leaves_one(
  signage: Signage,
  walked: Walked,
  more: Walked,
  earlier: [Int],
  later: [Int],
  place: Int,
) {
  require signage.roads.has_exit(place, 0) and more.includes(walked, signage.roads)
  require every post in earlier { later.has(post) }
  claim if leaves_one(signage, walked, earlier, place) { leaves_one(signage, more, later, place) }

  only_straight_is_left(signage, walked, earlier, place)
  only_straight_is_left(signage, more, later, place)
}

// Whether these are all true bars, and between them rule out every position but the straight one.
pub spec fn leave_only_straight(
  signage: Signage,
  walked: Walked,
  settled: [Int],
  place: Int,
  bars: [Bar],
) -> Bool {
  signage.roads.has(place)
    and (every bar in bars { is_bar(signage, walked, settled, place, bar) })
    and every turn in 0..signage.arms[place].size {
      bars.any(bar => bar.rules_out(signage, place, turn)) == (turn != 0)
    }
}

// If the post is left just one position, this gives a bar for each of the others, from as few
// neighbours as will do. Each neighbour's bars come together.
pub fn rule_out(signage: Signage, walked: Walked, settled: [Int], place: Int) -> List<Bar>? {
  require signage.roads.has_exit(place, 0)
  claim (result is not none) == leaves_one(signage, walked, settled, place)
  claim if result is some(given) { leave_only_straight(signage, walked, settled, place, given) }

  proof only_straight_is_left(signage, walked, settled, place)
  proof straight_is_never_ruled_out(signage, walked, settled, place)
  others = List.filled_by(signage.arms[place].size - 1, i => i + 1)
  known = bars_at(signage, walked, settled, place)
  bars = known.sorted_by(bar => {
    -others.count(
      turn => known.any(
        fellow => fellow.exit == bar.exit and fellow.rules_out(signage, place, turn)
      )
    )
  })

  var needed = List<Bar>()
  prove every bar: Bar {
    bars.has(bar) == is_bar(signage, walked, settled, place, bar)
  }

  for turn in 1..signage.arms[place].size {
    invariant needed.size == turn - 1
    invariant every done in 1..turn {
      bars.has(needed[done - 1]) and needed[done - 1].rules_out(signage, place, done)
    }

    needed.push(try bars.first_where(bar => bar.rules_out(signage, place, turn)))
  }

  given = bars.filter(bar => needed.has(bar))
  prove every turn in 1..signage.arms[place].size {
    given.has(needed[turn - 1]) and given.any(bar => bar.rules_out(signage, place, turn))
  }

  given
}

fn bars_at(signage: Signage, walked: Walked, settled: [Int], place: Int) -> List<Bar> {
  require signage.roads.has(place)
  claim every bar: Bar {
    result.has(bar) == is_bar(signage, walked, settled, place, bar)
  }

  var bars = List<Bar>()
  for exit, lane in signage.roads.exits[place] {
    if not (walked.has(Step { place, exit }) and settled.has(lane.to)) { continue }
    bars.extend(signage.arms[lane.to][lane.back].lines.map(line => Bar {
      exit,
      village: line.village,
    }))
  }

  bars
}
