// Two straight posts never point at each other for the same village. So the posts that are settled
// can rule out some of the ways that their neighbours could stand. It needs no figures.
import ./district { District }
import ./posts { arm_if_turned }
import ./roads { Step }
import ./walked { Walked }

// The neighbour down `exit` has an arm for the village that belongs over the lane to here. So this
// post's arm for that village is barred from that lane.
pub data Bar { exit: Int, village: Int }

// She only knows where a neighbour's arms belong if it's among the `settled` posts.
pub spec fn is_bar(
  district: District,
  walked: Walked,
  settled: [Int],
  place: Int,
  bar: Bar,
) -> Bool {
  if not district.roads.has_exit(place, bar.exit) { return false }
  lane = district.roads.lane(place, bar.exit)
  walked.has(Step { place, exit: bar.exit })
    and settled.has(lane.to)
    and district.arms[lane.to][lane.back].names(bar.village)
}

// Whether the barred arm would be over the bar's lane, if the post were turned by `turn` lanes.
pub fn Bar.rules_out(self, district: District, place: Int, turn: Int) -> Bool {
  district.roads.has_exit(place, @exit)
    and 0 <= turn < district.arms[place].size
    and arm_if_turned(district.arms[place], turn, @exit).names(@village)
}

spec fn is_ruled_out(
  district: District,
  walked: Walked,
  settled: [Int],
  place: Int,
  turn: Int,
) -> Bool {
  any bar: Bar {
    is_bar(district, walked, settled, place, bar) and bar.rules_out(district, place, turn)
  }
}

// Whether all of a post's settled neighbours together leave it just one position.
pub spec fn leaves_one(district: District, walked: Walked, settled: [Int], place: Int) -> Bool {
  district.roads.has(place) and any left in 0..district.arms[place].size {
    every turn in 0..district.arms[place].size {
      is_ruled_out(district, walked, settled, place, turn) == (turn != left)
    }
  }
}

pub proof fn straight_is_never_ruled_out(
  district: District,
  walked: Walked,
  settled: [Int],
  place: Int,
) {
  claim not is_ruled_out(district, walked, settled, place, 0)
}

// So the one position that's left can only be the straight one.
proof fn only_straight_is_left(district: District, walked: Walked, settled: [Int], place: Int) {
  require district.roads.has_exit(place, 0)
  claim leaves_one(district, walked, settled, place) == every turn in 1..district.arms[place].size {
    is_ruled_out(district, walked, settled, place, turn)
  }

  straight_is_never_ruled_out(district, walked, settled, place)
}

pub proof fn still_leaves_one(
  district: District,
  walked: Walked,
  more: Walked,
  earlier: [Int],
  later: [Int],
  place: Int,
) {
  require district.roads.has_exit(place, 0) and more.includes(walked, district.roads)
  require every post in earlier { later.has(post) }
  claim if leaves_one(district, walked, earlier, place) { leaves_one(district, more, later, place) }

  only_straight_is_left(district, walked, earlier, place)
  only_straight_is_left(district, more, later, place)
}

// Whether these are all true bars, and between them rule out every position but the straight one.
pub spec fn leave_only_straight(
  district: District,
  walked: Walked,
  settled: [Int],
  place: Int,
  bars: [Bar],
) -> Bool {
  district.roads.has(place)
    and (every bar in bars { is_bar(district, walked, settled, place, bar) })
    and every turn in 0..district.arms[place].size {
      bars.any(bar => bar.rules_out(district, place, turn)) == (turn != 0)
    }
}

// If the post is left just one position, this gives a bar for each of the others, from as few
// neighbours as will do. Each neighbour's bars come together.
pub fn rule_out(district: District, walked: Walked, settled: [Int], place: Int) -> List<Bar>? {
  require district.roads.has_exit(place, 0)
  claim (result is not none) == leaves_one(district, walked, settled, place)
  claim if result is some(given) { leave_only_straight(district, walked, settled, place, given) }

  proof only_straight_is_left(district, walked, settled, place)
  proof straight_is_never_ruled_out(district, walked, settled, place)
  others = List.filled_by(district.arms[place].size - 1, i => i + 1)
  known = bars_at(district, walked, settled, place)
  bars = known.sorted_by(bar => {
    -others.count(
      turn => known.any(
        fellow => fellow.exit == bar.exit and fellow.rules_out(district, place, turn)
      )
    )
  })

  var needed = List<Bar>()
  prove every bar: Bar {
    bars.has(bar) == is_bar(district, walked, settled, place, bar)
  }

  for turn in 1..district.arms[place].size {
    invariant needed.size == turn - 1
    invariant every done in 1..turn {
      bars.has(needed[done - 1]) and needed[done - 1].rules_out(district, place, done)
    }

    needed.push(try bars.first_where(bar => bar.rules_out(district, place, turn)))
  }

  given = bars.filter(bar => needed.has(bar))
  prove every turn in 1..district.arms[place].size {
    given.has(needed[turn - 1]) and given.any(bar => bar.rules_out(district, place, turn))
  }

  given
}

fn bars_at(district: District, walked: Walked, settled: [Int], place: Int) -> List<Bar> {
  require district.roads.has(place)
  claim every bar: Bar {
    result.has(bar) == is_bar(district, walked, settled, place, bar)
  }

  var bars = List<Bar>()
  for exit, lane in district.roads.exits[place] {
    if not (walked.has(Step { place, exit }) and settled.has(lane.to)) { continue }
    bars.extend(district.arms[lane.to][lane.back].lines.map(line => Bar {
      exit,
      village: line.village,
    }))
  }

  bars
}
