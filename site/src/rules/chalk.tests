import random
import ../district { District }
import ../outing { Outing }
import ./posts { Posts }
import ./ramble { Move }
import ./samples { overgrown }

// She starts in village 3 and walks to post 0. Lichen hides every figure on post 2.
fn after(moves: [Move]) -> Ramble {
  var walker = Ramble(Posts(overgrown([2])), Step { place: 3, exit: 0 })
  for move in moves { walker.make(move) }
  walker
}

fn chalked(walker: Ramble, place: Int) -> Text {
  on_post(walker, place).map((village, miles) => "{village}:{miles}").join(" ")
}

test "a post has chalk only while it has a ribbon, and only for villages that she has been to" {
  to_post: List<Move> = [:walk(1), :walk(2), :walk(2), :walk(0)]
  expect chalked(after(to_post), 2) == ""
  expect chalked(after(to_post + [:toggle_ribbon]), 2) == "5:4"
  expect chalked(
    after(to_post + [:toggle_ribbon, each(Move.toggle_ribbon, Move.turn(:clockwise))]),
    2,
  ) == ""
}

test "the long way round isn't chalked, and the figure comes once she has walked a shortest way" {
  // She goes to village 6, and then takes the 7-mile lane to post 2. By post 1, it's only 5.
  long_way: List<Move> = [:walk(3), :walk(0), :walk(2), :toggle_ribbon]
  expect chalked(after(long_way), 2) == ""
  expect chalked(after(long_way + [:walk(1)]), 2) == ""
  expect chalked(after(long_way + [:walk(1), :walk(0)]), 2) == "6:6"
}

// How many miles "Walk there" adds, if she goes to a post and then sets off for the village.
fn miles_by_walk_there(take walker: Ramble, post: Int, village: Int) -> Int {
  var miles = 0
  for goal in [post, village] {
    miles = walker.miles
    for exit in walker.way_to(goal) else panic("she has been there") { walker.make(:walk(exit)) }
  }

  walker.miles - miles
}

test "on long wanders, chalk has the miles that Walk there takes, unless there's a shorter way" {
  set_time_limit(120s)
  outing = each(Outing.stroll, Outing.ramble, Outing.trek, Outing.expedition)
  var written = 0, withheld = 0
  for number in 1..=50 {
    district = District(outing, number)
    var walker = Ramble(district.posts, district.start), rng = random.new(number)
    for _ in 0..60 {
      if rng.chance(0.3) { walker.make(:turn(:clockwise)) }
      if rng.chance(0.6) { walker.make(:toggle_ribbon) }
      walker.make(:walk(rng.below(walker.lanes().size)))
      for post in walker.posts_found() {
        var expected = Map<Int, Int>()
        for line in walker.posts.arms_at(post).flat_map(arm => arm.lines) {
          if line.miles is not none or not walker.found.has(line.village) { continue }
          if not walker.ribbons.has(post) { continue }
          miles = miles_by_walk_there(walker, post, line.village)
          if miles == district.posts.signage.roads.distance(post, line.village) {
            expected[line.village] = miles
          } else {
            withheld += 1
          }
        }

        expect on_post(walker, post) == expected
        written += expected.size
      }
    }
  }

  expect if outing == :stroll { written + withheld == 0 } else { written > withheld > 0 }
}
