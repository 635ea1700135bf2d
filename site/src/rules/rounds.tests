import ./roads { Roads }
import ./samples { exits_of, triangle, turned }

test "his round ends at the first journey that goes wrong" {
  expect drive_round(turned([]), [3, 4, 5]).map(trip => trip.ending) == [:on_time, :on_time]
  expect drive_round(turned([2]), [3, 4, 5]).map(trip => trip.ending) == [:wrong_village]
}

test "the planned round goes well only if every post is straight" {
  turns = [each(0..4), each(0..3), each(0..3)]
  posts = turned(turns)
  stops = plan_round(posts.signage) else panic("there's a round")
  expect drive_round(posts, stops).all(trip => trip.ending == :on_time) == (turns == [0, 0, 0])
}

test "there's no round if a post is on nobody's way" {
  // Junction 2 hangs between the other two by a pair of long lanes.
  lanes = [(0, 3, 1), (0, 1, 1), (0, 2, 5), (1, 4, 1), (1, 2, 5)]
  roads = Roads.survey(exits_of(5, lanes)) else panic("it's joined up")
  expect plan_round(Signage(roads)) is none
}

test "a round is refused if it misses a post, isn't signed, or doesn't go between villages" {
  signage = Signage(triangle())
  expect check_round(signage, [3, 5]) and check_round(signage, [3, 4, 5])
  expect not check_round(signage, [3, 4]) and not check_round(signage, [5, 3])
  expect not check_round(signage, [3, 3, 5]) and not check_round(signage, [0, 5])
  expect not check_round(signage, [3]) and not check_round(signage, [])
}
