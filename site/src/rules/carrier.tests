import ./roads { Roads }
import ./samples { exits_of, triangle }

// The triangle, with each of its three posts turned clockwise by this many lanes.
fn turned(turns: [Int], long: Int = 7) -> Posts {
  var posts = Posts(Signage(triangle(long: long)))
  for place, turn in turns {
    for _ in 0..turn { posts.turn(place, :clockwise) }
  }

  posts
}

fn outcome(journey: Journey) -> (Ending, Int, Int) { (journey.ending, journey.end, journey.miles) }

test "straight posts take the carrier by the shortest road" {
  journey = drive(turned([]), 3, 5)
  expect journey.steps.map(step => step.place) == [3, 0, 1, 2]
  expect outcome(journey) == (:on_time, 5, 11)
}

test "a turned post makes him late, or sends him to the wrong village or in circles" {
  expect outcome(drive(turned([1]), 3, 5)) == (:late, 5, 13)
  expect outcome(drive(turned([2]), 3, 5)) == (:wrong_village, 6, 3)
  expect outcome(drive(turned([3]), 3, 5)) == (:wrong_village, 3, 4)
  expect outcome(drive(turned([0, 1]), 3, 5)) == (:in_circles, 0, 8)
}

test "he stops at a post that doesn't name his village" {
  expect outcome(drive(turned([]), 5, 3)) == (:no_sign, 2, 4)
}

test "his round ends at the first journey that goes wrong" {
  expect drive_round(turned([]), [3, 4, 5]).map(trip => trip.ending) == [:on_time, :on_time]
  expect drive_round(turned([2]), [3, 4, 5]).map(trip => trip.ending) == [:wrong_village]
}

test "the planned round goes well only if every post is straight" {
  turns = [each(0..4), each(0..3), each(0..3)]
  posts = turned(turns)
  stops = plan_round(posts.signage) else panic("there's a round")
  expect drive_round(posts, stops).all(trip => trip.ending == :on_time) == (turns == [0, 0, 0])
}

test "there's no round if a post is on nobody's way" {
  // Junction 2 hangs between the other two by a pair of long lanes.
  lanes = [(0, 3, 1), (0, 1, 1), (0, 2, 5), (1, 4, 1), (1, 2, 5)]
  roads = Roads.survey(exits_of(5, lanes)) else panic("it's joined up")
  expect plan_round(Signage(roads)) is none
}

test "a round is refused if it misses a post, isn't signed, or doesn't go between villages" {
  signage = Signage(triangle())
  expect check_round(signage, [3, 5]) and check_round(signage, [3, 4, 5])
  expect not check_round(signage, [3, 4]) and not check_round(signage, [5, 3])
  expect not check_round(signage, [3, 3, 5]) and not check_round(signage, [0, 5])
  expect not check_round(signage, [3]) and not check_round(signage, [])
}
