import test_tabs { BrowserTab, becomes_true, css, wait }
import ../district { District, Number }
import ../helpers {
  choose_district, head, hear_report, open_district, open_game, open_near_end, open_saved,
  points_in, spot_of, text_of, walk,
}
import ../land/point { turn_between }
import ../outing { Outing }
import ../record { Record }
import ../walks { explore, grand_tour, moves_along, names_for, partial_tour }

with test_tabs

test "the map starts with one lane, and stubs for the two that she hasn't walked" {
  tab = open_game()
  expect text_of(tab, ".map .place") == "Oakley | A"
  expect text_of(tab, ".mileage") == "3"
  expect tab.count(css(".stub")) == 2
}

test "each lane is drawn once with its miles, however often she walks it" {
  tab = open_game()
  walk(tab, [2, 1, 2, 2])
  expect text_of(tab, ".map .place") == "Oakley | A | B | Ickford"
  expect text_of(tab, ".mileage") == "3 | 2 | 1"
  expect tab.count(css(".stub")) == 3
}

test "north is at the top, and she's marked where she is" {
  tab = open_game()
  expect spot_of(tab, ".rambler") == spot_of(tab, ".place", text: "A")
  walk(tab, [2])
  start = spot_of(tab, ".place", text: "A")
  oakley = spot_of(tab, ".place", text: "Oakley")
  expect oakley.x > start.x and oakley.y > start.y
  expect spot_of(tab, ".rambler") == spot_of(tab, ".place", text: "B")
  expect words.compass((spot_of(tab, ".rambler") - start).bearing()) == "west"
}

test "the map shrinks to keep every place on the sheet" {
  tab = open_game()
  walk(tab, [2, 3, 0, 0, 0, 0])
  for name in ["Oakley", "Bramley", "Wendle"] {
    spot = spot_of(tab, ".place", text: name)
    expect 30.0 < spot.x < sheet.width - 30.0 and 30.0 < spot.y < sheet.height - 30.0
  }
}

fn lane_text(one_end: Str, other_end: Str, miles: Str) -> Text {
  "{[one_end, other_end].sorted().join(" to ")}: {miles}"
}

// Each road on the map, by the places that are marked at its ends and the figure that's on it.
fn read_roads(tab: BrowserTab) -> List<Text> {
  marks = tab.texts(css(".map .place")).map(label => (spot_of(tab, ".place", text: label), label))
  var roads = List<Text>()
  for i, miles in tab.texts(css(".mileage")) {
    road = points_in(tab, css(":nth-child({i + 1} of .road)"), "d")
    spot = spot_of(tab, ":nth-child({i + 1} of .mileage)")
    expect road[1..road.size - 1].any(point => (point - spot).length() < 4.0)
    ends = [road[0], road[road.size - 1]].map(end => {
      Text(marks.first_where(mark => mark.0 == end)?.1 else "nowhere")
    })

    roads.push(lane_text(ends[0], ends[1], miles))
  }

  roads.sorted()
}

test "the map has just the lanes that she has walked, between the right places and with their miles" {
  set_time_limit(300s)
  (outing, number) = each((Outing.ramble, 7), (Outing.trek, 42))
  (tab, district) = open_district(outing, number)
  roads = district.posts.signage.roads
  steps = [district.start] + grand_tour(district)
  var visits: List<Int> = [district.start.place], walked = List<Text>()
  for i, step in steps {
    if i > 0 { walk(tab, [step.exit]) }
    lane = roads.lane(step.place, step.exit)
    if not visits.has(lane.to) { visits.push(lane.to) }
    names = names_for(district, visits)
    ends = [step.place, lane.to].map(place => names[place].replace("Post ", ""))
    road = lane_text(ends[0], ends[1], "{lane.miles}")
    if walked.has(road) { continue }

    walked.push(road)
    expect read_roads(tab) == walked.sorted()
    expect tab.count(css(".map .place")) == visits.size
    expect tab.count(css(".stub")) == visits.sum(place => roads.exits[place].size) - 2 * walked.size
  }

  // She has walked them all, and some are longer than any in the first stroll.
  expect tab.count(css(".stub")) == 0
  expect roads.exits.any(lanes => lanes.any(lane => lane.miles > 5))
}

test "on a crowded map, no village's name is written over another" {
  number = each(136, 251, 275, 827)
  moves = moves_along(grand_tour(District(:trek, number)))
  tab = open_saved(Record { outing: :trek, number, moves })
  names = tab.bounding_boxes(css(".village"))
  expect names.size == 8
  for i, name in names { expect not names[..i].any(other => other.overlaps(name)) }
}

test "the cart doesn't hide the post that he has stopped at, and she can choose it" {
  tab = open_near_end()
  hear_report(tab)
  wait(2s)
  expect text_of(tab, ".where") == "Post C" and text_of(tab, ".letter") == "A | B | C | D"
  cart = tab.bounding_box(css(".cart"))
  for post in tab.bounding_boxes(css(".map .post")) { expect not post.overlaps(cart) }
  tab.click("Notes on Post C")
  expect text_of(tab, ".notebook h2") == "Notes on Post C"
}

// Checks that the cart is beside the house where he has stopped, and off every house and name.
fn check_cart_at(tab: BrowserTab, village: Str) {
  expect text_of(tab, ".where") == village
  cart = tab.bounding_box(css(".cart"))
  for mark in tab.bounding_boxes(css(".map .house, .map .village")) {
    expect not mark.overlaps(cart)
  }

  expect (spot_of(tab, ".cart") - spot_of(tab, ".place", text: village)).length() < 33.0
}

test "at the end of a round, the cart is beside the last village's house, and clear of its name" {
  tab = open_near_end()
  tab.click("Turn clockwise")
  hear_report(tab)
  wait(2s)
  expect text_of(tab, ".report h2") == "Every post is straight"
  check_cart_at(tab, "Wendle")
}

test "on his round, he stands beside a village that she hadn't found, too" {
  tab = open_near_end()
  tab.set_frame_rate(10)
  tab.click("Send for the carrier")
  expect text_of(tab, ".map .village") == "Oakley"
  expect becomes_true(20s, () => text_of(tab, ".where") == "Ickford")
  check_cart_at(tab, "Ickford")
}

// The letters of the posts that have a star round them. A screen reader is told of the same ones.
fn starred(tab: BrowserTab) -> List<Text> {
  letters = tab.texts(css(".letter")).filter(letter => {
    at = tab.attribute(css(".place", text: letter), "transform") else panic("it has no transform")
    tab.count(css(".blame[transform='{at}']")) == 1
  })

  expect tab.count(css(".blame")) == letters.size
  expect tab.texts(css(".place[aria-description$='report']")) == letters
  letters
}

test "the posts that he blames are marked for as long as they're named, and no longer" {
  tab = open_near_end()
  tab.click("Send for the carrier")
  expect starred(tab) == []
  tab.click("Skip to the end")
  expect starred(tab) == ["C", "D"]
  tab.click("Notes on Post C")
  tab.click("Walk there")
  wait(5s)
  expect text_of(tab, ".where") == "Post C" and starred(tab) == ["C", "D"]
  tab.reload()
  expect starred(tab) == ["C", "D"]

  // Nothing is named while he's out again.
  tab.click("Send for the carrier")
  expect starred(tab) == []
  wait(60s)
  expect starred(tab) == ["C", "D"]
}

test "the marks don't let on that she has straightened the post, and they go when she wins" {
  tab = open_near_end()
  hear_report(tab)
  tab.click("Back to the lanes")
  tab.click("Turn clockwise")
  expect starred(tab) == ["C", "D"]
  hear_report(tab)
  expect text_of(tab, ".report h2") == "Every post is straight" and starred(tab) == []
}

test "in districts of each size, the map marks just the posts that his report names" {
  set_time_limit(120s)
  (outing, number) =
    (each(Outing.stroll, Outing.ramble, Outing.trek, Outing.expedition), each(1..=4))
  (moves, _) = partial_tour(District(outing, number), false)
  tab = open_saved(Record { outing, number, moves })
  hear_report(tab)
  sentences = text_of(tab, ".report p").split_text(". ").list()
  named =
    sentences[sentences.size - 1].replace(",", "").words().list().filter(word => word.size == 1)
  expect not named.is_empty() and starred(tab) == named.map(letter => Text(letter))
}

// The lanes that are marked for a hint, by the places at their ends.
fn hinted(tab: BrowserTab) -> List<Text> {
  names = tab.texts(css(".map .place"))
  expect tab.count(css(".hinted-edge")) == tab.count(css(".hinted"))
  List.filled_by(tab.count(css(".hinted")), i => {
    band = points_in(tab, css(".gaze" + " + .hinted-edge + .hinted".repeat(i + 1)), "d")
    ends = [band[0], band[band.size - 1]].map(end => {
      Text(names.first_where(label => spot_of(tab, ".place", text: label) == end) else "nowhere")
    })

    ends.join(" to ")
  })
}

test "the map marks just the lanes that a hint speaks of, until she puts it away or walks on" {
  tab = open_saved(Record { outing: :trek, number: 2 })
  tab.click("Hint")
  expect hinted(tab) == ["A to Cobham"]
  head(tab, ["North"])
  expect hinted(tab) == []
  tab.click("Hint")
  expect hinted(tab) == ["B to A"]
  head(tab, ["West"])
  tab.click("Hint")
  tab.click("Turn anticlockwise")
  expect hinted(tab) == ["C to B", "B to A"]
  tab.click("Hint")
  expect hinted(tab) == []

  // The hint goes with them, as soon as she sets off.
  tab.click("Hint")
  tab.click(css(".go"))
  expect hinted(tab) == [] and text_of(tab, ".prompt").starts_with("You've come 5 miles")
}

test "no lane is marked for a post that Hint can't settle" {
  tab = open_saved(Record { outing: :trek, number: 17 })
  head(tab, ["North"])
  tab.click("Hint")
  expect hinted(tab) == []
}

test "no lane is marked while the carrier's report has taken the hint's place" {
  tab = open_near_end()
  tab.click("Hint")
  expect hinted(tab) == ["D to C"]
  hear_report(tab)
  expect hinted(tab) == []
  tab.click("Back to the lanes")
  expect hinted(tab) == ["D to C"] and tab.count(css(".prompt.hint")) == 1
}

// The letters of the posts that have a badge beside them. A screen reader is told of the same ones.
fn badged(tab: BrowserTab) -> List<Text> {
  letters = List.filled_by(tab.count(css(".turned")), i => {
    at = spot_of(tab, ":not(.turned)" + " + .turned".repeat(i + 1))
    Text(
      tab.texts(css(".letter"))
          .first_where(letter => (spot_of(tab, ".place", text: letter) - at).length() < 17.0)
        else "nowhere"
    )
  })

  expect tab.texts(css(".place[aria-description*='turned this post']")) == letters
  letters
}

test "a post that stands otherwise than she found it has the same mark, right or wrong" {
  tab = open_game()
  expect badged(tab) == []
  tab.click("Turn clockwise")
  expect badged(tab) == ["A"]
  when_wrong = spot_of(tab, ".turned")
  tab.click("Turn clockwise")
  expect badged(tab) == ["A"] and spot_of(tab, ".turned") == when_wrong
  tab.reload()
  expect badged(tab) == ["A"] and spot_of(tab, ".turned") == when_wrong
  tab.click("Turn clockwise")
  expect badged(tab) == []
}

test "a post can have her mark, a ribbon and a star at once, and a new district has none" {
  tab = open_near_end()
  hear_report(tab)
  tab.click("Notes on Post C")
  tab.click("Walk there")
  wait(5s)
  tab.click("Looks right")
  expect badged(tab) == ["A", "C"]
    and starred(tab) == ["C", "D"]
    and text_of(tab, ".ribboned") == "C"
  expect tab.attribute("Notes on Post C", "aria-description")
    == "You've turned this post. Named in the carrier's report"
  choose_district(tab, each("A stroll", "An expedition"), 2)
  expect badged(tab) == []
}

// How far a post's rim is from its middle, with its outline. That's also half its width.
const post_rim = 11.8

// A stub as it's drawn: the post that it's on, and where that and its far end are.
data DrawnStub { letter: Text, from: Point, tip: Point }

fn read_stubs(tab: BrowserTab) -> List<DrawnStub> {
  posts = tab.texts(css(".letter")).map(letter => (letter, spot_of(tab, ".place", text: letter)))
  List.filled_by(tab.count(css(".stub")), i => {
    ends = points_in(tab, css(":nth-child({i + 1} of .stub)"), "d")
    (letter, from) = posts.first_where(post => ends.has(post.1)) else panic("it's on no post")
    DrawnStub { letter, from, tip: if ends[0] == from { ends[1] } else { ends[0] } }
  })
}

test "on the widest map, each lane that she hasn't walked is a stub that's plain to see" {
  set_time_limit(120s)
  tab = open_saved(Record { outing: :expedition, number: 562 })
  head(tab, ["North-east", "East", "West", "South", "West", "South-west", "South", "West", "West"])
  head(tab, ["South-west", "West"])
  expect text_of(tab, ".tally li, .where")
    == "An expedition, No. 562 | 8 of 12 posts found | 54 miles walked | Bramley"
  stubs = read_stubs(tab)
  ways = stubs.map(stub => "{stub.letter} {words.compass((stub.tip - stub.from).bearing())}")
  expect ways.sorted().join(", ")
    == "B north, B west, C north, D north, D west, E south, F north, G north, H south"
  for stub in stubs { expect (stub.tip - stub.from).length() >= 2.0 * post_rim }

  tab.resize(each(1280, 390), 800)
  post = tab.bounding_boxes(css(".map .post"))[0]
  for stub in tab.bounding_boxes(css(".stub")) {
    expect Point { x: stub.width, y: stub.height }.length() >= post.width
  }
}

type LaneCount = Int where 0 <= it <= 60

// The middle and the size of each letter, name and mileage on the map, by estimated widths.
fn read_lettering(tab: BrowserTab) -> List<(Point, Point)> {
  var found = tab.texts(css(".letter")).map(letter => {
    (spot_of(tab, ".place", text: letter), Point { x: 12.0, y: 12.0 })
  })

  for name in tab.texts(css(".village")) {
    middle = spot_of(tab, ".place", text: name) + spot_of(tab, ".village", text: name)
    found.push((middle, Point { x: arrangement.name_width(name), y: arrangement.name_height }))
  }

  for i in 0..tab.count(css(".mileage")) {
    found.push((spot_of(tab, ":nth-child({i + 1} of .mileage)"), Point { x: 8.0, y: 10.0 }))
  }

  found
}

test "on any map, each unwalked lane is a stub that points its way, sticks out and covers no lettering" (
  outing: Outing,
  number: Number,
  lane_count: LaneCount,
) {
  set_time_limit(300s)
  district = District(outing, number)
  steps = [district.start] + explore(district, number, lane_count)
  tab = open_saved(Record { outing, number, moves: moves_along(steps[1..]) })
  exits = district.land.exits
  var visits: List<Int> = [district.start.place], walked = Set.of(steps)
  for step in steps {
    lane = exits[step.place][step.exit]
    walked.add(Step { place: lane.to, exit: lane.back })
    if not visits.has(lane.to) { visits.push(lane.to) }
  }

  stubs = read_stubs(tab)
  names = names_for(district, visits)
  expect stubs.size == visits.sum(place => exits[place].size) - walked.size
  for place in visits {
    for exit in 0..exits[place].size {
      if walked.has(Step { place, exit }) { continue }
      expect stubs.any(stub => {
        astray =
          turn_between((stub.tip - stub.from).bearing(), district.land.sites[place].bearing(exit))
        names[place] == "Post {stub.letter}" and astray.abs() < 1.0
      })
    }
  }

  spots = tab.texts(css(".map .place")).map(label => spot_of(tab, ".place", text: label))
  lettering = read_lettering(tab)
  for stub in stubs {
    length = (stub.tip - stub.from).length()
    gaps =
      spots.filter(spot => spot != stub.from).map(spot => (spot - stub.tip).length() - post_rim)
    expect length >= 2.0 * post_rim or gaps.any(gap => gap < 2.5)

    // It stops short of any other place, so as not to say where the lane goes.
    expect gaps.all(gap => gap > 1.0)
    for tenths in 0..=10 {
      at = stub.tip.mix(stub.from, F64(tenths) / 10.0 * (1.0 - post_rim / length))
      expect not lettering.any(((middle, size)) => {
        (at - middle).x.abs() < size.x / 2.0 + 1.0 and (at - middle).y.abs() < size.y / 2.0 + 1.0
      })
    }
  }
}

// Checks that the map has a 1 between these posts, and that nothing is drawn over it afterward.
fn check_short_lane(tab: BrowserTab, one_end: Str, other_end: Str) {
  between = spot_of(tab, ".place", text: one_end).mix(spot_of(tab, ".place", text: other_end), 0.5)
  figure = List
      .filled_by(tab.count(css(".mileage")), i => ":nth-child({i + 1} of .mileage)")
      .min_by(selector => (spot_of(tab, selector) - between).length())
    else panic("the map has no mileages")
  expect text_of(tab, figure) == "1"
  if tab.count(css("{figure} ~ *")) == 0 { return }
  box = tab.bounding_box(css("{figure} text"))
  expect not tab.bounding_boxes(css("{figure} ~ *")).any(later => later.overlaps(box))
}

test "on the shortest lanes, nothing is drawn across the mileage, from either end" {
  set_time_limit(120s)
  (outing, number, way) = each((Outing.trek, 56, "North"), (Outing.expedition, 852, "South"))
  moves = moves_along(grand_tour(District(outing, number)))
  tab = open_saved(Record { outing, number, moves })
  expect text_of(tab, ".where") == "Post A" and tab.count(css(".stub")) == 0
  exit = tab.texts(css(".lane .direction")).find(way) else panic("no lane goes {way}")
  far_end = tab.texts(css(".lane .far-end"))[exit]
  letter = far_end.strip_prefix("1 mile to Post ") else panic("it's {far_end}")
  check_short_lane(tab, "A", letter)
  walk(tab, [exit])
  expect spot_of(tab, ".rambler") == spot_of(tab, ".place", text: letter)
  check_short_lane(tab, "A", letter)
}
