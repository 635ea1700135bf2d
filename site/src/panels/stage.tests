// What the picture shows. Whether it all fits in the window is for layout.tests.
import test_tabs { BrowserTab, css, open_tab, wait }
import ../district { District }
import ../helpers {
  lines_on, near_arm, near_arms, numbers_in, open_district, open_game, text_of, walk,
}
import ../outing { Outing }
import ../rules/signage { Arm }
import ../walks { grand_tour }

with test_tabs

// The side of the post that a village's arm is drawn on.
fn side_of(tab: BrowserTab, village: Str) -> Str {
  arms = tab.texts(css(".finger"))
  index = arms.find_where(arm => arm.contains(village)) else panic("no arm names it")
  board = css("{near_arm(index)} .paint")
  if tab.attribute(board, "transform") == "scale(-1 1)" { "left" } else { "right" }
}

test "each arm is drawn on the side of the post that its lane is on" {
  // She's looking north, with the west lane to her left and the other two to her right.
  tab = open_game()
  expect ["Oakley", "Ickford", "Wendle"].map(name => Text(side_of(tab, name)))
    == ["left", "right", "right"]
  tab.click("Turn anticlockwise")
  wait(2s)
  expect ["Oakley", "Ickford", "Wendle"].map(name => Text(side_of(tab, name)))
    == ["right", "left", "right"]
}

test "a post swings round from where it stood, and doesn't jump" {
  tab = open_tab("/")
  tab.click(each("Turn clockwise", "Turn anticlockwise"))
  expect side_of(tab, "Oakley") == "left"
  wait(1s)
  expect side_of(tab, "Oakley") == "right"
}

test "someone who has asked for less motion arrives at once" {
  tab = open_game()
  tab.set_reduced_motion(true)
  tab.click("Walk north-east")
  expect text_of(tab, ".where") == "Post B"
}

test "the arms, the compass and the cards' arrows agree about north as she steps round" {
  tab = open_game()
  expect tab.attribute(css(".compass g"), "transform") == "rotate(14.5)"
  expect (tab.attribute(css(".lane.faced .needle"), "style") else "").contains(" 28deg")

  // Now she's looking east, so the north-east lane is on her left.
  tab.click("Look right")
  wait(2s)
  expect tab.attribute(css(".compass g"), "transform") == "rotate(-105.5)"
  expect ["Oakley", "Ickford", "Wendle"].map(name => Text(side_of(tab, name)))
    == ["right", "left", "right"]
}

// An arm as it's drawn. `angle` is clockwise from pointing straight away from her.
data DrawnArm { lettering: Text, angle: F64, height: F64 }

fn read_arm(tab: BrowserTab, index: Int) -> DrawnArm {
  finger = near_arm(index)
  [width, slope, _, _, _, height] =
    numbers_in(tab, css(finger), "transform") else panic("no matrix")
  side = numbers_in(tab, css("{finger} .paint"), "transform")[0]

  // The lettering is on the board, and the board is broadside enough to read.
  expect numbers_in(tab, css("{finger} > g"), "transform")[0] * side > 0.0 and width > 0.5

  // The arms are above her eyes, so one that points away from her droops toward the horizon.
  away = (1.0 - width * width).sqrt() * if slope * side > 0.0 { 1.0 } else { -1.0 }
  angle = (width * side).atan2(away).to_degrees().floor_mod(360.0)
  DrawnArm { lettering: read_lettering(tab, finger), angle, height }
}

// As in "Ashby 12, Hatch ?", or "By-road".
fn read_lettering(tab: BrowserTab, finger: Str) -> Text {
  lines = lines_on(tab, finger)
  if lines.is_empty() { text_of(tab, finger) } else { lines.join(", ") }
}

fn lettering_of(district: District, arm: Arm) -> Text {
  if arm.lines.is_empty() { return "By-road" }
  arm.lines
    .map(line => "{district.names[line.village]} {line.miles.map(n => "{n}") else "?"}")
    .join(", ")
}

// Compares the post in the view with the one that was put up there, and then turned clockwise.
fn check_post(tab: BrowserTab, district: District, place: Int, turned: Int) {
  site = district.land.sites[place]
  put_up = district.posts.signage.arms[place].map(arm => lettering_of(district, arm))
  over = List.filled_by(put_up.size, exit => put_up[(exit - turned).floor_mod(put_up.size)])

  // The arms and the lanes, each going clockwise from her line of sight.
  expect tab.count(css(near_arms)) == put_up.size
  arms = List.filled_by(put_up.size, i => read_arm(tab, i)).sorted_by(arm => arm.angle)
  north = numbers_in(tab, css(".compass g"), "transform")[0]
  lanes = List
    .filled_by(put_up.size, exit => ((north + site.bearing(exit)).floor_mod(360.0), exit))
    .sorted()

  for i, (angle, exit) in lanes {
    expect arms[i].lettering == over[exit]

    // It points to the same side as its lane, and toward her or away as the lane does.
    expect (arms[i].angle / 90.0).floor() == (angle / 90.0).floor()
  }

  // No arm hides another.
  expect Set.of(arms.map(arm => "{arm.angle < 180.0} {arm.height}")).size == arms.size

  // The arm that's picked out is over the lane that she faces, and the cards agree with the view.
  faced = tab.texts(css(".lane .direction")).find(text_of(tab, ".lane.faced .direction"))
  expect read_lettering(tab, ".finger.faced") == over[faced else panic("she faces no lane")]
  expect tab.texts(css(".lane .board")) == over.map(arm => arm.replace(",", ""))
}

test "every post is drawn with its true figures, and each arm points down the lane that it's over" {
  set_time_limit(300s)
  (outing, number) = each((Outing.ramble, 7), (Outing.trek, 42))
  (tab, district) = open_district(outing, number)
  var checked = Set<Int>()
  for step in grand_tour(district) {
    if not district.names.has(step.place) and not checked.has(step.place) {
      checked.add(step.place)

      // She steps right round the post one way, while she turns it right round the other.
      for turns in 1..=district.land.exits[step.place].size {
        tab.click("Look left")
        tab.click("Turn clockwise")
        wait(3s)
        check_post(tab, district, step.place, district.posts.turns[step.place] + turns)
      }
    }

    walk(tab, [step.exit])
  }

  // She has seen every post, and between them they have all that a post can have.
  posts = district.posts.signage.arms[..outing.junctions]
  lines = posts.flat_map(post => post).flat_map(arm => arm.lines)
  expect checked.size == posts.size
  expect posts.any(post => post.size == 3) and posts.any(post => post.size == 4)
  expect lines.any(line => line.miles is none) and lines.any(line => (line.miles else 0) >= 10)
}

// The arrows on the ground are drawn in the order of the exits.
fn arrow(exit: Int) -> Text { css(":not(.arrow)" + " + .arrow".repeat(exit + 1)) }

test "each arrow on the ground points down its lane, and takes her along it" {
  // At this crossroads she looks south-west. The lanes go north, east, south and west.
  (tab, _) = open_district(:trek, 42)
  walk(tab, [2])
  foot = numbers_in(tab, css("g:has(> .signpost text)"), "transform")
  pointing = List.filled_by(4, exit => {
    tip = numbers_in(tab, arrow(exit), "d")[6..8]
    across = if tip[0] < foot[0] { "left" } else { "right" }
    "{if tip[1] < foot[1] { "far" } else { "near" }} {across}"
  })

  expect pointing == ["near right", "near left", "far left", "far right"]
  tab.fire_event(arrow(1), "click")
  wait(5s)
  expect text_of(tab, ".where") == "Post A"
}

test "the miles that she counts off come to the lane's length, and each village has its own name" {
  tab = open_game()
  walk(tab, [2])
  tab.set_frame_rate(10)
  tab.click(css(".lanes li:nth-child(4) button"))
  var seen = List<Text>()
  for _ in 0..50 {
    wait(100ms)
    if not seen.has(text_of(tab, ".where")) { seen.push(text_of(tab, ".where")) }
  }

  expect seen == [1, 2, 3, 4].map(mile => "Walking… mile {mile}") + ["Bramley"]
  expect text_of(tab, ".name-board text") == "Bramley"
}
