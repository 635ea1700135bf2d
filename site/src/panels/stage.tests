import test_tabs { BoundingBox, BrowserTab, css, open_tab, wait }
import ../helpers {
  Device, head, is_within, lines_on, near_arm, near_arms, numbers_in, open_district, open_game,
  open_saved, open_stored, text_of, walk,
}
import ../puzzle { Number, Outing, Puzzle }
import ../record { Record }
import ../rules/district { Arm }
import ../walks { grand_tour, moves_along }

with test_tabs

// The side of the post that a village's arm is drawn on.
fn side_of(tab: BrowserTab, village: Str) -> Str {
  arms = tab.texts(css(".finger"))
  index = arms.find_where(arm => arm.contains(village)) else panic("no arm names it")
  board = css("{near_arm(index)} .paint")
  if tab.attribute(board, "transform") == "scale(-1 1)" { "left" } else { "right" }
}

test "each arm is drawn on the side of the post that its lane is on" {
  // She's looking north, with the west lane to her left and the other two to her right.
  tab = open_game()
  expect ["Oakley", "Ickford", "Wendle"].map(name => Text(side_of(tab, name)))
    == ["left", "right", "right"]
  tab.click("Turn anticlockwise")
  wait(2s)
  expect ["Oakley", "Ickford", "Wendle"].map(name => Text(side_of(tab, name)))
    == ["right", "left", "right"]
}

test "a post swings round from where it stood, and doesn't jump" {
  tab = open_tab("/")
  tab.click(each("Turn clockwise", "Turn anticlockwise"))
  expect side_of(tab, "Oakley") == "left"
  wait(1s)
  expect side_of(tab, "Oakley") == "right"
}

test "someone who has asked for less motion arrives at once" {
  tab = open_game()
  tab.set_reduced_motion(true)
  tab.click("Walk north-east")
  expect text_of(tab, ".where") == "Post B"
}

test "the arms, the compass and the cards' arrows agree about north as she steps round" {
  tab = open_game()
  expect tab.attribute(css(".compass g"), "transform") == "rotate(14.5)"
  expect (tab.attribute(css(".lane.faced .needle"), "style") else "").contains(" 28deg")

  // Now she's looking east, so the north-east lane is on her left.
  tab.click("Look right")
  wait(2s)
  expect tab.attribute(css(".compass g"), "transform") == "rotate(-105.5)"
  expect ["Oakley", "Ickford", "Wendle"].map(name => Text(side_of(tab, name)))
    == ["right", "left", "right"]
}

// An arm as it's drawn. `angle` is clockwise from pointing straight away from her.
data DrawnArm { lettering: Text, angle: F64, height: F64 }

fn read_arm(tab: BrowserTab, index: Int) -> DrawnArm {
  finger = near_arm(index)
  [width, slope, _, _, _, height] =
    numbers_in(tab, css(finger), "transform") else panic("no matrix")
  side = numbers_in(tab, css("{finger} .paint"), "transform")[0]

  // The lettering is on the board, and the board is broadside enough to read.
  expect numbers_in(tab, css("{finger} > g"), "transform")[0] * side > 0.0 and width > 0.5

  // The arms are above her eyes, so one that points away from her droops toward the horizon.
  away = (1.0 - width * width).sqrt() * if slope * side > 0.0 { 1.0 } else { -1.0 }
  angle = (width * side).atan2(away).to_degrees().floor_mod(360.0)
  DrawnArm { lettering: read_lettering(tab, finger), angle, height }
}

// As in "Ashby 12, Hatch ?", or "By-road".
fn read_lettering(tab: BrowserTab, finger: Str) -> Text {
  lines = lines_on(tab, finger)
  if lines.is_empty() { text_of(tab, finger) } else { lines.join(", ") }
}

fn lettering_of(district: Puzzle, arm: Arm) -> Text {
  if arm.lines.is_empty() { return "By-road" }
  arm.lines
    .map(line => "{district.names[line.village]} {line.miles.map(n => "{n}") else "?"}")
    .join(", ")
}

// Compares the post in the view with the one that was put up there, and then turned clockwise.
fn check_post(tab: BrowserTab, district: Puzzle, place: Int, turned: Int) {
  site = district.land.sites[place]
  put_up = district.posts.district.arms[place].map(arm => lettering_of(district, arm))
  over = List.filled_by(put_up.size, exit => put_up[(exit - turned).floor_mod(put_up.size)])

  // The arms and the lanes, each going clockwise from her line of sight.
  expect tab.count(css(near_arms)) == put_up.size
  arms = List.filled_by(put_up.size, i => read_arm(tab, i)).sorted_by(arm => arm.angle)
  north = numbers_in(tab, css(".compass g"), "transform")[0]
  lanes = List
    .filled_by(put_up.size, exit => ((north + site.bearing(exit)).floor_mod(360.0), exit))
    .sorted()

  for i, (angle, exit) in lanes {
    expect arms[i].lettering == over[exit]

    // It points to the same side as its lane, and toward her or away as the lane does.
    expect (arms[i].angle / 90.0).floor() == (angle / 90.0).floor()
  }

  // No arm hides another.
  expect Set.of(arms.map(arm => "{arm.angle < 180.0} {arm.height}")).size == arms.size

  // The arm that's picked out is over the lane that she faces, and the cards agree with the view.
  faced = tab.texts(css(".lane .direction")).find(text_of(tab, ".lane.faced .direction"))
  expect read_lettering(tab, ".finger.faced") == over[faced else panic("she faces no lane")]
  expect tab.texts(css(".lane .board")) == over.map(arm => arm.replace(",", ""))
}

test "every post is drawn with its true figures, and each arm points down the lane that it's over" {
  set_time_limit(300s)
  (outing, number) = each((Outing.ramble, 7), (Outing.trek, 42))
  (tab, district) = open_district(outing, number)
  var checked = Set<Int>()
  for step in grand_tour(district) {
    if not district.names.has(step.place) and not checked.has(step.place) {
      checked.add(step.place)

      // She steps right round the post one way, while she turns it right round the other.
      for turns in 1..=district.land.exits[step.place].size {
        tab.click("Look left")
        tab.click("Turn clockwise")
        wait(3s)
        check_post(tab, district, step.place, district.posts.turns[step.place] + turns)
      }
    }

    walk(tab, [step.exit])
  }

  // She has seen every post, and between them they have all that a post can have.
  posts = district.posts.district.arms[..outing.junctions]
  lines = posts.flat_map(post => post).flat_map(arm => arm.lines)
  expect checked.size == posts.size
  expect posts.any(post => post.size == 3) and posts.any(post => post.size == 4)
  expect lines.any(line => line.miles is none) and lines.any(line => (line.miles else 0) >= 10)
}

// The arrows on the ground are drawn in the order of the exits.
fn arrow(exit: Int) -> Text { css(":not(.arrow)" + " + .arrow".repeat(exit + 1)) }

test "each arrow on the ground points down its lane, and takes her along it" {
  // At this crossroads she looks south-west. The lanes go north, east, south and west.
  (tab, _) = open_district(:trek, 42)
  walk(tab, [2])
  foot = numbers_in(tab, css("g:has(> .signpost text)"), "transform")
  pointing = List.filled_by(4, exit => {
    tip = numbers_in(tab, arrow(exit), "d")[6..8]
    across = if tip[0] < foot[0] { "left" } else { "right" }
    "{if tip[1] < foot[1] { "far" } else { "near" }} {across}"
  })

  expect pointing == ["near right", "near left", "far left", "far right"]
  tab.fire_event(arrow(1), "click")
  wait(5s)
  expect text_of(tab, ".where") == "Post A"
}

test "the miles that she counts off come to the lane's length, and each village has its own name" {
  tab = open_game()
  walk(tab, [2])
  tab.set_frame_rate(10)
  tab.click(css(".lanes li:nth-child(4) button"))
  var seen = List<Text>()
  for _ in 0..50 {
    wait(100ms)
    if not seen.has(text_of(tab, ".where")) { seen.push(text_of(tab, ".where")) }
  }

  expect seen == [1, 2, 3, 4].map(mile => "Walking… mile {mile}") + ["Bramley"]
  expect text_of(tab, ".name-board text") == "Bramley"
}

test "the whole post is in view in a tall window, and in a wide one" {
  (width, height) = each((912, 1368), (1600, 660))
  tab = open_game()
  tab.resize(width, height)
  stage = tab.bounding_box(css(".stage"))
  for arm in tab.bounding_boxes(css(near_arms)) { expect is_within(arm, stage) }
}

// The tallest and the lowest windows of each layout, where the view is cropped the most.
const windows = [
  (320, 1400), (559, 400), (899, 400), (900, 400), (900, 1400), (1079, 1400), (1280, 1400),
  (1366, 400), (1536, 730), (2560, 400), (2560, 1400),
]

test "in a window of any shape, each arm is in view, and nothing lies over its lettering" {
  set_time_limit(300s)

  // The first post is a fork and the second a crossroads. A hint can take a little of the room.
  tab = open_game()
  tab.set_reduced_motion(true)
  if each(false, true) { walk(tab, [2]) }
  tab.click("Hint")
  var faults = List<Text>()
  for (width, height) in windows {
    tab.resize(width, height)
    for _ in 0..tab.count(css(".lane")) {
      tab.press("e")
      faults.extend(faults_in_view(tab).map(fault => "{width} by {height}: {fault}"))
    }
  }

  expect faults == []
}

fn faults_in_view(tab: BrowserTab) -> List<Text> {
  stage = tab.bounding_box(css(".stage"))
  overlays = tab.bounding_boxes(css(".where, .compass, .controls button"))
  var faults = List<Text>()
  if not tab.bounding_boxes(css(near_arms)).all(arm => is_within(arm, stage)) {
    faults.push("an arm is cut off")
  }

  for lettering in tab.bounding_boxes(css("{near_arms} text")) {
    if overlays.any(overlay => overlay.overlaps(lettering)) { faults.push("lettering is covered") }
  }

  if tab.overflows_horizontally(css("html, .lane .board")) { faults.push("something spills out") }
  faults
}

// What keeps her from playing in a window of this size without scrolling. `least_lettering` is how
// many pixels high each name and figure has to be.
fn faults_in_play(tab: BrowserTab, width: Int, height: Int, least_lettering: F64) -> List<Text> {
  window = BoundingBox { x: 0.0, y: 0.0, width: F64(width), height: F64(height) }
  var faults = faults_in_view(tab)
  post = tab.bounding_box(css(".signpost:has(text)"))
  if not is_within(post, window) or not is_within(post, tab.bounding_box(css(".stage"))) {
    faults.push("the post is cut off")
  }

  lettering = tab.bounding_boxes(css("{near_arms} .name, {near_arms} .miles"))
  if lettering.any(word => word.height < least_lettering) {
    faults.push("the lettering is too small")
  }

  // Look left, Walk and Look right, and then the Turn buttons and the two beside them.
  buttons = tab.bounding_boxes(css(".controls button, .tools button"))
  others = tab.bounding_boxes(css("{near_arms} text, .prompt, header button"))
  expect buttons.size == 7
  for i, button in buttons {
    if not is_within(button, window) { faults.push("button {i} is out of sight") }
    if (buttons[..i] + others).any(other => other.overlaps(button)) {
      faults.push("button {i} is over something")
    }
  }

  faults
}

test "on a phone that's held sideways, she can read a post, turn it and walk on without scrolling" {
  (width, height) = each((844, 390), (667, 375))
  tab = open_game()
  tab.resize(width, height)
  expect faults_in_play(tab, width, height, 14.0) == []
  tab.click("Turn anticlockwise")
  tab.click("Look left")
  wait(2s)
  expect faults_in_play(tab, width, height, 14.0) == []
  tab.click("Walk west")
  wait(5s)
  expect text_of(tab, ".where") == "Post B" and tab.count(css(near_arms)) == 4
  expect faults_in_play(tab, width, height, 14.0) == []
}

const phone = Device { has_touch_screen: true, has_less_motion: true }
const desktop = Device { has_less_motion: true }

// Phones' screens, from the smallest to the largest, as they're held upright.
const phones = [(320, 568), (360, 800), (375, 667), (390, 844), (412, 915), (440, 956)]

test "on any phone, either way up, the whole post and its buttons are in sight" {
  set_time_limit(300s)
  tab = open_saved(Record {}, device: phone)
  if each(false, true) { walk(tab, [2]) }
  tab.press("h")
  var faults = List<Text>()
  for (short, long) in phones {
    // The browser's own bars can take some of the height.
    for (width, height) in [(short, long - 100), (long, short), (long, short - 60)] {
      tab.resize(width, height)
      for _ in 0..tab.count(css(".lane")) {
        tab.press("e")
        faults.extend(
          faults_in_play(tab, width, height, 10.0).map(fault => "{width} by {height}: {fault}")
        )
      }
    }
  }

  expect faults == []
}

// The longest hints on any expedition's grand tour, at a crossroads and at a fork: the district,
// how many lanes she has walked, and how long the hint is.
const longest_hints: List<(Number, Int, Int)> = [(711, 44, 313), (54, 42, 253)]

// An expedition, after this many lanes of its grand tour.
fn part_toured(number: Number, lanes: Int) -> Record {
  moves = moves_along(grand_tour(puzzle.make(:expedition, number))[..lanes])
  Record { outing: :expedition, number, moves }
}

test "on any phone, either way up, the longest hint is in sight with the post and its buttons" {
  set_time_limit(300s)
  (number, lanes, length) = longest_hints[each(0, 1)]
  tab = open_saved(part_toured(number, lanes), device: phone)
  tab.press("h")
  if text_of(tab, ".prompt").ends_with("now.") { tab.press("e") }
  expect text_of(tab, ".prompt").size == length
  var faults = List<Text>()
  for (short, long) in phones {
    for (width, height) in [(short, long), (long, short)] {
      tab.resize(width, height)
      var found = faults_in_play(tab, width, height, 10.0)
      hint = tab.bounding_box(css(".prompt"))
      window = BoundingBox { x: 0.0, y: 0.0, width: F64(width), height: F64(height) }
      if not is_within(hint, window) { found.push("the hint is cut off") }
      if tab.bounding_boxes(css("button, .stage")).any(control => control.overlaps(hint)) {
        found.push("the hint is over something")
      }

      faults.extend(found.map(fault => "{width} by {height}: {fault}"))
    }
  }

  expect faults == []
}

test "an expedition's prompt leaves the buttons in sight on the smallest phone, with its bars" {
  tab = open_saved(part_toured(711, each(0, 44)), device: phone)
  tab.resize(320, 468)
  expect faults_in_play(tab, 320, 468, 10.0) == []
}

test "in a window of any shape, the longest hint and prompt leave each arm in view" {
  set_time_limit(300s)
  (number, lanes, _) = longest_hints[each(0, 1)]
  tab = open_saved(part_toured(number, lanes), device: desktop)
  var faults = List<Text>()
  for (width, height) in windows[..] + [(560, 800), (1079, 400), (1080, 400)] {
    tab.resize(width, height)
    for _ in 0..2 {
      tab.press("h")
      faults.extend(faults_in_view(tab).map(fault => "{width} by {height}: {fault}"))
    }
  }

  expect faults == []
}

test "the notice of a lost game is in sight and covers no control, and the tools stay put as it goes" {
  set_time_limit(120s)
  (width, height) = each((1366, 660), (900, 700), (320, 568), (390, 844), (844, 390), (667, 375))
  tab = open_stored("nonsense", device: Device { window: (width, height) })
  notice = tab.bounding_box(css(".notice"))
  expect is_within(notice, BoundingBox { x: 0.0, y: 0.0, width: F64(width), height: F64(height) })
  controls = tab.bounding_boxes(css("button:not(.notice button), .place, .stage"))
  expect not controls.any(control => control.overlaps(notice))
  expect faults_in_view(tab) == []
  (faults, turn) = (faults_in_play(tab, width, height, 10.0), tab.bounding_box("Turn clockwise"))
  tab.click("Dismiss")

  // A low desktop window crops the post's very top, with or without the notice.
  expect faults == if width < 900 { [] } else { faults_in_play(tab, width, height, 10.0) }
  expect tab.bounding_box("Turn clockwise").overlaps(turn)
}

test "chalk is large enough to read, and fits beside the longest name on any phone or in any window" {
  set_time_limit(300s)

  // Nettlebed and Ripple each have a chalked 10 at this crossroads.
  tab = open_saved(Record { outing: :expedition }, device: phone)
  head(tab, ["East", "West", "North"])
  tab.click("Looks right")
  tab.click("Notes on Post B")
  expect tab.count(css(".lane")) == 4 and text_of(tab, ".lane .chalk") == "10 | 10"
  var faults = List<Text>()
  for (width, height) in phones.flat_map(((short, long)) => [(short, long), (long, short)])
      + windows {
    tab.resize(width, height)
    var found = faults_in_view(tab)
    names = tab.bounding_boxes(css(".finger .name, .lane .line > span"))
    for patch in tab.bounding_boxes(css(".slate, .lane .chalk")) {
      if names.any(name => name.overlaps(patch)) { found.push("chalk is over a name") }
    }

    if tab.bounding_boxes(css(".chalk")).any(figure => figure.height < 10.0) {
      found.push("the chalk is too small")
    }

    boards = tab.bounding_boxes(css(".lane .board"))
    for figure in tab.bounding_boxes(css(".lane .chalk")) {
      if not boards.any(board => is_within(figure, board)) { found.push("chalk is off its card") }
    }

    if tab.overflows_horizontally(css(".notebook")) { found.push("the notes spill out") }
    faults.extend(found.map(fault => "{width} by {height}: {fault}"))
  }

  expect faults == []
}
