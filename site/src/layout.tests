// How the whole page is laid out in windows of each shape, at the usual font size. The scripts in
// test/ try other font sizes.
import test_tabs { BoundingBox, BrowserTab, css, wait }
import ./district { District, Number }
import ./helpers {
  Device, head, is_within, near_arms, open_game, open_saved, open_stored, text_of, walk, window_of,
}
import ./record { Record }
import ./walks { grand_tour, moves_along }

with test_tabs

// The tallest and the lowest windows of each layout, where the view is cropped the most.
const windows = [
  (320, 1400), (559, 400), (899, 400), (900, 400), (900, 1400), (1079, 1400), (1280, 1400),
  (1366, 400), (1536, 730), (2560, 400), (2560, 1400),
]

// Phones' screens, from the smallest to the largest, as they're held upright.
const phones = [(320, 568), (360, 800), (375, 667), (390, 844), (412, 915), (440, 956)]

// Each phone's screen, upright and sideways.
const phones_either_way = phones.flat_map(((short, long)) => [(short, long), (long, short)])

const phone = Device { has_touch_screen: true, has_less_motion: true }
const desktop = Device { has_less_motion: true }

// Gives the window each of these sizes in turn, and lists what `find` says is wrong in it.
fn faults_at_sizes(
  tab: BrowserTab,
  sizes: [(Int, Int)],
  find: fn(BoundingBox) -> List<Text>,
) -> List<Text> {
  var faults = List<Text>()
  for (width, height) in sizes {
    tab.resize(width, height)
    faults.extend(find(window_of(width, height)).map(fault => "{width} by {height}: {fault}"))
  }

  faults
}

// Presses a key this many times, and lists what `find` says is wrong after each.
fn faults_on_pressing(
  tab: BrowserTab,
  key: Str,
  times: Int,
  find: fn() -> List<Text>,
) -> List<Text> {
  var faults = List<Text>()
  for _ in 0..times {
    tab.press(key)
    faults.extend(find())
  }

  faults
}

// What spoils her view of the post, wherever the page is scrolled to.
fn faults_in_view(tab: BrowserTab) -> List<Text> {
  stage = tab.bounding_box(css(".stage"))
  overlays = tab.bounding_boxes(css(".where, .compass, .controls button"))
  var faults = List<Text>()
  if not tab.bounding_boxes(css(near_arms)).all(arm => is_within(arm, stage)) {
    faults.push("an arm is cut off")
  }

  for lettering in tab.bounding_boxes(css("{near_arms} text")) {
    if overlays.any(overlay => overlay.overlaps(lettering)) { faults.push("lettering is covered") }
  }

  if tab.overflows_horizontally(css("html, .lane .board")) { faults.push("something spills out") }
  faults
}

// What keeps her from playing in this window without scrolling. `least_lettering` is how
// many pixels high each name and figure has to be.
fn faults_in_play(tab: BrowserTab, window: BoundingBox, least_lettering: F64) -> List<Text> {
  var faults = faults_in_view(tab)
  post = tab.bounding_box(css(".signpost:has(text)"))
  if not is_within(post, window) or not is_within(post, tab.bounding_box(css(".stage"))) {
    faults.push("the post is cut off")
  }

  lettering = tab.bounding_boxes(css("{near_arms} .name, {near_arms} .miles"))
  if lettering.any(word => word.height < least_lettering) {
    faults.push("the lettering is too small")
  }

  // Look left, Walk and Look right, and then the Turn buttons and the two beside them.
  buttons = tab.bounding_boxes(css(".controls button, .tools button"))
  others = tab.bounding_boxes(css("{near_arms} text, .prompt, header button"))
  expect buttons.size == 7
  for i, button in buttons {
    if not is_within(button, window) { faults.push("button {i} is out of sight") }
    if (buttons[..i] + others).any(other => other.overlaps(button)) {
      faults.push("button {i} is over something")
    }
  }

  faults
}

test "the page fits a phone, even at a crossroads" {
  tab = open_game()
  tab.resize(360, 740)
  walk(tab, [2])
  expect not tab.overflows_horizontally(css("html"))
}

test "the whole post is in view in a tall window, and in a wide one" {
  (width, height) = each((912, 1368), (1600, 660))
  tab = open_game()
  tab.resize(width, height)
  stage = tab.bounding_box(css(".stage"))
  for arm in tab.bounding_boxes(css(near_arms)) { expect is_within(arm, stage) }
}

test "in a window of any shape, each arm is in view, and nothing lies over its lettering" {
  set_time_limit(300s)

  // The first post is a fork and the second a crossroads. A hint can take a little of the room.
  tab = open_game()
  tab.set_reduced_motion(true)
  if each(false, true) { walk(tab, [2]) }
  tab.click("Hint")
  faults = faults_at_sizes(tab, windows, _ => {
    faults_on_pressing(tab, "e", tab.count(css(".lane")), () => faults_in_view(tab))
  })

  expect faults == []
}

test "on a phone that's held sideways, she can read a post, turn it and walk on without scrolling" {
  (width, height) = each((844, 390), (667, 375))
  window = window_of(width, height)
  tab = open_game()
  tab.resize(width, height)
  expect faults_in_play(tab, window, 14.0) == []
  tab.click("Turn anticlockwise")
  tab.click("Look left")
  wait(2s)
  expect faults_in_play(tab, window, 14.0) == []
  tab.click("Walk west")
  wait(5s)
  expect text_of(tab, ".where") == "Post B" and tab.count(css(near_arms)) == 4
  expect faults_in_play(tab, window, 14.0) == []
}

test "on any phone, either way up, the whole post and its buttons are in sight" {
  set_time_limit(300s)
  tab = open_saved(Record {}, device: phone)
  if each(false, true) { walk(tab, [2]) }
  tab.press("h")

  // The browser's own bars can take some of the height.
  sizes =
    phones.flat_map(((short, long)) => [(short, long - 100), (long, short), (long, short - 60)])
  faults = faults_at_sizes(tab, sizes, window => {
    faults_on_pressing(tab, "e", tab.count(css(".lane")), () => faults_in_play(tab, window, 10.0))
  })

  expect faults == []
}

// The longest hints on any expedition's grand tour, at a crossroads and at a fork: the district,
// how many lanes she has walked, and how long the hint is.
const longest_hints: List<(Number, Int, Int)> = [(711, 44, 313), (54, 42, 253)]

// An expedition, after this many lanes of its grand tour.
fn part_toured(number: Number, lane_count: Int) -> Record {
  moves = moves_along(grand_tour(District(:expedition, number))[..lane_count])
  Record { outing: :expedition, number, moves }
}

test "on any phone, either way up, the longest hint is in sight with the post and its buttons" {
  set_time_limit(300s)
  (number, lane_count, length) = longest_hints[each(0, 1)]
  tab = open_saved(part_toured(number, lane_count), device: phone)
  tab.press("h")
  if text_of(tab, ".prompt").ends_with("now.") { tab.press("e") }
  expect text_of(tab, ".prompt").size == length
  faults = faults_at_sizes(tab, phones_either_way, window => {
    var found = faults_in_play(tab, window, 10.0)
    hint = tab.bounding_box(css(".prompt"))
    if not is_within(hint, window) { found.push("the hint is cut off") }
    if tab.bounding_boxes(css("button, .stage")).any(control => control.overlaps(hint)) {
      found.push("the hint is over something")
    }

    found
  })

  expect faults == []
}

test "an expedition's prompt leaves the buttons in sight on the smallest phone, with its bars" {
  tab = open_saved(part_toured(711, each(0, 44)), device: phone)
  tab.resize(320, 468)
  expect faults_in_play(tab, window_of(320, 468), 10.0) == []
}

test "in a window of any shape, the longest hint and prompt leave each arm in view" {
  set_time_limit(300s)
  (number, lane_count, _) = longest_hints[each(0, 1)]
  tab = open_saved(part_toured(number, lane_count), device: desktop)
  faults = faults_at_sizes(tab, windows[..] + [(560, 800), (1079, 400), (1080, 400)], _ => {
    faults_on_pressing(tab, "h", 2, () => faults_in_view(tab))
  })

  expect faults == []
}

test "the notice of a lost game is in sight and covers no control, and the tools stay put as it goes" {
  set_time_limit(120s)
  (width, height) = each((1366, 660), (900, 700), (320, 568), (390, 844), (844, 390), (667, 375))
  window = window_of(width, height)
  tab = open_stored("nonsense", device: Device { window: (width, height) })
  notice = tab.bounding_box(css(".notice"))
  expect is_within(notice, window)
  controls = tab.bounding_boxes(css("button:not(.notice button), .place, .stage"))
  expect not controls.any(control => control.overlaps(notice))
  expect faults_in_view(tab) == []
  (faults, turn) = (faults_in_play(tab, window, 10.0), tab.bounding_box("Turn clockwise"))
  tab.click("Dismiss")

  // A low desktop window crops the post's very top, with or without the notice.
  expect faults == if width < 900 { [] } else { faults_in_play(tab, window, 10.0) }
  expect tab.bounding_box("Turn clockwise").overlaps(turn)
}

test "chalk is large enough to read, and fits beside the longest name on any phone or in any window" {
  set_time_limit(300s)

  // Nettlebed and Ripple each have a chalked 10 at this crossroads.
  tab = open_saved(Record { outing: :expedition }, device: phone)
  head(tab, ["East", "West", "North"])
  tab.click("Looks right")
  tab.click("Notes on Post B")
  expect tab.count(css(".lane")) == 4 and text_of(tab, ".lane .chalk") == "10 | 10"
  faults = faults_at_sizes(tab, phones_either_way + windows, _ => {
    var found = faults_in_view(tab)
    names = tab.bounding_boxes(css(".finger .name, .lane .line > span"))
    for patch in tab.bounding_boxes(css(".slate, .lane .chalk")) {
      if names.any(name => name.overlaps(patch)) { found.push("chalk is over a name") }
    }

    if tab.bounding_boxes(css(".chalk")).any(figure => figure.height < 10.0) {
      found.push("the chalk is too small")
    }

    boards = tab.bounding_boxes(css(".lane .board"))
    for figure in tab.bounding_boxes(css(".lane .chalk")) {
      if not boards.any(board => is_within(figure, board)) { found.push("chalk is off its card") }
    }

    if tab.overflows_horizontally(css(".notebook")) { found.push("the notes spill out") }
    found
  })

  expect faults == []
}
