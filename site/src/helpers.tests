// What the page tests share. A test of one panel goes beside that panel. One that spans several
// goes in app.tests, unless it's about saving (game.tests), chalk (chalk.tests), the keyboard
// (keys.tests) or how the page fits its window (layout.tests).
//
// Most of them play the first stroll, which is laid out like this:
//
//     Yarnton -4- [2] -2- [3] -3- Wendle
//                  |4      |4
//     Bramley -4- [1] -2- [0] -3- Oakley
//                  |1
//               Ickford
//
// She starts at junction 0, having come from Oakley. That post is turned clockwise by one lane,
// posts 2 and 3 are turned by two, and post 1 is straight.
import json
import test_tabs { BoundingBox, BrowserTab, css, open_blank_tab, open_tab, wait }
import ./district { District, Number }
import ./land/point { Point }
import ./outing { Outing }
import ./record { Record }
import ./rules/ramble { Move }

// ---- Opening the page

// Opens the page on a first visit, with nothing saved.
pub fn open_game() -> BrowserTab {
  tab = open_tab("/")
  tab.set_frame_rate(4)
  tab
}

// What a test may need to have set before the page loads. Tabs share their storage unless they're
// in different browsers.
pub data Device {
  browser: Text = "tab",
  window: (Int, Int)? = none,
  has_touch_screen: Bool = false,
  has_less_motion: Bool = false,
}

// Opens the page with this very text as the saved game. Use it where the wording matters, as it
// does for an old game or a damaged one.
pub fn open_stored(text: Str, device: Device = Device {}) -> BrowserTab {
  tab = open_blank_tab(browser: device.browser)
  tab.set_frame_rate(1)
  if device.window is some((width, height)) { tab.resize(width, height) }
  if device.has_touch_screen { tab.add_touch_screen() }
  if device.has_less_motion { tab.set_reduced_motion(true) }
  tab.store(:local, "game", text)
  tab.visit("/")
  tab
}

// Opens the page with this game saved. It's the usual way to start partway through one.
pub fn open_saved(game: Record, device: Device = Device {}) -> BrowserTab {
  open_stored(json.encode(game), device: device)
}

// She goes round the first stroll's posts, as A to D, and straightens each but the last.
pub const to_near_end: List<Move> = [
  :turn(:anticlockwise), :walk(2), :walk(0), :turn(:clockwise), :walk(0),
]

// She's at Post D, and one turn clockwise would leave every post straight.
pub fn open_near_end() -> BrowserTab { open_saved(Record { moves: to_near_end }) }

// Starts a district from the dialog. It also returns the district as it was made, to compare with
// what the page shows of it.
pub fn open_district(outing: Outing, number: Number) -> (BrowserTab, District) {
  tab = open_game()
  tab.set_frame_rate(1)
  choose_district(tab, outing.title(), number)
  (tab, District(outing, number))
}

// ---- Playing

// Sends for the carrier, and skips to his report.
pub fn hear_report(tab: BrowserTab) {
  tab.click("Send for the carrier")
  tab.click("Skip to the end")
}

// Walks some lanes, each given by its place among the cards, from 0.
pub fn walk(tab: BrowserTab, exits: [Int]) {
  for exit in exits {
    tab.click(css(".lanes li:nth-child({exit + 1}) button"))
    wait(5s)
  }
}

// Walks some lanes, each given by the direction on its card.
pub fn head(tab: BrowserTab, directions: [Str]) {
  for direction in directions {
    exit = tab.texts(css(".lane .direction")).find_where(text => text == direction)
    walk(tab, [exit else panic("no lane goes {direction}")])
  }
}

pub fn choose_district(tab: BrowserTab, title: Str, number: Int) {
  tab.click("New district")
  tab.click(title)
  tab.type("District number", "{number}")
  tab.click("Set off")
}

// ---- Reading the page

pub fn text_of(tab: BrowserTab, selector: Str) -> Text { tab.texts(css(selector)).join(" | ") }

pub fn stored_game(tab: BrowserTab) -> Record {
  json.decode<Record>(tab.stored(:local, "game") else panic("nothing is saved"))
}

// The numbers in an attribute such as "translate(3 -4.5)" or "M0 1L2 3Z". Of several transforms,
// it reads the first.
pub fn numbers_in(tab: BrowserTab, target: Str, attribute: Str) -> List<F64> {
  text = tab.attribute(target, attribute) else panic("it has no {attribute}")
  var spaced = Text((text.cut('(').1 else text).cut(')').0)
  for mark in ["M", "L", "Z"] { spaced = spaced.replace(mark, " ") }
  spaced.words().list().map(word => word.to_float() else panic("{word} isn't a number"))
}

// The points in such an attribute.
pub fn points_in(tab: BrowserTab, target: Str, attribute: Str) -> List<Point> {
  numbers = numbers_in(tab, target, attribute)
  List.filled_by(numbers.size / 2, i => Point { x: numbers[2 * i], y: numbers[2 * i + 1] })
}

// Where something in an SVG has been moved to. `text` picks one of several.
pub fn spot_of(tab: BrowserTab, selector: Str, text: Str = "") -> Point {
  target = if text.is_empty() { css(selector) } else { css(selector, text: text) }
  points_in(tab, target, "transform")[0]
}

// The arms of the post that she's standing at, which is the only one with any lettering.
pub const near_arms = ".signpost:has(text) .finger"

pub fn near_arm(index: Int) -> Text { "{near_arms}:nth-of-type({index + 1})" }

// Each name on an arm with whatever is level with it, as in "Ashby 12", "Hatch ?" or
// "Cobham 5, in chalk". A by-road's arm has none.
pub fn lines_on(tab: BrowserTab, arm: Str) -> List<Text> {
  lines = tab.texts(css("{arm} .name")).map(name => {
    y = tab.attribute(css("{arm} .name", text: name), "y") else panic("it has no y")
    figures = tab.texts(css("{arm} .miles[y='{y}']"))
      + tab.texts(css("{arm} .slate + .chalk[y='{y}']")).map(miles => "{miles}, in chalk")
    "{name} {if figures.is_empty() { "?" } else { figures.join(" and ") }}"
  })

  expect tab.count(css("{arm} .lichen")) == lines.count(line => line.ends_with("?"))
  lines
}

pub fn window_of(width: Int, height: Int) -> BoundingBox {
  BoundingBox { x: 0.0, y: 0.0, width: F64(width), height: F64(height) }
}

pub fn is_within(inner: BoundingBox, outer: BoundingBox) -> Bool {
  outer.x <= inner.x
    and outer.y <= inner.y
    and inner.x + inner.width <= outer.x + outer.width
    and inner.y + inner.height <= outer.y + outer.height
}
