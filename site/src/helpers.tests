// What the page tests share. Most of them play the first stroll, which is laid out like this:
//
//     Yarnton -4- [2] -2- [3] -3- Wendle
//                  |4      |4
//     Bramley -4- [1] -2- [0] -3- Oakley
//                  |1
//               Ickford
//
// She starts at junction 0, having come from Oakley. That post is turned clockwise by one lane,
// posts 2 and 3 are turned by two, and post 1 is straight.
import json
import random
import test_tabs { BoundingBox, BrowserTab, css, open_blank_tab, open_tab, wait }
import ./puzzle { Number, Outing, Puzzle }
import ./record { Record }
import ./rules/carrier { Step }
import ./rules/ramble { Move }

// Opens the page on a first visit, with nothing saved.
pub fn open_game() -> BrowserTab {
  tab = open_tab("/")
  tab.set_frame_rate(4)
  tab
}

// What a test may need to have set before the page loads. Tabs share their storage unless they're
// in different browsers.
pub data Device {
  browser: Text = "tab",
  window: (Int, Int)? = none,
  has_touch_screen: Bool = false,
  has_less_motion: Bool = false,
}

// Opens the page with this very text as the saved game. Use it where the wording matters, as it
// does for an old game or a damaged one.
pub fn open_stored(text: Str, device: Device = Device {}) -> BrowserTab {
  tab = open_blank_tab(browser: device.browser)
  tab.set_frame_rate(1)
  if device.window is some((width, height)) { tab.resize(width, height) }
  if device.has_touch_screen { tab.add_touch_screen() }
  if device.has_less_motion { tab.set_reduced_motion(true) }
  tab.store(:local, "game", text)
  tab.visit("/")
  tab
}

// Opens the page with this game saved. It's the usual way to start partway through one.
pub fn open_saved(game: Record, device: Device = Device {}) -> BrowserTab {
  open_stored(json.encode(game), device: device)
}

// She goes round the first stroll's posts, as A to D, and straightens each but the last.
pub const to_near_end: List<Move> = [
  :turn(:anticlockwise), :walk(2), :walk(0), :turn(:clockwise), :walk(0),
]

// She's at Post D, and one turn clockwise would leave every post straight.
pub fn open_near_end() -> BrowserTab { open_saved(Record { moves: to_near_end }) }

// Sends for the carrier, and skips to his report.
pub fn hear_report(tab: BrowserTab) {
  tab.click("Send for the carrier")
  tab.click("Skip to the end")
}

// Walks some lanes, each given by its place among the cards, from 0.
pub fn walk(tab: BrowserTab, exits: [Int]) {
  for exit in exits {
    tab.click(css(".lanes li:nth-child({exit + 1}) button"))
    wait(5s)
  }
}

// Walks some lanes, each given by the direction on its card.
pub fn head(tab: BrowserTab, directions: [Str]) {
  for direction in directions {
    exit = tab.texts(css(".lane .direction")).find_where(text => text == direction)
    walk(tab, [exit else panic("no lane goes {direction}")])
  }
}

pub fn text_of(tab: BrowserTab, selector: Str) -> Text { tab.texts(css(selector)).join(" | ") }

pub fn choose_district(tab: BrowserTab, title: Str, number: Int) {
  tab.click("New district")
  tab.click(title)
  tab.type("District number", "{number}")
  tab.click("Set off")
}

// Also returns the district as it was made, to compare with what the page shows of it.
pub fn open_district(outing: Outing, number: Number) -> (BrowserTab, Puzzle) {
  tab = open_game()
  tab.set_frame_rate(1)
  choose_district(tab, outing.title, number)
  (tab, puzzle.make(outing, number))
}

// A walk from her first post that goes up and down every lane, apart from the one that she came by.
pub fn grand_tour(district: Puzzle) -> List<Step> {
  first = district.land.exits[district.start.place][0]
  var steps = List<Step>()
  tour_from(district, Step { place: first.to, exit: first.back }, edit steps)
  steps
}

fn tour_from(district: Puzzle, way_back: Step, edit steps: List<Step>) {
  for exit, lane in district.land.exits[way_back.place] {
    (out, back) = (Step { place: way_back.place, exit }, Step { place: lane.to, exit: lane.back })
    if out == way_back or steps.has(out) or steps.has(back) { continue }
    is_new = not steps.any(step => step.place == lane.to)
    steps.push(out)
    if is_new { tour_from(district, back, edit steps) }
    steps.push(back)
  }
}

pub fn moves_along(steps: [Step]) -> List<Move> { steps.map(step => Move.walk(step.exit)) }

// A walk of this many lanes from her first post, which takes a new lane whenever there is one.
pub fn explore(district: Puzzle, seed: Int, lanes: Int) -> List<Step> {
  var rng = random.new(seed), steps: List<Step> = [district.start], known = Set<Step>()
  for i in 0..lanes {
    lane = district.land.exits[steps[i].place][steps[i].exit]
    known.add(steps[i])
    known.add(Step { place: lane.to, exit: lane.back })
    ways = List.filled_by(district.land.exits[lane.to].size, exit => Step { place: lane.to, exit })
    way = rng.choice(ways.filter(step => not known.has(step))) else rng.choice(ways)
    steps.push(way else panic("every place has a lane"))
  }

  steps[1..]
}

// The moves of a grand tour that leaves out every other village, and the places that it visits.
pub fn partial_tour(district: Puzzle, mends_posts: Bool) -> (List<Move>, List<Int>) {
  var moves = List<Move>(), visits: List<Int> = [district.start.place]
  for step in grand_tour(district) {
    ends = [step.place, district.land.exits[step.place][step.exit].to]
    if ends.any(place => district.names.has(place) and place % 2 == 1) { continue }
    if not visits.has(step.place) {
      visits.push(step.place)
      if mends_posts {
        moves.grow_by(district.posts.turns[step.place], :turn(:anticlockwise))
      }
    }

    moves.push(:walk(step.exit))
  }

  (moves, visits)
}

// What the page should call each place, given the places that she has been to, in order.
pub fn names_for(district: Puzzle, visits: [Int]) -> Map<Int, Text> {
  var names = district.names
  for place in visits {
    letter = Char(u8(65 + names.size - district.names.size))
    if not names.has(place) { names[place] = "Post {letter}" }
  }

  names
}

pub fn stored_game(tab: BrowserTab) -> Record {
  json.decode<Record>(tab.stored(:local, "game") else panic("nothing is saved"))
}

// The numbers in an attribute such as "translate(3 -4.5)" or "M0 1L2 3Z". Of several transforms,
// it reads the first.
pub fn numbers_in(tab: BrowserTab, target: Str, attribute: Str) -> List<F64> {
  text = tab.attribute(target, attribute) else panic("it has no {attribute}")
  var spaced = Text((text.cut('(').1 else text).cut(')').0)
  for mark in ["M", "L", "Z"] { spaced = spaced.replace(mark, " ") }
  spaced.words().list().map(word => word.to_float() else panic("{word} isn't a number"))
}

pub fn is_within(inner: BoundingBox, outer: BoundingBox) -> Bool {
  outer.x <= inner.x
    and outer.y <= inner.y
    and inner.x + inner.width <= outer.x + outer.width
    and inner.y + inner.height <= outer.y + outer.height
}
