// What the page tests share. Most of them play the first stroll, which is laid out like this:
//
//     Yarnton -4- [2] -2- [3] -3- Wendle
//                  |4      |4
//     Bramley -4- [1] -2- [0] -3- Oakley
//                  |1
//               Ickford
//
// She starts at junction 0, having come from Oakley. That post is turned clockwise by one lane,
// posts 2 and 3 are turned by two, and post 1 is straight.
import test_tabs { BrowserTab, css, open_tab, wait }

pub fn open_game() -> BrowserTab {
  tab = open_tab("/")
  tab.set_frame_rate(4)
  tab
}

// Walks some lanes, each given by its place among the cards, from 0.
pub fn walk(tab: BrowserTab, exits: [Int]) {
  for exit in exits {
    tab.click(css(".lanes li:nth-child({exit + 1}) button"))
    wait(5s)
  }
}

pub fn text_of(tab: BrowserTab, selector: Str) -> Text { tab.texts(css(selector)).join(" | ") }

// Goes round all four posts, as A to D, and straightens each but the last.
pub fn straighten_all_but_one(tab: BrowserTab) {
  tab.click("Turn anticlockwise")
  walk(tab, [2, 0])
  tab.click("Turn clockwise")
  walk(tab, [0])
}

pub fn choose_district(tab: BrowserTab, title: Str, number: Int) {
  tab.click("New district")
  tab.click(title)
  tab.type("District number", "{number}")
  tab.click("Set off")
}
