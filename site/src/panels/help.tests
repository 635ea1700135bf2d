import test_tabs { css }
import ../helpers { open_game, text_of }

with test_tabs

test "How to play has a picture of a route whose figures add up, and one of ruling out" {
  tab = open_game()
  tab.click("How to play")
  expect text_of(tab, ".help h3:has(+ svg)") == "Matching mileages | Adding up a route | Ruling out"
  expect text_of(tab, ".help svg:nth-of-type(2) text")
    == "Ashby | 3 miles | 2 miles | 4 miles | ASHBY 3 | ASHBY ? | ASHBY 9"
  expect tab.count(css(".help svg:nth-of-type(3) .cross")) == 1
}

test "How to play explains chalk" {
  tab = open_game()
  tab.click("How to play")
  expect tab.texts(css(".help h3")).has("Chalk")
  expect text_of(tab, ".help p").contains("chalks in each figure that lichen hides")
}
