import test_tabs { css, wait }
import ./helpers { open_game, choose_district, straighten_all_but_one, text_of, walk }

with test_tabs

test "a reload keeps the district, the map, the turns and the ribbons" {
  tab = open_game()
  choose_district(tab, "A ramble", 5)
  tab.click("Turn clockwise")
  tab.click("Looks right")
  walk(tab, [0, 0])
  before = tab.screen()
  tab.reload()
  expect tab.screen() == before and tab.count(css(".ticked")) == 1
}

test "a reload in the middle of a lane goes back to its start" {
  tab = open_game()
  tab.click("Walk north-east")
  wait(1s)
  tab.reload()
  expect text_of(tab, ".tally li") == "A stroll, No. 1 | 1 of 4 posts found | 3 miles walked"
}

test "a game that's been won is still won after a reload" {
  tab = open_game()
  straighten_all_but_one(tab)
  tab.click("Turn clockwise")
  tab.click("Send for the carrier")
  tab.reload()
  expect text_of(tab, ".report h2") == "Every post is straight"
}

test "two tabs share one game, and a walk in one gives way to a move in the other" {
  first = open_game()
  second = open_game()
  first.click("Walk north-east")
  wait(500ms)
  second.click("Turn anticlockwise")
  wait(10s)
  expect text_of(first, ".where") == "Post A"
  expect text_of(first, ".lane .board") == "Wendle 7 | Oakley 3 | Ickford 3 Bramley 6"
  walk(first, [2])
  expect text_of(second, ".where") == "Post B"
}

test "saved text that makes no sense gives the first stroll" {
  tab = open_game()
  walk(tab, [2])
  tab.store(:local, "game", each("nonsense", `{"outing":"trek","number":0}`))
  tab.reload()
  expect text_of(tab, ".tally li") == "A stroll, No. 1 | 1 of 4 posts found | 3 miles walked"
}

test "she can play on when nothing can be saved" {
  tab = open_game()
  tab.set_storage_full(true)
  walk(tab, [2, 0])
  expect text_of(tab, ".where") == "Post C"
}
