import test_tabs { css, wait }
import ../helpers { open_game, text_of, walk }

with test_tabs

test "the notebook opens at the place that she came from, and shows the post as she left it" {
  tab = open_game()
  expect text_of(tab, ".notebook h2") == "Notes on Oakley"
  tab.click("Turn anticlockwise")
  walk(tab, [2])
  expect text_of(tab, ".notebook h2") == "Notes on Post A"
  expect text_of(tab, ".notebook .arm") == "Wendle 7 | Oakley 3 | Ickford 3 Bramley 6"
  expect text_of(tab, ".notebook small") == "Not walked yet | 3 miles to Oakley | 2 miles to Post B"
  expect text_of(tab, ".leads-here .direction") == "West"
}

test "a place that's chosen on the map stays open until she walks on" {
  tab = open_game()
  walk(tab, [2, 0])
  tab.click("Notes on Post A")
  expect text_of(tab, ".notebook h2") == "Notes on Post A"
  tab.press_in(css(".place", text: "C"), "enter")
  expect text_of(tab, ".notebook h2") == "Notes on Post C" and not tab.is_visible("Walk there")
  walk(tab, [2])
  tab.click("Walk there")
  wait(5s)
  expect text_of(tab, ".where") == "Post C" and text_of(tab, ".notebook h2") == "Notes on Yarnton"
}

test "she walks to a far place by the lanes that she knows, and finds nothing new on the way" {
  tab = open_game()
  walk(tab, [0, 2, 1])
  tab.click("Notes on Oakley")
  tab.click("Walk there")
  wait(15s)
  expect text_of(tab, ".where") == "Oakley"
  expect text_of(tab, ".mileage") == "4 | 3 | 2 | 4"
}
