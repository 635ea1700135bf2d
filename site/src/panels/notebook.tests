import test_tabs { css, wait }
import ../helpers { grand_tour, names_for, open_district, open_game, text_of, walk }

with test_tabs

test "the notebook opens at the place that she came from, and shows the post as she left it" {
  tab = open_game()
  expect text_of(tab, ".notebook h2") == "Notes on Oakley"
  tab.click("Turn anticlockwise")
  walk(tab, [2])
  expect text_of(tab, ".notebook h2") == "Notes on Post A"
  expect text_of(tab, ".notebook .arm") == "Wendle 7 | Oakley 3 | Ickford 3 Bramley 6"
  expect text_of(tab, ".notebook small") == "Not walked yet | 3 miles to Oakley | 2 miles to Post B"
  expect text_of(tab, ".leads-here .direction") == "West"
}

test "a place that's chosen on the map stays open until she walks on" {
  tab = open_game()
  walk(tab, [2, 0])
  tab.click("Notes on Post A")
  expect text_of(tab, ".notebook h2") == "Notes on Post A"
  tab.press_in(css(".place", text: "C"), "enter")
  expect text_of(tab, ".notebook h2") == "Notes on Post C" and not tab.is_visible("Walk there")
  walk(tab, [2])
  tab.click("Walk there")
  wait(5s)
  expect text_of(tab, ".where") == "Post C" and text_of(tab, ".notebook h2") == "Notes on Yarnton"
}

test "she walks to a far place by the lanes that she knows, and finds nothing new on the way" {
  tab = open_game()
  walk(tab, [0, 2, 1])
  tab.click("Notes on Oakley")
  tab.click("Walk there")
  wait(15s)
  expect text_of(tab, ".where") == "Oakley"
  expect text_of(tab, ".mileage") == "4 | 3 | 2 | 4"
}

test "after a whole ramble, the notes on each post have its arms as they stand, and its lanes" {
  set_time_limit(300s)
  (tab, district) = open_district(:ramble, 7)
  steps = grand_tour(district)
  walk(tab, steps.map(step => step.exit))

  // Post 0 is the only crossroads, and the gale has turned it by two lanes.
  names = names_for(district, steps.map(step => step.place))
  tab.click("Notes on {names[0]}")
  expect text_of(tab, ".notebook .direction") == "East | South | West | North"
  expect text_of(tab, ".notebook .arm")
    == "By-road | Wendle 8 | Lydden ? Pluckley 8 | Yarnton 6 Marden 15"

  for post, lanes in district.posts.district.roads.exits[..8] {
    tab.click("Notes on {names[post]}")
    arms = district.posts.district.arms[post]
    for exit, lane in lanes {
      arm = arms[(exit - district.posts.turns[post]).floor_mod(arms.size)]
      lines = arm.lines.map(line => "{names[line.village]} {line.miles.map(n => "{n}") else "?"}")
      expect tab.texts(css(".notebook .arm"))[exit]
        == if lines.is_empty() { "By-road" } else { lines.join(" ") }
      expect tab.texts(css(".notebook small"))[exit] == "{lane.miles} miles to {names[lane.to]}"
    }
  }
}
