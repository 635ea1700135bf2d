import test_tabs { BrowserTab, css, wait }
import ../helpers {
  grand_tour, hear_report, names_for, open_district, open_game, open_near_end, text_of, walk,
}

with test_tabs

test "the notebook opens at the place that she came from, and shows the post as she left it" {
  tab = open_game()
  expect text_of(tab, ".notebook h2") == "Notes on Oakley"
  tab.click("Turn anticlockwise")
  walk(tab, [2])
  expect text_of(tab, ".notebook h2") == "Notes on Post A"
  expect text_of(tab, ".notebook .arm") == "Wendle 7 | Oakley 3 | Ickford 3 Bramley 6"
  expect text_of(tab, ".notebook small") == "Not walked yet | 3 miles to Oakley | 2 miles to Post B"
  expect text_of(tab, ".leads-here .direction") == "West"
}

test "a place that's chosen on the map stays open until she walks on" {
  tab = open_game()
  walk(tab, [2, 0])
  tab.click("Notes on Post A")
  expect text_of(tab, ".notebook h2") == "Notes on Post A"
  tab.press_in(css(".place", text: "C"), "enter")
  expect text_of(tab, ".notebook h2") == "Notes on Post C" and not tab.is_visible("Walk there")
  walk(tab, [2])
  tab.click("Walk there")
  wait(5s)
  expect text_of(tab, ".where") == "Post C" and text_of(tab, ".notebook h2") == "Notes on Yarnton"
}

test "she walks to a far place by the lanes that she knows, and finds nothing new on the way" {
  tab = open_game()
  walk(tab, [0, 2, 1])
  tab.click("Notes on Oakley")
  tab.click("Walk there")
  wait(15s)
  expect text_of(tab, ".where") == "Oakley"
  expect text_of(tab, ".mileage") == "4 | 3 | 2 | 4"
}

test "after a whole ramble, the notes on each post have its arms as they stand, and its lanes" {
  set_time_limit(300s)
  (tab, district) = open_district(:ramble, 7)
  steps = grand_tour(district)
  walk(tab, steps.map(step => step.exit))

  // Post 0 is the only crossroads, and the gale has turned it by two lanes.
  names = names_for(district, steps.map(step => step.place))
  tab.click("Notes on {names[0]}")
  expect text_of(tab, ".notebook .direction") == "East | South | West | North"
  expect text_of(tab, ".notebook .arm")
    == "By-road | Wendle 8 | Lydden ? Pluckley 8 | Yarnton 6 Marden 15"

  for post, lanes in district.posts.district.roads.exits[..8] {
    tab.click("Notes on {names[post]}")
    arms = district.posts.district.arms[post]
    for exit, lane in lanes {
      arm = arms[(exit - district.posts.turns[post]).floor_mod(arms.size)]
      lines = arm.lines.map(line => "{names[line.village]} {line.miles.map(n => "{n}") else "?"}")
      expect tab.texts(css(".notebook .arm"))[exit]
        == if lines.is_empty() { "By-road" } else { lines.join(" ") }
      expect tab.texts(css(".notebook small"))[exit] == "{lane.miles} miles to {names[lane.to]}"
    }
  }
}

// The place that the notes are on, and each of its arms with the way that it points.
fn read_notes(tab: BrowserTab) -> Text { text_of(tab, ".notebook :is(h2, .direction, .arm)") }

test "she can read her notes while the carrier's report is up" {
  tab = open_near_end()
  hear_report(tab)
  tab.click("Notes on Post D")
  expect read_notes(tab)
    == "Notes on Post D | North-east | Oakley 7 | South-east | Yarnton 6 | West | Wendle 3"
  expect text_of(tab, ".report p").ends_with("At least one of Posts C and D misled him.")
}

test "she can read her notes while he drives, and they stay open until his round is over" {
  on_b =
    "Notes on Post B | North | Yarnton 8 | East | Oakley 5 | South | Ickford 1 | West | Bramley 4"
  tab = open_near_end()
  tab.click("Send for the carrier")
  wait(2s)
  expect text_of(tab, ".log li") == "Oakley to Ickford …"
  tab.click("Notes on Post B")
  expect read_notes(tab) == on_b and tab.is_disabled("Walk there")
  tab.click("Walk there")
  wait(60s)
  expect text_of(tab, ".report h2") == "Led astray" and read_notes(tab) == on_b
  expect text_of(tab, ".tally li").ends_with("| 11 miles walked")
  tab.click("His log")
  expect text_of(tab, ".log li")
    == "Oakley to Ickford 6 miles | Ickford to Yarnton 9 miles | Yarnton to Wendle led astray"
}

test "she can read her notes after a win, but can't walk anywhere" {
  tab = open_near_end()
  hear_report(tab)
  tab.click("Back to the lanes")
  tab.click("Turn clockwise")
  hear_report(tab)
  at_win = tab.stored(:local, "game")
  tab.click("Notes on Post D")
  expect read_notes(tab)
    == "Notes on Post D | North-east | Wendle 3 | South-east | Oakley 7 | West | Yarnton 6"
  tab.click("Notes on Post A")
  expect tab.is_disabled("Walk there")
  tab.click("Walk there")
  wait(15s)
  expect text_of(tab, ".report h2") == "Every post is straight"
  expect text_of(tab, ".tally li").ends_with("| 11 miles walked")
  expect tab.stored(:local, "game") == at_win
}

test "once he has been led astray, Walk there puts his report away and takes her there" {
  tab = open_near_end()
  hear_report(tab)
  tab.click("Notes on Post C")
  tab.click("Walk there")
  expect tab.count(css(".report")) == 0
  wait(5s)
  expect text_of(tab, ".where") == "Post C"
  expect text_of(tab, ".tally li").ends_with("| 13 miles walked")
}
