import test_tabs { BrowserTab, css, wait }
import ../district { District }
import ../helpers {
  Device, hear_report, open_district, open_game, open_near_end, open_saved, text_of, walk,
}
import ../outing { Outing }
import ../record { Record }
import ../walks { grand_tour, names_for, partial_tour }

with test_tabs

test "the notebook opens at the place that she came from, and shows the post as she left it" {
  tab = open_game()
  expect text_of(tab, ".notebook h2") == "Notes on Oakley"
  tab.click("Turn anticlockwise")
  walk(tab, [2])
  expect text_of(tab, ".notebook h2") == "Notes on Post A"
  expect text_of(tab, ".notebook .arm") == "Wendle 7 | Oakley 3 | Ickford 3 Bramley 6"
  expect text_of(tab, ".notebook small") == "Not walked yet | 3 miles to Oakley | 2 miles to Post B"
  expect text_of(tab, ".leads-here .direction") == "West"
}

test "a place that's chosen on the map stays open until she walks on" {
  tab = open_game()
  walk(tab, [2, 0])
  tab.click("Notes on Post A")
  expect text_of(tab, ".notebook h2") == "Notes on Post A"
  tab.press_in(css(".place", text: "C"), "enter")
  expect text_of(tab, ".notebook h2") == "Notes on Post C" and not tab.is_visible("Walk there")
  walk(tab, [2])
  tab.click("Walk there")
  wait(5s)
  expect text_of(tab, ".where") == "Post C" and text_of(tab, ".notebook h2") == "Notes on Yarnton"
}

test "she walks to a far place by the lanes that she knows, and finds nothing new on the way" {
  tab = open_game()
  walk(tab, [0, 2, 1])
  tab.click("Notes on Oakley")
  tab.click("Walk there")
  wait(15s)
  expect text_of(tab, ".where") == "Oakley"
  expect text_of(tab, ".mileage") == "4 | 3 | 2 | 4"
}

test "after a whole ramble, the notes on each post have its arms as they stand, and its lanes" {
  set_time_limit(300s)
  (tab, district) = open_district(:ramble, 7)
  steps = grand_tour(district)
  walk(tab, steps.map(step => step.exit))

  // Post 0 is the only crossroads, and the gale has turned it by two lanes.
  names = names_for(district, steps.map(step => step.place))
  tab.click("Notes on {names[0]}")
  expect text_of(tab, ".notebook .direction") == "East | South | West | North"
  expect text_of(tab, ".notebook .arm")
    == "By-road | Wendle 8 | Lydden ? Pluckley 8 | Yarnton 6 Marden 15"

  for post, lanes in district.posts.signage.roads.exits[..8] {
    tab.click("Notes on {names[post]}")
    arms = district.posts.signage.arms[post]
    for exit, lane in lanes {
      arm = arms[(exit - district.posts.turns[post]).floor_mod(arms.size)]
      lines = arm.lines.map(line => "{names[line.village]} {line.miles.map(n => "{n}") else "?"}")
      expect tab.texts(css(".notebook .arm"))[exit]
        == if lines.is_empty() { "By-road" } else { lines.join(" ") }
      expect tab.texts(css(".notebook small"))[exit] == "{lane.miles} miles to {names[lane.to]}"
    }
  }
}

// The place that the notes are on, and each of its arms with the way that it points.
fn read_notes(tab: BrowserTab) -> Text { text_of(tab, ".notebook :is(h2, .direction, .arm)") }

test "she can read her notes while the carrier's report is up" {
  tab = open_near_end()
  hear_report(tab)
  tab.click("Notes on Post D")
  expect read_notes(tab)
    == "Notes on Post D | North-east | Oakley 7 | South-east | Yarnton 6 | West | Wendle 3"
  expect text_of(tab, ".report p").ends_with("At least one of Posts C and D misled him.")
}

test "she can read her notes while he drives, and they stay open until his round is over" {
  on_b =
    "Notes on Post B | North | Yarnton 8 | East | Oakley 5 | South | Ickford 1 | West | Bramley 4"
  tab = open_near_end()
  tab.click("Send for the carrier")
  wait(2s)
  expect text_of(tab, ".log li") == "Oakley to Ickford …"
  tab.click("Notes on Post B")
  expect read_notes(tab) == on_b and tab.is_disabled("Walk there")
  tab.click("Walk there")
  wait(60s)
  expect text_of(tab, ".report h2") == "Led astray" and read_notes(tab) == on_b
  expect text_of(tab, ".tally li").ends_with("| 11 miles walked")
  tab.click("His log")
  expect text_of(tab, ".log li")
    == "Oakley to Ickford 6 miles | Ickford to Yarnton 9 miles | Yarnton to Wendle led astray"
}

test "she can read her notes after a win, but can't walk anywhere" {
  tab = open_near_end()
  hear_report(tab)
  tab.click("Back to the lanes")
  tab.click("Turn clockwise")
  hear_report(tab)
  at_win = tab.stored(:local, "game")
  tab.click("Notes on Post D")
  expect read_notes(tab)
    == "Notes on Post D | North-east | Wendle 3 | South-east | Oakley 7 | West | Yarnton 6"
  tab.click("Notes on Post A")
  expect tab.is_disabled("Walk there")
  tab.click("Walk there")
  wait(15s)
  expect text_of(tab, ".report h2") == "Every post is straight"
  expect text_of(tab, ".tally li").ends_with("| 11 miles walked")
  expect tab.stored(:local, "game") == at_win
}

test "once he has been led astray, Walk there puts his report away and takes her there" {
  tab = open_near_end()
  hear_report(tab)
  tab.click("Notes on Post C")
  tab.click("Walk there")
  expect tab.count(css(".report")) == 0
  wait(5s)
  expect text_of(tab, ".where") == "Post C"
  expect text_of(tab, ".tally li").ends_with("| 13 miles walked")
}

table Time       | is_mended: Bool | presses: List<Text> {
  in_the_lanes   | false           | []
  driving        | false           | ["Send for the carrier"]
  led_astray     | false           | ["Send for the carrier", "Skip to the end"]
  won            | true            | ["Send for the carrier", "Skip to the end"]
  watching_again | true            | ["Send for the carrier", "Skip to the end", "Watch again"]
}

test "at any time, a place is a button just if she has been there, and then it opens its notes" {
  set_time_limit(300s)
  (outing, number) = each((Outing.stroll, 1), (Outing.ramble, 7))
  time = Time.all[each(0..5)]
  district = District(outing, number)
  (moves, visits) = partial_tour(district, time.is_mended)
  names = names_for(district, visits)
  tab = open_saved(Record { outing, number, moves })
  for control in time.presses { tab.click(control) }
  saved = tab.stored(:local, "game")

  labels = visits.map(place => names[place].replace("Post ", ""))
  for buttons in [".map svg [role=button]", ".map svg [tabindex]"] {
    expect tab.texts(css(buttons)).sorted() == labels.sorted()
  }

  for i, place in visits {
    title = "Notes on {names[place]}"
    match i % 3 {
      0 => tab.fire_event(title, "click")
      1 => tab.press_in(title, "enter")
      else => tab.press_in(title, "space")
    }

    expect text_of(tab, ".notebook h2") == title and text_of(tab, ".noted") == labels[i]
  }

  expect tab.stored(:local, "game") == saved
}

// She chooses one of the five places that she has been to, or his log, and then some seconds pass.
type Choice = Int where 0 <= it <= 5
type Pause = Int where 0 <= it <= 12
type Readings = List<(Choice, Pause)> where it.size <= 3

test "whatever she reads while he's out, his round goes just as if she'd only watched" (
  is_mended: Bool,
  readings: Readings,
) {
  set_time_limit(300s)
  game = Record { moves: partial_tour(District(:stroll, 1), is_mended).0 }
  (reader, watcher) = (open_saved(game), open_saved(game, device: Device { browser: "friend" }))
  for tab in [reader, watcher] { tab.click("Send for the carrier") }
  places = ["Oakley", "Post A", "Post B", "Post C", "Post D"]
  for (choice, pause) in readings {
    title = places.get(choice).map(place => "Notes on {place}")
    reader.fire_event(title else "His log", "click")
    wait(1s * pause)
    if title is some(notes) {
      expect text_of(reader, ".notebook h2") == notes
    } else {
      expect text_of(reader, ".log li") == text_of(watcher, ".log li")
    }

    expect text_of(reader, ".tally, .where, .report") == text_of(watcher, ".tally, .where, .report")
    expect reader.attribute(css(".cart"), "transform")
      == watcher.attribute(css(".cart"), "transform")
    expect reader.stored(:local, "game") == watcher.stored(:local, "game")
  }
}
