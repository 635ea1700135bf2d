import test_tabs { css, wait }
import ../helpers {
  head, hear_report, open_district, open_game, open_near_end, open_saved, spot_of, text_of,
  to_near_end, walk,
}
import ../record { Record }
import ../walks { grand_tour }

with test_tabs

test "the carrier won't come until she has found every post" {
  tab = open_game()
  walk(tab, [2, 0])
  expect tab.is_disabled("Send for the carrier")
  walk(tab, [0])
  expect not tab.is_disabled("Send for the carrier")
}

test "the words beside his button say whether she has posts still to find" {
  tab = open_game()
  head(tab, ["West", "North"])
  expect text_of(tab, ".call p") == "Find all 4 posts, and set them right for the carrier."
  head(tab, ["North-east"])
  expect text_of(tab, ".call p") == "That's every post found. Are they all straight?"
}

test "the picture's label follows her and then the carrier, and his report says where he's bound" {
  tab = open_game()
  tab.click("Turn anticlockwise")
  head(tab, ["West"])
  expect tab.attribute(css(".lane-view"), "aria-label") == "The view: Post B"
  head(tab, ["North", "North-east"])
  tab.click("Send for the carrier")
  expect tab.attribute(css(".lane-view"), "aria-label") == "The view: Following the carrier"
  expect text_of(tab, ".report h2") == "The carrier has no map"
  expect text_of(tab, ".report p")
    == "He's bound for Ickford, and goes wherever your signposts point."
}

test "with every post straight, the carrier goes round by the shortest roads" {
  tab = open_near_end()
  tab.click("Turn clockwise")
  tab.click("Send for the carrier")
  wait(2s)
  expect text_of(tab, ".log li") == "Oakley to Ickford …"
  expect not tab.is_visible("Every post is straight") and tab.count(css(".bunting")) == 0
  wait(60s)
  expect text_of(tab, ".log li")
    == "Oakley to Ickford 6 miles | Ickford to Yarnton 9 miles | Yarnton to Wendle 9 miles"
  expect text_of(tab, ".report h2") == "Every post is straight"
  expect text_of(tab, ".report p")
    == "The gale had turned 3 of the 4 posts. You set them right in 11 miles, with no hints. "
      + "The carrier never took a wrong turning."
  expect text_of(tab, ".where") == "Wendle"
  expect text_of(tab, ".map .village") == "Oakley | Ickford | Yarnton | Wendle | Bramley"
  expect tab.count(css(".mileage")) == 9 and tab.count(css(".bunting")) == 1
}

test "a turned post leads him astray, and she can mend it and try again" {
  tab = open_near_end()
  hear_report(tab)
  expect text_of(tab, ".log .astray") == "Yarnton to Wendle led astray"
  expect text_of(tab, ".report p")
    == "He followed the signs for Wendle, and they brought him back to Post C. "
      + "At least one of Posts C and D misled him."

  tab.click("Back to the lanes")
  expect text_of(tab, ".where") == "Post D"
  expect text_of(tab, ".call p") == "At least one of Posts C and D misled him."
  expect text_of(tab, ".map .village") == "Oakley"
  for _ in 0..3 { tab.click("Hint") }
  tab.click("Turn clockwise")
  hear_report(tab)
  expect text_of(tab, ".report p")
    .ends_with("with 1 hint. The carrier went astray once before this.")
}

test "the posts that are blamed are those of his last trip, whatever she has turned since" {
  tab = open_near_end()
  hear_report(tab)
  tab.click("Back to the lanes")

  // That straightens the last one, and the page mustn't let on.
  tab.click("Turn clockwise")
  tab.reload()
  expect text_of(tab, ".call p") == "At least one of Posts C and D misled him."
}

test "the first post alone is blamed if it sends him straight back" {
  tab = open_game()
  tab.click("Turn clockwise")
  walk(tab, [2, 0, 0])
  hear_report(tab)
  expect text_of(tab, ".report p")
    == "He followed the signs for Ickford, and ended up in Oakley. Post A misled him."
}

test "watching again starts from the first village, and counts for nothing" {
  tab = open_near_end()
  tab.click("Turn clockwise")
  hear_report(tab)
  summary = text_of(tab, ".report p")
  tab.click("Watch again")
  expect tab.count(css(".log li")) == 1
  tab.click("Skip to the end")
  wait(30s)
  expect text_of(tab, ".report p") == summary and tab.count(css(".log li")) == 3
}

test "a village that only the carrier has been to doesn't get into her notebook" {
  tab = open_near_end()
  hear_report(tab)
  expect text_of(tab, ".map .village") == "Oakley | Ickford | Yarnton"
  tab.focus(css(".zoomable-frame"))
  var reached = List<Text>()
  for _ in 0..8 {
    tab.press("tab")
    reached.extend(tab.texts(css(".place:focus")))
  }

  expect reached == ["Oakley", "A", "B", "C", "D"]

  // She clicks the house at Ickford.
  spot = spot_of(tab, ".place", text: "Ickford")
  tab.point_at(css(".map svg[role=group]"), spot.x, spot.y)
  tab.pointer_down()
  tab.pointer_up()
  expect tab.count(css(".place:hover, .noted, .notebook")) == 0
  tab.click("Back to the lanes")
  expect text_of(tab, ".notebook h2") == "Notes on Post C"
}

test "every wasted trip is counted, and one that he refused to make isn't" {
  // She's one lane short of the last post.
  tab = open_saved(Record { moves: to_near_end[..4] })
  tab.click("Send for the carrier")
  expect tab.count(css(".report")) == 0
  walk(tab, [0])
  for _ in 0..2 {
    hear_report(tab)
    tab.click("Back to the lanes")
  }

  tab.click("Turn clockwise")
  hear_report(tab)
  expect text_of(tab, ".report p").ends_with("The carrier went astray 2 times before this.")
}

test "the log of a ramble's round has each journey's shortest distance" {
  set_time_limit(120s)
  (tab, district) = open_district(:ramble, 7)
  var mended = Set<Int>()
  for step in grand_tour(district) {
    if not mended.has(step.place) {
      for _ in 0..district.posts.turns[step.place] { tab.click("Turn anticlockwise") }
      mended.add(step.place)
    }

    walk(tab, [step.exit])
  }

  // These were added up by hand, from the lanes that are listed in record.tests.
  hear_report(tab)
  expect tab.texts(css(".log li")) == [
    "Bramley to Ashby 22 miles",
    "Ashby to Yarnton 17 miles",
    "Yarnton to Wendle 14 miles",
    "Wendle to Lydden 15 miles",
  ]
}

test "his log is what shows each time that he sets out" {
  tab = open_near_end()
  hear_report(tab)
  tab.click("Notes on Post B")
  tab.click("Back to the lanes")
  tab.click("Turn clockwise")
  for control in ["Send for the carrier", "Watch again"] {
    tab.click(control)
    expect text_of(tab, ".log li") == "Oakley to Ickford …" and tab.count(css(".noted")) == 0
    tab.click("Notes on Post A")
    tab.click("Skip to the end")
    expect text_of(tab, ".notebook h2") == "Notes on Post A"
  }
}

test "the end of his round doesn't take her away from the notes that she's reading" {
  (is_mended, heading) = each((false, "Led astray"), (true, "Every post is straight"))
  place = each("Notes on Post B", "Notes on Oakley")
  tab = open_near_end()
  if is_mended { tab.click("Turn clockwise") }
  tab.click("Send for the carrier")
  tab.click(place)
  wait(60s)
  expect text_of(tab, ".report h2") == heading and tab.is_focused(place)
}

test "if she's only watching, the end of his round gives the focus to the way on" {
  tab = open_near_end()
  tab.click("Send for the carrier")
  wait(60s)
  expect tab.is_focused("Back to the lanes")
}

test "on a phone, the notes that she chooses during his round come into sight" {
  tab = open_near_end()
  tab.resize(360, 640)
  hear_report(tab)
  tab.click("Notes on Post B")
  wait(2s)
  notes = tab.bounding_box(css(".notebook"))
  expect 0.0 <= notes.y and notes.y + notes.height <= 641.0
}
