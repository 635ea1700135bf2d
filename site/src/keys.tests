import test_tabs { BrowserTab, css, wait }
import ./helpers { open_game, text_of }

with test_tabs

test "the whole of a post can be dealt with from the keyboard" {
  tab = open_game()
  tab.press("q")
  expect text_of(tab, ".lane .board") == "Wendle 7 | Oakley 3 | Ickford 3 Bramley 6"
  tab.press("r")
  expect tab.count(css(".ribbon")) == 1
  tab.press("left")
  tab.press("up")
  wait(5s)
  expect text_of(tab, ".lane:has(.came) .far-end") == "2 miles to Post A"
  tab.press("down")
  wait(5s)
  tab.press("e")
  tab.press("h")
  expect text_of(tab, ".where") == "Post A"
    and text_of(tab, ".prompt").ends_with("isn't there yet.")
}

test "keys do nothing to the game while the help is open" {
  tab = open_game()
  tab.press("?")
  expect tab.is_visible("Where you came from")
  tab.press("q")
  tab.press("escape")
  expect not tab.is_visible("Where you came from")
  expect text_of(tab, ".lane .board") == "Ickford 3 Bramley 6 | Wendle 7 | Oakley 3"
}

test "the arrows still move her after she has chosen a place on the map" {
  tab = open_game()
  tab.click("Notes on Oakley")
  tab.press("right")
  expect tab.is_visible("Walk south-east")
}

test "the arrows still move her from a zoomed map's buttons and places, where they don't pan it" {
  tab = open_game()
  tab.click("Zoom in")
  wait(1s)
  tab.press_in(each("Zoom in", "Notes on Post A"), "right")
  expect tab.is_visible("Walk south-east")
}

test "an arrow that pans the zoomed map doesn't move her as well" {
  tab = open_game()
  tab.click("Zoom in")
  wait(1s)
  tab.press_in(css(".zoomable-frame"), "up")
  wait(5s)
  expect text_of(tab, ".where") == "Post A"
}

test "panning the map to its edge doesn't send her off down a lane" {
  tab = open_game()
  tab.click("Zoom in")
  wait(1s)
  for _ in 0..10 { tab.press_in(css(".zoomable-frame"), "up") }
  wait(5s)
  expect text_of(tab, ".where") == "Post A"
}

// Where she is, which way she faces and how far she has walked.
fn whereabouts(tab: BrowserTab) -> Text { text_of(tab, ".tally li, .where, .go") }

test "on the map, the arrows are all the map's while it's zoomed, and all hers while it isn't" {
  set_time_limit(120s)
  (key, zooms) = (each("up", "down", "left", "right"), each(1, 2))
  frame = css(".zoomable-frame")
  tab = open_game()
  before = whereabouts(tab)
  for _ in 0..zooms { tab.press_in(frame, "+") }
  wait(1s)
  centred = tab.bounding_box(css(".rambler"))
  for _ in 0..16 {
    tab.press_in(frame, key)
    wait(250ms)
    expect whereabouts(tab) == before
  }

  // It did pan, and has now come to its edge.
  wait(1s)
  at_edge = tab.bounding_box(css(".rambler"))
  tab.press_in(frame, key)
  wait(1s)
  expect at_edge != centred and tab.bounding_box(css(".rambler")) == at_edge

  // Her other keys still work there.
  tab.press_in(frame, "r")
  expect tab.count(css(".ribbon")) == 1
  tab.press_in(frame, "0")
  tab.press_in(frame, key)
  wait(5s)
  expect whereabouts(tab) != before
}

test "a key that's held down acts only once" {
  tab = open_game()
  tab.key_down("q")
  tab.key_repeat("q")
  tab.key_up("q")
  expect text_of(tab, ".lane .board") == "Wendle 7 | Oakley 3 | Ickford 3 Bramley 6"
}
