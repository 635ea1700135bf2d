import test_tabs { BrowserTab, css, wait }
import ../district { District }
import ../helpers {
  choose_district, head, hear_report, is_within, open_game, open_near_end, open_saved, text_of,
  walk, window_of,
}
import ../record { Record }
import ../walks { partial_tour }

with test_tabs

test "a new district starts afresh, even from the middle of a lane" {
  tab = open_game()
  tab.click("Walk north-east")
  wait(500ms)
  choose_district(tab, "A trek", 42)
  tally = text_of(tab, ".tally li")
  expect tally.starts_with("A trek, No. 42 | 1 of 12 posts found")
  wait(10s)
  expect text_of(tab, ".tally li") == tally and text_of(tab, ".where") == "Post A"
}

test "a new district stops the carrier, and forgets who misled him" {
  tab = open_near_end()
  tab.click("Send for the carrier")
  wait(2s)
  choose_district(tab, "A stroll", 1)
  wait(60s)
  expect text_of(tab, ".tally li") == "A stroll, No. 1 | 1 of 4 posts found | 3 miles walked"
  expect text_of(tab, ".call p") == "Find all 4 posts, and set them right for the carrier."
}

test "a number that's blank or out of range can't be used, and Cancel keeps the game" {
  tab = open_game()
  walk(tab, [2])
  tab.click("New district")
  expect tab.is_visible("This gives up the district that you're in.")
  for typed in ["", "0", "1000", "ten"] {
    tab.type("District number", typed)
    expect tab.is_disabled("Set off")
  }

  tab.click("Cancel")
  expect text_of(tab, ".tally li") == "A stroll, No. 1 | 2 of 4 posts found | 5 miles walked"
}

test "each size says what it has, and Escape keeps the game" {
  tab = open_game()
  head(tab, ["West"])
  saved = tab.stored(:local, "game")
  tab.click("New district")
  expect tab.texts(css(".outing small")) == [
    "4 posts and 5 villages. Every figure is easy to read.",
    "8 posts and 7 villages. Lichen hides a few of the figures.",
    "12 posts and 8 villages. Lichen is everywhere, so some posts take finding out.",
    "12 posts and 8 villages. Some posts have no clue, so you'll need your map.",
  ]
  tab.press("escape")
  expect tab.count(css("dialog")) == 0 and tab.stored(:local, "game") == saved
}

test "after a win, the next size up is suggested" {
  tab = open_near_end()
  tab.click("Turn clockwise")
  hear_report(tab)
  tab.click("Another district")
  expect tab.is_checked("A ramble") and tab.count(css(".alert")) == 0
}

test "after a trek or an expedition is won, an expedition is suggested" {
  size = each(Outing.trek, Outing.expedition)
  (moves, _) = partial_tour(District(size, 1), true)
  tab = open_saved(Record { outing: size, moves })
  hear_report(tab)
  tab.click("Another district")
  expect tab.is_checked("An expedition")
  tab.type("District number", "999")
  tab.click("Set off")
  expect text_of(tab, ".tally li").starts_with("An expedition, No. 999 | 1 of 12 posts found")
}

fn open_trek_under_way() -> BrowserTab {
  tab = open_saved(Record { outing: :trek, number: 2 })
  head(tab, ["North"])
  tab
}

fn is_warning_in_sight(tab: BrowserTab, width: Int, height: Int) -> Bool {
  warning = tab.bounding_box(css(".alert", text: "This gives up the district that you're in."))
  is_within(warning, window_of(width, height))
    and is_within(warning, tab.bounding_box(css("dialog")))
}

test "in a short window, the warning is in sight from when the dialog opens until she sets off" {
  (width, height) = each((1280, 560), (360, 640), (390, 664), (844, 390), (320, 240))
  tab = open_trek_under_way()
  tab.resize(width, height)
  tab.click("New district")
  expect is_warning_in_sight(tab, width, height)
  for size in ["A stroll", "An expedition", "A ramble", "A trek"] {
    tab.click(size)
    expect tab.is_checked(size) and is_warning_in_sight(tab, width, height)
  }

  for button in ["Cancel", "Set off"] {
    tab.hover(button)
    expect is_within(tab.bounding_box(button), tab.bounding_box(css("dialog")))
    expect is_warning_in_sight(tab, width, height)
  }

  tab.type("District number", "7")
  expect is_warning_in_sight(tab, width, height)
  tab.press("enter")
  expect text_of(tab, ".tally li") == "A trek, No. 7 | 1 of 12 posts found | 2 miles walked"
}

test "Enter pressed twice on New district leaves her at the warning, with her game" {
  tab = open_trek_under_way()
  tab.press_in("New district", "enter")
  wait(80ms)
  tab.press("enter")
  expect tab.is_visible("This gives up the district that you're in.")
  tab.click("Cancel")
  tab.reload()
  expect text_of(tab, ".where, .tally li")
    == "A trek, No. 2 | 2 of 12 posts found | 5 miles walked | Post B"
}

table Stroke  | keys: Str {
  enter       | "enter"
  shift_enter | "shift+enter"
  space       | "space"
  forward     | "tab"
  backward    | "shift+tab"
  up          | "up"
  down        | "down"
}

type Width = Int where 320 <= it <= 1400
type Height = Int where 240 <= it <= 900
type Pixels = Int where -500 <= it <= 500
type Gesture = press(Stroke) | scroll(Pixels) | choose(Outing) | type_number | resize(Width, Height)
type Gestures = List<Gesture> where it.size <= 8

test "whatever she does in the dialog, the warning stays in sight, and only setting off ends her game" (
  first_width: Width,
  first_height: Height,
  gestures: Gestures,
) {
  set_time_limit(300s)
  tab = open_saved(Record { outing: :stroll, number: 2, moves: [:toggle_ribbon] })
  game_before = tab.stored(:local, "game")
  var width = first_width, height = first_height
  tab.resize(width, height)
  tab.press_in("New district", "enter")

  // Every run ends with Enter, wherever the focus has got to.
  for gesture in gestures + [Gesture.press(:enter)] {
    expect is_warning_in_sight(tab, width, height)
    is_enter = gesture is :press(:enter | :shift_enter)
    sets_off = (tab.is_focused("District number") and is_enter)
      or (tab.is_focused("Set off") and (is_enter or gesture == :press(:space)))
    is_allowed = tab.is_enabled("Set off")
    match gesture {
      :press(stroke) => tab.press(stroke.keys)
      :scroll(pixels) => tab.scroll_by(css("dialog"), 0.0, F64(pixels))
      :choose(size) => tab.click(size.title())
      :type_number => tab.type("District number", "7")
      :resize(new_width, new_height) => {
        (width, height) = (new_width, new_height)
        tab.resize(width, height)
      }
    }

    expect (tab.stored(:local, "game") != game_before) == (sets_off and is_allowed)
    if tab.count(css("dialog")) == 0 { return }
  }
}

test "with no game to lose, Enter sets off from a size too" {
  tab = open_game()
  tab.click("New district")
  tab.click("A ramble")
  tab.press("enter")
  expect text_of(tab, ".tally li").starts_with("A ramble")
}

test "the arrow keys move from the size that's chosen" {
  tab = open_saved(Record { outing: :trek, number: 2 })
  tab.click("New district")
  tab.press("down")
  expect tab.is_checked("An expedition")
  tab.click("Cancel")
  tab.click("New district")
  tab.press("up")
  expect tab.is_checked("A ramble")
}

test "after a win, the arrow keys move from the size that's suggested" {
  tab = open_near_end()
  tab.click("Turn clockwise")
  hear_report(tab)
  tab.click("Another district")
  expect tab.is_checked("A ramble") and tab.count(css(".alert")) == 0
  tab.press("down")
  expect tab.is_checked("A trek")
}

test "from any size and in any window, each arrow moves on by one size, and Tab goes to the number" {
  set_time_limit(120s)
  (size, (key, step)) = (Outing.all[each(0..4)], each(("down", 1), ("up", -1)))
  tab = open_saved(Record { outing: size })

  // In a low window the form scrolls, and a browser may then give it the focus.
  tab.resize(1280, each(800, 390))
  tab.click("New district")
  for presses in 0..=Outing.all.size {
    chosen = Outing.all[(Int(size) + step * presses).floor_mod(Outing.all.size)].title()
    expect tab.is_checked(chosen) and tab.is_focused(chosen)
    expect is_within(tab.bounding_box(chosen), tab.bounding_box(css("dialog form")))
    tab.press(key)
  }

  tab.press("tab")
  expect tab.is_focused("District number")
}
