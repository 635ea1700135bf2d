import test_tabs { BrowserTab, css }
import ../helpers { open_game, text_of, walk }

with test_tabs

test "the map starts with one lane, and stubs for the two that she hasn't walked" {
  tab = open_game()
  expect text_of(tab, ".map .place") == "Oakley | A"
  expect text_of(tab, ".mileage") == "3"
  expect tab.count(css(".stub")) == 2
}

test "each lane is drawn once with its miles, however often she walks it" {
  tab = open_game()
  walk(tab, [2, 1, 2, 2])
  expect text_of(tab, ".map .place") == "Oakley | A | B | Ickford"
  expect text_of(tab, ".mileage") == "3 | 2 | 1"
  expect tab.count(css(".stub")) == 3
}

fn spot_of(tab: BrowserTab, selector: Str, text: Str = "") -> Point {
  target = if text.is_empty() { css(selector) } else { css(selector, text: text) }
  transform = tab.attribute(target, "transform") else panic("it has no transform")
  numbers = transform["translate(".size..transform.size - 1].words().list()
  Point { x: numbers[0].to_float() else panic("no x"), y: numbers[1].to_float() else panic("no y") }
}

test "north is at the top, and she's marked where she is" {
  tab = open_game()
  expect spot_of(tab, ".rambler") == spot_of(tab, ".place", text: "A")
  walk(tab, [2])
  start = spot_of(tab, ".place", text: "A")
  oakley = spot_of(tab, ".place", text: "Oakley")
  expect oakley.x > start.x and oakley.y > start.y
  expect spot_of(tab, ".rambler") == spot_of(tab, ".place", text: "B")
  expect words.compass((spot_of(tab, ".rambler") - start).bearing()) == "west"
}

test "the map shrinks to keep every place on the sheet" {
  tab = open_game()
  walk(tab, [2, 3, 0, 0, 0, 0])
  for name in ["Oakley", "Bramley", "Wendle"] {
    spot = spot_of(tab, ".place", text: name)
    expect 30.0 < spot.x < sheet.width - 30.0 and 30.0 < spot.y < sheet.height - 30.0
  }
}
