import test_tabs { css }
import ../helpers { choose_district, open_game, text_of, walk }

with test_tabs

test "a hint reasons from the village she came from, and follows the post as she turns it" {
  tab = open_game()
  tab.click("Hint")
  reason = "The south-east lane goes straight to Oakley, so that's where its arm belongs."
  expect text_of(tab, ".prompt") == "{reason} It isn't there yet."
  tab.click("Turn anticlockwise")
  expect text_of(tab, ".prompt") == "{reason} It's there now."
}

test "a hint matches mileages with the last post, even while that one is still turned" {
  tab = open_game()
  walk(tab, [0])
  tab.click("Hint")
  expect text_of(tab, ".prompt")
    == "Oakley is 7 miles from here, and 3 from Post A. The south-east lane makes up the other 4, "
      + "so that's where its arm belongs. It isn't there yet."
}

test "a hint isn't carried on to the next post" {
  tab = open_game()
  tab.click("Hint")
  walk(tab, [2])
  expect text_of(tab, ".prompt").starts_with("You've come 2 miles")
  walk(tab, [2])
  expect tab.is_disabled("Hint")
}

test "a hint says so when lichen has left nothing to match" {
  tab = open_game()
  choose_district(tab, "A trek", 42)
  expect text_of(tab, ".lane .board").contains("Dunmow ? Wendle ?")
  expect tab.count(css(".finger .lichen")) == 2
  walk(tab, [2])
  tab.click("Hint")
  expect text_of(tab, ".prompt")
    == "No mileages match along the lanes that you've walked from here. Try another lane."
}
