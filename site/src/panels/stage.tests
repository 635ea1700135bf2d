import test_tabs { BrowserTab, css, open_tab, wait }
import ../helpers { open_game, text_of }

with test_tabs

// The side of the post that a village's arm is drawn on.
fn side_of(tab: BrowserTab, village: Str) -> Str {
  arms = tab.texts(css(".finger"))
  index = arms.find_where(arm => arm.contains(village)) else panic("no arm names it")
  board = css(".signpost:has(.name) .finger:nth-of-type({index + 1}) .paint")
  if tab.attribute(board, "transform") == "scale(-1 1)" { "left" } else { "right" }
}

test "each arm is drawn on the side of the post that its lane is on" {
  // She's looking north, with the west lane to her left and the other two to her right.
  tab = open_game()
  expect ["Oakley", "Ickford", "Wendle"].map(name => Text(side_of(tab, name)))
    == ["left", "right", "right"]
  tab.click("Turn anticlockwise")
  wait(2s)
  expect ["Oakley", "Ickford", "Wendle"].map(name => Text(side_of(tab, name)))
    == ["right", "left", "right"]
}

test "a post swings round from where it stood, and doesn't jump" {
  tab = open_tab("/")
  tab.click(each("Turn clockwise", "Turn anticlockwise"))
  expect side_of(tab, "Oakley") == "left"
  wait(1s)
  expect side_of(tab, "Oakley") == "right"
}

test "someone who has asked for less motion arrives at once" {
  tab = open_game()
  tab.set_reduced_motion(true)
  tab.click("Walk north-east")
  expect text_of(tab, ".where") == "Post B"
}

test "the arms, the compass and the cards' arrows agree about north as she steps round" {
  tab = open_game()
  expect tab.attribute(css(".compass g"), "transform") == "rotate(14.5)"
  expect (tab.attribute(css(".lane.faced .needle"), "style") else "").contains(" 28deg")

  // Now she's looking east, so the north-east lane is on her left.
  tab.click("Look right")
  wait(2s)
  expect tab.attribute(css(".compass g"), "transform") == "rotate(-105.5)"
  expect ["Oakley", "Ickford", "Wendle"].map(name => Text(side_of(tab, name)))
    == ["right", "left", "right"]
}
