import test_tabs { css, open_tab, wait }

with test_tabs

test "the page opens at a post, and only its lettering can be read" {
  tab = open_tab("/")
  expect tab.texts(css(".where")) == ["Post A"]
  expect tab.texts(css(".finger .name")) == ["Ickford", "Bramley", "Wendle", "Oakley"]
  expect tab.texts(css(".finger .miles")) == ["3", "6", "7", "3"]
}

test "looking right and then left comes back to the same view" {
  tab = open_tab("/")
  at_first = tab.attribute(css(".compass g"), "transform")
  tab.click("Look right")
  wait(1s)
  expect tab.attribute(css(".compass g"), "transform") != at_first
  tab.click("Look left")
  wait(1s)
  expect tab.attribute(css(".compass g"), "transform") == at_first
}
