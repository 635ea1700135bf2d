import test_tabs { BrowserTab, css }
import ../district { District }
import ../helpers {
  choose_district, head, open_game, open_saved, open_stored, stored_game, text_of, walk,
}
import ../outing { Outing }
import ../record { Record }
import ../rules/ramble { Ramble }
import ../walks { grand_tour }

with test_tabs

test "a hint reasons from the village she came from, and follows the post as she turns it" {
  tab = open_game()
  tab.click("Hint")
  reason = "The south-east lane goes straight to Oakley, so that's where its arm belongs."
  expect text_of(tab, ".prompt") == "{reason} It isn't there yet."
  tab.click("Turn anticlockwise")
  expect text_of(tab, ".prompt") == "{reason} It's there now."
}

// What a screen reader is told of whether Looks right and Hint are pressed.
fn pressed(tab: BrowserTab) -> List<Text?> {
  ["Looks right", "Hint"].map(button => tab.attribute(button, "aria-pressed"))
}

test "a screen reader is told which buttons are pressed, and a turn lets go of Looks right alone" {
  tab = open_game()
  expect pressed(tab) == ["false", "false"]
  tab.click("Looks right")
  tab.click("Hint")
  expect pressed(tab) == ["true", "true"]
  tab.click("Turn anticlockwise")
  expect pressed(tab) == ["false", "true"] and text_of(tab, ".prompt").ends_with("It's there now.")
}

test "a hint matches mileages with the last post, even while that one is still turned" {
  tab = open_game()
  walk(tab, [0])
  tab.click("Hint")
  expect text_of(tab, ".prompt")
    == "Oakley is 7 miles from here, and 3 from Post A. The south-east lane makes up the other 4, "
      + "so that's where its arm belongs. It isn't there yet."
}

test "a hint isn't carried on to the next post" {
  tab = open_game()
  tab.click("Hint")
  walk(tab, [2])
  expect text_of(tab, ".prompt").starts_with("You've come 2 miles")
  walk(tab, [2])
  expect tab.is_disabled("Hint")
}

test "a hint says so when lichen has left nothing to match" {
  tab = open_game()
  choose_district(tab, "A trek", 42)
  expect text_of(tab, ".lane .board").contains("Dunmow ? Wendle ?")
  expect tab.count(css(".finger .lichen")) == 2
  walk(tab, [2])
  tab.click("Hint")
  expect text_of(tab, ".prompt")
    == "Hint can't settle this post yet. Try a lane that you haven't walked."
}

const ruling_in_trek_2 =
  "Post A's arm for Ickford and Wendle belongs over the lane that leads here, so "
    + "neither Ickford's arm nor Wendle's can point south. The arm for Bramley and Cobham belongs south."

test "a hint rules out by a settled neighbour, however that was left standing" {
  tab = open_saved(Record { outing: :trek, number: 2 })
  for _ in 0..each(0..3) { tab.click("Turn clockwise") }
  head(tab, ["North"])
  tab.click("Hint")
  expect text_of(tab, ".prompt") == "{ruling_in_trek_2} It isn't there yet."
  tab.click("Turn clockwise")
  expect text_of(tab, ".prompt") == "{ruling_in_trek_2} It's there now."
}

test "a hint adds up a route" {
  tab = open_saved(Record { outing: :trek, number: 2 })
  head(tab, ["North", "West"])
  tab.click("Hint")
  reason =
    "Bramley is 10 miles from here and 3 from Post A, and the way there by Post B is 5 and 2, "
      + "which make 7. Bramley's arm belongs south-east."
  expect text_of(tab, ".prompt") == "{reason} It isn't there yet."
  tab.click("Turn anticlockwise")
  expect text_of(tab, ".prompt") == "{reason} It's there now."
}

test "a route can pass a post that's unsettled, and ends at the first figure that will do" {
  tab = open_saved(Record { outing: :trek, number: 6 })
  head(tab, ["South", "West"])
  tab.click("Hint")
  expect text_of(tab, ".prompt").starts_with("Hint can't settle")
  head(tab, ["West"])
  tab.click("Hint")
  expect text_of(tab, ".prompt")
    == "Ugley is 10 miles from here and 2 from Post A, and the way there by Posts C and B is "
      + "4, 2 and 2, which make 8. Ugley's arm belongs east. It's there now."
}

test "a post with two positions left isn't explained, and asking saves nothing" {
  tab = open_saved(Record { outing: :trek, number: 17 })
  head(tab, ["North"])
  before = tab.stored(:local, "game")
  tab.click("Hint")
  expect text_of(tab, ".prompt")
    == "Hint can't settle this post yet. Try a lane that you haven't walked."
  expect tab.stored(:local, "game") == before
}

test "a neighbour that's straight and has a ribbon rules nothing out until it's settled" {
  tab = open_saved(Record { outing: :trek, number: 21 })
  head(tab, ["West"])
  tab.click("Looks right")
  head(tab, ["West"])
  tab.click("Hint")
  expect text_of(tab, ".prompt").starts_with("Hint can't settle")
  head(tab, ["East", "South"])
  expect text_of(tab, ".where") == "Oakley"
  walk(tab, [0])
  head(tab, ["West"])
  tab.click("Hint")
  expect text_of(tab, ".tally li").ends_with("| 14 miles walked")
  expect text_of(tab, ".prompt")
    == "Post B's arm for Bramley and Ripple belongs over the lane that leads here, so neither "
      + "Bramley's arm nor Ripple's can point east. The arm for Oakley and Wendle belongs east. "
      + "It isn't there yet."
}

test "a game that was saved before Hint could rule out opens as it was, and can have that hint" {
  tab = open_stored(`{"outing":"trek","number":2,"moves":["ask_for_hint",{"walk":0}]}`)
  expect text_of(tab, ".where") == "Post B"
    and text_of(tab, ".tally li").ends_with("| 5 miles walked")
  expect saved_ramble(tab).posts == District(:trek, 2).posts and saved_ramble(tab).hinted.size == 1
  tab.click("Hint")
  expect text_of(tab, ".prompt") == "{ruling_in_trek_2} It isn't there yet."
  expect saved_ramble(tab).hinted.size == 2

  // A post only counts once.
  for _ in 0..2 { tab.click("Hint") }
  expect saved_ramble(tab).hinted.size == 2
}

fn saved_ramble(tab: BrowserTab) -> Ramble {
  saved = stored_game(tab)
  record.replay(District(saved.outing, saved.number), saved.moves)
}

test "on an expedition, and only there, the prompt at a post mentions routes and ruling out" {
  outing = each(Outing.trek, Outing.expedition)
  tab = open_saved(Record { outing })
  for step in grand_tour(District(outing, 1))[..3] {
    expect text_of(tab, ".prompt").ends_with("Some posts need a route, or ruling out.")
      == (outing == :expedition and text_of(tab, ".where").starts_with("Post"))
    walk(tab, [step.exit])
  }
}
