import test_tabs { BrowserTab, css, wait }
import ./district { District }
import ./helpers { choose_district, head, hear_report, open_game, open_saved, text_of, walk }
import ./playthrough
import ./record { Record }
import ./walks { grand_tour, moves_along }

with test_tabs

test "the page opens at a post, and only its lettering can be read" {
  tab = open_game()
  expect text_of(tab, ".where") == "Post A"
  expect text_of(tab, ".finger .name") == "Ickford | Bramley | Wendle | Oakley"
  expect text_of(tab, ".finger .miles") == "3 | 6 | 7 | 3"
}

test "the cards give each lane's arm, and where it goes if she has walked it" {
  tab = open_game()
  expect text_of(tab, ".lane .direction") == "North-east | South-east | West"
  expect text_of(tab, ".lane .board") == "Ickford 3 Bramley 6 | Wendle 7 | Oakley 3"
  expect text_of(tab, ".lane .far-end") == "Not walked yet | 3 miles to Oakley | Not walked yet"
  expect text_of(tab, ".lane:has(.came) .direction") == "South-east"
}

test "looking round changes the lane that she faces, and the arm that's picked out" {
  tab = open_game()
  expect tab.is_visible("Walk north-east") and text_of(tab, ".faced .name") == "Ickford | Bramley"
  tab.click("Look right")
  expect tab.is_visible("Walk south-east") and text_of(tab, ".faced .name") == "Wendle"
  tab.click("Look left")
  tab.click("Look left")
  expect tab.is_visible("Walk west") and text_of(tab, ".faced .name") == "Oakley"
}

test "she counts the miles along a lane, and learns where it goes when she gets there" {
  tab = open_game()
  tab.click("Walk north-east")
  wait(600ms)
  expect text_of(tab, ".where") == "Walking… mile 1"
  expect text_of(tab, ".lane .far-end") == "Not walked yet | 3 miles to Oakley | Not walked yet"
  wait(5s)
  expect text_of(tab, ".where") == "Post B"
  expect text_of(tab, ".lane:has(.came) .far-end") == "4 miles to Post A"
}

test "a village has a name board, and one lane out" {
  tab = open_game()
  walk(tab, [1])
  expect text_of(tab, ".name-board text") == "Oakley"
  expect text_of(tab, ".lane .far-end") == "3 miles to Post A"
  tab.click("Walk back")
  wait(5s)
  expect text_of(tab, ".where") == "Post A"
}

test "at a village there's only the way out, and the post's buttons and keys do nothing" {
  tab = open_game()
  expect text_of(tab, ".notebook :is(h2, p:not(.aside))")
    == "Notes on Oakley | A village at the end of a lane. It's 3 miles to Post A."
  head(tab, ["South-east"])
  expect text_of(tab, ".lane :is(.direction, .only-way, .far-end)")
    == "North | The only way out | 3 miles to Post A"
  for control in ["Look left", "Look right", "Turn anticlockwise", "Turn clockwise"] {
    expect tab.is_disabled(control)
  }

  expect tab.is_disabled("Looks right") and tab.is_disabled("Hint")
  (prompt, saved) = (text_of(tab, ".prompt"), tab.stored(:local, "game"))
  for key in ["q", "e", "r", "h"] {
    tab.press(key)
    expect text_of(tab, ".prompt") == prompt and tab.stored(:local, "game") == saved
  }

  expect text_of(tab, ".tally li").ends_with("| 6 miles walked")
}

test "a second click while she's walking is ignored" {
  tab = open_game()
  tab.click("Look right")
  tab.click(css(".lanes li:nth-child(3) button"))
  tab.click(css(".lanes li:nth-child(2) button"))
  wait(10s)
  expect text_of(tab, ".lane:has(.came) .far-end") == "2 miles to Post A"
}

test "turning the post moves each arm on by a lane, on the cards and in the view" {
  tab = open_game()
  tab.click("Turn anticlockwise")
  expect text_of(tab, ".lane .board") == "Wendle 7 | Oakley 3 | Ickford 3 Bramley 6"
  expect text_of(tab, ".faced .name") == "Wendle"
  tab.click("Turn clockwise")
  tab.click("Turn clockwise")
  expect text_of(tab, ".lane .board") == "Oakley 3 | Ickford 3 Bramley 6 | Wendle 7"
}

test "a post stays as she left it, and can't be turned from down the lane" {
  tab = open_game()
  tab.click("Turn anticlockwise")
  tab.click("Walk north-east")
  wait(500ms)
  expect tab.is_disabled("Turn clockwise")
  tab.click("Turn clockwise")
  wait(5s)
  walk(tab, [1])
  expect text_of(tab, ".lane .board") == "Wendle 7 | Oakley 3 | Ickford 3 Bramley 6"
}

test "a ribbon marks a post, until she turns it" {
  tab = open_game()
  tab.click("Looks right")
  expect tab.count(css(".ribbon")) == 1
  tab.click("Turn clockwise")
  expect tab.count(css(".ribbon")) == 0
}

test "the prompt says where she came from" {
  tab = open_game()
  expect text_of(tab, ".prompt")
    == "A gale has spun some of the signposts. You've come 3 miles from Oakley. Does Oakley's arm point back the way you came?"
  walk(tab, [2])
  expect text_of(tab, ".prompt")
    .starts_with("You've come 2 miles from Post A. Was any village exactly 2 miles nearer")
  walk(tab, [2])
  expect text_of(tab, ".prompt") == "The lane ends at Ickford. It's 1 mile back to Post B."
}

fn read_cards(tab: BrowserTab) -> Text { text_of(tab, ".lane :is(.direction, .board)") }

// The card of the lane that she came by.
fn way_back(tab: BrowserTab) -> Text {
  text_of(tab, ".lane:has(.came) :is(.direction, .board, .far-end)")
}

test "the first stroll is won just as README.md says" {
  tab = open_game()
  expect read_cards(tab)
    == "North-east | Ickford 3 Bramley 6 | South-east | Wendle 7 | West | Oakley 3"
  tab.press("q")
  expect way_back(tab) == "South-east | Oakley 3 | 3 miles to Oakley"

  head(tab, ["West"])
  expect way_back(tab) == "East | Oakley 5 | 2 miles to Post A"
  expect read_cards(tab).contains("South | Ickford 1")

  head(tab, ["North"])
  expect read_cards(tab)
    == "North-east | Ickford 5 Bramley 8 | South | Yarnton 4 | North-west | Wendle 5"
  tab.press("e")
  expect way_back(tab) == "South | Ickford 5 Bramley 8 | 4 miles to Post B"

  head(tab, ["North-east"])
  expect read_cards(tab) == "North-east | Oakley 7 | South-east | Yarnton 6 | West | Wendle 3"
  tab.press("e")
  expect way_back(tab) == "West | Yarnton 6 | 2 miles to Post C"

  hear_report(tab)
  expect text_of(tab, ".report h2") == "Every post is straight"
  expect text_of(tab, ".report p").contains("You set them right in 11 miles, with no hints.")
}

test "a district can be solved from what the page shows, lichen and all" {
  set_time_limit(300s)
  (title, posts) = each(("A ramble", 8), ("A trek", 12))
  tab = open_game()
  tab.set_frame_rate(1)
  choose_district(tab, title, 42)
  (turned, miles) = playthrough.solve(tab)
  hear_report(tab)
  expect text_of(tab, ".report p")
    == "The gale had turned {turned} of the {posts} posts. You set them right in {miles} miles, "
      + "with no hints. The carrier never took a wrong turning."
}

test "with every lane walked, an expedition can be won by doing as Hint says" {
  set_time_limit(300s)
  number = each(1, 500, 999)
  tour = grand_tour(District(:expedition, number))
  tab = open_saved(Record { outing: :expedition, number, moves: moves_along(tour) })

  var hints = Map<Int, Text>()
  for i, step in tour {
    if text_of(tab, ".where").starts_with("Post ") and not hints.has(step.place) {
      tab.click("Hint")
      hints[step.place] = text_of(tab, ".prompt")
      for _ in 0..3 {
        if text_of(tab, ".prompt").ends_with("It isn't there yet.") { tab.click("Turn clockwise") }
      }
    }

    walk(tab, [step.exit])
    if i == tour.size / 2 {
      before = tab.screen()
      tab.reload()
      expect tab.screen() == before
    }
  }

  for phrase in ["and the way there by", "belongs over the lane that leads here"] {
    of_sort = hints.values().filter(hint => hint.contains(phrase))
    expect of_sort.size >= 2 and of_sort.any(hint => hint.ends_with("It isn't there yet."))
  }

  hear_report(tab)
  expect text_of(tab, ".report p")
    .ends_with("with 12 hints. The carrier never took a wrong turning.")
}

test "clicking about at random breaks nothing" {
  set_time_limit(300s)
  tab = open_game()
  tab.run_random_steps(150)
}
