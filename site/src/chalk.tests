// Chalk as the page shows it: on the post in the view, on the cards and in the notebook.
import test_tabs { BrowserTab, css, wait }
import ./district { District }
import ./helpers {
  head, hear_report, lines_on, near_arm, near_arms, open_saved, open_stored, text_of,
}
import ./record { Record }
import ./rules/ramble { Move }
import ./walks { partial_tour }

with test_tabs

// Each line on the arms of the post that she's at, sorted by name.
fn on_arms(tab: BrowserTab) -> List<Text> {
  arms = List.filled_by(tab.count(css(near_arms)), i => lines_on(tab, near_arm(i)))
  lines = arms.flat_map(arm => arm).sorted()

  // No other post in the view has any names or lichen.
  expect tab.count(css(".finger .name")) == lines.size
  expect tab.count(css(".finger .lichen")) == lines.count(line => line.ends_with("?"))
  lines
}

// The same, from the lines that this selector finds. A screen reader is told of the same chalk.
fn in_lines(tab: BrowserTab, selector: Str) -> List<Text> {
  chalked = tab.texts(css("{selector}:has(.chalk)"))
  tab.texts(css(selector)).sorted().map(line => {
    if not chalked.has(line) { return copy line }
    spoken = "{line.cut(' ').1 else panic("no figure")}, in chalk"
    expect tab.texts(css("{selector}:has([role=img][aria-label='{spoken}'])")).has(line)
    "{line.cut(' ').0} {spoken}"
  })
}

// The post that she's at, which has to read the same in the view and on the cards.
fn read_post(tab: BrowserTab) -> Text {
  expect on_arms(tab) == in_lines(tab, ".lane .line")
  on_arms(tab).join(" | ")
}

fn notes_on(tab: BrowserTab, place: Str) -> Text {
  tab.click("Notes on {place}")
  in_lines(tab, ".notebook .arm > span").join(" | ")
}

// The card that has chalk on it.
fn chalked_card(tab: BrowserTab) -> Text {
  text_of(tab, ".lane:has(.chalk) :is(.direction, .board)")
}

fn open_at_b() -> BrowserTab {
  tab = open_saved(Record { outing: :trek, number: 2 })
  head(tab, ["North"])
  tab
}

const bare_b = "Bramley ? | Cobham ? | Ickford ? | Wendle 8"
const chalked_b = "Bramley ? | Cobham 5, in chalk | Ickford ? | Wendle 8"

test "a ribbon chalks in a village that she has been to, for no miles or hints, until it's untied" {
  tab = open_at_b()
  expect read_post(tab) == bare_b
  tab.click("Looks right")
  expect read_post(tab) == chalked_b and notes_on(tab, "Post B") == chalked_b
  expect chalked_card(tab) == "North-east | Bramley ? Cobham 5"
  expect text_of(tab, ".tally li").ends_with("| 5 miles walked")
  expect tab.stored(:local, "game") == `{"outing":"trek","number":2,"moves":[{"walk":0},"tick"]}`
  tab.click("Looks right")
  expect read_post(tab) == bare_b and notes_on(tab, "Post B") == bare_b
}

test "turning a post rubs its chalk out, and it gets the same chalk whichever way it stands" {
  tab = open_at_b()
  tab.click("Looks right")
  for direction in ["South", "West", "North-east"] {
    tab.click("Turn clockwise")
    expect read_post(tab) == bare_b and tab.count(css(".ribbon")) == 0
    tab.click("Looks right")
    expect read_post(tab) == chalked_b and tab.count(css(".ribbon")) == 1
    expect chalked_card(tab) == "{direction} | Bramley ? Cobham 5"
  }
}

test "once she reaches a village, it's chalked on a post that already has a ribbon" {
  tab = open_at_b()
  tab.click("Looks right")
  head(tab, ["South", "East"])
  notes = "Bramley 5, in chalk | Cobham 5, in chalk | Ickford ? | Wendle 8"
  expect text_of(tab, ".where") == "Bramley" and notes_on(tab, "Post B") == notes
  tab.reload()
  expect notes_on(tab, "Post B") == notes
}

test "chalk stands beside paint, and only on the post that has the ribbon" {
  tab = open_at_b()
  head(tab, ["West"])
  tab.click("Looks right")
  expect read_post(tab) == "Bramley 10 | Cobham 10, in chalk | Dunmow 15 | Ickford 8 | Wendle 3"
  expect chalked_card(tab) == "West | Bramley 10 Cobham 10"
  expect notes_on(tab, "Post B") == bare_b
}

test "Hint reads no chalk, even on a post where lichen hides all the paint" {
  tab = open_saved(Record { outing: :expedition })
  head(tab, ["East", "West", "North"])
  expect text_of(tab, ".where") == "Post B" and tab.count(css(".finger .lichen")) == 8
  tab.click("Looks right")
  expect read_post(tab).split_text(" | ").list().filter(line => not line.ends_with("?"))
    == ["Nettlebed 10, in chalk", "Ripple 10, in chalk"]
  expect tab.count(css(".finger .lichen")) == 6
  tab.click("Hint")
  expect text_of(tab, ".prompt")
    == "Hint can't settle this post yet. Try a lane that you haven't walked."
}

test "a game that was saved before there was chalk opens as it was, with chalk under its ribbon" {
  tab = open_stored(`{"outing":"ramble","number":8,"moves":[{"walk":1},"tick"]}`)
  expect text_of(tab, ".where") == "Post B" and text_of(tab, ".ribboned") == "B"
  expect text_of(tab, ".tally li").ends_with("| 3 miles walked")
  expect chalked_card(tab) == "North | Cobham 3 Ugley 8"
  expect read_post(tab) == "Bramley ? | Cobham 3, in chalk | Marden 7 | Ugley 8 | Wendle 6"
}

test "a figure keeps its lichen while she only knows the long way round" {
  // She has come 11 miles from Marden, which is 8 by road.
  tab = open_saved(Record { outing: :trek, number: 11 })
  head(tab, ["East", "South-east"])
  tab.click("Looks right")
  expect text_of(tab, ".tally li").ends_with("| 11 miles walked")
  expect read_post(tab).contains("Marden ?") and tab.count(css(".chalk")) == 0
}

test "a win fills her map in, but her notes keep just the chalk that they had" {
  set_time_limit(120s)
  district = District(:expedition, 1)

  // She leaves out every other village, and ties a ribbon on each post as she leaves it.
  var walker = record.replay(district, []), moves = List<Move>()
  for move in partial_tour(district, true).0 {
    needs_ribbon = move is :walk(_) and not walker.ribbons.has(walker.at)
    for next in if needs_ribbon { [Move.toggle_ribbon, move][..] } else { [move][..] } {
      walker.make(next)
      moves.push(next)
    }
  }

  tab = open_saved(Record { outing: :expedition, moves })
  posts = tab.texts(css(".letter")).map(letter => "Post {letter}")
  before = posts.map(post => notes_on(tab, post))
  expect posts.size == 12 and ["in chalk", "?"].all(mark => before.join(" ").contains(mark))
  hear_report(tab)
  wait(2s)
  expect text_of(tab, ".report h2") == "Every post is straight"
  expect posts.map(post => notes_on(tab, post)) == before
}
