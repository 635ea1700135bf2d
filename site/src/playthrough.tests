// Plays whole games as a person would, knowing nothing but what the page shows.
import test_tabs { BrowserTab, css }
import ./helpers { text_of, walk }

// The legible figures at each place that's been visited, by the names on the page.
type Notes { figures: Map<Text, Map<Text, Int>> = Map(), turned: Int = 0, miles: Int = 0 }

// Walks every lane, and straightens each post once she has been to all its neighbours. Returns how
// many posts she had to turn, and how far she walked.
pub fn solve(tab: BrowserTab) -> (Int, Int) {
  var notes = Notes {}
  for end in far_ends(tab) {
    if end is some((miles, village)) {
      notes.miles = miles
      notes.figures[village] = Map.of([village], name => (copy name, 0))
    }
  }

  explore(tab, edit notes)
  (notes.turned, notes.miles)
}

fn explore(tab: BrowserTab, edit notes: Notes) {
  here = text_of(tab, ".where")
  notes.figures[here] = read_figures(tab, here)
  while far_ends(tab).find_where(end => end is none) is some(exit) {
    go(tab, exit, edit notes)
    if not notes.figures.has(text_of(tab, ".where")) { explore(tab, edit notes) }
    go(tab, far_ends(tab).find_where(end => end?.1 == here) else panic("no way back"), edit notes)
  }

  if here.starts_with("Post ") { straighten(tab, here, edit notes) }
}

fn go(tab: BrowserTab, exit: Int, edit notes: Notes) {
  walk(tab, [exit])
  notes.miles += number_in(text_of(tab, ".lane:has(.came) .far-end").cut(' ').0)
}

fn straighten(tab: BrowserTab, here: Str, edit notes: Notes) {
  var matches = List<(Int, Text)>()
  for exit, end in far_ends(tab) {
    (miles, there) = end else panic("every lane has been walked")
    for village, figure in notes.figures[here] {
      if notes.figures[there].get(village) == figure - miles { matches.push((exit, village)) }
    }
  }

  expect not matches.is_empty()
  if not is_over(tab, matches[0]) { notes.turned += 1 }
  for _ in 0..3 {
    if not is_over(tab, matches[0]) { tab.click("Turn clockwise") }
  }

  // The clues never disagree.
  expect matches.all(found => is_over(tab, found))
}

fn is_over(tab: BrowserTab, found: (Int, Text)) -> Bool {
  tab.texts(css(".lane .board"))[found.0].contains(found.1)
}

fn read_figures(tab: BrowserTab, here: Str) -> Map<Text, Int> {
  var figures = Map<Text, Int>()
  if not here.starts_with("Post ") { figures[here] = 0 }
  for line in tab.texts(css(".lane .line")) {
    [village, figure] = line.words().list() else panic("a line is a name and a figure")
    if figure != "?" { figures[village] = number_in(figure) }
  }

  figures
}

// The length of each lane and where it goes, if she has walked it.
fn far_ends(tab: BrowserTab) -> List<(Int, Text)?> {
  tab.texts(css(".lane .far-end")).map(text => {
    (length, place) = text.cut_text(" to ")
    if place is some(name) { (number_in(length.cut(' ').0), Text(name)) } else { none }
  })
}

fn number_in(text: Str) -> Int { text.to_int() else panic("not a number") }
