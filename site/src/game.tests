import json
import test_tabs { BrowserTab, css, role, wait }
import ./helpers {
  Device, choose_district, open_game, open_near_end, open_stored, stored_game, text_of, to_near_end,
  walk,
}

with test_tabs

test "a reload keeps the district, the map, the turns and the ribbons" {
  tab = open_game()
  choose_district(tab, "A ramble", 5)
  tab.click("Turn clockwise")
  tab.click("Looks right")
  walk(tab, [0, 0])
  before = tab.screen()
  tab.reload()
  expect tab.screen() == before and tab.count(css(".ribboned")) == 1
}

// The moves are as they were first published too, since people have them saved.
test "a game is saved in the same words as ever, and opens where it was left" {
  played = `[{"turn":"clockwise"},"tick","ask_for_hint",{"walk":1},{"turn":"anticlockwise"}]`
  stored_text = `{"outing":"ramble","number":7,"moves":` + played + "}"
  tab = open_game()
  choose_district(tab, "A ramble", 7)
  for control in ["Turn clockwise", "Looks right", "Hint"] { tab.click(control) }
  walk(tab, [1])
  tab.click("Turn anticlockwise")
  expect tab.stored(:local, "game") == stored_text

  friend = open_stored(stored_text, device: Device { browser: "friend" })
  expect text_of(friend, ".tally li") == "A ramble, No. 7 | 2 of 8 posts found | 8 miles walked"
  expect text_of(friend, ".lane .board") == "Bramley 13 | Yarnton 8 Lydden 15 | Marden ? Ashby ?"
  expect text_of(friend, ".notebook .arm") == "Lydden 10 Wendle ? | Yarnton 3 | Marden 12 Ashby 14"
  expect text_of(friend, ".ribboned") == "A"
}

// Many tests start from open_near_end, and this is what lets them skip the playing.
test "a game that's played by hand comes to just what its saved moves open as" {
  tab = open_game()
  tab.click("Turn anticlockwise")
  walk(tab, [2, 0])
  tab.click("Turn clockwise")
  walk(tab, [0])
  expect stored_game(tab) == Record { moves: to_near_end }
  played = tab.screen()
  tab.close()
  expect open_near_end().screen() == played
}

test "a reload in the middle of a lane goes back to its start" {
  tab = open_game()
  tab.click("Walk north-east")
  wait(1s)
  tab.reload()
  expect text_of(tab, ".tally li") == "A stroll, No. 1 | 1 of 4 posts found | 3 miles walked"
}

test "a game that's been won is still won after a reload" {
  tab = open_near_end()
  tab.click("Turn clockwise")
  tab.click("Send for the carrier")
  tab.reload()
  expect text_of(tab, ".report h2") == "Every post is straight"
}

test "who misled the carrier is still known after a reload, even one in the middle of his round" {
  tab = open_near_end()
  tab.click("Send for the carrier")
  wait(each(2s, 60s))
  tab.reload()
  expect text_of(tab, ".call p") == "At least one of Posts C and D misled him."
}

test "two tabs share one game, and a walk in one gives way to a move in the other" {
  first = open_game()
  second = open_game()
  first.click("Walk north-east")
  wait(500ms)
  second.click("Turn anticlockwise")
  wait(10s)
  expect text_of(first, ".where") == "Post A"
  expect text_of(first, ".lane .board") == "Wendle 7 | Oakley 3 | Ickford 3 Bramley 6"
  walk(first, [2])
  expect text_of(second, ".where") == "Post B"
}

// A tab that's frozen, or in the browser's back/forward cache, isn't told what the others save.
test "a tab that has been asleep doesn't save its old game over the one that's under way" {
  under_way = `{"outing":"ramble","number":7,"moves":[{"walk":1}]}`
  tab = open_game()
  tab.store(:local, "game", under_way, is_heard: false)
  tab.click("Turn clockwise")
  expect tab.stored(:local, "game") == under_way
  expect text_of(tab, ".tally li") == "A ramble, No. 7 | 2 of 8 posts found | 8 miles walked"
}

test "a tab that wakes up shows the game as it now stands" {
  tab = open_game()
  tab.hide()
  tab.store(:local, "game", `{"outing":"ramble","number":7,"moves":[{"walk":1}]}`, is_heard: false)
  tab.show()
  expect text_of(tab, ".tally li") == "A ramble, No. 7 | 2 of 8 posts found | 8 miles walked"
}

test "saved text that makes no sense gives the first stroll" {
  tab = open_game()
  walk(tab, [2])
  tab.store(:local, "game", each("nonsense", `{"outing":"trek","number":0}`))
  tab.reload()
  expect text_of(tab, ".tally li") == "A stroll, No. 1 | 1 of 4 posts found | 3 miles walked"
}

const cut_short = `{"outing":"trek","number":42,"moves":[{"walk":1},{"wa`

fn tells_of_loss(tab: BrowserTab) -> Bool {
  tab.texts(role(:alert)).has("Your saved game couldn't be read, so this is a new one.")
}

test "she's told when her saved game can't be read, and her first move sets the old text aside" {
  text = each(cut_short, "", "null", `{"outing":"trek","number":0}`, `{"moves":["fly"]}`)
  tab = open_stored(text)
  expect text_of(tab, ".tally li").starts_with("A stroll, No. 1 |") and tells_of_loss(tab)
  tab.click("Turn clockwise")
  expect not tells_of_loss(tab) and tab.stored(:local, "game.unread") == text
  tab.reload()
  expect not tells_of_loss(tab)
}

test "impossible moves in a saved game do nothing, and the rest are kept" {
  tab = open_stored(
    `{"outing":"stroll","number":1,"moves":[{"walk":9},"send_for_carrier","tick",{"walk":2}]}`
  )
  expect text_of(tab, ".tally li, .where")
    == "A stroll, No. 1 | 2 of 4 posts found | 5 miles walked | Post B"
  expect text_of(tab, ".ribboned") == "A" and not tells_of_loss(tab)
}

test "there's no notice on a first visit, or for a game that can be read" {
  expect not tells_of_loss(open_game())
  expect not tells_of_loss(open_near_end())
}

test "the notice stays while she only looks about" {
  tab = open_stored(cut_short)
  for control in [
    "Look left",
    "Notes on Post A",
    "Send for the carrier",
    "New district",
    "Cancel",
  ] {
    tab.click(control)
  }

  tab.hide()
  tab.show()
  wait(10m)
  expect tells_of_loss(tab) and tab.stored(:local, "game") == cut_short
}

test "any move or new district puts the notice away, even one that can't be saved" {
  tab = open_stored(cut_short)
  is_full = each(false, true)
  tab.set_storage_full(is_full)
  deed = each(0..6)
  match deed {
    0 => walk(tab, [2])
    1 => tab.click("Turn anticlockwise")
    2 => tab.click("Looks right")
    3 => tab.click("Hint")
    4 => choose_district(tab, "A ramble", 5)
    else => choose_district(tab, "A stroll", 1)
  }

  expect not tells_of_loss(tab)
  tab.hide()
  tab.show()
  expect not tells_of_loss(tab)

  // The first stroll is the game that she's already in, so starting that has nothing to save.
  is_saved = not is_full and deed != 5
  expect tab.stored(:local, if is_saved { "game.unread" } else { "game" }) == cut_short
  tab.reload()
  expect tells_of_loss(tab) == not is_saved
}

test "dismissing the notice saves nothing, so a reload tells her again" {
  tab = open_stored(cut_short)
  tab.click("Dismiss")
  tab.hide()
  tab.show()
  expect not tells_of_loss(tab) and text_of(tab, ".prompt").starts_with("A gale has spun")
  expect tab.stored(:local, "game") == cut_short
  tab.reload()
  expect tells_of_loss(tab)
}

test "a tab that's open when the saved text is spoiled keeps its game, and shows no notice" {
  tab = open_near_end()
  tab.store(:local, "game", cut_short, is_heard: each(false, true))
  tab.hide()
  tab.show()
  expect text_of(tab, ".where") == "Post D" and not tells_of_loss(tab)
  tab.click("Turn clockwise")
  expect stored_game(tab).moves.size == 6 and tab.stored(:local, "game.unread") == cut_short
}

test "a move or a new district in one tab puts the notice away in the other" {
  first = open_stored(cut_short)
  second = open_game()
  expect tells_of_loss(first) and tells_of_loss(second)
  if each(false, true) {
    second.click("Turn clockwise")
  } else {
    choose_district(second, "A stroll", 2)
  }

  wait(1s)
  expect not tells_of_loss(first)
}

test "she can play on when nothing can be saved" {
  tab = open_game()
  tab.set_storage_full(true)
  walk(tab, [2, 0])
  expect text_of(tab, ".where") == "Post C"
}

test "moves that couldn't be saved outlast a look at another tab, and are saved with the next" {
  tab = open_game()
  walk(tab, [2])
  tab.set_storage_full(true)
  walk(tab, [0])
  tab.click("Looks right")
  tab.hide()
  tab.show()
  expect text_of(tab, ".where") == "Post C"
  tab.set_storage_full(false)
  walk(tab, [0])
  tab.reload()
  expect text_of(tab, ".where") == "Post D" and text_of(tab, ".ribboned") == "C"
}

test "a look at another tab doesn't stop her walk" {
  tab = open_game()
  tab.click("Turn clockwise")
  tab.click("Walk north-east")
  tab.hide()
  tab.show()
  wait(5s)
  expect text_of(tab, ".where") == "Post B"
}

test "a walk of several lanes is dropped whole, if the game has gone on without this tab" {
  under_way = `{"outing":"ramble","number":7,"moves":[{"walk":1}]}`
  tab = open_game()
  tab.set_reduced_motion(each(false, true))
  walk(tab, [2, 0])
  tab.click("Notes on Oakley")
  tab.store(:local, "game", under_way, is_heard: false)
  tab.click("Walk there")
  wait(15s)
  expect tab.stored(:local, "game") == under_way and text_of(tab, ".where") == "Post B"
}

test "she's warned before she gives up a game that this tab hadn't heard of" {
  tab = open_game()
  tab.store(:local, "game", `{"outing":"ramble","number":7,"moves":[{"walk":1}]}`, is_heard: false)
  choose_district(tab, "A trek", 42)
  expect tab.is_visible("This gives up the district that you're in.")
  tab.click("Set off")
  expect text_of(tab, ".tally li").starts_with("A trek, No. 42")
}

// Each way that she can add to a game. Every post has at least three lanes.
type Exit = Int where 0 <= it < 3
type Deed = take_lane(Exit) | walk_there | turn | tie_ribbon | read_hint | watch_carrier

fn perform(tab: BrowserTab, deed: Deed) {
  match deed {
    :take_lane(exit) => if exit < tab.count(css(".lane")) { walk(tab, [exit]) }
    :walk_there => press_if_shown(tab, "Walk there")
    :turn => press_if_shown(tab, "Turn clockwise")
    :tie_ribbon => press_if_shown(tab, "Looks right")
    :read_hint => for _ in 0..2 { press_if_shown(tab, "Hint") }
    :watch_carrier => {
      for control in ["Send for the carrier", "Skip to the end", "Back to the lanes"] {
        press_if_shown(tab, control)
      }
    }
  }
}

fn press_if_shown(tab: BrowserTab, control: Str) {
  if not tab.is_visible(control) { return }
  tab.click(control)
  wait(5s)
}

// The moves that are made `elsewhere` are in another tab, and this one isn't told of them.
type Happening = here(Deed) | elsewhere(Exit) | start_afresh
type Happenings = List<Happening> where it.size <= 6

test "a move that's been saved stays saved, unless she's warned and gives the district up" (
  happenings: Happenings,
) {
  set_time_limit(300s)
  tab = open_near_end()
  for happening in happenings {
    before = stored_game(tab)
    match happening {
      :here(deed) => perform(tab, deed)
      :elsewhere(exit) => {
        ahead = Record { ..before, moves: before.moves + [Move.walk(exit)] }
        tab.store(:local, "game", json.encode(ahead), is_heard: false)
      }
      :start_afresh => {
        tab.click("New district")
        is_warned = tab.is_visible("This gives up the district that you're in.")
        tab.click("Set off")
        press_if_shown(tab, "Cancel")
        is_won = record.replay(District(before.outing, before.number), before.moves).is_over
        if is_warned or is_won or before.moves.is_empty() { continue }
      }
    }

    after = stored_game(tab)
    expect Record { ..after, moves: after.moves[..min(after.moves.size, before.moves.size)] }
      == before
  }
}

const deeds: List<Deed> = [
  :take_lane(0), :take_lane(2), :walk_there, :turn, :tie_ribbon, :read_hint, :watch_carrier,
]

test "whatever she has just done, another tab and a reloaded one show all that hers does" {
  tab = open_near_end()
  other = open_game()
  other.set_frame_rate(1)
  for deed in [deeds[each(0..7)], deeds[each(0..7)]] {
    perform(tab, deed)
    expect other.screen() == tab.screen()
  }

  shown = tab.screen()
  tab.reload()
  expect tab.screen() == shown
}
