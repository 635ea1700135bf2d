// The carrier's round, while it's being watched and until its report is put away.
import ./game
import ./record
import ./rules/carrier { Journey }
import ./rules/rounds
import ./scene/cart { Drive }
import ./scene/timer { Timer }

// His round follows from the saved game, so it's the same after a reload and in every tab.
live last_round = record.last_round(game.district, game.walker)
var is_shown = false

// It's empty when there's nothing to show.
pub live journeys: List<Journey> = if @is_shown { @last_round } else { [] }

// The journey that he's on, how far along it he is, and whether he has pulled up at its end.
pub var current = 0
pub var metres = 0.0
pub var has_stopped = false

pub live drives = @journeys.map(journey => cart.plan_drive(game.district.land, journey.steps))
pub live drive: Drive? = @drives.get(@current)
pub live is_playing = play.running

// The journey that went wrong the last time that he was out.
pub live mishap = @last_round.last_where(journey => journey.ending != :on_time)

// The posts that the page names for it. While he's still driving, they'd give the ending away.
pub live blamed: List<Int> = if @mishap is some(journey) and not @is_playing {
  journey.posts_followed(game.district.posts.signage)
} else {
  []
}

// What's open beside the map. It's his log until she asks for her notes.
pub table Leaf | title: Str {
  log          | "His log"
  notes        | "Your notes"
}

pub var leaf = Leaf.log

pub fn turn_to(chosen: Leaf) { @leaf = chosen }

// The round that she watches goes well just when she has won.
tested claim @journeys.is_empty() or rounds.went_well(@journeys) == game.walker.is_over

pub fn begin() {
  @is_shown = true
  @leaf = :log
  play()
}

action play() {
  restart if running

  for i, drive in copy @drives {
    @current = i
    @has_stopped = false
    @metres = drive.metres(0.0)
    var clock = Timer(drive.milliseconds())
    while await clock.next() is some(share) { @metres = drive.metres(share) }
    @metres = drive.metres(1.0)
    @has_stopped = true
    await sleep(1200ms)
  }

  show_end()
}

pub fn skip_to_end() {
  play.stop()
  show_end()
}

fn show_end() {
  @current = @journeys.size - 1
  @metres = @drives[@current].metres(1.0)
  @has_stopped = true
}

// Goes back to the rambler.
pub fn dismiss() {
  play.stop()
  @is_shown = false
}

// Stops showing the round, unless the game has been won. Then it opens at its end.
pub fn reset() {
  play.stop()
  @is_shown = game.walker.is_over
  @leaf = :log
  if @is_shown { show_end() }
}

task open_saved_game { reset() }
