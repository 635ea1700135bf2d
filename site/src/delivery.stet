// The carrier's round, while it's being watched and until its report is put away.
import ./game
import ./rules/carrier { Journey }
import ./scene/cart { Drive }
import ./scene/timer { Timer }

// All of the round is worked out before he sets off. It's empty when there's nothing to show.
pub var journeys: List<Journey> = []

// The journey that he's on, how far along it he is, and whether he has pulled up at its end.
pub var current = 0
pub var metres = 0.0
pub var has_stopped = false

pub live drives = @journeys.map(journey => cart.plan_drive(game.district.land, journey.steps))
pub live drive: Drive? = @drives.get(@current)
pub live is_playing = play.running

// The journey that went wrong the last time that he was out.
pub var mishap: Journey? = none

// The round that she watches goes well just when she has won.
tested claim @journeys.is_empty() or carrier.went_well(@journeys) == game.walker.is_over

pub fn begin() {
  @journeys = carrier.drive_round(game.walker.posts, game.district.round)
  @mishap = none
  play()
}

action play() {
  restart if running

  for i, drive in copy @drives {
    @current = i
    @has_stopped = false
    @metres = drive.metres(0.0)
    var clock = Timer(drive.milliseconds())
    while await clock.next() is some(share) { @metres = drive.metres(share) }
    @metres = drive.metres(1.0)
    @has_stopped = true
    await sleep(1200ms)
  }

  show_end()
}

pub fn skip_to_end() {
  play.stop()
  show_end()
}

fn show_end() {
  last = @journeys.last() else return
  @current = @journeys.size - 1
  @metres = @drives[@current].metres(1.0)
  @has_stopped = true
  @mishap = if carrier.went_well(@journeys) { none } else { last }
}

// Goes back to the rambler.
pub fn dismiss() {
  play.stop()
  @journeys = []
}

// Forgets the last round. A game that has been won opens at its end.
pub fn reset() {
  dismiss()
  @mishap = none
  if game.walker.is_over {
    @journeys = carrier.drive_round(game.walker.posts, game.district.round)
    show_end()
  }
}

task open_saved_game { reset() }
