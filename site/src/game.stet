// The game that's being played, and the rambler's movements.
import storage
import ./delivery
import ./district { District, Number }
import ./land/point { mix_bearings }
import ./outing { Outing }
import ./record { Record }
import ./rules/chalk
import ./rules/posts { Spin }
import ./rules/ramble { Move }
import ./rules/roads { Step }
import ./scene/camera { Camera }
import ./scene/poses
import ./scene/scenery
import ./scene/timer { Timer, ease, overshoot }
import ./words

// Every tab shows the same game.
live saved = storage.slot("game", Record {}, on.outside_change: catch_up())

pub var outing: Outing = @saved.value.outing
pub var number: Number = @saved.value.number
var moves: List<Move> = @saved.value.moves
live shown_game = Record { outing: @outing, number: @number, moves: @moves }

// She's told if the page has opened with a new game in place of one that couldn't be read. A tab
// that's already open keeps its game, so it has nothing to tell.
pub var is_loss_shown = @saved.is_unreadable

pub fn dismiss_loss() { @is_loss_shown = false }

pub live district = District(@outing, @number)
pub live hedges = scenery.plant(@district.land)

pub var walker = record.replay(@district, @moves)
pub live is_under_way = not @moves.is_empty() and not @walker.is_over
pub live site = @district.land.sites[@walker.at]

// The exit that she's looking down.
pub var facing = poses.lane_ahead(@site, @walker.came_by)

// Her eyes while she's on the move.
var moving_eye: Camera? = none
live own_eye = @moving_eye else poses.standing(@site, poses.bearing_to_face(@site, @facing))
pub live eye = delivery.drive?.eye(delivery.metres) else @own_eye

// The lane that she's on, and how much of it is behind her.
pub data Stride { exit: Int, share: F64 }
pub var stride: Stride? = none

// How many degrees the post is from where it will come to rest.
pub var swing = 0.0

// The notebook is open at the place that she came from, unless she has chosen another.
var chosen_place: Int? = none
pub live noted_place = @chosen_place else @walker.lanes()[@walker.came_by].to
tested claim @walker.found.has(@noted_place)

pub var is_hint_shown = false

// The lanes that the hint speaks of, while it shows. The carrier's report takes its place.
pub live hinted_lanes: List<Step> = if @is_hint_shown and not @is_watching {
  @walker.known_evidence()?.lanes(@walker.at) else []
} else {
  []
}

pub live is_watching = not delivery.journeys.is_empty()
pub live has_won = @walker.is_over and not delivery.is_playing
pub live is_busy = walk.running or @is_watching

pub fn name_of(place: Int) -> Text { words.place_name(@district, @walker, place) }

// While the carrier is out, and after a win, the map also has villages that she hasn't been to.
pub fn has_notes(place: Int) -> Bool { @walker.found.has(place) }

// Whether a post stands otherwise than she found it. That doesn't tell her if it's straight.
pub fn has_turned(place: Int) -> Bool { @walker.posts.turns[place] != @district.posts.turns[place] }

pub fn chalk_on(place: Int) -> Map<Int, Int> { chalk.on_post(@walker, place) }

pub fn open_notes(place: Int) {
  // Reading makes no move, and neither stops his round nor starts it again.
  claim never uses Storage.set
  claim make never called and delivery.begin never called and delivery.dismiss never called

  if not has_notes(place) { return }
  @chosen_place = place
  if @is_watching {
    delivery.turn_to(:notes)
    Window.scroll_into_view("leaves")
  }
}

pub fn can(move: Move) -> Bool { not @is_busy and @walker.allows(move) }

// Returns false if it wasn't made.
fn make(move: Move) -> Bool {
  if not @walker.allows(move) { return false }
  if not save(Record { ..@shown_game, moves: @moves + [move] }) { return false }
  @walker.make(move)
  @moves.push(move)
  true
}

// Returns false if another tab has moved since she was shown what she'd be giving up.
pub fn start(size: Outing, district_number: Number) -> Bool {
  fresh = Record { outing: size, number: district_number }
  if not save(fresh) { return false }
  load(fresh)
  true
}

// Replaces the game that this tab is showing. If another tab has saved something since, this takes
// that up instead, and returns false.
fn save(next: Record) -> Bool {
  shown = @shown_game
  is_current = @saved.change(it => {
    if it != shown { return false }
    it = copy next
    true
  })

  if is_current { dismiss_loss() } else { catch_up() }
  is_current
}

fn catch_up() {
  dismiss_loss()
  load(@saved.value)
}

// A tab that's frozen, or in the browser's back/forward cache, isn't told what the others save.
task wake_up {
  loop {
    await Window.wait_for(["visibilitychange"])
    @saved.read_again()
  }
}

// Drops whatever she's in the middle of, and takes up another game.
fn load(game: Record) {
  walk.stop()
  stand_still()
  @outing = game.outing
  @number = game.number
  @moves = game.moves
  @walker = record.replay(@district, @moves)
  @chosen_place = none
  arrive()
  delivery.reset()
}

fn stand_still() {
  step_round.stop()
  settle_post.stop()
  @swing = 0.0
}

fn arrive() {
  @facing = poses.lane_ahead(@site, @walker.came_by)
  @is_hint_shown = false
  @moving_eye = none
  @stride = none
}

// Steps round the post, to face the lane that's `offset` to the right of the one that she faces.
pub fn look(offset: Int) {
  if not @is_busy { step_round(offset) }
}

action step_round(offset: Int) {
  restart if running

  from = @eye.bearing
  @facing = (@facing + offset).floor_mod(@site.exit_count)
  to = poses.bearing_to_face(@site, @facing)
  @moving_eye = poses.standing(@site, from)
  var clock = Timer(550.0)
  while await clock.next() is some(share) {
    @moving_eye = poses.standing(@site, mix_bearings(from, to, ease(share)))
  }

  @moving_eye = none
}

pub fn take_lane(exit: Int) {
  if can(:walk(exit)) { walk([exit]) }
}

// The report of a mishap doesn't hold her back, since setting off puts it away.
pub live can_walk_to = not walk.running and not delivery.is_playing and not @walker.is_over

pub fn walk_to(place: Int) {
  if not @can_walk_to { return }
  delivery.dismiss()
  walk(@walker.way_to(place) else panic("the notebook only has places that she has walked to"))
  Window.scroll_into_view("stage")
}

action walk(exits: List<Int>) {
  skip if running

  stand_still()
  @is_hint_shown = false
  for exit in exits {
    await walk_lane(exit)

    // The move is only made when she gets there, so nothing is given away early.
    if not make(:walk(exit)) { return }
    arrive()
  }

  @chosen_place = none
}

fn walk_lane(exit: Int) {
  lane = @walker.lanes()[exit]
  far = @district.land.sites[lane.to]
  ahead = poses.lane_ahead(far, lane.back)
  plan = poses.plan_walk(@eye, @district.land.trails[@walker.at][exit], far, ahead)

  // She hurries along a lane that she knows.
  pace = if @walker.has_walked(@walker.at, exit) { 24.0 } else { 46.0 }
  var clock = Timer(800.0 + plan.path.length() * pace)
  while await clock.next() is some(share) {
    @moving_eye = plan.eye(share)
    @stride = Stride { exit, share: ease(share) }
  }
}

pub fn turn_post(spin: Spin) {
  if @is_busy or not make(:turn(spin)) { return }
  step = 360.0 / F64(@site.exit_count)
  settle_post(if spin == :clockwise { @swing - step } else { @swing + step })
}

action settle_post(from: F64) {
  restart if running

  @swing = from
  var clock = Timer(650.0)
  while await clock.next() is some(share) { @swing = from * (1.0 - overshoot(share)) }
  @swing = 0.0
}

pub fn toggle_ribbon() {
  if not @is_busy { _ = make(:toggle_ribbon) }
}

pub live can_hint = not @is_busy and @walker.is_at_post()

// It only counts as a hint if the post is settled.
pub fn toggle_hint() {
  if not @can_hint { return }
  @is_hint_shown = not @is_hint_shown
  if @is_hint_shown { _ = make(:ask_for_hint) }
}

pub fn send_for_carrier() {
  if @is_busy or not make(:send_for_carrier) { return }
  delivery.begin()
  Window.scroll_into_view("stage")
}
