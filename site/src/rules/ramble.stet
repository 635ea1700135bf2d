// A game in progress: where the rambler is, what she has seen, and what she has done to the posts.
import graph
import json { Json }
import ./clues { Clue }
import ./evidence { Evidence }
import ./posts { Posts, Spin }
import ./roads { Lane, Step }
import ./routes { Route }

pub type Move = walk(exit: Int) | turn(spin: Spin) | toggle_ribbon | ask_for_hint | send_for_carrier

// People have games saved from when a ribbon was a tick.
pub Move is Json { toggle_ribbon as "tick" }

pub type Ramble {
  pub readonly posts: Posts,
  pub readonly at: Int,
  pub readonly came_by: Int,               // The exit that leads back the way she came.
  pub readonly found: List<Int>,           // The places that she's been to, in order.
  pub readonly walked: Set<Step> = Set(),  // Each lane that she's walked, from both its ends.
  pub readonly ribbons: Set<Int> = Set(),  // The posts that she has tied a ribbon on.
  pub readonly hinted: Set<Int> = Set(),   // The posts that have been explained to her.
  pub readonly miles: Int = 0,
  pub readonly wasted_trips: Int = 0,           // How often the carrier has been led astray.
  pub readonly posts_when_sent: Posts? = none,  // As they stood when she last sent for him.
  pub readonly is_over: Bool = false,
}
  claim @posts.signage.roads.has_exit(@at, @came_by)
  claim @found.has(@at)
  // She has been to both ends of each lane that she has walked, so she has seen what a hint quotes.
  claim every step in @walked {
    roads = @posts.signage.roads
    roads.has_exit(step.place, step.exit)
      and @found.has(step.place)
      and @found.has(roads.exits[step.place][step.exit].to)
  }
  // Nobody wins while a post is still turned, or can turn one afterward.
  claim if @is_over { @posts.are_straight() }
  claim if @posts_when_sent is some(sent) {
    sent.signage == @posts.signage and sent.are_straight() == @is_over
  } else {
    not @is_over
  }

// She begins by walking the lane `start`.
pub fn Ramble.new(take posts: Posts, start: Step) -> Ramble {
  require posts.signage.roads.has_exit(start.place, start.exit)
  claim result.posts == old posts and not result.is_over
  spec lane = (old posts).signage.roads.exits[start.place][start.exit]
  claim (result.at, result.came_by, result.miles) == (lane.to, lane.back, lane.miles)
  claim every place: Int {
    result.found.has(place) == (place == start.place or place == lane.to)
  }

  claim result.posts_when_sent is none
  claim every step: Step {
    result.has_walked(step.place, step.exit) == is_either_end(step, start, lane)
  }

  var ramble = Ramble { posts, at: start.place, came_by: start.exit, found: [start.place] }
  ramble.walk(start.exit)
  ramble
}

// Whether `step` is one end or the other of the lane that `out` sets off along.
spec fn is_either_end(step: Step, out: Step, lane: Lane) -> Bool {
  step == out or step == Step { place: lane.to, exit: lane.back }
}

pub fn Ramble.lanes(self) -> read List<Lane> { @posts.signage.roads.exits[@at] }

pub fn Ramble.is_at_post(self) -> Bool { not @posts.signage.roads.is_village(@at) }

pub fn Ramble.has_walked(self, place: Int, exit: Int) -> Bool { @walked.has(Step { place, exit }) }

pub fn Ramble.posts_found(self) -> List<Int> {
  @found.filter(place => not @posts.signage.roads.is_village(place))
}

pub fn Ramble.post_count(self) -> Int { @posts.signage.roads.exits.count(lanes => lanes.size != 1) }

pub fn Ramble.allows(self, move: Move) -> Bool {
  // Until she wins, she can take any lane and turn any post that she's at, so she's never stuck.
  spec roads = @posts.signage.roads
  claim if move is :walk(exit) {
    result == (not @is_over and 0 <= exit < roads.exits[@at].size)
  }

  claim if move is :turn(_) { result == (not @is_over and not roads.is_village(@at)) }
  claim if move == :ask_for_hint {
    result == (not @is_over and evidence.is_settled(@posts.signage, :only(@walked), @at))
  }

  claim if move == :send_for_carrier {
    result
      == (not @is_over
        and every place in 0..roads.size() { roads.is_village(place) or @found.has(place) })
  }

  not @is_over and match move {
    :walk(exit) => @posts.signage.roads.has_exit(@at, exit)
    :turn(_) | :toggle_ribbon => @is_at_post()
    :ask_for_hint => @known_evidence() is not none
    :send_for_carrier => every place, lanes in @posts.signage.roads.exits {
      lanes.size == 1 or @found.has(place)
    }
  }
}

// Does nothing if the move isn't allowed.
pub fn Ramble.make(edit self, move: Move) {
  // No move changes the lanes or the lettering, and a post only turns when she turns it.
  claim @posts.signage == old @posts.signage
  claim every place, turn in @posts.turns {
    turn == old @posts.turns[place] or (move is :turn(_) and place == old @at)
  }

  claim if move is :turn(spin) and (old self).allows(move) {
    step = if spin == :clockwise { 1 } else { -1 }
    @posts.turns[@at] == (old @posts.turns[@at] + step).floor_mod(@lanes().size)
  }

  // A lane counts as walked, and a place as found, just when she has walked there.
  claim if move is :walk(exit) and (old self).allows(move) {
    lane = (old self).lanes()[exit]
    (@at, @came_by, @miles) == (lane.to, lane.back, old @miles + lane.miles)
      and @found == (if old @found.has(lane.to) { old @found } else { old @found + [lane.to] })
      and every step: Step {
        @has_walked(step.place, step.exit)
          == ((old self).has_walked(step.place, step.exit)
            or is_either_end(step, Step { place: old @at, exit }, lane))
      }
  } else {
    (@at, @came_by, @miles) == old (@at, @came_by, @miles)
      and @found == old @found
      and @walked == old @walked
  }

  // Looks right ties a ribbon or unties it, and a turn unties it. Nothing else touches one.
  claim every place: Int {
    is_here = place == old @at and (old self).allows(move)
    @ribbons.has(place) == match move {
      :toggle_ribbon if is_here => not (old @ribbons).has(place)
      :turn(_) if is_here => false
      else => (old @ribbons).has(place)
    }
  }

  // Each post that's explained counts as one hint.
  claim every place: Int {
    @hinted.has(place)
      == ((old @hinted).has(place)
        or (move == :ask_for_hint and (old self).allows(move) and place == @at))
  }

  claim if old @is_over { identical(self, old self) }
  claim if @is_over and not old @is_over { move == :send_for_carrier }
  claim if move == :send_for_carrier and (old self).allows(move) {
    @is_over == @posts.are_straight() and @posts_when_sent == @posts
  } else {
    @posts_when_sent == old @posts_when_sent
  }

  if not @allows(move) { return }
  match move {
    :walk(exit) => @walk(exit)
    :turn(spin) => {
      @posts.turn(@at, spin)
      @ribbons.swap_remove(@at)
    }
    :toggle_ribbon => if @ribbons.has(@at) { @ribbons.swap_remove(@at) } else { @ribbons.add(@at) }
    :ask_for_hint => @hinted.add(@at)
    :send_for_carrier => {
      @posts_when_sent = @posts
      if @posts.are_straight() { @is_over = true } else { @wasted_trips += 1 }
    }
  }
}

fn Ramble.walk(edit self, exit: Int) {
  require @posts.signage.roads.has_exit(@at, exit)

  lane = @posts.signage.roads.lane(@at, exit)
  @walked.add(Step { place: @at, exit })
  @walked.add(Step { place: lane.to, exit: lane.back })
  if not @found.has(lane.to) { @found.push(lane.to) }
  @miles += lane.miles
  @at = lane.to
  @came_by = lane.back
}

// What settles the post that she's at, if anything that she has seen does. The simplest comes
// first.
pub fn Ramble.known_evidence(self) -> Evidence? {
  spec signage = @posts.signage
  claim (result is not none) == evidence.is_settled(signage, :only(@walked), @at)
  claim (result is some(:clue(_))) == evidence.has_clue_in(signage, :only(@walked), @at)
  claim if result is some(:clue(clue)) {
    clues.is_clue(signage, @at, clue) and @has_walked(@at, clue.exit)
  }

  claim if result is some(:route(route)) {
    routes.is_route(signage, :only(@walked), @at, route) and every other: Route {
      if routes.is_route(signage, :only(@walked), @at, other) {
        route.steps.size <= other.steps.size
      }
    }
  }

  claim if result is some(:ruling_out(bars)) {
    not evidence.has_route_in(signage, :only(@walked), @at)
      and evidence.is_ruling(signage, :only(@walked), @at, bars)
  }

  proof evidence.needs_no_help(signage, :only(@walked), @at)
  if not @is_at_post() { return none }
  if @known_clue() is some(clue) { return :clue(clue) }
  if routes.find_route(@posts.signage, :only(@walked), @at) is some(route) { return :route(route) }

  :ruling_out(try evidence.bars_for(@posts.signage, :only(@walked), @at))
}

// A clue to this post from a lane that she has walked, starting with the one that she came by.
fn Ramble.known_clue(self) -> Clue? {
  claim if result is some(clue) {
    clues.is_clue(@posts.signage, @at, clue) and @has_walked(@at, clue.exit)
  }

  // No clue on any lane that she has walked is overlooked.
  claim if result is none {
    every clue: Clue {
      not (clues.is_clue(@posts.signage, @at, clue) and @has_walked(@at, clue.exit))
    }
  }

  for i in 0..@lanes().size {
    invariant every clue: Clue {
      is_tried = @came_by <= clue.exit < @came_by + i or clue.exit < @came_by + i - @lanes().size
      not (is_tried and clues.is_clue(@posts.signage, @at, clue) and @has_walked(@at, clue.exit))
    }

    exit = (@came_by + i) % @lanes().size
    if @has_walked(@at, exit) and clues.clue_along(@posts.signage, @at, exit) is some(clue) {
      return clue
    }
  }

  none
}

// The exits to take to a place, by the shortest way that she knows.
pub fn Ramble.way_to(self, place: Int) -> List<Int>? {
  roads = @posts.signage.roads
  var steps = List<Step>()
  for step in @walked { steps.push(step) }
  edges = steps.map(step => (step.place, roads.lane(step.place, step.exit).to))
  costs = steps.map(step => u32(roads.lane(step.place, step.exit).miles))
  network = graph.Network.from_edges(roads.size(), edges) else panic("each lane joins two places")
  path = try network.shortest_path(@at, place, costs)
  path.edges.map(edge => steps[edge].exit)
}
