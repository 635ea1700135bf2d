// The map that she sketches as she goes. It has only what she has seen, and north is at the top.
import extra/zoomable { Zoom, Zoomable }
import ../delivery
import ../game
import ../land/point { Point, Trail, along }
import ../rules/roads { Step }
import ../scene/timer { Timer, ease }
import ../words
import ./arrangement { Arrangement }
import ./sheet

// Once she has won, the rest of the map is filled in.
live explored = if game.has_won {
  List.filled_by(game.district.land.sites.size, place => place)
} else {
  game.walker.found
}

// The carrier may call at villages that she never found.
live places = {
  var known = @explored
  for i, journey in delivery.journeys {
    is_done = i < delivery.current or (i == delivery.current and delivery.has_stopped)
    if i <= delivery.current and not known.has(journey.from) { known.push(journey.from) }
    if is_done and not known.has(journey.end) { known.push(journey.end) }
  }

  known
}

// Each lane that she has seen the start of is a stub until she has walked it, and then a road.
live seen_lanes = @explored.flat_map(
  place => List.filled_by(game.district.land.exits[place].size, exit => Step { place, exit })
)

live unwalked =
  @seen_lanes.filter(step => not game.has_won and not game.walker.has_walked(step.place, step.exit))

live walked_lanes = @seen_lanes.filter(step => {
  step.place < game.district.land.exits[step.place][step.exit].to and not @unwalked.has(step)
})

// The sheet makes room for wherever she or the carrier is heading.
live wanted_paper = {
  var shown = copy @places
  if game.stride is some(stride) { shown.push(game.walker.lanes()[stride.exit].to) }
  if delivery.journeys.get(delivery.current) is some(journey) { shown.push(journey.end) }
  sheet.fit(shown.map(place => game.district.land.sites[place].at))
}

var paper = @wanted_paper
live arranged = Arrangement(game.district, @places, @unwalked, @wanted_paper)

task refit {
  restart on @wanted_paper

  from = @paper
  var clock = Timer(if from == @wanted_paper { 0.0 } else { 900.0 })
  while await clock.next() is some(share) { @paper = from.mix(@wanted_paper, ease(share)) }
  @paper = @wanted_paper
}

pub view SketchMap() {
  var zoom = Zoom.new()

  // Zoomable lets go of an arrow once it can pan no farther, and that would send her down a lane.
  fn keep_arrows(event: KeyEvent) {
    is_panning = @zoom.scale > 1.0 and not Window.find(".zoomable-frame:focus", "class").is_empty()
    if is_panning and event.key.starts_with("Arrow") { event.stop_propagation() }
  }

  <section class="map">
    <Zoomable
      label="Your sketch map"
      zoom={edit @zoom}
      fills
      most={3.0}
      on.keydown={keep_arrows(event)}
    >
      <svg viewBox="0 0 {sheet.width} {sheet.height}" role="group" aria-label="Places you've found">
        if game.is_watching { <Tracks/> } else { <Gaze/> }
        for step in game.hinted_lanes key (step.place, step.exit) { <HintedLane step={step}/> }
        for post in delivery.blamed { <Blame post={post}/> }
        for step in @unwalked key (step.place, step.exit) { <Stub step={step}/> }
        for road in @walked_lanes key (road.place, road.exit) {
          <Road line={game.district.land.middle_line(road.place, road.exit)}/>
        }
        if game.stride is some(stride) {
          line = game.district.land.middle_line(game.walker.at, stride.exit)
          <Road line={part_of(line, stride.share)}/>
        }
        if delivery.drive is none and game.stride is none { <Rambler/> }
        for road in @walked_lanes key (road.place, road.exit) { <Gap road={road}/> }
        for place in @places { <Place place={place}/> }
        if delivery.drive is some(drive) { <Cart path={drive.path}/> }
        if game.stride is not none { <Rambler/> }
        for place in @places {
          if game.has_turned(place) { <TurnBadge post={place}/> }
        }

        // The mileages come last, so that nothing can hide one.
        for road in @walked_lanes key (road.place, road.exit) { <Mileage road={road}/> }
      </svg>
    </Zoomable>
    <h2>"Your sketch map " <small>"North ↑"</small></h2>
  </section>
}

fn part_of(line: Trail, share: F64) -> Trail {
  metres = line.length() * share
  Trail { points: List.filled_by(21, i => line.at(metres * F64(i) / 20.0)) }
}

// A patch of bare paper for a mileage, which breaks the road, and her ring if that's near.
view Gap(road: Step) {
  live at = arrangement.mileage_spot(game.district.land, @paper, road)

  <circle class="gap" transform="translate({@at.text()})" r="8"/>
}

view Mileage(road: Step) {
  live at = arrangement.mileage_spot(game.district.land, @paper, road)

  <g class="mileage" transform="translate({@at.text()})">
    <text y="4.5">"{game.district.land.exits[road.place][road.exit].miles}"</text>
  </g>
}

view Road(line: Trail) {
  live path = @paper.path(line.points)

  <path class="road-edge" d={@path}/>
  <path class="road" d={@path}/>
}

// A broad band with a dashed edge. It's drawn under the lane, so that it hides no mileage.
view HintedLane(step: Step) {
  live path = @paper.path(game.district.land.middle_line(step.place, step.exit).points)

  <path class="hinted-edge" d={@path}/>
  <path class="hinted" d={@path}/>
}

// All that she knows of a lane she hasn't walked is which way it sets off.
view Stub(step: Step) {
  live post = @paper.spot(game.district.land.sites[step.place].at)
  live tip = arrangement.stub_tip(game.district.land, @places, @paper, step)

  // It's drawn from its tip, so that it never ends in a gap between dashes.
  <path class="stub" d="M{@tip.text()}L{@post.text()}"/>
}

view Place(place: Int) {
  live transform = "translate({@paper.spot(game.district.land.sites[place].at).text()})"
  live is_notebook_open = not game.is_watching or delivery.leaf == :notes

  if game.has_notes(place) {
    <g
      class="place visited"
      class.ribboned={game.walker.ribbons.has(place)}
      class.noted={place == game.noted_place and @is_notebook_open}
      transform={@transform}
      role="button"
      tabindex="0"
      aria-label="Notes on {game.name_of(place)}"
      aria-description={description_of(place)}
      on.click={game.open_notes(place)}
      on.keydown.enter={game.open_notes(place)}
      on.keydown.space.prevent={game.open_notes(place)}
    >
      <circle class="halo" r="18"/>
      <Symbol place={place}/>
    </g>
  } else {
    <g class="place" transform={@transform}><Symbol place={place}/></g>
  }
}

// What a screen reader says of a post's badge and its star.
fn description_of(place: Int) -> Text? {
  var phrases = List<Text>()
  if game.has_turned(place) { phrases.push("You've turned this post") }
  if delivery.blamed.has(place) { phrases.push("Named in the carrier's report") }
  if phrases.is_empty() { none } else { phrases.join(". ") }
}

view Symbol(place: Int) {
  if game.district.names.get(place) is some(name) {
    <path class="house" d="M-8 8V-2L0 -10L8 -2V8Z"/>
    <text class="village" y="5" transform="translate({@arranged.name_offset(place).text()})">
      {name}
    </text>
  } else {
    <circle class="post" r={arrangement.post_radius}/>
    <text class="letter" y="4.5">{words.letter(game.walker, place)}</text>
  }
}

// A star round a post. It's drawn under the lanes, so that it hides no mileage.
view Blame(post: Int) {
  live at = @paper.spot(game.district.land.sites[post].at)

  corners =
    List.filled_by(24, i => along(15.0 * F64(i), if i % 2 == 0 { 22.0 } else { 15.0 }).text())

  <polygon class="blame" transform="translate({@at.text()})" points={corners.join(" ")}/>
}

// A curling arrow beside a post that she has turned.
view TurnBadge(post: Int) {
  live offset = @arranged.badge_offset(post)
  live at = @paper.spot(game.district.land.sites[post].at) + @offset

  <g class="turned" transform="translate({@at.text()})" aria-hidden="true">
    <circle r={arrangement.badge_radius}/>
    <path d="M3.2 1.5A3.5 3.5 0 1 1 3.2 -1.5M3.6 -4V-1.2H0.8"/>
  </g>
}

// She's marked at the middle of a place while she's there, and along the lane as she walks.
fn rambler_spot() -> Point {
  stride = game.stride else return @paper.spot(game.site.at)
  line = game.district.land.middle_line(game.walker.at, stride.exit)
  @paper.spot(line.at(line.length() * stride.share))
}

view Gaze() {
  <path
    class="gaze"
    transform="translate({rambler_spot().text()}) rotate({game.eye.bearing.to_fixed(1)})"
    d="M0 0L-27 -27A38 38 0 0 1 27 -27Z"
  />
}

view Rambler() {
  <circle
    class="rambler"
    class.walking={game.stride is not none}
    transform="translate({rambler_spot().text()})"
    r={if game.stride is none { 15 } else { 5 }}
  />
}

view Tracks() {
  for i, drive in delivery.drives key i {
    if i > delivery.current { continue }
    <path
      class="tracks"
      class.earlier={i < delivery.current}
      d={@paper.path(drive.path.points)}
      pathLength="1"
      stroke-dasharray="{if i < delivery.current { 1.0 } else { delivery.metres / drive.path.length() }} 1"
    />
  }
}

// He draws aside to where he'll park over this many of a journey's last metres.
const parking_metres = 6.0

view Cart(path: Trail) {
  live aside = {
    (stop, end) = (delivery.journeys[delivery.current].end, path.at(path.length()))

    // He leaves room for a village that won't be on the map until he has stopped there.
    if @places.has(stop) {
      @arranged.cart_offset(stop, end)
    } else {
      Arrangement(game.district, @places + [stop], @unwalked, @wanted_paper).cart_offset(stop, end)
    }
  }

  live share = ease(1.0 - (path.length() - delivery.metres) / parking_metres)
  live at = @paper.spot(path.at(delivery.metres)) + @aside * @share

  <g class="cart" transform="translate({@at.text()})">
    <path d="M-11 -10H11L9 0H-9Z"/>
    <circle cy="1" r="6"/>
    <path class="spokes" d="M-6 1H6M0 -5V7"/>
  </g>
}
