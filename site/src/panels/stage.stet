// The view of the lanes, and the controls that lie over it.
import icons { Icon }
import ../delivery
import ../game
import ../land/point { along }
import ../scene/lane_view { LaneView }
import ../scene/signs { NameBoard, Signpost }
import ../words

pub view Stage() {
  <section id="stage" class="stage" aria-label="The lanes">
    <LaneView
      eye={game.eye}
      scenery={game.hedges}
      traffic={delivery.drive?.cart(delivery.metres)}
      label="The view: {whereabouts()}"
    >
      view sign(place) { <Sign place={place}/> }
      if not game.is_busy and game.walker.is_at_post() { <GroundArrows/> }
    </LaneView>
    if game.has_won { <Bunting/> }
    <h2 class="where">{whereabouts()}</h2>
    <Compass bearing={game.eye.bearing}/>
    if not game.is_watching { <Controls/> }
  </section>
}

// On a lane, she counts off the miles.
fn whereabouts() -> Text {
  if delivery.journeys.get(delivery.current) is some(journey) {
    return if delivery.has_stopped { game.name_of(journey.end) } else { "Following the carrier" }
  }

  stride = game.stride else return game.name_of(game.walker.at)
  gone = F64(game.walker.lanes()[stride.exit].miles) * stride.share
  "Walking… mile {gone.ceil().to_int_clamped(1, 99)}"
}

// Each corner is so many metres out from the post, and so many to the right.
const arrow_corners = [
  (2.0, -0.22), (3.5, -0.22), (3.5, -0.62), (4.7, 0.0), (3.5, 0.62), (3.5, 0.22), (2.0, 0.22),
]

view GroundArrows() {
  for exit in 0..game.site.exit_count {
    bearing = game.site.bearing(exit)
    outline = arrow_corners.map(((out, right)) => {
      game.site.at + along(bearing, out) + along(bearing + 90.0, right)
    })

    <path
      class="arrow"
      role="presentation"
      class.faced={exit == game.facing}
      d={game.eye.ground_path(outline)}
      on.click={game.take_lane(exit)}
    />
  }
}

// A sign can be read from this many metres, which is less than the way to the next one.
const reading_range = 19.0

view Sign(place: Int) {
  live site = game.district.land.sites[place]
  live line_of_sight = @site.at - game.eye.at
  live swing = if place == game.walker.at { game.swing } else { 0.0 }
  live is_legible = @line_of_sight.length() < reading_range
  live chalk = game.chalk_on(place)

  if game.district.names.get(place) is some(name) {
    <NameBoard name={name} is_legible={@is_legible}/>
  } else {
    <Signpost
      arms={game.walker.posts.arms_at(place)}
      angle={@site.bearing(0) - @line_of_sight.bearing() + @swing}
      faced={if place == game.walker.at and not game.is_busy { game.facing } else { none }}
      names={game.district.names}
      chalk={@chalk}
      has_ribbon={game.walker.ribbons.has(place)}
      is_legible={@is_legible}
    />
  }
}

const flag_count = 21

view Bunting() {
  <svg class="bunting" viewBox="0 0 1000 130" aria-hidden="true">
    <path class="string" d="M0 10Q500 130 1000 10"/>
    for i in 0..flag_count {
      t = (F64(i) + 0.5) / F64(flag_count)
      <path
        class="flag flag-{i % 4}"
        transform="translate({1000.0 * t} {10.0 + 240.0 * t * (1.0 - t)}) rotate({13.5 - 27.0 * t})"
        d="M-18 0H18L0 44Z"
      />
    }
  </svg>
}

view Compass(bearing: F64) {
  <svg class="compass" viewBox="-24 -24 48 48" aria-hidden="true">
    <circle r="23"/>
    <g transform="rotate({(-bearing).to_fixed(1)})">
      <path class="north" d="M0 -10L4.5 3H-4.5Z"/>
      <path d="M0 16L4.5 3H-4.5Z"/>
      <text y="-12">"N"</text>
    </g>
  </svg>
}

// While she's walking these are only marked as disabled, so that they keep the focus.
view Controls() {
  live is_at_post = game.walker.is_at_post()
  live cannot_look = game.is_busy or not @is_at_post

  <div class="controls" class.resting={game.is_busy}>
    <button
      class="icon"
      aria-label="Look left"
      aria-disabled={@cannot_look}
      on.click={game.look(-1)}
    >
      <Icon name={icons.chevron_left}/>
    </button>
    <button class="go" aria-disabled={game.is_busy} on.click={game.take_lane(game.facing)}>
      <Icon name={icons.footprints}/>
      if @is_at_post {
        "Walk {words.direction_of(game.district, game.walker.at, game.facing)}"
      } else {
        "Walk back"
      }
    </button>
    <button
      class="icon"
      aria-label="Look right"
      aria-disabled={@cannot_look}
      on.click={game.look(1)}
    >
      <Icon name={icons.chevron_right}/>
    </button>
  </div>
}
