// The view of the lanes, and the controls that lie over it.
import icons { Icon }
import ../game
import ../scene/lane_view { LaneView }
import ../scene/signs { NameBoard, Signpost }

pub view Stage() {
  <section class="stage" aria-label="The lanes">
    <LaneView
      eye={game.eye}
      scenery={game.hedges}
      label="The view at {game.name_of(game.walker.at)}"
    >
      view sign(place) { <Sign place={place}/> }
    </LaneView>
    <h2 class="where">{game.name_of(game.walker.at)}</h2>
    <Compass bearing={game.eye.bearing}/>
    <Controls/>
  </section>
}

// A sign can be read from this many metres, which is less than the way to the next one.
const reading_range = 19.0

view Sign(place: Int) {
  live site = game.district.land.sites[place]
  live line_of_sight = @site.at - game.eye.at
  live is_legible = @line_of_sight.length() < reading_range

  if game.district.names.get(place) is some(name) {
    <NameBoard name={name} is_legible={@is_legible}/>
  } else {
    <Signpost
      arms={game.walker.posts.arms_at(place)}
      angle={@site.bearing(0) - @line_of_sight.bearing()}
      names={game.district.names}
      is_legible={@is_legible}
    />
  }
}

view Compass(bearing: F64) {
  <svg class="compass" viewBox="-24 -24 48 48" aria-hidden="true">
    <circle r="23"/>
    <g transform="rotate({(-bearing).to_fixed(1)})">
      <path class="north" d="M0 -10L4.5 3H-4.5Z"/>
      <path d="M0 16L4.5 3H-4.5Z"/>
      <text y="-12">"N"</text>
    </g>
  </svg>
}

view Controls() {
  <div class="controls">
    if game.walker.is_at_post() {
      <button class="icon" aria-label="Look left" on.click={game.look(-1)}>
        <Icon name={icons.chevron_left}/>
      </button>
      <button class="icon" aria-label="Look right" on.click={game.look(1)}>
        <Icon name={icons.chevron_right}/>
      </button>
    }
  </div>
}
