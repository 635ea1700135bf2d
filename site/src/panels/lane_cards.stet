// Each lane that leaves a place, with the arm that points down it and what's known of where it
// goes.
import icons { Icon }
import ../game
import ../rules/signage { Arm }
import ../words

pub view LaneCards() {
  live place = game.walker.at
  live chalk = game.chalk_on(@place)

  <ul class="lanes" aria-label="The lanes from here">
    for exit in 0..game.site.exit_count {
      <li>
        <button
          class="plain lane"
          class.faced={exit == game.facing}
          aria-disabled={game.is_busy}
          on.click={game.take_lane(exit)}
        >
          <span class="heading">
            <Heading place={@place} exit={exit}/>
            if exit == game.walker.came_by { <span class="came">"way you came"</span> }
          </span>
          if game.walker.is_at_post() {
            <Board arm={game.walker.posts.arm_over(@place, exit)} chalk={@chalk}/>
          } else {
            <i class="only-way">"The only way out"</i>
          }
          <span class="far-end">{far_end(@place, exit)}</span>
        </button>
      </li>
    }
  </ul>
}

pub fn far_end(place: Int, exit: Int) -> Text {
  if not game.walker.has_walked(place, exit) { return "Not walked yet" }
  lane = game.district.land.exits[place][exit]
  "{words.miles(lane.miles)} to {game.name_of(lane.to)}"
}

// The arrow points as the lane does on the map.
pub view Heading(place: Int, exit: Int) {
  live bearing = game.district.land.sites[place].bearing(exit)

  <span class="direction">
    <span class="needle" style.rotate="{@bearing.round()}deg">
      <Icon name={icons.arrow_up}/>
    </span>
    {words.capitalized(words.direction_of(game.district, place, exit))}
  </span>
}

view Board(arm: Arm, chalk: Map<Int, Int>) {
  <span class="board">
    if arm.lines.is_empty() { <i>"By-road"</i> }
    for line in arm.lines key line.village {
      <span class="line">
        <span>{game.name_of(line.village)}</span>
        " "
        <Figure miles={line.miles} chalked={chalk.get(line.village)}/>
      </span>
    }
  </span>
}

pub view Figure(miles: Int?, chalked: Int?) {
  if miles is some(count) {
    <b>"{count}"</b>
  } else if chalked is some(count) {
    <b class="chalk" role="img" aria-label="{count}, in chalk">"{count}"</b>
  } else {
    <b class="worn" role="img" aria-label="hidden by lichen">"?"</b>
  }
}
