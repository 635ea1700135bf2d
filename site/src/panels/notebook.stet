// What she noted at a place, to compare with the post in front of her.
import icons { Icon }
import ../game
import ./lane_cards { Figure, Heading, far_end }

pub view Notebook() {
  live place = game.noted_place
  live name = game.name_of(@place)
  live chalk = game.chalk_on(@place)

  <section class="notebook" aria-label="Notebook">
    <header>
      <h2>"Notes on {@name}"</h2>
      if @place != game.walker.at {
        <button
          class="small ghost"
          aria-disabled={not game.can_walk_to}
          on.click={game.walk_to(@place)}
        >
          <Icon name={icons.footprints}/>
          "Walk there"
        </button>
      }
    </header>
    if game.district.names.has(@place) {
      <p>"A village at the end of a lane. It's {far_end(@place, 0)}."</p>
      <p class="aside">
        "Every post you read is noted here. Choose one on the map to see what it says."
      </p>
    } else {
      <ul>
        for exit, arm in game.walker.posts.arms_at(@place) key exit {
          <li class.leads-here={leads_here(@place, exit)}>
            <Heading place={@place} exit={exit}/>
            <span class="arm">
              if arm.lines.is_empty() { <i>"By-road"</i> }
              for line in arm.lines key line.village {
                <span>
                  "{game.name_of(line.village)} "
                  <Figure miles={line.miles} chalked={@chalk.get(line.village)}/>
                </span>
              }
            </span>
            <small>{far_end(@place, exit)}</small>
          </li>
        }
      </ul>
    }
  </section>
}

fn leads_here(place: Int, exit: Int) -> Bool {
  game.walker.has_walked(place, exit) and game.district.land.exits[place][exit].to == game.walker.at
}
