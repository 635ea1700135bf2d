// A question to think about, and what she can do to the post.
import icons { Icon }
import ../game
import ../words

pub view PostBar() {
  live cannot_turn = not game.can(:turn(:clockwise))

  <div class="post-bar">
    if game.is_loss_shown { <LossNotice/> } else { <Prompt/> }
    <div class="tools">
      <button
        aria-label="Turn anticlockwise"
        aria-disabled={@cannot_turn}
        on.click={game.turn_post(:anticlockwise)}
      >
        <Icon name={icons.rotate_ccw}/>
        "Turn"
      </button>
      <button
        aria-label="Turn clockwise"
        aria-disabled={@cannot_turn}
        on.click={game.turn_post(:clockwise)}
      >
        <Icon name={icons.rotate_cw}/>
        "Turn"
      </button>
      <button
        aria-pressed={game.walker.ribbons.has(game.walker.at)}
        aria-disabled={not game.can(:toggle_ribbon)}
        on.click={game.toggle_ribbon()}
      >
        <Icon name={icons.check}/>
        "Looks right"
      </button>
      <button
        aria-pressed={game.is_hint_shown}
        aria-disabled={not game.can_hint}
        on.click={game.toggle_hint()}
      >
        <Icon name={icons.lightbulb}/>
        "Hint"
      </button>
    </div>
  </div>
}

view Prompt() {
  <p class="prompt" class.hint={game.is_hint_shown} role="status">
    if game.is_hint_shown {
      {words.hint(game.district, game.walker)}
    } else {
      {words.prompt(game.district, game.walker)}
    }
  </p>
}

// It takes the prompt's place, which is in sight in every layout, so no button moves when it goes.
view LossNotice() {
  <div class="prompt notice">
    <p role="alert">"Your saved game couldn't be read, so this is a new one."</p>
    <button class="icon ghost" aria-label="Dismiss" on.click={game.dismiss_loss()}>
      <Icon name={icons.x}/>
    </button>
  </div>
}
