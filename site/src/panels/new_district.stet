// The dialog for choosing another district.
import widgets/dialog { Dialog }
import ../district { Number }
import ../game
import ../outing { Outing }

var is_open = false
var outing = Outing.stroll
var number: Number? = none

// After a win, the next size up is suggested.
pub fn open() {
  step = if game.has_won { 1 } else { 0 }
  @outing = Outing.all.get(Int(game.outing) + step) else game.outing
  @number = 1 + Random.below(999)
  @is_open = true
}

fn set_off() {
  chosen = @number else return
  if game.start(@outing, chosen) { @is_open = false }
}

// The focus starts on a size, where a second Enter would set off before she had read the warning.
fn guard_game(event: KeyEvent) {
  if game.is_under_way and event.key == "Enter" { event.prevent_default() }
}

table blurb(choice: Outing) -> Str {
  :stroll     => "Every figure is easy to read."
  :ramble     => "Lichen hides a few of the figures."
  :trek       => "Lichen is everywhere, so some posts take finding out."
  :expedition => "Some posts have no clue, so you'll need your map."
}

pub view NewDistrict() {
  if @is_open {
    <Dialog class="new-district" aria-label="New district" on.close={@is_open = false}>
      <h2>"New district"</h2>
      if game.is_under_way {
        <p class="alert warning" role="alert">"This gives up the district that you're in."</p>
      }
      <form on.submit={set_off()}>
        <fieldset on.keydown={guard_game(event)}>
          <legend class="sr-only">"How far"</legend>
          for choice in Outing.all {
            <label class="outing">
              <input
                type="radio"
                name="outing"
                aria-label={choice.title()}
                checked={@outing == choice}
                autofocus={@outing == choice}
                on.change={@outing = choice}
              />
              <span>
                <b>{choice.title()}</b>
                <small>
                  "{choice.junctions} posts and {choice.villages} villages. {blurb(choice)}"
                </small>
              </span>
            </label>
          }
        </fieldset>
        <label>
          "District number"
          <input inputmode="numeric" aria-label="District number" value={edit @number}/>
          <small>
            "From 1 to 999. A friend who picks the same size and number gets the same lanes."
          </small>
        </label>
        <footer>
          <button type="button" on.click={@is_open = false}>"Cancel"</button>
          <button class="primary" disabled={@number is none}>"Set off"</button>
        </footer>
      </form>
    </Dialog>
  }
}
