// How to play.
import widgets/dialog { Dialog }
import widgets/shortcuts
import ../keys

var is_open = false

pub fn open() { @is_open = true }

pub view Help() {
  if @is_open {
    <Dialog class="help" aria-label="How to play" on.close={@is_open = false}>
      <h2 tabindex="-1" autofocus>"How to play"</h2>
      <p>
        "A gale has spun some of the signposts. Walk the lanes, turn each post until it's right, "
        "and then send for the carrier, who will believe every word."
      </p>
      <p>
        "The figures are all true: each is the shortest distance by road. A post turns in one "
        "piece, so once you've placed one arm, you've placed them all. There are two ways to tell."
      </p>
      <h3>"Where you came from"</h3>
      <p>
        "If the lane has brought you straight from Ashby, then Ashby's arm should point back down it."
      </p>
      <h3>"Matching mileages"</h3>
      <Example/>
      <p>
        "The last post said Ashby 3. You've walked 2 miles, and this one says Ashby 5. So the way "
        "to Ashby is back along that lane. This works even if the last post is still turned."
      </p>
      <p>
        "An arm names only its nearest two villages, and lichen can hide a figure. If nothing "
        "matches, try another lane. Every post has a clue on at least one."
      </p>
      <div class="wide-only">
        <h3>"Keys"</h3>
        <shortcuts.Sheet commands={keys.commands}/>
      </div>
      <footer><button class="primary" on.click={@is_open = false}>"Got it"</button></footer>
    </Dialog>
  }
}

view Example() {
  <svg viewBox="0 0 440 92" aria-hidden="true">
    <path class="lane" d="M30 68H400"/>
    <path class="house" d="M16 78V60L30 46L44 60V78Z"/>
    <text class="name" x="30" y="38">"Ashby"</text>
    <text class="miles" x="140" y="58">"3 miles"</text>
    <text class="miles" x="325" y="58">"2 miles"</text>
    for (x, miles) in [(250, 3), (400, 5)] key x {
      <g transform="translate({x} 0)">
        <path class="board" d="M0 8H-82L-94 21L-82 34H0Z"/>
        <path class="board" d="M-3 2H3V70H-3Z"/>
        <text class="lettering" x="-44" y="26">"ASHBY {miles}"</text>
      </g>
    }
  </svg>
}
