// How to play.
import widgets/dialog { Dialog }
import widgets/shortcuts
import ../keys

var is_open = false

pub fn open() { @is_open = true }

pub view Help() {
  if @is_open {
    <Dialog class="help" aria-label="How to play" on.close={@is_open = false}>
      <h2 tabindex="-1" autofocus>"How to play"</h2>
      <p>
        "A gale has spun some of the signposts. Walk the lanes, turn each post until it's right, "
        "and then send for the carrier, who will believe every word."
      </p>
      <p>
        "The figures are all true: each is the shortest distance by road. A post turns in one "
        "piece, so once you've placed one arm, you've placed them all. There are four ways to tell."
      </p>
      <h3>"Where you came from"</h3>
      <p>
        "If the lane has brought you straight from Ashby, then Ashby's arm should point back down it."
      </p>
      <h3>"Matching mileages"</h3>
      <ClueExample/>
      <p>
        "The last post said Ashby 3. You've walked 2 miles, and this one says Ashby 5. So the way "
        "to Ashby is back along that lane. This works even if the last post is still turned."
      </p>
      <p>
        "An arm names only its nearest two villages, and lichen can hide a figure. If nothing "
        "matches, try another lane. Every post has a clue on at least one, except on an "
        "expedition. There you'll need the next two ways."
      </p>
      <h3>"Adding up a route"</h3>
      <RouteExample/>
      <p>
        "This post says Ashby 9, and one farther off said Ashby 3. On your map, the lanes between "
        "them are 4 and 2, which make up the other 6. So Ashby's arm belongs over the first of "
        "those lanes. The posts on the way don't matter, and a village is 0 miles from itself."
      </p>
      <h3>"Ruling out"</h3>
      <RulingOutExample/>
      <p>
        "Two straight posts never point at each other for the same village. Say you've worked out "
        "a neighbouring post, and its arm for Ashby belongs over the lane to this one. Then this "
        "post's arm for Ashby can't point back, even if lichen hides both figures."
      </p>
      <p>
        "Do that for each neighbour that you've worked out. If only one position is left, it's "
        "the right one, and this post can help with the next. Two posts can't each rest on the other."
      </p>
      <h3>"Chalk"</h3>
      <p>
        "Looks right ties a ribbon on a post, and chalks in each figure that lichen hides, once "
        "you've walked the lanes of a shortest way from that post to the village. The chalk is the "
        "same whichever way the post stands, and goes when the ribbon does."
      </p>
      <h3>"Your map"</h3>
      <p>
        "A curling arrow marks each post that you've turned, right or wrong. While a hint shows, a "
        "broad band marks the lanes that it speaks of."
      </p>
      <div class="wide-only">
        <h3>"Keys"</h3>
        <shortcuts.Sheet commands={keys.commands}/>
      </div>
      <footer><button class="primary" on.click={@is_open = false}>"Got it"</button></footer>
    </Dialog>
  }
}

view ClueExample() {
  <svg viewBox="0 0 440 92" aria-hidden="true">
    <LaneFromAshby/>
    <text class="miles" x="140" y="58">"3 miles"</text>
    <text class="miles" x="325" y="58">"2 miles"</text>
    <Post x={250} lettering="ASHBY 3"/>
    <Post x={400} lettering="ASHBY 5"/>
  </svg>
}

view RouteExample() {
  <svg viewBox="0 0 440 92" aria-hidden="true">
    <LaneFromAshby/>
    <text class="miles" x="105" y="58">"3 miles"</text>
    <text class="miles" x="215" y="58">"2 miles"</text>
    <text class="miles" x="333" y="58">"4 miles"</text>
    <Post x={163} lettering="ASHBY 3"/>
    <Post x={267} lettering="ASHBY ?"/>
    <Post x={400} lettering="ASHBY 9"/>
  </svg>
}

// The post on the left has been turned, so that it points back at its neighbour.
view RulingOutExample() {
  <svg viewBox="0 0 440 92" aria-hidden="true">
    <path class="lane" d="M30 68H400"/>
    <Post x={80} lettering="ASHBY ?" points_right/>
    <Post x={350} lettering="ASHBY ?"/>
    <path class="cross" d="M182 11L202 31M202 11L182 31"/>
    <text class="miles" x="140" y="54">"ruled out"</text>
    <text class="name" x="80" y="88">"This post"</text>
    <text class="name" x="350" y="88">"Worked out"</text>
  </svg>
}

view LaneFromAshby() {
  <path class="lane" d="M30 68H400"/>
  <path class="house" d="M16 78V60L30 46L44 60V78Z"/>
  <text class="name" x="30" y="38">"Ashby"</text>
}

view Post(x: Int, lettering: Str, points_right: Bool = false) {
  live side = if points_right { 1 } else { -1 }

  <g transform="translate({x} 0)">
    <path class="board" transform="scale({@side} 1)" d="M0 8H82L94 21L82 34H0Z"/>
    <path class="board" d="M-3 2H3V70H-3Z"/>
    <text class="lettering" x={44 * @side} y="26">{lettering}</text>
  </g>
}
