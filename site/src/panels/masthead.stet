// The title, how the game stands, and the way to a new one.
import icons { Icon }
import ../game
import ../words
import ./help
import ./new_district

pub view Masthead() {
  <header>
    <h1>"The Swiveling Signposts"</h1>
    <ul class="tally">
      <li>"{game.outing.title()}, No. {game.number}"</li>
      <li>"{game.walker.posts_found().size} of {game.walker.post_count()} posts found"</li>
      <li>"{words.miles(game.walker.miles)} walked"</li>
    </ul>
    <nav>
      <button class="ghost" aria-label="How to play" on.click={help.open()}>
        <Icon name={icons.book_open}/>
        <span class="wide-only">"How to play"</span>
      </button>
      <button class="ghost" aria-label="New district" on.click={new_district.open()}>
        <Icon name={icons.map}/>
        <span class="wide-only">"New district"</span>
      </button>
    </nav>
  </header>
}
