import ./panels/lane_cards { LaneCards }
import ./panels/stage { Stage }

view Page() {
  <div class="page light">
    <header class="masthead"><h1>"The Swiveling Signposts"</h1></header>
    <main>
      <div class="outdoors"><Stage/><LaneCards/></div>
    </main>
  </div>
}
