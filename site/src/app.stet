import ./game
import ./keys
import ./panels/help { Help }
import ./panels/lane_cards { LaneCards }
import ./panels/masthead { Masthead }
import ./panels/new_district { NewDistrict }
import ./panels/notebook { Notebook }
import ./panels/post_bar { PostBar }
import ./panels/round { CarrierCall, LogOrNotes, Report }
import ./panels/sketch_map { SketchMap }
import ./panels/stage { Stage }

// Any other way of saving could wipe out moves that this tab hasn't heard of.
claim never uses Storage.set except [game.save]

view Page() {
  <div class="page light" tabindex="-1" on.keydown={keys.press(event)}>
    <Masthead/>
    <main key={(game.outing, game.number)}>
      <div class="outdoors">
        <Stage/>
        if game.is_watching {
          <Report/>
        } else {
          <PostBar/>
          <LaneCards/>
        }
      </div>
      <div class="satchel">
        <SketchMap/>
        if game.is_watching {
          <LogOrNotes/>
        } else {
          <Notebook/>
          <CarrierCall/>
        }
      </div>
    </main>
    <NewDistrict/>
    <Help/>
  </div>
}
