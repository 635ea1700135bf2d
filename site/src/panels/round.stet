// Sending for the carrier, the log of his round, and how it turned out.
import icons { Icon }
import widgets/tabs
import ../delivery { Leaf }
import ../game
import ../words
import ./new_district
import ./notebook { Notebook }

pub view CarrierCall() {
  live found = game.walker.posts_found().size
  live total = game.walker.post_count()

  <div class="call">
    <p>
      if delivery.mishap is some(journey) {
        {words.suspects(game.district, game.walker, journey)}
      } else if @found < @total {
        "Find all {@total} posts, and set them right for the carrier."
      } else {
        "That's every post found. Are they all straight?"
      }
    </p>
    <button
      class="primary"
      aria-disabled={not game.can(:send_for_carrier)}
      on.click={game.send_for_carrier()}
    >
      "Send for the carrier"
    </button>
  </div>
}

pub view LogOrNotes() {
  <div id="leaves" class="leaves">
    <tabs.Tabs
      id="leaf"
      aria-label="His log or your notes"
      items={Leaf.all}
      selected={delivery.leaf}
      on.select={delivery.turn_to(value)}
    >
      view label(leaf) { {leaf.title} }
    </tabs.Tabs>
    <tabs.Panel id="leaf">
      match delivery.leaf {
        :log => <RoundLog/>
        :notes => <Notebook/>
      }
    </tabs.Panel>
  </div>
}

view RoundLog() {
  <section class="log">
    <h2>"The carrier's round"</h2>
    <ol>
      for i, journey in delivery.journeys key i {
        if i > delivery.current { continue }
        is_done = i < delivery.current or delivery.has_stopped
        <li class.astray={is_done and journey.ending != :on_time}>
          <span>"{game.name_of(journey.from)} to {game.name_of(journey.goal)}"</span>
          " "
          <b>
            if not is_done {
              "…"
            } else if journey.ending == :on_time {
              {words.miles(journey.miles)}
            } else {
              "led astray"
            }
          </b>
        </li>
      }
    </ol>
  </section>
}

pub view Report() {
  <section class="report" aria-label="The carrier" aria-live="polite">
    if delivery.is_playing { <Progress/> } else { <Outcome/> }
  </section>
}

view Outcome() {
  // Taking the focus would scroll her away from her notes, and her next Enter would press a button.
  var takes_focus = Window.find(".satchel :focus", "class").is_empty()

  if delivery.mishap is some(journey) {
    <div>
      <h2>"Led astray"</h2>
      <p>
        "{words.mishap(game.district, game.walker, journey)} "
        {words.suspects(game.district, game.walker, journey)}
      </p>
    </div>
    <button class="primary" autofocus={@takes_focus} on.click={delivery.dismiss()}>
      "Back to the lanes"
    </button>
  } else {
    <div>
      <h2>"Every post is straight"</h2>
      <p>{words.summary(game.district, game.walker)}</p>
    </div>
    <button on.click={delivery.begin()}>
      <Icon name={icons.rotate_ccw}/>"Watch again"
    </button>
    <button class="primary" autofocus={@takes_focus} on.click={new_district.open()}>
      "Another district"
    </button>
  }
}

view Progress() {
  journey = delivery.journeys.get(delivery.current) else return

  <div>
    <h2>"The carrier has no map"</h2>
    <p>"He's bound for {game.name_of(journey.goal)}, and goes wherever your signposts point."</p>
  </div>
  <button autofocus on.click={delivery.skip_to_end()}>
    <Icon name={icons.fast_forward}/>
    "Skip to the end"
  </button>
}
