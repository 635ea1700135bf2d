import random
import ./district { Number }
import ./model { Match }
import ./outing { Outing }
import ./rules/roads { Step }
import ./rules/rounds
import ./walks { grand_tour }

test "a mishap is told with the right places and miles" {
  district = District(:stroll, 1)
  var walker = Ramble(district.posts, district.start)
  for exit in [2, 0, 0] { walker.make(:walk(exit)) }

  // He goes from Oakley to Ickford by Posts A, D, C and B, where A and B alone would do.
  steps = [(4, 0), (0, 0), (3, 2), (2, 1), (1, 2)].map(((place, exit)) => Step { place, exit })
  late = Journey { from: 4, goal: 5, steps, miles: 14, end: 5, ending: :late }
  expect mishap(district, walker, late)
    == "He reached Ickford, but it took 14 miles and should have been 6."
  expect suspects(district, walker, late) == "At least one of Posts A, B, C and D misled him."
  expect mishap(district, walker, Journey { ..late, end: 3, ending: :no_sign })
    == "He followed the signs for Ickford to Post D, which doesn't mention it."
}

// What a hint should say of a clue or a route.
fn told(district: District, walker: Ramble, found: Match) -> Text {
  (name, end) = (district.names[found.village], place_name(district, walker, found.end))
  direction = compass(district.land.sites[walker.at].bearing(found.steps[0].exit))
  if found.steps.size == 1 {
    reason = if found.there == 0 {
      "The {direction} lane goes straight to {name}"
    } else {
      "{name} is {found.here} miles from here, and {found.there} from {end}. "
        + "The {direction} lane makes up the other {found.here - found.there}"
    }

    return "{reason}, so that's where its arm belongs."
  }

  var by = if found.steps.size == 2 { "Post" } else { "Posts" }, lengths = ""
  for i, step in found.steps {
    joint = if i == found.steps.size - 1 { " and" } else { "," }
    lengths.add(
      "{if i > 0 { joint } else { "" }} {district.land.exits[step.place][step.exit].miles}"
    )
    if i > 0 {
      by.add("{if i > 1 { joint } else { "" }} {letter(walker, step.place)}")
    }
  }

  "{name} is {found.here} miles from here and {found.there} from {end.replace(name, "itself")}, and the "
    + "way there by {by} is{lengths}, which make {found.here - found.there}. "
    + "{name}'s arm belongs {direction}."
}

// Follows a hint that rules out, as a reader would, and checks each sentence of it.
fn check_ruling(district: District, walker: Ramble, walked: [Step], reason: Str) {
  neighbours = model.settle(walker.posts, walked, without: walker.at)
  site = district.land.sites[walker.at]
  directions = List.filled_by(site.exit_count, exit => compass(site.bearing(exit)))
  sentences = reason[..reason.size - 1].split_text(". ").list()
  var left = model.positions(walker.posts, walker.at)
  for i, sentence in sentences {
    exit = directions.find_where(way => sentence.ends_with(" {way}")) else panic("it names no lane")
    villages = district.names.keys().filter(village => sentence.contains(district.names[village]))
    if i == sentences.size - 1 {
      expect left.size == 1 and left[0][exit].lines.map(line => line.village).sorted() == villages
      expect sentence.starts_with("The By-road arm") == villages.is_empty()
      continue
    }

    lane = district.land.exits[walker.at][exit]
    expect sentence.starts_with("Post {letter(walker, lane.to)}'s ")
    expect walked.has(Step { place: walker.at, exit }) and neighbours.has(lane.to)
    for village in villages {
      expect neighbours[lane.to][lane.back].names(village)
        and left.any(arms => arms[exit].names(village))
      left.retain(arms => not arms[exit].names(village))
    }
  }
}

// Compares the hint where she stands with the model, and returns what sort it was.
fn check_hint(district: District, walker: Ramble, walked: [Step]) -> Text {
  said = hint(district, walker)
  position = model.settle(walker.posts, walked).get(walker.at) else {
    expect said == "Hint can't settle this post yet. Try a lane that you haven't walked."
    expect not walker.allows(:ask_for_hint)
    return "unsettled"
  }

  expect position == district.posts.signage.arms[walker.at] and walker.allows(:ask_for_hint)
  is_there = position == walker.posts.arms_at(walker.at)
  reason = said.strip_suffix(if is_there { " It's there now." } else { " It isn't there yet." })
    else panic("the verdict is wrong: {said}")
  matches = model.matches(walker.posts, walked, walker.at)
  fewest = matches.map(found => found.steps.size).min() else {
    check_ruling(district, walker, walked, reason)
    return if reason.contains("does too") { "several neighbours" } else { "one neighbour" }
  }

  expect matches
    .filter(found => found.steps.size == fewest)
    .map(found => told(district, walker, found))
    .has(reason)
  if fewest == 1 { "clue" } else { "route" }
}

test "on long wanders, Hint explains just the posts that are settled, truly and in the simplest way" {
  set_time_limit(120s)
  outing = each(Outing.ramble, Outing.trek, Outing.expedition)
  var sorts = Set<Text>()
  for number in 1..=100 {
    district = District(outing, number)
    first = district.land.exits[district.start.place][0]
    var walker = Ramble(district.posts, district.start), rng = random.new(number)
    var walked: List<Step> = [Step { place: first.to, exit: first.back }]
    for _ in 0..100 {
      if walker.is_at_post() {
        if rng.chance(0.3) { walker.make(:turn(:clockwise)) }
        if rng.chance(0.3) { walker.make(:toggle_ribbon) }
        sorts.add(check_hint(district, walker, walked))
      }

      out = Step { place: walker.at, exit: rng.below(district.land.exits[walker.at].size) }
      lane = district.land.exits[out.place][out.exit]
      if not walked.has(out) {
        walked.extend([out, Step { place: lane.to, exit: lane.back }])
      }

      walker.make(:walk(out.exit))
    }
  }

  expect sorts.keys().sorted()
    == ["clue", "one neighbour", "route", "several neighbours", "unsettled"]
}

// She has been everywhere, and has left each post turned by this many lanes.
fn left_turned(district: District, turns: [Int]) -> Ramble {
  var walker = Ramble(district.posts, district.start)
  for step in grand_tour(district) {
    while walker.is_at_post() and walker.posts.turns[step.place] != turns[step.place] {
      walker.make(:turn(:clockwise))
    }

    walker.make(:walk(step.exit))
  }

  walker
}

// Sends for the carrier, and returns the posts that the page would blame.
fn blamed(district: District, turns: [Int]) -> List<Int> {
  var walker = left_turned(district, turns)
  walker.make(:send_for_carrier)
  journeys = rounds.drive_round(walker.posts, district.round)
  expect walker.is_over == turns.all(turn => turn == 0)
  expect walker.is_over == journeys.all(journey => journey.ending == :on_time)
  if walker.is_over { return [] }
  said = suspects(district, walker, journeys[journeys.size - 1]).replace(",", "").words().list()
  walker.posts_found().filter(post => said.has(letter(walker, post)))
}

test "if she leaves just one post turned, by any amount, it's among those that are blamed" {
  outing = each(Outing.stroll, Outing.ramble, Outing.trek, Outing.expedition)
  district = District(outing, each(1..=10))
  for post in 0..outing.junctions {
    for turn in 1..district.land.exits[post].size {
      turns = List.filled_by(outing.junctions, other => if other == post { turn } else { 0 })
      expect blamed(district, turns).has(post)
    }
  }
}

test "however she leaves the posts, she wins or a turned one is blamed" (
  outing: Outing,
  number: Number,
  spins: List<(u8, u8)>,
) {
  district = District(outing, number)
  var turns = List.filled(outing.junctions, 0)
  for (which, turn) in spins {
    post = Int(which) % outing.junctions
    turns[post] = Int(turn) % district.land.exits[post].size
  }

  expect blamed(district, turns).any(post => turns[post] != 0) == turns.any(turn => turn != 0)
}
