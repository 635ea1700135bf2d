// The figures that she chalks over the lichen. They follow from her ribbons and her lanes, so they
// aren't saved, and they're no part of the district that Hint reads.
import ./carrier { Step }
import ./district { District }
import ./ramble { Ramble }
import ./roads { Roads }

// The chalked miles on a post, by village.
pub fn on_post(walker: Ramble, place: Int) -> Map<Int, Int> {
  require walker.posts.district.roads.has(place)

  var figures = Map<Int, Int>()
  if not walker.ticked.has(place) { return figures }
  signs = walker.posts.district
  for village in 0..signs.roads.size() {
    // The long way round would put a false figure on the post, and could lead her to turn it wrong.
    if is_hidden(signs, place, village)
        and knows_shortest_way(signs.roads, walker.walked, place, village) {
      figures[village] = signs.roads.distance(place, village)
    }
  }

  figures
}

// Whether the post names the village, with lichen over its figure.
fn is_hidden(signs: District, place: Int, village: Int) -> Bool {
  require signs.roads.has(place) and signs.roads.has(village)

  signs.arms[place].any(arm => arm.names(village)) and signs.reading(place, village) is none
}

// Whether the lanes that she has walked make up one of the shortest ways to `goal`.
fn knows_shortest_way(network: Roads, walked: Set<Step>, from: Int, goal: Int) -> Bool {
  require network.has(from) and network.has(goal)

  if from == goal { return true }
  for exit, lane in network.exits[from] {
    if walked.has(Step { place: from, exit })
        and network.leads_toward(from, exit, goal)
        and knows_shortest_way(network, walked, lane.to, goal) {
      return true
    }
  }

  false
}
