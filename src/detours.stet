// Decides which of a search's detours get a search of their own.
//
// A search that succeeds only learns about the way that it took. Its other visits are detours,
// which the next search may make again, as when all of a circuit's gates drive a bus. So a detour
// that recurs is worth looking into, so long as that doesn't cost much more than it has wasted.

import random
import ./graph { Graph }
import ./timestamp { Timestamp }

// Only speed depends on any of this.
pub type Detours {
  stages: Set<Size>,
  rng: random.Rng,

  // The connections that the items' searches have followed on detours, less twice those that the
  // extra searches have. Those stop when it runs out, so they add about half to the waste at most.
  // It's only an estimate of effort, so it may saturate.
  pub readonly credit: Int,
}

pub fn Detours.new() -> Detours { Detours { stages: Set(), rng: random.new(0), credit: 0 } }

// Gives credit for the detours of an item's search, and puts them in the order to look into them.
pub fn Detours.earn<T: Timestamp>(edit self, graph: Graph<T>, edit places: List<(Size, T)>) {
  proved require every place in places { place.0 < graph.outgoing.size }
  claim every place in places { (old places).has(place) }

  @credit = @credit.saturating_add(cost_of(graph, places))

  // In a fixed order, the way to a bus could use up the credit each time, before the bus's turn.
  @rng.shuffle(edit places)
}

// Notes a detour to this stage. Returns true if there has been one before, and there's credit left.
pub fn Detours.deserves_search(edit self, stage: Size) -> Bool {
  not @stages.add(stage) and @credit > 0
}

// Charges for the detours of an extra search.
pub fn Detours.spend<T: Timestamp>(edit self, graph: Graph<T>, places: [(Size, T)]) {
  proved require @credit > 0 and every place in places { place.0 < graph.outgoing.size }

  @credit -= cost_of(graph, places).saturating_mul(2)
}

// Returns the number of connections that visits to these places follow.
fn cost_of<T: Timestamp>(graph: Graph<T>, places: [(Size, T)]) -> Int {
  proved require every place in places { place.0 < graph.outgoing.size }
  claim result >= 0

  var cost = 0
  for (stage, _) in places { cost = cost.saturating_add(graph.outgoing[stage].size) }
  cost
}
