// The tracker's claims only hold for a graph that meets the assumptions. This shows that ordinary
// graphs do.

part of paths

// The claims share these two functions with the code, so this says what they do for an Int.
pub proof fn ints_are_ticks(time: Int, other: Int, delay: Delay) {
  require Int.min_value() <= time <= Int.max_value()
  claim time.is_at_or_before(other) == (time <= other)
  claim match time.advance(delay) {
    some(arrival) => arrival == time + delay
    none => time + delay > Int.max_value()
  }
}

// Every loop has to go back to a stage that was added no later, so every loop has a delay.
spec fn delays_going_back(graph: Graph<Int>) -> Bool {
  every stage: Size {
    every connection in graph.connections_from(stage) {
      connection.to > stage or connection.step > 0
    }
  }
}

pub proof fn delays_meet_the_assumptions(graph: Graph<Int>) {
  require delays_going_back(graph)
  claim meets_assumptions(graph) and never_turns_back(graph)

  // Each connection leads to a later time, or to a higher stage at the same time.
  prove every route: Route<Int> {
    if is_path(graph, route.places) and route.places.size > 1 {
      is_further(route.places[route.places.size - 1], route.places[0])
    }
  }
}

spec fn is_further(place: Place<Int>, start: Place<Int>) -> Bool {
  place.time > start.time or (place.time == start.time and place.stage > start.stage)
}
