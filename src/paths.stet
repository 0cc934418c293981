// The spec's words, for claims to use. Nothing here is compiled, or uses how frontiers are kept.

part proofs/larger, proofs/paths, proofs/reaching

import ./graph { Graph, NewConnection, given_from }
import ./held { Held }
import ./timestamp { Delay, Timestamp, is_partial_order }

pub spec data Place<T: Timestamp> { stage: Size, time: T }

pub spec data Route<T: Timestamp> { places: List<Place<T>> }

// Whether one connection takes work from one place to the other.
pub spec fn leads<T: Timestamp>(graph: Graph<T>, from: Place<T>, to: Place<T>) -> Bool {
  any connection in graph.connections_from(from.stage) {
    connection.to == to.stage and from.time.advance(connection.step) == to.time
  }
}

// A path may have any length, and go round loops. One with a single place stays where it is.
pub spec fn is_path<T: Timestamp>(graph: Graph<T>, places: [Place<T>]) -> Bool {
  places.size > 0 and every i in 1..places.size { leads(graph, places[i - 1], places[i]) }
}

// Whether this is a path from outstanding work to the stage, that arrives at or before `time`.
pub spec fn brings_work<T: Timestamp>(
  graph: Graph<T>,
  held: Held<T>,
  places: [Place<T>],
  stage: Size,
  time: T,
) -> Bool {
  is_path(graph, places)
    and held.has(places[0].stage, places[0].time)
    and places[places.size - 1].stage == stage
    and places[places.size - 1].time.is_at_or_before(time)
}

// Whether some outstanding work could arrive at the stage at or before `time`, by any path.
pub spec fn could_arrive<T: Timestamp>(
  graph: Graph<T>,
  held: Held<T>,
  stage: Size,
  time: T,
) -> Bool {
  any route: Route<T> { brings_work(graph, held, route.places, stage, time) }
}

// Whether this path takes work from a place to the goal's stage, at or before the goal's time.
pub spec fn gets_to<T: Timestamp>(
  graph: Graph<T>,
  places: [Place<T>],
  from: Place<T>,
  goal: Place<T>,
) -> Bool {
  is_path(graph, places) and places[0] == from and places[places.size - 1].meets(goal)
}

pub spec fn Place.meets(self, goal: Place<T>) -> Bool {
  @stage == goal.stage and @time.is_at_or_before(goal.time)
}

// Whether any path does.
pub spec fn could_reach<T: Timestamp>(graph: Graph<T>, from: Place<T>, goal: Place<T>) -> Bool {
  any route: Route<T> { gets_to(graph, route.places, from, goal) }
}

// Whether there's a reminder here, and no item and no other reminder could arrive in time.
pub spec fn reminder_is_due<T: Timestamp>(graph: Graph<T>, held: Held<T>, place: Place<T>) -> Bool {
  held.reminders.at(place.stage, place.time) > 0 and every from: Place<T> {
    if held.items.at(from.stage, from.time) > 0
        or (held.reminders.at(from.stage, from.time) > 0 and from != place) {
      not could_reach(graph, from, place)
    }
  }
}

pub spec fn never_turns_back<T: Timestamp>(graph: Graph<T>) -> Bool {
  every from: Place<T> {
    every to: Place<T> {
      if leads(graph, from, to) { from.time.is_at_or_before(to.time) }
    }
  }
}

// If a time gets through a connection, so does each earlier one, and it doesn't come out later.
pub spec fn preserves_order<T: Timestamp>(graph: Graph<T>) -> Bool {
  every stage: Size {
    every connection in graph.connections_from(stage) {
      every early: T {
        every late: T {
          if early.is_at_or_before(late) and late.advance(connection.step) is some(late_arrival) {
            early.advance(connection.step) is some(arrival)
              and arrival.is_at_or_before(late_arrival)
          }
        }
      }
    }
  }
}

// No path comes back to the stage that it left at the time that it left.
pub spec fn loops_advance<T: Timestamp>(graph: Graph<T>) -> Bool {
  every route: Route<T> {
    if is_path(graph, route.places) and route.places.size > 1 {
      route.places[0] != route.places[route.places.size - 1]
    }
  }
}

// The spec also assumes that no connection turns time back. That's checked as the program runs.
pub spec fn meets_assumptions<T: Timestamp>(graph: Graph<T>) -> Bool {
  is_partial_order<T>() and preserves_order(graph) and loops_advance(graph)
}

pub spec fn meets_all_assumptions<T: Timestamp>(graph: Graph<T>) -> Bool {
  meets_assumptions(graph) and never_turns_back(graph)
}
