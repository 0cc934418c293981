// Catches the likeliest break of the package's assumptions: a loop that doesn't advance time.

import graph as graphs
import ./frontiers { Frontiers }
import ./graph { Graph, Stage, stage_at }
import ./timestamp { Timestamp }

// The stages of a loop, in order, that brought a time back unchanged. On such a loop a time would
// be its own reason to stay open, so it would never be complete.
pub data StalledLoop { stages: List<Stage> }

StalledLoop is Shown {
  fn text(self) -> Text {
    "the loop through stages {@stages.map(stage => stage.index)} doesn't advance time"
  }
}

// A step can't be tried on every time, so this tries the times in the frontiers. That settles it
// for steps such as delays, which treat all times alike.
pub fn check<T: Timestamp>(graph: Graph<T>, frontiers: Frontiers<T>) fails StalledLoop {
  var nodes = List<(Size, T)>(), edges = List<((Size, T), (Size, T))>()
  for stage, outgoing in graph.outgoing {
    for time in frontiers.earliest(stage) {
      nodes.push((stage, time))
      for connection in outgoing {
        if connection.arrival(time) == time { edges.push(((stage, time), (connection.to, time))) }
      }
    }
  }

  if graphs.dependency_order(nodes, edges) is :cycle(places) {
    fail StalledLoop { stages: places.map(place => stage_at(place.0)) }
  }
}
