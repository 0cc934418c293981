// A claim that a call ends, or doesn't panic, can't have a condition. So these functions make the
// real calls, and state the spec's assumptions as what they require. Nothing has to call them.

import ./agenda { add_reasons }
import ./graph { Connection, Graph }
import ./counts { Change, Refusal }
import ./paths { Place, leads, never_turns_back }
import ./timestamp { Timestamp, is_partial_order }
import ./tracker { Tracker }

pub fn apply_never_panics<T: Timestamp>(edit tracker: Tracker<T>, batch: [Change<T>])
    fails Refusal {
  require every change in batch { tracker.graph.has(change.stage) }
  proved require is_partial_order<T>()
  claim never panics except [Connection.arrival, add_reasons, "deep recursion"]

  tracker.apply(batch)
}

// The panic in `arrival`, which the claims above let off, is only for a graph that turns time back.
pub fn arrival_never_panics<T: Timestamp>(graph: Graph<T>, stage: Size, index: Size, time: T) {
  require stage < graph.outgoing.size and index < graph.outgoing[stage].size
  proved require never_turns_back(graph)
  claim never panics

  connection = graph.outgoing[stage][index]
  prove if time.advance(connection.step) is some(arrival) {
    leads(graph, Place { stage, time }, Place { stage: connection.to, time: arrival })
  }

  _ = connection.arrival(time)
}
