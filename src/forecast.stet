// Follows work all the way to one stage, and remembers when it could arrive. A search for blockers
// can stop sooner, but what it learns is only of use for its own deadline.

import ./agenda { Agenda, add_reasons }
import ./graph { Connection, Graph }
import ./paths { Place, could_reach, preserves_order }
import ./time_map { has_at_or_before }
import ./timestamp { Timestamp, is_partial_order }
import ./walk { explore }

// Work is only followed through `stages`.
pub type Forecast<T: Timestamp> {
  pub readonly graph: ProofOnly<Graph<T>>,
  pub readonly stages: Set<Size>,
  pub readonly target: Size,
  arrivals: Map<(Size, T), List<T>>,
}
  claim every from, times in @arrivals {
    foretells(@graph, @stages, Place { stage: from.0, time: from.1 }, @target, times)
  }

pub fn Forecast.new(graph: Graph<T>, take stages: Set<Size>, target: Size) -> Forecast<T> {
  claim identical(result.graph, graph)
    and identical(result.stages, old stages)
    and result.target == target

  Forecast { graph: proof_only(graph), stages, target, arrivals: Map() }
}

// Whether work at this stage and time could reach the target at or before the deadline.
pub fn Forecast.is_in_time(edit self, graph: Graph<T>, stage: Size, time: T, deadline: T) -> Bool {
  spec origin = Place { stage, time }
  spec goal = Place { stage: old @target, time: deadline }

  proved require identical(graph, @graph) and stage < graph.outgoing.size
  claim never panics except [Connection.arrival, Agenda.next, add_reasons, "deep recursion"]
  claim @is_like(old self)
  claim if keeps_to(graph, @stages, origin, goal) { result == could_reach(graph, origin, goal) }

  if @arrivals.get((stage, time)) is some(times) { return is_any_by(times, deadline) }
  times = earliest_arrivals(graph, @stages, stage, time, @target)
  is_in_time = is_any_by(times, deadline)
  @arrivals[(stage, time)] = times
  is_in_time
}

fn is_any_by<T: Timestamp>(times: [T], deadline: T) -> Bool {
  claim result == has_at_or_before(times, deadline)

  times.any(time => time.is_at_or_before(deadline))
}

fn earliest_arrivals<T: Timestamp>(
  graph: Graph<T>,
  stages: Set<Size>,
  start: Size,
  start_time: T,
  target: Size,
) -> List<T> {
  spec origin = Place { stage: start, time: start_time }

  proved require start < graph.outgoing.size
  claim never panics except [Connection.arrival, Agenda.next, add_reasons, "deep recursion"]
  claim foretells(graph, stages, origin, target, result)

  walk = explore(graph, start, start_time, stage => stages.has(stage), (_, _) => none)
  walk.visits_to(target)
}

// Whether the two are for the same graph, stages and target.
pub spec fn Forecast.is_like(self, other: Forecast<T>) -> Bool {
  identical(@graph, other.graph) and identical(@stages, other.stages) and @target == other.target
}

// What a forecast relies on: connections preserve order, and each way from the origin to the goal
// is within the stages.
pub spec fn keeps_to<T: Timestamp>(
  graph: Graph<T>,
  stages: Set<Size>,
  origin: Place<T>,
  goal: Place<T>,
) -> Bool {
  is_partial_order<T>() and preserves_order(graph) and every place: Place<T> {
    if could_reach(graph, origin, place) and could_reach(graph, place, goal) {
      stages.has(place.stage)
    }
  }
}

// Whether these times say which deadlines work at the origin could meet at the target.
spec fn foretells<T: Timestamp>(
  graph: Graph<T>,
  stages: Set<Size>,
  origin: Place<T>,
  target: Size,
  times: [T],
) -> Bool {
  every time: T {
    if keeps_to(graph, stages, origin, Place { stage: target, time }) {
      has_at_or_before(times, time) == could_reach(graph, origin, Place { stage: target, time })
    }
  }
}
