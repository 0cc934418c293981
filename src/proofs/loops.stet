// Why the search for a stalled loop finds one if it's there, and only then.

part of loops

spec fn has_ruled_out<T: Timestamp>(
  graph: Graph<T>,
  frontiers: Frontiers<T>,
  visit: Visit,
  time: T,
) -> Bool {
  every i, connection in graph.connections_from(visit.stage) {
    if i < visit.tried and time.advance(connection.step) == time {
      not is_stuck(graph, frontiers, connection.to, time)
    }
  }
}

// How many connections the last stage on the path has left to try.
spec fn untried<T: Timestamp>(graph: Graph<T>, path: [Visit]) -> Int {
  if path.last() is some(visit) {
    graph.connections_from(visit.stage).size - visit.tried
  } else {
    0
  }
}

proof fn stuck_leads_to_stuck<T: Timestamp>(
  graph: Graph<T>,
  frontiers: Frontiers<T>,
  stage: Size,
  time: T,
) {
  claim if is_stuck(graph, frontiers, stage, time) {
    any next: Size {
      keeps_time(graph, stage, next, time) and is_stuck(graph, frontiers, next, time)
    }
  }
}

pub proof fn advancing_loops_never_stall<T: Timestamp>(graph: Graph<T>) {
  claim every found: StalledLoop {
    every time: T {
      if loops_advance(graph) { not stalls(graph, found.stages, time) }
    }
  } by {
    if stalls(graph, found.stages, time) {
      places = found.stages.map(stage => Place { stage: stage.index, time })
      circle = Route { places: places + [places[0]] }
      prove is_path(graph, circle.places)
    }
  }
}
