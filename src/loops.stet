// Catches the likeliest break of the package's assumptions: a loop that doesn't advance time.

part proofs/loops

import ./frontiers { Frontiers }
import ./graph { Connection, Graph, NewConnection, Stage, stage_at }
import ./paths { Place, Route, is_path, leads, loops_advance }
import ./timestamp { Timestamp }

// The stages of a loop, in order, that brought a time back unchanged. On such a loop a time would
// be its own reason to stay open, so it would never be complete.
pub data StalledLoop { stages: List<Stage> }

StalledLoop is Shown {
  fn text(self) -> Text {
    "the loop through stages {@stages.map(stage => stage.index)} doesn't advance time"
  }
}

// A stage on the path of a search, and how many of its connections have been ruled out.
type Visit { stage: Size, tried: Size }

// A stage that a search has yet to try, after the first `depth` stages of its path.
type Branch { stage: Size, depth: Size }

// A step can't be tried on every time, so this tries the times in the frontiers. That settles it
// for steps such as delays, which treat all times alike.
pub fn check<T: Timestamp>(graph: Graph<T>, frontiers: Frontiers<T>) fails StalledLoop {
  proved require frontiers.stage_count() == graph.outgoing.size
  claim never panics except [Connection.arrival]
  claim terminates
  claim if fails StalledLoop { stages } {
    any time: T { stalls(graph, stages, time) }
  }

  claim if loops_advance(graph) { never fails } by { advancing_loops_never_stall(graph) }
  claim every stage: Size {
    every time: T { fails or not is_stuck(graph, frontiers, stage, time) }
  }

  var unchecked = frontier_places(frontiers, graph.outgoing.size)
  places = unchecked.keys()
  for done, (stage, time) in places {
    invariant every place in unchecked { places[done..].has(place) }
    invariant every s: Size {
      every t: T {
        if is_stuck(graph, frontiers, s, t) { unchecked.has((s, t)) }
      }
    }

    search(graph, stage, time, edit unchecked, proof_only(frontiers))
  }
}

fn frontier_places<T: Timestamp>(frontiers: Frontiers<T>, stage_count: Size) -> Set<(Size, T)> {
  proved require stage_count == frontiers.stage_count()
  claim never panics
  claim every s: Size {
    every t: T {
      result.has((s, t)) == (s < stage_count and frontiers.at(s).has(t))
    }
  }

  var places = Set<(Size, T)>()
  for stage in 0..stage_count {
    for done, time in frontiers.earliest(stage) {
      invariant every s: Size {
        every t: T {
          places.has((s, t))
            == ((s < stage and frontiers.at(s).has(t))
              or (s == stage and frontiers.at(s)[..done].has(t)))
        }
      }

      places.add((stage, time))
    }
  }

  places
}

// Follows the connections that leave `time` unchanged, depth first, through unchecked places.
fn search<T: Timestamp>(
  graph: Graph<T>,
  start: Size,
  time: T,
  edit unchecked: Set<(Size, T)>,
  frontiers: ProofOnly<Frontiers<T>>,
) fails StalledLoop {
  proved require every s: Size {
    every t: T {
      if is_stuck(graph, frontiers, s, t) { unchecked.has((s, t)) }
    }
  }

  proved require start < graph.outgoing.size
  claim never panics except [Connection.arrival]
  claim terminates
  claim if fails StalledLoop { stages } { stalls(graph, stages, time) }
  claim not unchecked.has((start, time)) and every place in unchecked { (old unchecked).has(place) }
  claim every s: Size {
    every t: T {
      if succeeds and is_stuck(graph, frontiers, s, t) { unchecked.has((s, t)) }
    }
  }

  if not unchecked.swap_remove((start, time)) { return }
  var path: List<Visit> = [Visit { stage: start, tried: 0 }]
  var depths = Map.of_pairs([(start, Size(0))])
  while path.size > 0 {
    decreases (unchecked.size, path.size, untried(graph, path))
    invariant every visit in path { visit.stage < graph.outgoing.size }
    invariant not unchecked.has((start, time))
      and every place in unchecked { (old unchecked).has(place) }
    invariant every depth, visit in path { depths.get(visit.stage) == depth }
    invariant every stage, depth in depths { depth < path.size and path[depth].stage == stage }
    invariant every i in 1..path.size { keeps_time(graph, path[i - 1].stage, path[i].stage, time) }
    invariant every visit in path { has_ruled_out(graph, frontiers, visit, time) }
    invariant every s: Size {
      every t: T {
        if is_stuck(graph, frontiers, s, t) {
          unchecked.has((s, t)) or (t == time and depths.has(s))
        }
      }
    }

    top = path.size - 1
    visit = path[top]
    connection = graph.outgoing[visit.stage].get(visit.tried) else {
      proof stuck_leads_to_stuck(graph, frontiers, visit.stage, time)
      _ = depths.swap_remove(visit.stage)
      path.truncate(top)
      continue
    }

    if connection.arrival(time) == time {
      prove keeps_time(graph, visit.stage, connection.to, time)
      if depths.get(connection.to) is some(depth) {
        fail StalledLoop { stages: path[depth..].map(one => stage_at(one.stage)) }
      }

      if unchecked.swap_remove((connection.to, time)) {
        depths[connection.to] = path.size
        path.push(Visit { stage: connection.to, tried: 0 })
        continue
      }
    }

    path[top].tried += 1
  }
}

// Fails if a new stage would be on a loop that brings one of `times` back unchanged. They're the
// frontier that it would have. The graph doesn't have the stage yet, and the loop lists it last.
pub fn check_new_stage<T: Timestamp>(graph: Graph<T>, connections: [NewConnection<T>], times: [T])
    fails StalledLoop {
  added = stage_at(graph.outgoing.size)
  for time in times {
    var starts = List<Size>(), ends = Set<Size>()
    for connection in connections {
      match connection {
        :from(source, step) if time.advance(step) == time => ends.add(source.index)
        :to(target, step) if time.advance(step) == time => starts.push(target.index)
        :to_itself(step) if time.advance(step) == time => fail StalledLoop { stages: [added] }
        else => {}
      }
    }

    if not ends.is_empty() and find_way(graph, starts, ends, time) is some(way) {
      fail StalledLoop { stages: way + [added] }
    }
  }
}

// Returns the stages of a path from one of `starts` to one of `ends` that leaves `time` unchanged.
// Unlike `search`, it passes over any loop that it meets, since the new stage isn't on that one.
fn find_way<T: Timestamp>(
  graph: Graph<T>,
  starts: [Size],
  ends: Set<Size>,
  time: T,
) -> List<Stage>? {
  var way = List<Stage>(), seen = Set<Size>()
  var pending = starts.map(stage => Branch { stage, depth: 0 })
  while pending.pop() is some(Branch { stage, depth }) {
    if not seen.add(stage) { continue }
    way.truncate(depth)
    way.push(stage_at(stage))
    if ends.has(stage) { return way }

    for connection in graph.outgoing[stage] {
      if connection.arrival(time) == time {
        pending.push(Branch { stage: connection.to, depth: way.size })
      }
    }
  }

  none
}

// Whether a connection takes `time` from one stage to the other unchanged.
pub spec fn keeps_time<T: Timestamp>(graph: Graph<T>, from: Size, to: Size, time: T) -> Bool {
  leads(graph, Place { stage: from, time }, Place { stage: to, time })
}

// Whether these stages, in order, make a loop that brings `time` back unchanged.
pub spec fn stalls<T: Timestamp>(graph: Graph<T>, stages: [Stage], time: T) -> Bool {
  stages.size > 0
    and keeps_time(graph, stages[stages.size - 1].index, stages[0].index, time)
    and every i in 1..stages.size {
      keeps_time(graph, stages[i - 1].index, stages[i].index, time)
    }
}

// Whether the stage is on such a loop, all of whose stages have `time` in their frontiers.
pub spec fn is_stuck<T: Timestamp>(
  graph: Graph<T>,
  frontiers: Frontiers<T>,
  stage: Size,
  time: T,
) -> Bool {
  stage < graph.outgoing.size and frontiers.at(stage).has(time) and any found: StalledLoop {
    stalls(graph, found.stages, time)
      and (any one in found.stages { one.index == stage })
      and every one in found.stages { frontiers.at(one.index).has(time) }
  }
}
