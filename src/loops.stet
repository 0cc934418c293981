// Catches the likeliest break of the package's assumptions: a loop that doesn't advance time.

part proofs/loops, proofs/ways

import ./frontiers { Frontiers }
import ./graph { Connection, Graph, NewConnection, Stage, are_within, stage_at }
import ./paths { Place, Route, carries, is_path, leads, loops_advance }
import ./timestamp { Timestamp }

// The stages of a loop, in order, that brought a time back unchanged. On such a loop a time would
// be its own reason to stay open, so it would never be complete.
pub data StalledLoop { stages: List<Stage> }

StalledLoop is Shown {
  fn text(self) -> Text {
    "the loop through stages {@stages.map(stage => stage.index)} doesn't advance time"
  }
}

// A stage on the path of a search, and how many of its connections have been ruled out.
type Visit { stage: Size, tried: Size }

// A stage that a search has yet to try, after the first `depth` stages of its path.
type Branch { stage: Size, depth: Size }

// A step can't be tried on every time, so this tries the times in the frontiers. That settles it
// for steps such as delays, which treat all times alike.
pub fn check<T: Timestamp>(graph: Graph<T>, frontiers: Frontiers<T>) fails StalledLoop {
  proved require frontiers.stage_count() == graph.outgoing.size
  claim never panics except [Connection.arrival]
  claim terminates
  claim if fails StalledLoop { stages } {
    any time: T { stalls(graph, stages, time) }
  }

  claim if loops_advance(graph) { never fails } by { advancing_loops_never_stall(graph) }
  claim every stage: Size {
    every time: T { fails or not is_stuck(graph, frontiers, stage, time) }
  }

  var unchecked = frontier_places(frontiers, graph.outgoing.size)
  places = unchecked.keys()
  for done, (stage, time) in places {
    invariant every place in unchecked { places[done..].has(place) }
    invariant every s: Size {
      every t: T {
        if is_stuck(graph, frontiers, s, t) { unchecked.has((s, t)) }
      }
    }

    search(graph, stage, time, edit unchecked, proof_only(frontiers))
  }
}

fn frontier_places<T: Timestamp>(frontiers: Frontiers<T>, stage_count: Size) -> Set<(Size, T)> {
  proved require stage_count == frontiers.stage_count()
  claim never panics
  claim every s: Size {
    every t: T {
      result.has((s, t)) == (s < stage_count and frontiers.at(s).has(t))
    }
  }

  var places = Set<(Size, T)>()
  for stage in 0..stage_count {
    for done, time in frontiers.earliest(stage) {
      invariant every s: Size {
        every t: T {
          places.has((s, t))
            == ((s < stage and frontiers.at(s).has(t))
              or (s == stage and frontiers.at(s)[..done].has(t)))
        }
      }

      places.add((stage, time))
    }
  }

  places
}

// Follows the connections that leave `time` unchanged, depth first, through unchecked places.
fn search<T: Timestamp>(
  graph: Graph<T>,
  start: Size,
  time: T,
  edit unchecked: Set<(Size, T)>,
  frontiers: ProofOnly<Frontiers<T>>,
) fails StalledLoop {
  proved require every s: Size {
    every t: T {
      if is_stuck(graph, frontiers, s, t) { unchecked.has((s, t)) }
    }
  }

  proved require start < graph.outgoing.size
  claim never panics except [Connection.arrival]
  claim terminates
  claim if fails StalledLoop { stages } { stalls(graph, stages, time) }
  claim not unchecked.has((start, time)) and every place in unchecked { (old unchecked).has(place) }
  claim every s: Size {
    every t: T {
      if succeeds and is_stuck(graph, frontiers, s, t) { unchecked.has((s, t)) }
    }
  }

  if not unchecked.swap_remove((start, time)) { return }
  var path: List<Visit> = [Visit { stage: start, tried: 0 }]
  var depths = Map.of_pairs([(start, Size(0))])
  while path.size > 0 {
    decreases (unchecked.size, path.size, untried(graph, path))
    invariant every visit in path { visit.stage < graph.outgoing.size }
    invariant not unchecked.has((start, time))
      and every place in unchecked { (old unchecked).has(place) }
    invariant every depth, visit in path { depths.get(visit.stage) == depth }
    invariant every stage, depth in depths { depth < path.size and path[depth].stage == stage }
    invariant every i in 1..path.size { keeps_time(graph, path[i - 1].stage, path[i].stage, time) }
    invariant every visit in path { has_ruled_out(graph, frontiers, visit, time) }
    invariant every s: Size {
      every t: T {
        if is_stuck(graph, frontiers, s, t) {
          unchecked.has((s, t)) or (t == time and depths.has(s))
        }
      }
    }

    top = path.size - 1
    visit = path[top]
    connection = graph.outgoing[visit.stage].get(visit.tried) else {
      proof stuck_leads_to_stuck(graph, frontiers, visit.stage, time)
      _ = depths.swap_remove(visit.stage)
      path.truncate(top)
      continue
    }

    if connection.arrival(time) == time {
      prove keeps_time(graph, visit.stage, connection.to, time)
      if depths.get(connection.to) is some(depth) {
        fail StalledLoop { stages: path[depth..].map(one => stage_at(one.stage)) }
      }

      if unchecked.swap_remove((connection.to, time)) {
        depths[connection.to] = path.size
        path.push(Visit { stage: connection.to, tried: 0 })
        continue
      }
    }

    path[top].tried += 1
  }
}

// Fails if a new stage would be on a loop that brings one of `times` back unchanged. They're the
// frontier that it would have. The graph doesn't have the stage yet, and the loop lists it last.
pub fn check_new_stage<T: Timestamp>(graph: Graph<T>, connections: [NewConnection<T>], times: [T])
    fails StalledLoop {
  proved require are_within(connections, graph.outgoing.size)
  claim never panics except [Connection.arrival]
  claim terminates
  claim if fails StalledLoop { stages } {
    any time in times { would_stall(graph, connections, stages, time) }
  }

  claim every time in times { fails or would_never_stall(graph, connections, time) }

  for time in times {
    if find_new_loop(graph, connections, time) is some(stages) { fail StalledLoop { stages } }
  }
}

fn find_new_loop<T: Timestamp>(
  graph: Graph<T>,
  connections: [NewConnection<T>],
  time: T,
) -> List<Stage>? {
  proved require are_within(connections, graph.outgoing.size)
  claim never panics except [Connection.arrival]
  claim terminates
  claim if result is some(stages) {
    would_stall(graph, connections, stages, time)
  } else {
    would_never_stall(graph, connections, time)
  }

  added = stage_at(graph.outgoing.size)
  var starts = List<Size>(), ends = Set<Size>()
  for done, connection in connections {
    invariant are_ways_out_and_in(connections[..done], added.index, time, starts, ends)

    match connection {
      :from(source, step) if time.advance(step) == time => ends.add(source.index)
      :to(target, step) if time.advance(step) == time => starts.push(target.index)
      :to_itself(step) if time.advance(step) == time => return [added]
      else => {}
    }
  }

  found = if ends.is_empty() { none } else { find_way(graph, starts, ends, time) }
  way = found else {
    proof no_way_means_no_loop(graph, connections, time, starts, ends)
    return none
  }

  way + [added]
}

// Returns the stages of a path from one of `starts` to one of `ends` that leaves `time` unchanged.
// Unlike `search`, it passes over any loop that it meets, since the new stage isn't on that one.
fn find_way<T: Timestamp>(
  graph: Graph<T>,
  starts: [Size],
  ends: Set<Size>,
  time: T,
) -> List<Stage>? {
  proved require every stage in starts { stage < graph.outgoing.size }
  claim never panics except [Connection.arrival]
  claim terminates
  claim if result is some(stages) {
    is_way(graph, starts, ends, time, stages)
  } else {
    has_no_way(graph, starts, ends, time)
  }

  var way = List<Stage>(), seen = Set<Size>()
  var pending = starts.map(stage => Branch { stage, depth: 0 })
  while pending.pop() is some(Branch { stage, depth }) {
    decreases (graph.outgoing.size - seen.size, pending.size)
    invariant every one in seen { one < graph.outgoing.size and not ends.has(one) }
    invariant is_way_from(graph, starts, time, way)
    invariant branch_off(graph, starts, time, way, pending)
    invariant every one in starts { seen.has(one) or is_pending(pending, one) }
    invariant every one in seen {
      every next: Size {
        if keeps_time(graph, one, next, time) { seen.has(next) or is_pending(pending, next) }
      }
    }

    if not seen.add(stage) { continue }
    proof pigeonhole_in_range(seen.keys(), one => one, 0, graph.outgoing.size)
    way.truncate(depth)
    way.push(stage_at(stage))
    if ends.has(stage) { return way }

    spec before = pending
    for done, connection in graph.outgoing[stage] {
      invariant branch_off(graph, starts, time, way, pending)
      invariant every one: Size {
        if is_pending(before, one) { is_pending(pending, one) }
      }

      invariant every earlier in graph.connections_from(stage)[..done] {
        if time.advance(earlier.step) == time { is_pending(pending, earlier.to) }
      }

      if connection.arrival(time) == time {
        prove keeps_time(graph, stage, connection.to, time)
        pending.push(Branch { stage: connection.to, depth: way.size })
      }
    }
  }

  proof dead_end_has_no_way(graph, starts, ends, time, seen)
  none
}

// Whether a connection takes `time` from one stage to the other unchanged.
pub spec fn keeps_time<T: Timestamp>(graph: Graph<T>, from: Size, to: Size, time: T) -> Bool {
  leads(graph, Place { stage: from, time }, Place { stage: to, time })
}

// Whether these stages, in order, make a loop that brings `time` back unchanged.
pub spec fn stalls<T: Timestamp>(graph: Graph<T>, stages: [Stage], time: T) -> Bool {
  stages.size > 0
    and keeps_time(graph, stages[stages.size - 1].index, stages[0].index, time)
    and every i in 1..stages.size {
      keeps_time(graph, stages[i - 1].index, stages[i].index, time)
    }
}

// Whether the stage is on such a loop, all of whose stages have `time` in their frontiers.
pub spec fn is_stuck<T: Timestamp>(
  graph: Graph<T>,
  frontiers: Frontiers<T>,
  stage: Size,
  time: T,
) -> Bool {
  stage < graph.outgoing.size and frontiers.at(stage).has(time) and any found: StalledLoop {
    stalls(graph, found.stages, time)
      and (any one in found.stages { one.index == stage })
      and every one in found.stages { frontiers.at(one.index).has(time) }
  }
}

// Whether these stages, with the new one last, would make such a loop once it had been added.
pub spec fn would_stall<T: Timestamp>(
  graph: Graph<T>,
  connections: [NewConnection<T>],
  stages: [Stage],
  time: T,
) -> Bool {
  stages.last()?.index == graph.outgoing.size and every larger: Graph<T> {
    if larger.extends(graph, connections) { stalls(larger, stages, time) }
  }
}

// Whether no loop through the new stage would bring `time` back unchanged.
pub spec fn would_never_stall<T: Timestamp>(
  graph: Graph<T>,
  connections: [NewConnection<T>],
  time: T,
) -> Bool {
  every larger: Graph<T> {
    every way: Way {
      if larger.extends(graph, connections) and way.stages.last()?.index == graph.outgoing.size {
        not stalls(larger, way.stages, time)
      }
    }
  }
}

pub spec data Way { stages: List<Stage> }
