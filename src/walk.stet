// Follows work forward from one stage and time, earliest arrivals first. A search for blockers and
// a forecast both do it this way, and only differ in where they go and when they stop.

part proofs/walk

import ./agenda { Agenda, add_reasons }
import ./graph { Connection, Graph }
import ./paths { Place, could_reach, leads, preserves_order }
import ./time_map { has_at_or_before }
import ./timestamp { Timestamp, is_partial_order }

pub type Walk<T: Timestamp> {
  start: (Size, T),
  queue: Agenda<T>,
  pub readonly visited: Map<Size, List<T>>,
  pub readonly came_from: Map<(Size, T), (Size, T)>,
  pub readonly end: (Size, T)? = none,  // Where the walk stopped, if it didn't run out of places.
}
  // Each place that's been found is still in the queue, or has been passed.
  claim every s: Size {
    every t: T {
      if @queue.pending(s, t) != 0 {
        @has_found(s, t)
      } else {
        not is_partial_order<T>() or not @has_found(s, t) or @has_passed(s, t)
      }
    }
  }

// Walks from a stage and time. It doesn't follow a connection to a stage unless it `enters` that
// stage, and then it asks for a `verdict` on the place where work would come out:
// - none: the walk goes on from there.
// - false: it's of no use, so the walk leaves it out.
// - true: it's what the walk is for, so the walk stops at the place that led to it.
pub fn explore<T: Timestamp>(
  graph: Graph<T>,
  start: Size,
  start_time: T,
  enters: pure fn(Size) -> Bool,
  verdict: pure fn(Size, T) -> Bool?,
) -> Walk<T> {
  spec origin = Place { stage: start, time: start_time }

  proved require start < graph.outgoing.size and verdict(start, start_time) is none
  claim never panics except [Connection.arrival, Agenda.next, add_reasons, "deep recursion"]
  claim result.comes_from(graph, origin, verdict)
  claim if result.end is some((stage, time)) {
    result.has_found(stage, time) and is_last_step(graph, Place { stage, time }, verdict)
  }

  // A walk that runs out of places has been wherever work could go, unless it was kept from a way.
  claim every goal: Place<T> {
    if result.end is none and allows_every_way(graph, origin, goal, enters, verdict) {
      result.has_passed(goal.stage, goal.time) == could_reach(graph, origin, goal)
    }
  } by {
    finished_walk_is_exact(graph, origin, goal, result, enters, verdict)
  }

  var walk = Walk.new(start, start_time)
  while walk.next() is some((stage, time)) {
    // The walk only goes where the work could, and follows every connection from each visit.
    invariant walk.end is none and walk.comes_from(graph, origin, verdict)
    invariant every s: Size {
      every t: T {
        if walk.has_visited(s, t) {
          walk.has_followed(t, graph.connections_from(s), enters, verdict)
        }
      }
    }

    if walk.follow(graph, stage, time, enters, verdict, proof_only(origin)) {
      walk.end = (stage, time)
      return walk
    }
  }

  walk
}

// Returns true if a connection takes work from here to a place whose verdict is true. Otherwise it
// adds those that have no verdict to the walk.
fn Walk.follow(
  edit self,
  graph: Graph<T>,
  stage: Size,
  time: T,
  enters: pure fn(Size) -> Bool,
  verdict: pure fn(Size, T) -> Bool?,
  origin: ProofOnly<Place<T>>,
) -> Bool {
  proved require @comes_from(graph, origin, verdict) and @has_found(stage, time)
  claim never panics except [Connection.arrival, add_reasons]
  claim @comes_from(graph, origin, verdict) and @extends(old self)
  claim if result {
    is_last_step(graph, Place { stage, time }, verdict)
  } else {
    @has_followed(time, graph.connections_from(stage), enters, verdict)
  }

  for connection in graph.outgoing[stage] {
    invariant @comes_from(graph, origin, verdict) and @extends(old self)

    if not enters(connection.to) { continue }
    arrival = connection.arrival(time) else continue
    proof leads_further(
      graph,
      origin,
      Place { stage, time },
      Place { stage: connection.to, time: arrival },
    )
    match verdict(connection.to, arrival) {
      some(true) => return true
      some(false) => {}
      none => @add((stage, time), (connection.to, arrival))
    }
  }

  false
}

fn Walk.new(stage: Size, time: T) -> Walk<T> {
  claim result.came_from.is_empty() and result.visited.is_empty() and result.end is none
  claim every s: Size {
    every t: T { result.has_found(s, t) == (s == stage and t == time) }
  }

  var queue = Agenda<T>.new()
  queue.add(stage, time, 1)
  Walk { start: (stage, time), queue, visited: Map(), came_from: Map() }
}

// Notes that one place leads to another, unless that one has been found already.
fn Walk.add(edit self, from: (Size, T), to: (Size, T)) {
  claim identical(@visited, old @visited)
  claim every s: Size {
    every t: T {
      @has_found(s, t) == ((old self).has_found(s, t) or (s, t) == to)
    }
  }

  claim every place, source in @came_from {
    (old @came_from).get(place) == source or (place == to and source == from)
  }

  if to != @start and not @came_from.has(to) {
    @came_from[to] = from
    @queue.add(to.0, to.1, 1)
  }
}

// Visits a place that's been found. It skips those whose stage was visited at an earlier time,
// which is why a walk doesn't go round a loop.
fn Walk.next(edit self) -> (Size, T)? {
  claim identical(@came_from, old @came_from)
  claim if result is some((stage, time)) { @has_found(stage, time) }
  claim every s: Size {
    every t: T {
      @has_found(s, t) == (old self).has_found(s, t)
        and @has_visited(s, t) == ((old self).has_visited(s, t) or result == (s, t))
    }
  }

  claim every s: Size {
    every t: T {
      if result is none and is_partial_order<T>() and @has_found(s, t) { @has_passed(s, t) }
    }
  }

  while @queue.next() is some(visit) {
    invariant identical(@visited, old @visited)
    invariant every s: Size {
      every t: T {
        if @queue.pending(s, t) != 0 {
          (old self).has_found(s, t)
        } else {
          not is_partial_order<T>() or not (old self).has_found(s, t) or (old self).has_passed(s, t)
        }
      }
    }

    if visit_first(edit @visited, visit.stage, visit.time) { return (visit.stage, visit.time) }
  }

  none
}

pub fn Walk.visits_to(self, stage: Size) -> List<T> {
  claim result == @times_at(stage)

  if @visited.get(stage) is some(times) { times } else { [] }
}

// Notes a visit, unless there's been one to this stage at or before this time.
fn visit_first<T: Timestamp>(edit visited: Map<Size, List<T>>, stage: Size, time: T) -> Bool {
  claim result == not has_at_or_before(times_at(old visited, stage), time)
  claim if not result { identical(visited, old visited) }
  claim every s: Size {
    times_at(visited, s)
      == times_at(old visited, s) + if result and s == stage { [time] } else { [] }
  }

  if visited.get(stage) is some(times) and times.any(earlier => earlier.is_at_or_before(time)) {
    return false
  }

  visited.get_or_insert(stage, []).push(time)
  true
}

pub spec fn Walk.has_found(self, stage: Size, time: T) -> Bool {
  (stage, time) == @start or @came_from.has((stage, time))
}

pub spec fn Walk.has_visited(self, stage: Size, time: T) -> Bool {
  times_at(@visited, stage).has(time)
}

pub spec fn Walk.times_at(self, stage: Size) -> [T] { times_at(@visited, stage) }

// Whether the walk has visited the same places as it had, and still has all that it had found.
spec fn Walk.extends(self, before: Walk<T>) -> Bool {
  identical(@visited, before.visited) and every s: Size {
    every t: T {
      if before.has_found(s, t) { @has_found(s, t) }
    }
  }
}

// Whether the stage has been visited at or before this time.
pub spec fn Walk.has_passed(self, stage: Size, time: T) -> Bool {
  has_at_or_before(times_at(@visited, stage), time)
}

spec fn times_at<T: Timestamp>(visited: Map<Size, List<T>>, stage: Size) -> [T] {
  if visited.get(stage) is some(times) { times } else { [] }
}

// Whether each place that the walk has found has no verdict, and is somewhere that work at the
// origin could go. Each came from another, and the walk has visited no others.
pub spec fn Walk.comes_from(
  self,
  graph: Graph<T>,
  origin: Place<T>,
  verdict: fn(Size, T) -> Bool?,
) -> Bool {
  @has_found(origin.stage, origin.time)
    and are_connected(graph, @came_from)
    and (every _, source in @came_from { @has_found(source.0, source.1) })
    and every stage: Size {
      every time: T {
        if @has_found(stage, time) {
          stage < graph.outgoing.size
            and verdict(stage, time) is none
            and is_ahead_of(graph, origin, Place { stage, time })
        } else {
          not @has_visited(stage, time)
        }
      }
    }
}

pub spec fn are_connected<T: Timestamp>(
  graph: Graph<T>,
  came_from: Map<(Size, T), (Size, T)>,
) -> Bool {
  every to, from in came_from {
    leads(graph, Place { stage: from.0, time: from.1 }, Place { stage: to.0, time: to.1 })
  }
}

// Whether work at the origin could get wherever work at the other place could.
pub spec fn is_ahead_of<T: Timestamp>(graph: Graph<T>, origin: Place<T>, other: Place<T>) -> Bool {
  every goal: Place<T> {
    if could_reach(graph, other, goal) { could_reach(graph, origin, goal) }
  }
}

pub spec fn is_last_step<T: Timestamp>(
  graph: Graph<T>,
  from: Place<T>,
  verdict: fn(Size, T) -> Bool?,
) -> Bool {
  any to: Place<T> {
    leads(graph, from, to) and verdict(to.stage, to.time) == true
  }
}

// Whether connections preserve order, and the walk may go to each place on a way from the origin to
// the goal.
pub spec fn allows_every_way<T: Timestamp>(
  graph: Graph<T>,
  origin: Place<T>,
  goal: Place<T>,
  enters: fn(Size) -> Bool,
  verdict: fn(Size, T) -> Bool?,
) -> Bool {
  is_partial_order<T>() and preserves_order(graph) and every place: Place<T> {
    if could_reach(graph, origin, place) and could_reach(graph, place, goal) {
      enters(place.stage) and verdict(place.stage, place.time) != false
    }
  }
}
