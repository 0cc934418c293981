// Why a walk that runs out of places has found the earliest arrivals.

part of walk

// Whether the walk has found each place where these connections take `time`, but those that it was
// to leave out.
spec fn Walk.has_followed(
  self,
  time: T,
  connections: [Connection<T>],
  enters: fn(Size) -> Bool,
  verdict: fn(Size, T) -> Bool?,
) -> Bool {
  every connection in connections {
    if enters(connection.to) and time.advance(connection.step) is some(arrival) {
      verdict(connection.to, arrival) == false or @has_found(connection.to, arrival)
    }
  }
}

spec fn Walk.is_finished(
  self,
  graph: Graph<T>,
  enters: fn(Size) -> Bool,
  verdict: fn(Size, T) -> Bool?,
) -> Bool {
  every s: Size {
    every t: T {
      (not @has_found(s, t) or @has_passed(s, t))
        and (not @has_visited(s, t) or @has_followed(t, graph.connections_from(s), enters, verdict))
    }
  }
}

proof fn leads_further<T: Timestamp>(
  graph: Graph<T>,
  origin: Place<T>,
  from: Place<T>,
  to: Place<T>,
) {
  require is_ahead_of(graph, origin, from), leads(graph, from, to)
  claim is_ahead_of(graph, origin, to)

  prove every goal: Place<T> {
    if could_reach(graph, to, goal) { could_reach(graph, from, goal) }
  } by {
    paths.reaches_by_way_of(graph, from, to, goal)
  }
}

proof fn covers_later_too<T: Timestamp>(times: [T], early: T, late: T) {
  require is_partial_order<T>(), has_at_or_before(times, early), early.is_at_or_before(late)
  claim has_at_or_before(times, late)
}

// The walk followed the same connection from an earlier time, and found a place no later than `to`.
proof fn passes_next_place<T: Timestamp>(
  graph: Graph<T>,
  origin: Place<T>,
  goal: Place<T>,
  walk: Walk<T>,
  enters: fn(Size) -> Bool,
  verdict: fn(Size, T) -> Bool?,
  from: Place<T>,
  to: Place<T>,
) {
  require allows_every_way(graph, origin, goal, enters, verdict)
  require walk.comes_from(graph, origin, verdict), walk.is_finished(graph, enters, verdict)
  require walk.has_passed(from.stage, from.time),
    leads(graph, from, to),
    could_reach(graph, to, goal)
  claim walk.has_passed(to.stage, to.time)

  if walk.times_at(from.stage).first_where(time => time.is_at_or_before(from.time)) is some(early)
      and graph.connections_from(from.stage)
          .first_where(c => c.to == to.stage and from.time.advance(c.step) == to.time)
        is some(connection)
      and early.advance(connection.step) is some(arrival) {
    sooner = Place { stage: to.stage, time: arrival }
    prove walk.has_visited(from.stage, early) and sooner.meets(to)
    leads_further(graph, origin, Place { stage: from.stage, time: early }, sooner)

    // `sooner` is on a way from the origin to the goal, so the walk didn't leave it out.
    prove could_reach(graph, origin, sooner) by { paths.reaches_by_staying(graph, sooner, sooner) }
    prove could_reach(graph, sooner, goal) by { paths.earlier_reaches_too(graph, goal) }
    prove walk.has_found(to.stage, arrival)
    prove walk.has_passed(to.stage, arrival)
    covers_later_too(walk.times_at(to.stage), arrival, to.time)
  }
}

proof fn finished_walk_is_exact<T: Timestamp>(
  graph: Graph<T>,
  origin: Place<T>,
  goal: Place<T>,
  walk: Walk<T>,
  enters: fn(Size) -> Bool,
  verdict: fn(Size, T) -> Bool?,
) {
  require allows_every_way(graph, origin, goal, enters, verdict)
  require walk.comes_from(graph, origin, verdict), walk.is_finished(graph, enters, verdict)
  claim walk.has_passed(goal.stage, goal.time) == could_reach(graph, origin, goal)

  if walk.times_at(goal.stage).first_where(time => time.is_at_or_before(goal.time)) is some(time) {
    prove walk.has_visited(goal.stage, time)
    paths.reaches_by_staying(graph, Place { stage: goal.stage, time }, goal)
  } else {
    prove every from: Place<T> {
      every to: Place<T> {
        if walk.has_passed(from.stage, from.time)
            and leads(graph, from, to)
            and could_reach(graph, to, goal) {
          walk.has_passed(to.stage, to.time)
        }
      }
    } by {
      passes_next_place(graph, origin, goal, walk, enters, verdict, from, to)
    }

    paths.dead_end_never_reaches(graph, goal, place => walk.has_passed(place.stage, place.time))
  }
}
