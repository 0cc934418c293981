// Why a walk that runs out of places has found the earliest arrivals.

part of forecast

// Whether these times say which deadlines work at the origin could meet at the target.
spec fn foretells<T: Timestamp>(
  graph: Graph<T>,
  stages: Set<Size>,
  origin: Place<T>,
  target: Size,
  times: [T],
) -> Bool {
  every time: T {
    if keeps_to(graph, stages, origin, Place { stage: target, time }) {
      has_at_or_before(times, time) == could_reach(graph, origin, Place { stage: target, time })
    }
  }
}

// Whether work at the origin could get wherever work at the other place could.
spec fn is_ahead_of<T: Timestamp>(graph: Graph<T>, origin: Place<T>, other: Place<T>) -> Bool {
  every goal: Place<T> {
    if could_reach(graph, other, goal) { could_reach(graph, origin, goal) }
  }
}

spec fn comes_from<T: Timestamp>(graph: Graph<T>, origin: Place<T>, walk: Walk<T>) -> Bool {
  walk.has_found(origin.stage, origin.time) and every stage: Size {
    every time: T {
      if walk.has_found(stage, time) {
        stage < graph.outgoing.size and is_ahead_of(graph, origin, Place { stage, time })
      }
    }
  }
}

// Whether the walk has found each place within the stages where these connections take `time`.
spec fn has_followed<T: Timestamp>(
  walk: Walk<T>,
  stages: Set<Size>,
  time: T,
  connections: [Connection<T>],
) -> Bool {
  every connection in connections {
    if stages.has(connection.to) and time.advance(connection.step) is some(arrival) {
      walk.has_found(connection.to, arrival)
    }
  }
}

proof fn leads_further<T: Timestamp>(
  graph: Graph<T>,
  origin: Place<T>,
  from: Place<T>,
  to: Place<T>,
) {
  require is_ahead_of(graph, origin, from), leads(graph, from, to)
  claim is_ahead_of(graph, origin, to)

  prove every goal: Place<T> {
    if could_reach(graph, to, goal) { could_reach(graph, from, goal) }
  } by {
    paths.reaches_by_way_of(graph, from, to, goal)
  }
}

spec fn is_finished<T: Timestamp>(graph: Graph<T>, stages: Set<Size>, walk: Walk<T>) -> Bool {
  every s: Size {
    every t: T {
      (not is_partial_order<T>() or not walk.has_found(s, t) or walk.has_passed(s, t))
        and (not walk.has_visited(s, t)
          or (walk.has_found(s, t) and has_followed(walk, stages, t, graph.connections_from(s))))
    }
  }
}

// The walk followed the same connection from an earlier time, and found a place no later than `to`.
proof fn passes_next_place<T: Timestamp>(
  graph: Graph<T>,
  stages: Set<Size>,
  origin: Place<T>,
  goal: Place<T>,
  walk: Walk<T>,
  from: Place<T>,
  to: Place<T>,
) {
  require keeps_to(graph, stages, origin, goal), comes_from(graph, origin, walk)
  require is_finished(graph, stages, walk), walk.has_passed(from.stage, from.time)
  require leads(graph, from, to), could_reach(graph, to, goal)
  claim walk.has_passed(to.stage, to.time)

  if walk.times_at(from.stage).first_where(time => time.is_at_or_before(from.time)) is some(early)
      and graph.connections_from(from.stage)
          .first_where(c => c.to == to.stage and from.time.advance(c.step) == to.time)
        is some(connection)
      and early.advance(connection.step) is some(arrival) {
    sooner = Place { stage: to.stage, time: arrival }
    prove walk.has_visited(from.stage, early) and sooner.meets(to)
    leads_further(graph, origin, Place { stage: from.stage, time: early }, sooner)
    paths.reaches_by_staying(graph, sooner, to)

    // `to` is on a way from the origin to the goal, so the walk didn't leave its stage out.
    prove stages.has(to.stage)
    prove walk.has_found(to.stage, arrival)
  }
}

proof fn walk_foretells<T: Timestamp>(
  graph: Graph<T>,
  stages: Set<Size>,
  origin: Place<T>,
  target: Size,
  walk: Walk<T>,
) {
  require comes_from(graph, origin, walk), is_finished(graph, stages, walk)
  claim foretells(graph, stages, origin, target, walk.times_at(target))

  prove every time: T {
    if keeps_to(graph, stages, origin, Place { stage: target, time }) {
      walk.has_passed(target, time) == could_reach(graph, origin, Place { stage: target, time })
    }
  } by {
    goal = Place { stage: target, time }
    if keeps_to(graph, stages, origin, goal) {
      if walk.times_at(target).first_where(visit => visit.is_at_or_before(time)) is some(visit) {
        paths.reaches_by_staying(graph, Place { stage: target, time: visit }, goal)
      } else {
        prove every from: Place<T> {
          every to: Place<T> {
            if walk.has_passed(from.stage, from.time)
                and leads(graph, from, to)
                and could_reach(graph, to, goal) {
              walk.has_passed(to.stage, to.time)
            }
          }
        } by {
          passes_next_place(graph, stages, origin, goal, walk, from, to)
        }

        paths.dead_end_never_reaches(graph, goal, place => walk.has_passed(place.stage, place.time))
      }
    }
  }
}
