// Why no stage is refused as a shortcut unless it would really do harm.

part of tracker

// Some work could go by a time in an old frontier and then the new stage, and so reach the goal. It
// can't be work at the goal itself, which would have gone round a loop that stalls.
proof fn work_takes_new_way<T: Timestamp>(
  tracker: Tracker<T>,
  larger: Graph<T>,
  connections: [NewConnection<T>],
  from: Place<T>,
  by_way_of: Place<T>,
  goal: Place<T>,
) {
  require larger.extends(tracker.graph, connections)
  require meets_all_assumptions(larger), meets_all_assumptions(tracker.graph)
  require tracker.is_in_frontier(from),
    leads(larger, from, by_way_of),
    leads(larger, by_way_of, goal)
  claim could_arrive(larger, tracker.held, goal.stage, goal.time)
  claim not reminder_is_due(larger, tracker.held, goal)

  paths.reaches_by_staying(larger, goal, goal)
  paths.reaches_by_way_of(larger, by_way_of, goal, goal)
  covered_time_could_arrive(tracker, from.stage, from.time)
  paths.arrives_in_larger(larger, tracker.graph, connections, tracker.held, from)
  prove every route: Route<T> {
    if brings_work(larger, tracker.held, route.places, from.stage, from.time) {
      could_arrive(larger, tracker.held, goal.stage, goal.time)
        and not reminder_is_due(larger, tracker.held, goal)
    }
  } by {
    work = route.places[0]
    end = route.places[route.places.size - 1]
    prove could_reach(larger, end, goal) by { paths.earlier_reaches_too(larger, goal) }
    paths.reaches_along(larger, route.places, goal)
    if work == goal {
      paths.time_only_rises(larger, route.places)
      paths.no_way_back(larger, route.places + [by_way_of], by_way_of)
    }
  }
}

proof fn shortcut_does_harm<T: Timestamp>(
  tracker: Tracker<T>,
  larger: Graph<T>,
  connections: [NewConnection<T>],
  frontier: [T],
  position: Int,
) {
  spec added = tracker.graph.outgoing.size

  require larger.extends(tracker.graph, connections), meets_all_assumptions(larger)
  require tracker.would_give(connections, frontier), 0 <= position < connections.size
  require is_shortcut(tracker.held, tracker.frontiers, connections[position], frontier)

  claim tracker.would_be_wrong(larger, connections[position].target(added))

  paths.smaller_meets_assumptions(larger, tracker.graph, connections)
  if connections[position] is :to(target, step)
      and frontier.first_where(
        first => first.advance(step) is some(time)
          and not tracker.admits(Place { stage: target.index, time })
      ) is some(first)
      and first.advance(step) is some(time) {
    by_way_of = Place { stage: added, time: first }
    goal = Place { stage: target.index, time }
    paths.leads_in_larger(larger, tracker.graph, connections, by_way_of, goal)
    frontiers.fed_in_larger(tracker.frontiers, larger, tracker.graph, connections, first)
    prove every from: Place<T> {
      if tracker.is_in_frontier(from) and leads(larger, from, by_way_of) {
        could_arrive(larger, tracker.held, goal.stage, time)
          and not reminder_is_due(larger, tracker.held, goal)
      }
    } by {
      work_takes_new_way(tracker, larger, connections, from, by_way_of, goal)
    }

    frontier_is_exact(tracker, goal.stage, time)
    due_is_exact(tracker, goal)
  }
}

proof fn shortcuts_do_harm<T: Timestamp>(
  tracker: Tracker<T>,
  connections: [NewConnection<T>],
  frontier: [T],
) {
  require if is_partial_order<T>() { tracker.would_give(connections, frontier) }
  claim every position in 0..connections.size {
    every larger: Graph<T> {
      if is_shortcut(tracker.held, tracker.frontiers, connections[position], frontier)
          and larger.extends(tracker.graph, connections)
          and meets_all_assumptions(larger) {
        tracker.would_be_wrong(larger, connections[position].target(tracker.graph.outgoing.size))
      }
    }
  } by {
    shortcut_does_harm(tracker, larger, connections, frontier, position)
  }
}
