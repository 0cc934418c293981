// How to tell whether work could reach a goal, without listing every path.

part of paths

pub proof fn reaches_by_staying<T: Timestamp>(graph: Graph<T>, from: Place<T>, goal: Place<T>) {
  claim if from.meets(goal) { could_reach(graph, from, goal) }

  stay = Route { places: [from] }
  prove if from.meets(goal) { gets_to(graph, stay.places, from, goal) }
}

pub proof fn reaches_by_way_of<T: Timestamp>(
  graph: Graph<T>,
  from: Place<T>,
  next: Place<T>,
  goal: Place<T>,
) {
  require leads(graph, from, next)
  claim if could_reach(graph, next, goal) { could_reach(graph, from, goal) }

  prove every route: Route<T> {
    if gets_to(graph, route.places, next, goal) { could_reach(graph, from, goal) }
  } by {
    longer = Route { places: [from] + route.places }
    prove gets_to(graph, longer.places, from, goal)
  }
}

pub proof fn reaches_by_way_of_any<T: Timestamp>(graph: Graph<T>, from: Place<T>, goal: Place<T>) {
  claim every next: Place<T> {
    if leads(graph, from, next) and could_reach(graph, next, goal) {
      could_reach(graph, from, goal)
    }
  } by {
    reaches_by_way_of(graph, from, next, goal)
  }
}

pub proof fn reaches_along<T: Timestamp>(graph: Graph<T>, places: [Place<T>], goal: Place<T>) {
  require is_path(graph, places), could_reach(graph, places[places.size - 1], goal)
  decreases places.size
  claim could_reach(graph, places[0], goal)

  if places.size > 1 {
    reaches_along(graph, places[1..], goal)
    reaches_by_way_of(graph, places[0], places[1], goal)
  }
}

// Earlier work can take the same connections, and stays ahead all the way.
proof fn earlier_follows_path<T: Timestamp>(
  graph: Graph<T>,
  places: [Place<T>],
  early: Place<T>,
  goal: Place<T>,
) {
  require is_partial_order<T>(), preserves_order(graph)
  require is_path(graph, places), early.meets(places[0]), places[places.size - 1].meets(goal)
  decreases places.size
  claim could_reach(graph, early, goal)

  reaches_by_staying(graph, early, goal)
  if places.size > 1 {
    if graph.connections_from(early.stage).first_where(
      c => c.to == places[1].stage and places[0].time.advance(c.step) == places[1].time
    ) is some(connection) and early.time.advance(connection.step) is some(time) {
      next = Place { stage: connection.to, time }
      earlier_follows_path(graph, places[1..], next, goal)
      reaches_by_way_of(graph, early, next, goal)
    }
  }
}

pub proof fn earlier_reaches_too<T: Timestamp>(graph: Graph<T>, goal: Place<T>) {
  require is_partial_order<T>(), preserves_order(graph)
  claim every early: Place<T> {
    every late: Place<T> {
      if early.meets(late) and could_reach(graph, late, goal) { could_reach(graph, early, goal) }
    }
  } by {
    prove every route: Route<T> {
      if gets_to(graph, route.places, late, goal) { could_reach(graph, early, goal) }
    } by {
      earlier_follows_path(graph, route.places, early, goal)
    }
  }
}

pub proof fn time_only_rises<T: Timestamp>(graph: Graph<T>, places: [Place<T>]) {
  require is_partial_order<T>(), never_turns_back(graph), is_path(graph, places)
  claim places[0].time.is_at_or_before(places[places.size - 1].time)

  if places.size > 1 { time_only_rises(graph, places[..places.size - 1]) }
}

pub proof fn later_than_goal_is_too_late<T: Timestamp>(graph: Graph<T>, goal: Place<T>) {
  require is_partial_order<T>(), never_turns_back(graph)
  claim every from: Place<T> {
    if could_reach(graph, from, goal) { from.time.is_at_or_before(goal.time) }
  } by {
    prove every route: Route<T> {
      if gets_to(graph, route.places, from, goal) { from.time.is_at_or_before(goal.time) }
    } by {
      time_only_rises(graph, route.places)
    }
  }
}

// Whether no place in a region is at the goal, and each way out of it is known to be no use.
pub spec fn is_dead_end<T: Timestamp>(
  graph: Graph<T>,
  goal: Place<T>,
  is_inside: fn(Place<T>) -> Bool,
) -> Bool {
  every from: Place<T> {
    if is_inside(from) {
      not from.meets(goal) and every to: Place<T> {
        if leads(graph, from, to) and could_reach(graph, to, goal) { is_inside(to) }
      }
    }
  }
}

proof fn path_avoids_dead_end<T: Timestamp>(
  graph: Graph<T>,
  places: [Place<T>],
  goal: Place<T>,
  is_inside: fn(Place<T>) -> Bool,
) {
  require is_dead_end(graph, goal, is_inside)
  require is_path(graph, places), places[places.size - 1].meets(goal)
  decreases places.size
  claim not is_inside(places[0])

  if places.size > 1 { path_avoids_dead_end(graph, places[1..], goal, is_inside) }
}

pub proof fn dead_end_never_reaches<T: Timestamp>(
  graph: Graph<T>,
  goal: Place<T>,
  is_inside: fn(Place<T>) -> Bool,
) {
  require is_dead_end(graph, goal, is_inside)
  claim every from: Place<T> {
    if is_inside(from) { not could_reach(graph, from, goal) }
  } by {
    prove every route: Route<T> { not gets_to(graph, route.places, from, goal) } by {
      if gets_to(graph, route.places, from, goal) {
        path_avoids_dead_end(graph, route.places, goal, is_inside)
      }
    }
  }
}

pub proof fn no_way_back<T: Timestamp>(graph: Graph<T>, places: [Place<T>], place: Place<T>) {
  require loops_advance(graph), is_path(graph, places), places.has(place)
  claim not leads(graph, place, places[0])

  if places.find(place) is some(at) and leads(graph, place, places[0]) {
    circle = Route { places: places[..at + 1] + [places[0]] }
    prove is_path(graph, circle.places)
  }
}
