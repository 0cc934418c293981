// Why a new stage that isn't a shortcut changes nothing that the old stages have been told.

part of tracker

// Whether these are the earliest times that the old frontiers would lead to at a new stage.
spec fn Tracker.would_give(self, connections: [NewConnection<T>], frontier: [T]) -> Bool {
  is_antichain(frontier)
    and (every time in frontier { @frontiers.would_feed(connections, time) })
    and every time: T {
      if @frontiers.would_feed(connections, time) { has_at_or_before(frontier, time) }
    }
}

proof fn earliest_come_first<T: Timestamp>(
  tracker: Tracker<T>,
  connections: [NewConnection<T>],
  frontier: [T],
) {
  require is_partial_order<T>(), tracker.would_give(connections, frontier)
  claim every time: T {
    frontier.has(time) == tracker.would_come_first(connections, time)
  }
}

// One call of `add_stage` that succeeds. `frontier` is what it foresaw for the new stage.
spec data Addition<T: Timestamp> {
  before: Tracker<T>,
  after: Tracker<T>,
  connections: List<NewConnection<T>>,
  frontier: List<T>,
}

spec fn Addition.stage(self) -> Size { @before.graph.outgoing.size }

spec fn Addition.is_checked(self) -> Bool {
  are_within(@connections, @stage())
    and @after.graph.extends(@before.graph, @connections)
    and @after.held.is_same_work_as(@before.held)
    and (not is_partial_order<T>() or @before.would_give(@connections, @frontier))
    and every connection in @connections {
      not is_shortcut(@before.held, @before.frontiers, connection, @frontier)
    }
}

spec fn Addition.is_fair(self) -> Bool {
  @is_checked() and meets_all_assumptions(@after.graph) and meets_all_assumptions(@before.graph)
}

// The frontier that each stage should end up with.
spec fn Addition.foreseen(self, stage: Size) -> [T] {
  if stage == @stage() { @frontier } else { @before.frontiers.at(stage) }
}

spec fn Addition.foresees(self, place: Place<T>) -> Bool {
  has_at_or_before(@foreseen(place.stage), place.time)
}

// One connection takes a foreseen time to one that's kept open, and not to a due reminder.
proof fn foreseen_leads_on<T: Timestamp>(addition: Addition<T>, from: Place<T>, to: Place<T>) {
  spec before = addition.before

  require addition.is_fair(), addition.foreseen(from.stage).has(from.time)
  require leads(addition.after.graph, from, to)

  claim addition.foresees(to) and not stands_alone(before.held, before.frontiers, to)

  paths.leads_in_larger(addition.after.graph, before.graph, addition.connections, from, to)
  if leads(before.graph, from, to) {
    prove before.is_in_frontier(from) and before.frontiers.feeds(before.graph, to)
    prove to.stage < addition.stage()
    frontier_follows_reasons(before.frontiers, before.graph, to)
    if stands_alone(before.held, before.frontiers, to) { alone_means_source(before, to) }
    return
  }

  if addition.connections.first_where(one => carries(one, addition.stage(), from, to))
      is some(connection) {
    match connection {
      :from(_, _) => prove before.frontiers.would_feed(addition.connections, to.time)
      :to(_, _) => prove not is_shortcut(before.held, before.frontiers, connection, addition.frontier)
      :to_itself(_) => prove from.time.is_at_or_before(to.time)
    }
  }
}

proof fn foreseen_after_one_connection<T: Timestamp>(
  addition: Addition<T>,
  from: Place<T>,
  to: Place<T>,
) {
  require addition.is_fair(), addition.foresees(from), leads(addition.after.graph, from, to)
  claim addition.foresees(to)

  if addition.foreseen(from.stage).first_where(time => time.is_at_or_before(from.time))
        is some(early)
      and addition.after.graph.connections_from(from.stage)
          .first_where(c => c.to == to.stage and from.time.advance(c.step) == to.time)
        is some(connection)
      and early.advance(connection.step) is some(arrival) {
    foreseen_leads_on(
      addition,
      Place { stage: from.stage, time: early },
      Place { stage: to.stage, time: arrival },
    )
  }
}

proof fn foreseen_along_path<T: Timestamp>(addition: Addition<T>, places: [Place<T>]) {
  require addition.is_fair(), is_path(addition.after.graph, places), addition.foresees(places[0])
  claim addition.foresees(places[places.size - 1])

  if places.size > 1 {
    foreseen_along_path(addition, places[..places.size - 1])
    foreseen_after_one_connection(addition, places[places.size - 2], places[places.size - 1])
  }
}

proof fn covered_is_foreseen<T: Timestamp>(addition: Addition<T>, place: Place<T>) {
  spec after = addition.after

  require addition.is_fair(), after.covers(place)

  claim addition.foresees(place)

  covered_time_could_arrive(after, place.stage, place.time)
  prove every route: Route<T> {
    if brings_work(after.graph, after.held, route.places, place.stage, place.time) {
      addition.foresees(place)
    }
  } by {
    held_work_is_covered(addition.before, route.places[0])
    foreseen_along_path(addition, route.places)
  }
}

proof fn open_stays_open<T: Timestamp>(addition: Addition<T>, place: Place<T>) {
  spec before = addition.before
  spec after = addition.after

  require addition.is_fair(), before.covers(place)

  claim after.covers(place)

  covered_time_could_arrive(before, place.stage, place.time)
  paths.arrives_in_larger(after.graph, before.graph, addition.connections, before.held, place)
  all_work_is_covered(after)
  arrivals_are_covered(after, before.held, place.stage, place.time)
}

proof fn foreseen_is_covered<T: Timestamp>(addition: Addition<T>, place: Place<T>) {
  spec before = addition.before

  require addition.is_fair(), addition.foresees(place)

  claim addition.after.covers(place)

  if place.stage != addition.stage() {
    // An old stage keeps all the paths that it had.
    open_stays_open(addition, place)
  } else if addition.frontier.first_where(time => time.is_at_or_before(place.time)) is some(time) {
    to = Place { stage: place.stage, time }
    frontiers.fed_in_larger(
      before.frontiers, addition.after.graph, before.graph, addition.connections, time,
    )
    prove every from: Place<T> {
      if before.is_in_frontier(from) and leads(addition.after.graph, from, to) {
        addition.after.covers(to)
      }
    } by {
      open_stays_open(addition, from)
      covered_after_one_connection(addition.after, from, to)
    }
  }
}

proof fn frontier_is_as_foreseen<T: Timestamp>(addition: Addition<T>, stage: Size) {
  require addition.is_fair()
  claim has_same_times(addition.after.frontiers.at(stage), addition.foreseen(stage))

  prove every time: T {
    addition.after.covers(Place { stage, time }) == addition.foresees(Place { stage, time })
  } by {
    if addition.after.covers(Place { stage, time }) {
      covered_is_foreseen(addition, Place { stage, time })
    } else if addition.foresees(Place { stage, time }) {
      foreseen_is_covered(addition, Place { stage, time })
    }
  }

  time_map.same_cover_same_times(addition.after.frontiers.at(stage), addition.foreseen(stage))
}

proof fn same_reminders_are_due<T: Timestamp>(addition: Addition<T>, place: Place<T>) {
  spec before = addition.before
  spec after = addition.after

  require addition.is_fair()

  claim stands_alone(after.held, after.frontiers, place)
    == stands_alone(before.held, before.frontiers, place)

  if before.held.reminders.at(place.stage, place.time) <= 0 { return }
  alone_means_source(before, place)
  alone_means_source(after, place)
  frontier_is_as_foreseen(addition, place.stage)
  prove every from: Place<T> {
    if after.is_in_frontier(from) and leads(after.graph, from, place) {
      not stands_alone(before.held, before.frontiers, place)
    }
  } by {
    frontier_is_as_foreseen(addition, from.stage)
    foreseen_leads_on(addition, from, place)
  }

  prove every from: Place<T> {
    if before.is_in_frontier(from) and leads(before.graph, from, place) {
      after.is_in_frontier(from) and leads(after.graph, from, place)
    }
  } by {
    frontier_is_as_foreseen(addition, from.stage)
  }
}

proof fn old_stages_are_unmoved<T: Timestamp>(addition: Addition<T>) {
  spec before = addition.before
  spec after = addition.after

  require addition.is_checked()

  claim if meets_all_assumptions(after.graph) { meets_all_assumptions(before.graph) } by {
    // Each path of the old graph is one of the larger graph's too.
    paths.smaller_meets_assumptions(after.graph, before.graph, addition.connections)
  }

  claim every stage in 0..addition.stage() {
    if meets_all_assumptions(after.graph) {
      has_same_times(after.frontiers.at(stage), before.frontiers.at(stage))
    }
  } by {
    frontier_is_as_foreseen(addition, stage)
  }

  claim every place: Place<T> {
    if meets_all_assumptions(after.graph) {
      stands_alone(after.held, after.frontiers, place)
        == stands_alone(before.held, before.frontiers, place)
    }
  } by {
    same_reminders_are_due(addition, place)
  }
}
