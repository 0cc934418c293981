// Why the arrivals are just the reasons that a new stage has from its neighbors' frontiers.

part of frontiers

// How many times in the frontiers this connection would bring to a new stage at `time`.
spec fn Frontiers.brought_by(self, connection: NewConnection<T>, time: T) -> Int {
  claim result >= 0

  :from(source, step) = connection else return 0
  @at(source.index).count(first => first.advance(step) == time)
}

proof fn carried_from_stage<T: Timestamp>(
  times: [T],
  stage: Size,
  connection: NewConnection<T>,
  added: Size,
  to: Place<T>,
) {
  claim at_stage(times, stage).count(from => carries(connection, added, from, to))
    == if connection.source(added) == stage and connection.target(added) == to.stage {
      times.count(first => first.advance(connection.step()) == to.time)
    } else {
      0
    }

  if times.size > 0 {
    carried_from_stage(times[..times.size - 1], stage, connection, added, to)
  }
}

proof fn carried_from_frontiers<T: Timestamp>(
  frontiers: Frontiers<T>,
  count: Size,
  connection: NewConnection<T>,
  added: Size,
  to: Place<T>,
) {
  require count <= added
  claim frontiers.frontier_places(count).count(from => carries(connection, added, from, to))
    == if connection.source(added) < count and to.stage == added {
      frontiers.brought_by(connection, to.time)
    } else {
      0
    }

  if count > 0 {
    carried_from_frontiers(frontiers, count - 1, connection, added, to)
    carried_from_stage(frontiers.at(count - 1), count - 1, connection, added, to)
  }
}

// The reasons that a place gets from these times by a new stage's connections.
spec fn carried<T: Timestamp>(
  connections: [NewConnection<T>],
  added: Size,
  told: [Place<T>],
  to: Place<T>,
) -> Int {
  told.sum(from => connections.count(connection => carries(connection, added, from, to)))
}

proof fn carried_by_last<T: Timestamp>(
  connections: [NewConnection<T>],
  added: Size,
  told: [Place<T>],
  to: Place<T>,
) {
  claim carried(connections, added, told, to)
    == if connections.last() is some(last) {
      carried(connections[..connections.size - 1], added, told, to)
        + told.count(from => carries(last, added, from, to))
    } else {
      0
    }

  if told.size > 0 {
    carried_by_last(connections, added, told[..told.size - 1], to)
  }
}

proof fn carried_is_brought<T: Timestamp>(
  frontiers: Frontiers<T>,
  connections: [NewConnection<T>],
  to: Place<T>,
) {
  spec added = frontiers.reasons.size

  claim carried(connections, added, frontiers.frontier_places(added), to)
    == if to.stage == added { frontiers.arrival_count(connections, to.time) } else { 0 }

  carried_by_last(connections, added, frontiers.frontier_places(added), to)
  if connections.last() is some(last) {
    carried_is_brought(frontiers, connections[..connections.size - 1], to)
    carried_from_frontiers(frontiers, added, last, added, to)
  }
}

proof fn received_in_larger<T: Timestamp>(
  larger: Graph<T>,
  graph: Graph<T>,
  connections: [NewConnection<T>],
  told: [Place<T>],
  to: Place<T>,
) {
  require larger.extends(graph, connections)
  claim received(larger, told, to)
    == received(graph, told, to) + carried(connections, graph.outgoing.size, told, to)

  if told.last() is some(from) {
    received_in_larger(larger, graph, connections, told[..told.size - 1], to)
    paths.given_connections_carry(connections, graph.outgoing.size, from, to)
  }
}

// Until it has counted its arrivals, the new stage is short of just that many reasons.
pub proof fn reasons_in_larger<T: Timestamp>(
  frontiers: Frontiers<T>,
  larger: Graph<T>,
  graph: Graph<T>,
  connections: [NewConnection<T>],
) {
  require larger.extends(graph, connections), frontiers.stage_count() == graph.outgoing.size
  claim every s: Size {
    every t: T {
      frontiers.own_reasons(larger, s, t)
        == if s == graph.outgoing.size {
          -frontiers.arrival_count(connections, t)
        } else {
          frontiers.own_reasons(graph, s, t)
        }
    }
  } by {
    place = Place { stage: s, time: t }
    told = frontiers.frontier_places(frontiers.stage_count())
    received_in_larger(larger, graph, connections, told, place)
    carried_is_brought(frontiers, connections, place)
    received_means_led(graph, told, place)
  }
}

// A stage with no reasons gives none to its neighbors.
proof fn empty_stage_changes_nothing<T: Timestamp>(
  after: Frontiers<T>,
  before: Frontiers<T>,
  graph: Graph<T>,
) {
  require every place: Place<T> {
    after.count_at(place) == before.count_at(place)
      and after.listings(place) == before.listings(place)
  }

  claim every s: Size {
    every t: T {
      after.own_reasons(graph, s, t) == before.own_reasons(graph, s, t)
    }
  }

  now = after.frontier_places(after.stage_count())
  was = before.frontier_places(before.stage_count())
  prove every place: Place<T> { now.count_of(place) == was.count_of(place) }
  prove every s: Size {
    every t: T {
      after.own_reasons(graph, s, t) == before.own_reasons(graph, s, t)
    }
  } by {
    permutation_sum(now, was, from => ways(graph, from, Place { stage: s, time: t }))
  }
}

// What would feed the new stage does, once the graph has it.
pub proof fn fed_in_larger<T: Timestamp>(
  frontiers: Frontiers<T>,
  larger: Graph<T>,
  graph: Graph<T>,
  connections: [NewConnection<T>],
  time: T,
) {
  spec to = Place { stage: graph.outgoing.size, time }

  require larger.extends(graph, connections), frontiers.would_feed(connections, time)

  claim frontiers.feeds(larger, to)

  if connections.first_where(one => frontiers.brought_by(one, time) > 0)
        is some(:from(source, step))
      and frontiers.at(source.index).first_where(first => first.advance(step) == time)
        is some(first) {
    paths.leads_in_larger(
      larger,
      graph,
      connections,
      Place { stage: source.index, time: first },
      to,
    )
  }
}

proof fn arrivals_add_up<T: Timestamp>(stage: Size, arrivals: [T], updates: [Update<T>]) {
  require updates == arrivals.map(time => Update { stage, time, delta: 1 })
  claim every s: Size {
    every t: T {
      updates.sum(update => update.at(s, t)) == if s == stage { arrivals.count_of(t) } else { 0 }
    }
  }
}
