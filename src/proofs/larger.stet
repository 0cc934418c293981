// How the paths of a graph compare with those that it has once it's gained a stage.

part of paths

// Whether one of a new stage's connections takes work from one place to the other.
pub spec fn carries<T: Timestamp>(
  connection: NewConnection<T>,
  added: Size,
  from: Place<T>,
  to: Place<T>,
) -> Bool {
  connection.source(added) == from.stage
    and connection.target(added) == to.stage
    and from.time.advance(connection.step()) == to.time
}

pub proof fn given_connections_carry<T: Timestamp>(
  connections: [NewConnection<T>],
  added: Size,
  from: Place<T>,
  to: Place<T>,
) {
  claim given_from(connections, added, from.stage)
      .count(given => given.to == to.stage and from.time.advance(given.step) == to.time)
    == connections.count(connection => carries(connection, added, from, to))

  if connections.size > 0 {
    given_connections_carry(connections[..connections.size - 1], added, from, to)
  }
}

pub proof fn leads_in_larger<T: Timestamp>(
  larger: Graph<T>,
  graph: Graph<T>,
  connections: [NewConnection<T>],
  from: Place<T>,
  to: Place<T>,
) {
  require larger.extends(graph, connections)
  claim leads(larger, from, to)
    == (leads(graph, from, to)
      or any connection in connections { carries(connection, graph.outgoing.size, from, to) })

  given_connections_carry(connections, graph.outgoing.size, from, to)
}

pub proof fn old_paths_stay<T: Timestamp>(
  larger: Graph<T>,
  graph: Graph<T>,
  connections: [NewConnection<T>],
) {
  require larger.extends(graph, connections)
  claim every from: Place<T> {
    every to: Place<T> {
      if leads(graph, from, to) { leads(larger, from, to) }
    }
  }
}

pub proof fn smaller_meets_assumptions<T: Timestamp>(
  larger: Graph<T>,
  graph: Graph<T>,
  connections: [NewConnection<T>],
) {
  require larger.extends(graph, connections), meets_all_assumptions(larger)
  claim meets_all_assumptions(graph)

  old_paths_stay(larger, graph, connections)
}

pub proof fn arrives_in_larger<T: Timestamp>(
  larger: Graph<T>,
  graph: Graph<T>,
  connections: [NewConnection<T>],
  held: Held<T>,
  goal: Place<T>,
) {
  require larger.extends(graph, connections), could_arrive(graph, held, goal.stage, goal.time)
  claim could_arrive(larger, held, goal.stage, goal.time)
}
