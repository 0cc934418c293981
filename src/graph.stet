// The stages, and the connections between them.

import ./timestamp { Timestamp }

// Stages are numbered from 0 in the order that they were added, so a caller can keep its own data
// about them in a list. Use a Stage only with the graph that it came from.
pub type Stage { pub readonly index: Size }

Stage is Equal

pub data Connection<T: Timestamp> { to: Size, step: T.Step }

// One of the connections of a stage that's being added to a running tracker.
pub type NewConnection<T: Timestamp> = from(Stage, T.Step) | to(Stage, T.Step) | to_itself(T.Step)

pub type Graph<T: Timestamp> {
  names: List<Text>,
  internal readonly outgoing: List<List<Connection<T>>>,
  internal readonly sources: List<List<Size>>,  // The stages with a connection to each one.
}
  claim every connections in @outgoing {
    every connection in connections { connection.to < @outgoing.size }
  }
  claim @names.size == @outgoing.size and @sources.size == @outgoing.size
  claim every to, sources in @sources {
    every from: Size { sources.has(from) == connects(@outgoing, from, to) }
  }

pub fn Graph.new() -> Graph<T> {
  claim result.outgoing.is_empty()

  Graph { names: [], outgoing: [], sources: [] }
}

// The name is only for reports, and needn't be unique.
pub fn Graph.add_stage(edit self, take name: Text) -> Stage {
  claim result.index == old @outgoing.size and @outgoing.size == result.index + 1
  claim every other: Size {
    identical(@connections_from(other), (old self).connections_from(other))
  }

  stage = Stage { index: @outgoing.size }
  @names.push(name)
  @outgoing.push([])
  @sources.push([])
  stage
}

// Lets work at `from` lead to work at `to`, at a time that's advanced by `step`. Two stages may
// have several connections, and a stage may have one to itself. Every loop has to strictly
// advance time.
pub fn Graph.connect(edit self, from: Stage, to: Stage, take step: T.Step) {
  require @has(from), @has(to)
  claim @outgoing.size == old @outgoing.size
  claim every stage: Size {
    identical(
      @connections_from(stage),
      (old self).connections_from(stage)
        + if stage == from.index { [Connection<T> { to: to.index, step: old step }] } else { [] },
    )
  }

  @outgoing[from.index].push(Connection { to: to.index, step })
  @sources[to.index].push(from.index)
}

internal fn Graph.add_connected_stage(
  edit self,
  take name: Text,
  connections: [NewConnection<T>],
) -> Stage {
  proved require @has_ends_of(connections)
  claim never panics
  claim terminates
  claim result.index == old @outgoing.size and @extends(old self, connections)

  added = @add_stage(name)
  for done, connection in connections {
    invariant @extends(old self, connections[..done])

    match connection {
      :from(source, step) => @connect(source, added, step)
      :to(target, step) => @connect(added, target, step)
      :to_itself(step) => @connect(added, added, step)
    }
  }

  added
}

// Whether the stages that these connections name are all in the graph.
internal fn Graph.has_ends_of(self, connections: [NewConnection<T>]) -> Bool {
  claim result == are_within(connections, @outgoing.size)

  connections.all(connection => {
    match connection {
      :from(stage, _) | :to(stage, _) => @has(stage)
      :to_itself(_) => true
    }
  })
}

pub fn Graph.has(self, stage: Stage) -> Bool { stage.index < @outgoing.size }

pub fn Graph.stages(self) -> List<Stage> {
  List.filled_by(@outgoing.size, index => stage_at(index))
}

pub fn Graph.name_of(self, stage: Stage) -> Str {
  require @has(stage)

  @names[stage.index]
}

internal fn stage_at(index: Size) -> Stage { Stage { index } }

// Returns when work that enters the connection at `time` comes out, if it ever does.
internal fn Connection.arrival(self, time: T) -> T? {
  arrival = try time.advance(@step)

  // Carrying on could give wrong answers, or follow a loop back in time forever.
  if not time.is_at_or_before(arrival) { panic("a connection turned time back") }
  arrival
}

internal fn Connection.arrivals(self, times: [T]) -> List<T> {
  claim never panics except [Connection.arrival]
  claim terminates
  claim every time: T {
    result.has(time) == any first in times { first.advance(@step) == time }
  }

  claim every time: T {
    result.count_of(time) == times.count(first => first.advance(@step) == time)
  }

  times.filter_map(time => @arrival(time))
}

internal spec fn Graph.connections_from(self, stage: Int) -> [Connection<T>] {
  if 0 <= stage < @outgoing.size { @outgoing[stage] } else { [] }
}

// Whether this is `before` with one more stage, and no more connections than these.
internal spec fn Graph.extends(self, before: Graph<T>, connections: [NewConnection<T>]) -> Bool {
  added = before.outgoing.size
  @outgoing.size == added + 1 and every stage: Size {
    identical(
      @connections_from(stage),
      before.connections_from(stage) + given_from(connections, added, stage),
    )
  }
}

internal spec fn are_within<T: Timestamp>(
  connections: [NewConnection<T>],
  stage_count: Int,
) -> Bool {
  every connection in connections {
    match connection {
      :from(stage, _) | :to(stage, _) => stage.index < stage_count
      :to_itself(_) => true
    }
  }
}

// Those of a new stage's connections that leave `stage`, in order.
internal spec fn given_from<T: Timestamp>(
  connections: [NewConnection<T>],
  added: Size,
  stage: Size,
) -> [Connection<T>] {
  last = connections.last() else return []
  given_from(connections[..connections.size - 1], added, stage)
    + if last.source(added) == stage {
      [Connection<T> { to: last.target(added), step: last.step() }]
    } else {
      []
    }
}

internal spec fn NewConnection.source(self, added: Size) -> Size {
  if self is :from(stage, _) { stage.index } else { added }
}

internal spec fn NewConnection.target(self, added: Size) -> Size {
  if self is :to(stage, _) { stage.index } else { added }
}

internal spec fn NewConnection.step(self) -> T.Step {
  match self {
    :from(_, step) | :to(_, step) | :to_itself(step) => step
  }
}

internal spec fn connects<T: Timestamp>(
  outgoing: [List<Connection<T>>],
  from: Int,
  to: Int,
) -> Bool {
  0 <= from < outgoing.size and any connection in outgoing[from] { connection.to == to }
}
