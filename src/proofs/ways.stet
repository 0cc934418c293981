// Why a search of the old graph finds a stalled loop through a new stage just if there is one.

part of loops

spec fn is_way_from<T: Timestamp>(
  graph: Graph<T>,
  starts: [Size],
  time: T,
  stages: [Stage],
) -> Bool {
  (stages.is_empty() or starts.has(stages[0].index)) and every i in 1..stages.size {
    keeps_time(graph, stages[i - 1].index, stages[i].index, time)
  }
}

spec fn is_way<T: Timestamp>(
  graph: Graph<T>,
  starts: [Size],
  ends: Set<Size>,
  time: T,
  stages: [Stage],
) -> Bool {
  stages.size > 0
    and ends.has(stages[stages.size - 1].index)
    and is_way_from(graph, starts, time, stages)
}

spec fn has_no_way<T: Timestamp>(
  graph: Graph<T>,
  starts: [Size],
  ends: Set<Size>,
  time: T,
) -> Bool {
  every way: Way { not is_way(graph, starts, ends, time, way.stages) }
}

spec fn is_pending(pending: [Branch], stage: Size) -> Bool {
  any branch in pending { branch.stage == stage }
}

// Whether each branch could follow its part of the way. The deepest are tried first, so that part
// is still there when its turn comes.
spec fn branch_off<T: Timestamp>(
  graph: Graph<T>,
  starts: [Size],
  time: T,
  way: [Stage],
  pending: [Branch],
) -> Bool {
  (every j in 0..pending.size {
    every i in 0..j { pending[i].depth <= pending[j].depth }
  })
    and every branch in pending {
      branch.stage < graph.outgoing.size
        and branch.depth <= way.size
        and if branch.depth == 0 {
          starts.has(branch.stage)
        } else {
          keeps_time(graph, way[branch.depth - 1].index, branch.stage, time)
        }
    }
}

proof fn dead_end_has_no_way<T: Timestamp>(
  graph: Graph<T>,
  starts: [Size],
  ends: Set<Size>,
  time: T,
  seen: Set<Size>,
) {
  require every stage in starts { seen.has(stage) }
  require every stage in seen {
    not ends.has(stage) and every next: Size {
      if keeps_time(graph, stage, next, time) { seen.has(next) }
    }
  }

  claim has_no_way(graph, starts, ends, time)

  prove every way: Way { not is_way(graph, starts, ends, time, way.stages) } by {
    if is_way(graph, starts, ends, time, way.stages) {
      prove every i in 0..way.stages.size { seen.has(way.stages[i].index) }
    }
  }
}

spec fn would_keep_time<T: Timestamp>(
  connections: [NewConnection<T>],
  added: Size,
  from: Size,
  to: Size,
  time: T,
) -> Bool {
  any connection in connections {
    carries(connection, added, Place { stage: from, time }, Place { stage: to, time })
  }
}

// Whether these are just the stages that `time` would go to unchanged from the new stage, and those
// that it would come back from.
spec fn are_ways_out_and_in<T: Timestamp>(
  connections: [NewConnection<T>],
  added: Size,
  time: T,
  starts: [Size],
  ends: Set<Size>,
) -> Bool {
  not starts.has(added) and every stage: Size {
    starts.has(stage) == would_keep_time(connections, added, added, stage, time)
      and ends.has(stage) == would_keep_time(connections, added, stage, added, time)
  }
}

proof fn keeps_time_in_larger<T: Timestamp>(
  larger: Graph<T>,
  graph: Graph<T>,
  connections: [NewConnection<T>],
  time: T,
) {
  spec added = graph.outgoing.size

  require larger.extends(graph, connections)

  claim every from: Size {
    every to: Size {
      keeps_time(larger, from, to, time)
        == if from == added or to == added {
          would_keep_time(connections, added, from, to, time)
        } else {
          keeps_time(graph, from, to, time)
        }
    }
  } by {
    paths.leads_in_larger(
      larger,
      graph,
      connections,
      Place { stage: from, time },
      Place { stage: to, time },
    )
  }
}

// The part of a loop before it first comes to the new stage would be a way through the old graph.
proof fn no_way_means_no_loop<T: Timestamp>(
  graph: Graph<T>,
  connections: [NewConnection<T>],
  time: T,
  starts: [Size],
  ends: Set<Size>,
) {
  spec added = graph.outgoing.size

  require are_ways_out_and_in(connections, added, time, starts, ends)
  require has_no_way(graph, starts, ends, time)

  claim would_never_stall(graph, connections, time)

  prove every larger: Graph<T> {
    every way: Way {
      if larger.extends(graph, connections) and way.stages.last()?.index == added {
        not stalls(larger, way.stages, time)
      }
    }
  } by {
    keeps_time_in_larger(larger, graph, connections, time)
    if stalls(larger, way.stages, time)
        and way.stages.find_where(stage => stage.index == added) is some(at) {
      before = Way { stages: way.stages[..at] }
      prove is_way_from(graph, starts, time, before.stages)
    }
  }
}
