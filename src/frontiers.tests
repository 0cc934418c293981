// Each connection is its source, its target and its delay.
fn graph_of(stage_count: Size, connections: [(Int, Int, Int)]) -> Graph<Int> {
  var graph = Graph<Int>.new()
  stages = List.filled_by(stage_count, index => graph.add_stage("{index}"))
  for (from, to, delay) in connections { graph.connect(stages[from], stages[to], delay) }
  graph
}

fn update(
  edit frontiers: Frontiers<Int>,
  graph: Graph<Int>,
  updates: [(Size, Int, Int)],
) -> List<Size> {
  changed =
    frontiers.apply(graph, updates.map(((stage, time, delta)) => Update { stage, time, delta }))
  moved_stages(changed).keys().sorted()
}

test "the quickest path sets the frontier" {
  graph = graph_of(4, [(0, 1, 1), (0, 2, 5), (1, 3, 9), (2, 3, 2)])
  var frontiers = Frontiers<Int>.new(4)
  expect update(edit frontiers, graph, [(0, 10, 1)]) == [0, 1, 2, 3]
  expect frontiers.earliest(3) == [17]
  expect frontiers.covers(3, 17) and not frontiers.covers(3, 16)

  expect update(edit frontiers, graph, [(0, 10, -1), (1, 11, 1)]) == [0, 2, 3]
  expect frontiers.earliest(3) == [20] and frontiers.earliest(2).is_empty()
}

test "a loop empties when its last work goes" {
  graph = graph_of(3, [(0, 1, 0), (1, 0, 1), (1, 1, 2), (1, 2, 0)])
  var frontiers = Frontiers<Int>.new(3)
  _ = update(edit frontiers, graph, [(0, 0, 1)])
  expect update(edit frontiers, graph, [(0, 0, -1)]) == [0, 1, 2]
  expect frontiers.earliest(each(0..3)).is_empty()
}

test "a loop jumps to its next work, without going round until it gets there" {
  graph = graph_of(2, [(0, 1, 0), (1, 0, 1)])
  var frontiers = Frontiers<Int>.new(2)
  _ = update(edit frontiers, graph, [(0, 0, 1), (1, 1 << 60, 1)])
  _ = update(edit frontiers, graph, [(0, 0, -1)])
  expect frontiers.earliest(1) == [1 << 60] and frontiers.earliest(0) == [(1 << 60) + 1]
}

test "work that moves along a pipeline doesn't disturb the stages ahead of it" {
  graph = graph_of(4, [(0, 1, 0), (1, 2, 0), (2, 3, 0)])
  var frontiers = Frontiers<Int>.new(4)
  _ = update(edit frontiers, graph, [(0, 5, 1)])
  expect update(edit frontiers, graph, [(0, 5, -1), (2, 5, 1)]) == [0, 1]
}
