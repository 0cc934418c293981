import /tests/support/graphs { graph_of, link }

fn update(
  edit frontiers: Frontiers<Int>,
  graph: Graph<Int>,
  updates: [(Size, Int, Int)],
) -> List<Size> {
  changed =
    frontiers.apply(graph, updates.map(((stage, time, delta)) => Update { stage, time, delta }))
  moved_stages(changed).keys().sorted()
}

test "the quickest path sets the frontier" {
  (graph, _) = graph_of<Int>(4, [link(0, 1, 1), link(0, 2, 5), link(1, 3, 9), link(2, 3, 2)])
  var frontiers = Frontiers<Int>.new(4)
  expect update(edit frontiers, graph, [(0, 10, 1)]) == [0, 1, 2, 3]
  expect frontiers.earliest(3) == [17]
  expect frontiers.covers(3, 17) and not frontiers.covers(3, 16)

  expect update(edit frontiers, graph, [(0, 10, -1), (1, 11, 1)]) == [0, 2, 3]
  expect frontiers.earliest(3) == [20] and frontiers.earliest(2).is_empty()
}

test "a loop empties when its last work goes" {
  (graph, _) = graph_of<Int>(3, [link(0, 1, 0), link(1, 0, 1), link(1, 1, 2), link(1, 2, 0)])
  var frontiers = Frontiers<Int>.new(3)
  _ = update(edit frontiers, graph, [(0, 0, 1)])
  expect update(edit frontiers, graph, [(0, 0, -1)]) == [0, 1, 2]
  expect frontiers.earliest(each(0..3)).is_empty()
}

test "a loop jumps to its next work, without going round until it gets there" {
  (graph, _) = graph_of<Int>(2, [link(0, 1, 0), link(1, 0, 1)])
  var frontiers = Frontiers<Int>.new(2)
  _ = update(edit frontiers, graph, [(0, 0, 1), (1, 1 << 60, 1)])
  _ = update(edit frontiers, graph, [(0, 0, -1)])
  expect frontiers.earliest(1) == [1 << 60] and frontiers.earliest(0) == [(1 << 60) + 1]
}

test "work that moves along a pipeline doesn't disturb the stages ahead of it" {
  (graph, _) = graph_of<Int>(4, [link(0, 1, 0), link(1, 2, 0), link(2, 3, 0)])
  var frontiers = Frontiers<Int>.new(4)
  _ = update(edit frontiers, graph, [(0, 5, 1)])
  expect update(edit frontiers, graph, [(0, 5, -1), (2, 5, 1)]) == [0, 1]
}
