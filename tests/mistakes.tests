// What happens when a user breaks the package's assumptions.

import progress { Graph, StalledLoop, Tracker, created }
import sim
import tasks
import ./pairs { Pair, pair }

test "tracking won't start if work can reach a loop with no delay" {
  var graph = Graph<Int>.new()
  [input, a, b, c] = ["input", "a", "b", "c"].map(name => graph.add_stage(name)) else panic("four")
  graph.connect(input, a, 1)
  graph.connect(a, b, 0)
  graph.connect(b, c, 0)
  graph.connect(c, a, 1)
  expect Tracker.start(graph, [created(input, 0)]) succeeds

  graph.connect(c, a, 0)
  _ = Tracker.start(graph, [created(input, 0)]) catch StalledLoop(stalled) {
    expect stalled.stages == [a, b, c]
    expect "{stalled}" == "the loop through stages [1, 2, 3] doesn't advance time"
    return
  }

  panic("tracking started")
}

test "nor if a stage leads straight back to itself with no delay" {
  var graph = Graph<Int>.new()
  stage = graph.add_stage("stage")
  graph.connect(stage, stage, 0)
  expect Tracker.start(graph, [created(stage, 0)]) fails StalledLoop { stages: [stage] }
}

test "a connection that turns time back is a panic, and not an endless loop" {
  sim.allow_panics(1)
  var graph = Graph<Pair>.new()
  stage = graph.add_stage("stage")
  graph.connect(stage, stage, :add(1, -1))
  expect tasks.isolated(() => Tracker.start(graph, [
    created(stage, pair(0, 0)),
  ])) fails tasks.StopReport { .. }
}
