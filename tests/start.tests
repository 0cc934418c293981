import progress { Graph, Refusal, Tracker, Work, consumed, created }
import ./support/pairs { Pair, pair }

test "work holds back its own stage and those after it, and no others" {
  var graph = Graph<Int>.new()
  source = graph.add_stage("source")
  gate = graph.add_stage("gate")
  probe = graph.add_stage("probe")
  graph.connect(source, gate, 1)
  graph.connect(gate, probe, 3)

  tracker = Tracker.start(graph, [created(gate, 10, 2)])
  expect tracker.frontier(source).is_empty() and tracker.is_complete(source, Int.max_value())
  expect tracker.is_complete(gate, 9) and not tracker.is_complete(gate, 10)
  expect tracker.is_complete(probe, 12) and not tracker.is_complete(probe, 13)
  expect tracker.count(gate, 10) == 2 and tracker.count(probe, 13) == 0
  expect tracker.work_at(gate) == [Work { stage: gate, time: 10, count: 2 }]
}

test "a frontier has each of several times that can't be compared" {
  var graph = Graph<Pair>.new()
  fork = graph.add_stage("fork")
  join = graph.add_stage("join")
  graph.connect(fork, join, :add(2, 0))
  graph.connect(fork, join, :add(0, 2))
  graph.connect(fork, join, :add(2, 1))

  tracker = Tracker.start(graph, [created(fork, pair(0, 0))])
  expect tracker.frontier(join).sorted_by(time => time.x) == [pair(0, 2), pair(2, 0)]
  expect tracker.is_complete(join, pair(1, 1)) and not tracker.is_complete(join, pair(0, 5))
}

test "an empty graph can be tracked" {
  expect Tracker.start(Graph<Int>.new(), []).graph.stages().is_empty()
}

test "tracking can't start with a negative count" {
  var graph = Graph<Int>.new()
  stage = graph.add_stage("stage")
  expect Tracker.start(graph, [created(stage, 0), consumed(stage, 1)]) fails Refusal {
    position: 1,
    reason: :negative_count,
  }
}
