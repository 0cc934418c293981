// Adding many stages, and adding one to a tracker with much work.

import progress { Graph, NewConnection, Tracker, created }
import ../support/graphs { a_to_b, lone_stage, stalled_stages }
import ../support/pairs { Pair, early }
import ../support/shapes { by_x }

test "100,000 stages are added one after another" {
  var graph = Graph<Int>.new()
  var last = graph.add_stage("A")
  var tracker = Tracker.start(graph, [created(last, 0)])
  for _ in 0..100_000 { last = tracker.add_stage("", [:from(last, 1)]) }
  expect tracker.frontier(last) == [100_000]
}

test "adding a probe doesn't go through its source's work or other connections" {
  (graph, source, _) = a_to_b(0)
  var tracker = Tracker.start(graph, List.filled_by(100_000, time => created(source, time)))
  for delay in 0..100_000 {
    probe = tracker.add_stage("", [:from(source, delay)])
    expect tracker.frontier(probe) == [delay]
  }
}

test "a probe doesn't search a long pipeline with no delays, and a stage that closes it does" {
  var graph = Graph<Int>.new()
  first = graph.add_stage("first")
  var tracker = Tracker.start(graph, [created(first, 0)]), last = first
  for _ in 1..50_000 { last = tracker.add_stage("", [:from(last, 0)]) }
  for _ in 0..50_000 {
    _ = tracker.add_stage("probe", [:from(first, 0), :to_itself(1)])
  }

  expect stalled_stages(tracker, [:to(first, 0), :from(last, 0)])
    == List.filled_by(50_000, index => index) + [100_000]
}

test "a probe on a wide frontier has a slow connection and a quick one, in either order" {
  var (tracker, a) = lone_stage(early(5000))
  connections: List<NewConnection<Pair>> = [:from(a, :add(5000, 5000)), :from(a, :add(0, 0))]
  probe = tracker.add_stage("probe", each(connections, connections.reversed()))
  expect by_x(tracker.frontier(probe)) == early(5000)
}
