// Starting and applying batches, with many stages, connections or times.

import progress { Graph, NewConnection, StalledLoop, Timestamp, Tracker, consumed, created }
import random
import ../support/graphs { lone_stage }
import ../support/pairs { Pair, early, late }
import ../support/shapes { Order, Shape, aside, by_x, has_earliest, replacing }

test "times that are created latest first don't exhaust the stack" {
  var graph = Graph<Int>.new()
  stage = graph.add_stage("stage")

  // Each new time goes on top of the last, so the heap is as deep as it is large.
  var tracker = Tracker.start(graph, List.filled_by(200_000, index => created(stage, -index)))
  snapshot = copy tracker
  tracker.apply([consumed(stage, -199_999)])
  expect tracker.frontier(stage) == [-199_998] and snapshot.frontier(stage) == [-199_999]
}

test "a very long loop with no delay is reported, and doesn't exhaust the stack" {
  var graph = Graph<Int>.new()
  stages = List.filled_by(100_000, _ => graph.add_stage(""))
  for index, stage in stages { graph.connect(stage, stages[(index + 1) % stages.size], 0) }
  expect Tracker.start(graph, [created(stages[0], 0)]) fails StalledLoop { stages }
}

test "a full pipeline with no delays is emptied by one batch, and not once for each item" {
  var graph = Graph<Int>.new()
  stages = List.filled_by(20_000, _ => graph.add_stage(""))
  for index in 1..stages.size { graph.connect(stages[index - 1], stages[index], 0) }

  // As in any pipeline, the older work has got further.
  var tracker = Tracker.start(graph, stages.map(stage => created(stage, -stage.index)))
  expect tracker.apply(stages.map(stage => consumed(stage, -stage.index))).size == stages.size
  expect stages.all(stage => tracker.frontier(stage).is_empty())
}

test "a stage with many inputs and outputs moves once, and not once for each input" {
  var graph = Graph<Int>.new()
  source = graph.add_stage("source")
  bus = graph.add_stage("bus")
  sink = graph.add_stage("sink")
  for delay in 0..20_000 {
    graph.connect(source, bus, delay)
    graph.connect(bus, sink, 1)
  }

  var tracker = Tracker.start(graph, [created(source, 0)])
  tracker.apply([consumed(source, 0), created(source, 1_000_000)])
  expect tracker.frontier(sink) == [1_000_001]
}

test "a stage with many outputs takes a batch of many times in either order" {
  var graph = Graph<Int>.new()
  clock = graph.add_stage("clock")
  sink = graph.add_stage("sink")
  for _ in 0..20_000 { graph.connect(clock, sink, 1) }

  rising = List.filled_by(20_000, time => time)
  times = each(rising, rising.reversed())
  var tracker = Tracker.start(graph, times.map(time => created(clock, time)))
  expect tracker.frontier(sink) == [1]
  tracker.apply(times.map(time => consumed(clock, time)))
  expect tracker.frontier(sink).is_empty()
}

test "one batch replaces a wide frontier, in any order" {
  var (tracker, a) = lone_stage(early(5000))
  forward = replacing(a, early(5000), late(5000))
  var shuffled = copy forward, rng = random.new(1)
  rng.shuffle(edit shuffled)

  expect tracker.apply(each(forward, forward.reversed(), shuffled)) == [a]
  expect by_x(tracker.frontier(a)) == late(5000)
}

test "tracking starts with a wide frontier after the times that it hides, and then shows them" {
  var (tracker, a) = lone_stage(late(5000) + early(5000))
  expect by_x(tracker.frontier(a)) == early(5000)
  tracker.apply(replacing(a, early(5000), []))
  expect by_x(tracker.frontier(a)) == late(5000)
}

test "no shape or order of work, connections or changes makes a call take cubic time" {
  n = 2000
  front = each(Shape.all).times(n)
  order = each(Order.all)

  var graph = Graph<Pair>.new()
  a = graph.add_stage("A")
  b = graph.add_stage("B")
  graph.connect(a, b, :add(0, 0))
  work = (aside(n) + late(n)).map(time => created(b, time)) + front.map(time => created(a, time))
  var tracker = Tracker.start(graph, order.of(work))
  expect has_earliest(tracker, b, front + aside(n))

  // By the slower connection, each time is hidden by just some of the others.
  connections: List<NewConnection<Pair>> = [:from(a, :add(0, n / 2)), :from(a, :add(0, 0))]
  probe = tracker.add_stage("probe", order.of(connections))
  expect has_earliest(tracker, probe, front)

  tracker.apply(
    order.of(front.map(time => consumed(a, time)) + late(n).map(time => created(a, time)))
  )
  expect has_earliest(tracker, probe, late(n)) and has_earliest(tracker, b, late(n) + aside(n))
}

// A time that owns memory, with a counter for each of any number of loops.
data Counters { values: List<Int> }

Counters is Timestamp {
  Step = Size

  fn is_at_or_before(self, other: Counters) -> Bool {
    every index, counter in @values { counter <= other.values[index] }
  }

  fn advance(self, step: Size) -> Counters? {
    var next = copy self
    next.values[step] += 1
    next
  }
}

test "a graph with 2^60 paths takes no longer than its frontiers are wide" {
  var graph = Graph<Counters>.new()
  stages = List.filled_by(61, index => graph.add_stage("{index}"))
  for index in 0..60 {
    graph.connect(stages[index], stages[index + 1], 0)
    graph.connect(stages[index], stages[index + 1], 1)
  }

  zero = Counters { values: [0, 0] }
  var tracker = Tracker.start(graph, [created(stages[0], zero)])
  expect tracker.frontier(stages[60]).size == 61
  expect tracker.blockers(stages[60], Counters { values: [30, 30] }).size == 1
  expect tracker.is_complete(stages[60], Counters { values: [30, 29] })
  expect tracker.apply([consumed(stages[0], zero)]).size == 61
}
