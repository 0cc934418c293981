// Sizes that random runs don't reach. bench/main.stet goes further.

import progress {
  Graph, StalledLoop, Timestamp, Tracker, consumed, created, reminder_asked, reminder_finished,
}
import ./support/graphs { a_to_b, stalled_stages }
import ./support/notices { reminder, watch }

test "times that are created latest first don't exhaust the stack" {
  var graph = Graph<Int>.new()
  stage = graph.add_stage("stage")

  // Each new time goes on top of the last, so the heap is as deep as it is large.
  var tracker = Tracker.start(graph, List.filled_by(200_000, index => created(stage, -index)))
  snapshot = copy tracker
  tracker.apply([consumed(stage, -199_999)])
  expect tracker.frontier(stage) == [-199_998] and snapshot.frontier(stage) == [-199_999]
}

test "nor does a very long loop with no delay" {
  var graph = Graph<Int>.new()
  stages = List.filled_by(100_000, _ => graph.add_stage(""))
  for index, stage in stages { graph.connect(stage, stages[(index + 1) % stages.size], 0) }
  expect Tracker.start(graph, [created(stages[0], 0)]) fails StalledLoop { stages }
}

test "a full pipeline with no delays is emptied by one batch, and not once for each item" {
  var graph = Graph<Int>.new()
  stages = List.filled_by(20_000, _ => graph.add_stage(""))
  for index in 1..stages.size { graph.connect(stages[index - 1], stages[index], 0) }

  // As in any pipeline, the older work has got further.
  var tracker = Tracker.start(graph, stages.map(stage => created(stage, -stage.index)))
  expect tracker.apply(stages.map(stage => consumed(stage, -stage.index))).size == stages.size
  expect stages.all(stage => tracker.frontier(stage).is_empty())
}

test "a stage with many inputs and outputs moves once, and not once for each input" {
  var graph = Graph<Int>.new()
  source = graph.add_stage("source")
  bus = graph.add_stage("bus")
  sink = graph.add_stage("sink")
  for delay in 0..20_000 {
    graph.connect(source, bus, delay)
    graph.connect(bus, sink, 1)
  }

  var tracker = Tracker.start(graph, [created(source, 0)])
  tracker.apply([consumed(source, 0), created(source, 1_000_000)])
  expect tracker.frontier(sink) == [1_000_001]
}

test "a stage with many outputs takes a batch of many times in either order" {
  var graph = Graph<Int>.new()
  clock = graph.add_stage("clock")
  sink = graph.add_stage("sink")
  for _ in 0..20_000 { graph.connect(clock, sink, 1) }

  rising = List.filled_by(20_000, time => time)
  times = each(rising, rising.reversed())
  var tracker = Tracker.start(graph, times.map(time => created(clock, time)))
  expect tracker.frontier(sink) == [1]
  tracker.apply(times.map(time => consumed(clock, time)))
  expect tracker.frontier(sink).is_empty()
}

test "neither a batch nor a collection goes through every stage's reminder" {
  var graph = Graph<Int>.new()
  stages = List.filled_by(200_000, _ => graph.add_stage(""))
  var tracker = Tracker.start(
    graph,
    stages.map(stage => created(stage, 0)) + stages.map(stage => reminder_asked(stage, 0)),
  )
  for stage in stages {
    tracker.apply([consumed(stage, 0)])
    expect tracker.collect() == [reminder(stage, 0)]
  }
}

test "nor through all the reminders and watches at one stage" {
  (graph, source, sink) = a_to_b(0)
  times = List.filled_by(200_000, time => time)
  var tracker =
    Tracker.start(graph, times.map(time => reminder_asked(sink, time)) + [created(source, 0)])
  for time in times { tracker.watch(sink, time) }
  for time in times {
    tracker.apply([consumed(source, time), created(source, time + 1)])
    expect tracker.collect() == [reminder(sink, time)]
    tracker.apply([reminder_finished(sink, time)])
    expect tracker.collect() == [watch(sink, time)]
  }
}

test "100,000 stages are added one after another" {
  var graph = Graph<Int>.new()
  var last = graph.add_stage("A")
  var tracker = Tracker.start(graph, [created(last, 0)])
  for _ in 0..100_000 { last = tracker.add_stage("", [:from(last, 1)]) }
  expect tracker.frontier(last) == [100_000]
}

test "adding a probe doesn't go through its source's work or other connections" {
  (graph, source, _) = a_to_b(0)
  var tracker = Tracker.start(graph, List.filled_by(100_000, time => created(source, time)))
  for delay in 0..100_000 {
    probe = tracker.add_stage("", [:from(source, delay)])
    expect tracker.frontier(probe) == [delay]
  }
}

test "a probe doesn't search a long pipeline with no delays, and a stage that closes it does" {
  var graph = Graph<Int>.new()
  first = graph.add_stage("first")
  var tracker = Tracker.start(graph, [created(first, 0)]), last = first
  for _ in 1..50_000 { last = tracker.add_stage("", [:from(last, 0)]) }
  for _ in 0..50_000 {
    _ = tracker.add_stage("probe", [:from(first, 0), :to_itself(1)])
  }

  expect stalled_stages(tracker, [:to(first, 0), :from(last, 0)])
    == List.filled_by(50_000, index => index) + [100_000]
}

// A time that owns memory, with a counter for each of any number of loops.
data Counters { values: List<Int> }

Counters is Timestamp {
  Step = Size

  fn is_at_or_before(self, other: Counters) -> Bool {
    every index, counter in @values { counter <= other.values[index] }
  }

  fn advance(self, step: Size) -> Counters? {
    var next = copy self
    next.values[step] += 1
    next
  }
}

test "a graph with 2^60 paths takes no longer than its frontiers are wide" {
  var graph = Graph<Counters>.new()
  stages = List.filled_by(61, index => graph.add_stage("{index}"))
  for index in 0..60 {
    graph.connect(stages[index], stages[index + 1], 0)
    graph.connect(stages[index], stages[index + 1], 1)
  }

  zero = Counters { values: [0, 0] }
  var tracker = Tracker.start(graph, [created(stages[0], zero)])
  expect tracker.frontier(stages[60]).size == 61
  expect tracker.blockers(stages[60], Counters { values: [30, 30] }).size == 1
  expect tracker.is_complete(stages[60], Counters { values: [30, 29] })
  expect tracker.apply([consumed(stages[0], zero)]).size == 61
}
