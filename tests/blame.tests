import progress { Graph, Holdup, Tracker, Work, created, reminder_asked }
import ./support/pairs { Pair, early, late, pair }

test "work is blamed if it could arrive in time, however near it is" {
  var graph = Graph<Int>.new()
  far = graph.add_stage("far")
  near = graph.add_stage("near")
  sink = graph.add_stage("sink")
  aside = graph.add_stage("aside")
  graph.connect(far, near, 2)
  graph.connect(near, sink, 3)
  graph.connect(near, aside, 0)

  tracker = Tracker.start(graph, [created(far, 0, 4), created(near, 6), created(aside, 0)])
  far_work = Work { stage: far, time: 0, count: 4 }
  expect tracker.holdups(sink) == [Holdup { time: 5, work: [far_work] }]
  expect tracker.blockers(sink, 4).is_empty() and tracker.blockers(sink, 8) == [far_work]
  expect tracker.blockers(sink, 9) == [Work { stage: near, time: 6, count: 1 }, far_work]
}

test "a way through a stage that has finished with the deadline doesn't make work nearer" {
  var graph = Graph<Int>.new()
  [a, b, c, d, side, out] =
    ["A", "B", "C", "D", "side", "out"].map(name => graph.add_stage(name)) else panic("six")
  for (from, to) in [(a, b), (b, c), (c, d), (d, out), (side, out)] { graph.connect(from, to, 0) }
  graph.connect(a, side, 10)

  tracker = Tracker.start(graph, [created(a, 0), created(b, 0)])
  expect tracker.blockers(out, 9).map(work => work.stage) == [b, a]
  expect tracker.blockers(out, 10).map(work => work.stage) == [a, b]
}

// There are enough times that the first holdups come from searches, and the rest from a forecast.
test "each of a wide frontier's holdups lists its blockers, nearest first and items before reminders" {
  var graph = Graph<Pair>.new()
  a = graph.add_stage("A")
  b = graph.add_stage("B")
  graph.connect(a, b, :add(100, 100))
  tracker = Tracker.start(
    graph,
    early(100).map(time => created(a, time, 2))
      + early(100).map(time => reminder_asked(a, time))
      + late(100).map(time => created(b, time)),
  )

  holdups = tracker.holdups(b).sorted_by(holdup => holdup.time.x)
  expect holdups.map(holdup => holdup.time) == late(100)
  for x, Holdup { time, work } in holdups {
    expect work == [
      Work { stage: b, time, count: 1 },
      Work { stage: a, time: pair(x, 100 - x), count: 2 },
      Work { stage: a, time: pair(x, 100 - x), count: 1, kind: :reminder },
    ]
    expect tracker.blockers(b, time) == work
  }
}

test "work that's hidden at its own stage is blamed, if a step merges it with the earliest" {
  var graph = Graph<Pair>.new()
  body = graph.add_stage("body")
  exit = graph.add_stage("exit")
  graph.connect(body, exit, :raise_y(9))

  tracker =
    Tracker.start(graph, [pair(0, 3), pair(0, 4), pair(1, 4)].map(time => created(body, time)))
  expect tracker.frontier(body) == [pair(0, 3)]
  expect tracker.holdups(exit)[0].work.map(work => work.time) == [pair(0, 3), pair(0, 4)]
}

test "a search doesn't go round a loop until a distant deadline" {
  var graph = Graph<Int>.new()
  clock = graph.add_stage("clock")
  sink = graph.add_stage("sink")
  graph.connect(clock, clock, 1)
  graph.connect(clock, sink, 1 << 61)

  tracker = Tracker.start(graph, [created(clock, 0), created(sink, 0)])
  expect tracker.blockers(sink, 1 << 60).map(work => work.stage) == [sink]
}
