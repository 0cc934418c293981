// Thousands of times that can't be compared. In cubic time, each test would go over its limit.

import progress { Change, Graph, Holdup, NewConnection, Stage, Tracker, Work, consumed, created }
import random
import ./support/graphs { lone_stage }
import ./support/notices { watch }
import ./support/pairs { Pair, early, late, pair }

fn replacing(stage: Stage, gone: [Pair], new: [Pair]) -> List<Change<Pair>> {
  gone.map(time => consumed(stage, time)) + new.map(time => created(stage, time))
}

fn by_x(times: [Pair]) -> List<Pair> { times.sorted_by(time => time.x) }

test "one batch replaces a wide frontier, in any order" {
  var (tracker, a) = lone_stage(early(5000))
  forward = replacing(a, early(5000), late(5000))
  var shuffled = copy forward, rng = random.new(1)
  rng.shuffle(edit shuffled)

  expect tracker.apply(each(forward, forward.reversed(), shuffled)) == [a]
  expect by_x(tracker.frontier(a)) == late(5000)
}

test "tracking starts with a wide frontier after the times that it hides, and then shows them" {
  var (tracker, a) = lone_stage(late(5000) + early(5000))
  expect by_x(tracker.frontier(a)) == early(5000)
  tracker.apply(replacing(a, early(5000), []))
  expect by_x(tracker.frontier(a)) == late(5000)
}

test "a probe on a wide frontier has a slow connection and a quick one, in either order" {
  var (tracker, a) = lone_stage(early(5000))
  connections: List<NewConnection<Pair>> = [:from(a, :add(5000, 5000)), :from(a, :add(0, 0))]
  probe = tracker.add_stage("probe", each(connections, connections.reversed()))
  expect by_x(tracker.frontier(probe)) == early(5000)
}

test "watches that aren't due don't hold up a batch on a wide frontier" {
  set_time_limit(120s)
  var (tracker, a) = lone_stage(early(10_000))
  watched = List.filled_by(10_000, x => pair(x, 12_500 - x))
  for time in watched { tracker.watch(a, time) }

  next = List.filled_by(10_000, x => pair(x, 10_001 - x))
  tracker.apply(replacing(a, early(10_000), next))
  expect tracker.collect().is_empty()

  tracker.apply(replacing(a, next, []))
  expect tracker.collect().sorted_by(notice => notice.time.x) == watched.map(time => watch(a, time))
}

test "each time in a wide frontier is blamed on its own item, after a long step" {
  var graph = Graph<Pair>.new()
  a = graph.add_stage("A")
  b = graph.add_stage("B")
  graph.connect(a, b, :add(4000, 4000))
  tracker = Tracker.start(graph, early(4000).map(time => created(a, time)))

  expect tracker.holdups(b).sorted_by(holdup => holdup.time.x) == List.filled_by(4000, x => Holdup {
    time: pair(x + 4000, 8000 - x),
    work: [Work { stage: a, time: pair(x, 4000 - x), count: 1 }],
  })
}
