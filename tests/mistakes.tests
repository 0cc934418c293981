// What happens when a user breaks the package's assumptions.

import progress { Graph, Holdup, NewConnection, StalledLoop, Tracker, consumed, created }
import random
import sim
import tasks
import ./support/graphs { Link, connections_of, graph_of, link, stalled_stages }
import ./support/pairs { Pair, pair }

test "tracking won't start if work can reach a loop with no delay" {
  var graph = Graph<Int>.new()
  [input, a, b, c] = ["input", "a", "b", "c"].map(name => graph.add_stage(name)) else panic("four")
  graph.connect(input, a, 1)
  graph.connect(a, b, 0)
  graph.connect(b, c, 0)
  graph.connect(c, a, 1)
  expect Tracker.start(graph, [created(input, 0)]) succeeds

  graph.connect(c, a, 0)
  _ = Tracker.start(graph, [created(input, 0)]) catch StalledLoop(stalled) {
    expect stalled.stages == [a, b, c]
    expect "{stalled}" == "the loop through stages [1, 2, 3] doesn't advance time"
    return
  }

  panic("tracking started")
}

test "tracking won't start if a stage leads straight back to itself with no delay" {
  var graph = Graph<Int>.new()
  stage = graph.add_stage("stage")
  graph.connect(stage, stage, 0)
  expect Tracker.start(graph, [created(stage, 0)]) fails StalledLoop { stages: [stage] }
}

// Whether one stage leads to another by at least one of these links.
fn leads_to(links: [Link<Int>], from: Int, to: Int) -> Bool {
  var reached: List<Int> = []
  for _ in links {
    for one in links {
      if one.from == from or reached.has(one.from) { reached.push_unique(one.to) }
    }
  }

  reached.has(to)
}

test "with Int times, tracking starts unless work can reach a loop with no delay" (seed: u64) {
  var rng = random.new(seed)
  for _ in 0..50 {
    size = 1 + rng.below(7)
    links =
      List.filled_by(rng.below(12), _ => link<Int>(rng.below(size), rng.below(size), rng.below(3)))
    (graph, stages) = graph_of(size, links)
    work = List.filled_by(rng.below(3), _ => created(stages[rng.below(size)], rng.below(4)))

    instant = links.filter(one => one.step == 0)
    stuck = stages.filter(
      stage => leads_to(instant, stage.index, stage.index) and work.any(item => {
        item.stage == stage or leads_to(links, item.stage.index, stage.index)
      })
    )

    _ = Tracker.start(graph, work) catch StalledLoop(stalled) {
      named = stalled.stages
      expect named.size > 0 and named.all(stage => stuck.has(stage))
      for at, stage in named {
        expect named.find(stage) == at
        expect instant.has(link(stage.index, named[(at + 1) % named.size].index, 0))
      }

      continue
    }

    expect stuck.is_empty()
  }
}

test "with Int times, a new stage stalls just if work can reach a loop with no delay through it" (
  seed: u64,
) {
  var rng = random.new(seed)
  for _ in 0..200 {
    added = 1 + rng.below(6)
    links = List.filled_by(
      rng.below(14),
      _ => link<Int>(rng.below(added + 1), rng.below(added + 1), rng.below(4) / 2),
    )

    (graph, stages) = graph_of(added, links.filter(one => max(one.from, one.to) < added))
    connections = connections_of(stages, links.filter(one => max(one.from, one.to) == added))

    // The old graph may have a stalled loop of its own, so long as no work reaches it.
    work = List.filled_by(rng.below(3), _ => created(stages[rng.below(added)], rng.below(4)))
    tracker = Tracker.start(graph, work) catch StalledLoop(_) { continue }

    instant = links.filter(one => one.step == 0)
    is_reached = work.any(item => leads_to(links, item.stage.index, added))
    named = stalled_stages(tracker, connections)
    expect named.last() == if is_reached and leads_to(instant, added, added) { added } else { none }
    for at, stage in named {
      expect named.find(stage) == at and instant.has(link(stage, named[(at + 1) % named.size], 0))
    }
  }
}

// README.md owns up to this. Following each time past the frontiers could take quadratic time.
test "a loop isn't caught if earlier work at one of its stages hides the time that stalls" {
  var graph = Graph<Pair>.new()
  low = graph.add_stage("low")
  high = graph.add_stage("high")
  graph.connect(low, high, :raise_y(3))
  graph.connect(high, low, :add(0, 0))
  expect Tracker.start(graph, [created(low, pair(0, 0))]) succeeds
  expect Tracker.start(graph, [created(low, pair(0, 3))]) fails StalledLoop { stages: [low, high] }
}

test "a stalled loop that wasn't caught keeps its time open, with no work to blame" {
  var graph = Graph<Pair>.new()
  a = graph.add_stage("A")
  b = graph.add_stage("B")
  graph.connect(a, b, :raise_y(3))
  graph.connect(b, a, :add(0, 0))
  var tracker = Tracker.start(graph, [created(a, pair(0, 0))])
  stuck = pair(0, 3)
  tracker.watch(b, stuck)

  tracker.apply([consumed(a, pair(0, 0)), created(b, stuck)])
  tracker.apply([consumed(b, stuck)])
  expect not tracker.is_complete(b, stuck)
  expect tracker.holdups(b) == [Holdup { time: stuck, work: [] }]
  expect tracker.collect().is_empty()
}

test "a connection that turns time back is a panic, and not an endless loop" {
  sim.allow_panics(1)
  var graph = Graph<Pair>.new()
  stage = graph.add_stage("stage")
  graph.connect(stage, stage, :add(1, -1))
  expect tasks.isolated(() => Tracker.start(graph, [
    created(stage, pair(0, 0)),
  ])) fails tasks.StopReport { .. }
}

test "a watch at a stage from another graph goes by its number, and panics if that's out of range" {
  sim.allow_panics(1)
  var graph = Graph<Int>.new(), other = Graph<Int>.new()
  own = graph.add_stage("own")
  first = other.add_stage("first")
  second = other.add_stage("second")

  var tracker = Tracker.start(graph, [])
  tracker.watch(first, 0)
  expect tracker.collect().map(notice => notice.stage) == [own]
  expect tasks.isolated(() => {
    var doomed = copy tracker
    doomed.watch(second, 0)
    doomed.collect()
  }) fails tasks.StopReport { .. }
}

test "a connection to a stage from another graph goes by its number, which can't be the new one's" {
  sim.allow_panics(1)
  var graph = Graph<Int>.new(), other = Graph<Int>.new()
  own = graph.add_stage("own")
  foreign = List.filled_by(3, _ => other.add_stage(""))

  var tracker = Tracker.start(graph, [created(own, 0)])
  probe = tracker.add_stage("probe", [:from(foreign[0], 1)])
  expect tracker.frontier(probe) == [1]

  connection: NewConnection<Int> = each(:from(foreign[2], 1), :to(foreign[2], 1))
  expect tasks.isolated(() => {
    var doomed = copy tracker
    doomed.add_stage("third", [connection])
  }) fails tasks.StopReport { .. }
}
