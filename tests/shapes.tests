// Tries calls on thousands of times, in each shape and order. At these sizes, the limit on each
// run leaves room for quadratic time, but not for cubic.

import progress { Graph, NewConnection, Stage, Timestamp, Tracker, consumed, created }
import random
import ./model { Model }
import ./support/graphs { Link, graph_of, link, lone_stage }
import ./support/notices { watch }
import ./support/pairs { Pair, early, late, pair }

type Shape = row | rows | chain | two_chains | scattered

// About n times, each of which is before every late time.
fn Shape.times(self, n: Size) -> List<Pair> {
  var rng = random.new(1)
  match self {
    :row => early(n)
    :rows => List.filled_by(n, i => pair(i, n - i % (n / 4) * 2 - 2))
    :chain => List.filled_by(n, i => pair(i / 2, i - i / 2))
    :two_chains => List.filled_by(n, i => if i % 2 == 0 { pair(0, i + 1) } else { pair(i, 0) })
    :scattered => List.filled_by(n, i => pair(i, max(n - i - rng.below(8), 0)))
  }
}

// These can't be compared with each other, or with any of the rest.
fn aside(n: Size) -> List<Pair> { List.filled_by(n, i => pair(-1 - i, 10 * n + i)) }

type Order = forward | backward | shuffled | inside_out

fn Order.of<Item: Copy + Owned>(self, items: [Item]) -> List<Item> {
  var rng = random.new(2)
  match self {
    :forward => copy items
    :backward => items.reversed()
    :shuffled => rng.sample(items, items.size)
    :inside_out => List
      .filled_by(items.size, at => at)
      .sorted_by(at => (2 * at - items.size).abs())
      .map(at => items[at])
  }
}

fn has_earliest(tracker: Tracker<Pair>, stage: Stage, times: [Pair]) -> Bool {
  earliest =
    times.filter(time => not times.any(other => other.is_at_or_before(time) and other != time))
  Set.of(tracker.frontier(stage)) == Set.of(earliest)
}

test "no shape or order of work, connections or changes makes a call take cubic time" {
  n = 2000
  front = each(Shape.all).times(n)
  order = each(Order.all)

  var graph = Graph<Pair>.new()
  a = graph.add_stage("A")
  b = graph.add_stage("B")
  graph.connect(a, b, :add(0, 0))
  work = (aside(n) + late(n)).map(time => created(b, time)) + front.map(time => created(a, time))
  var tracker = Tracker.start(graph, order.of(work))
  expect has_earliest(tracker, b, front + aside(n))

  // By the slower connection, each time is hidden by just some of the others.
  connections: List<NewConnection<Pair>> = [:from(a, :add(0, n / 2)), :from(a, :add(0, 0))]
  probe = tracker.add_stage("probe", order.of(connections))
  expect has_earliest(tracker, probe, front)

  tracker.apply(
    order.of(front.map(time => consumed(a, time)) + late(n).map(time => created(a, time)))
  )
  expect has_earliest(tracker, probe, late(n)) and has_earliest(tracker, b, late(n) + aside(n))
}

test "nor does any shape of watches that come due, beside others that don't" {
  set_time_limit(60s)
  n = 4000
  front = each(Shape.all).times(n)
  order = each(Order.forward, :shuffled)

  // Each watch that stays waiting is after all the work that goes, and some of the late work.
  waiting = late(n).map(time => pair(time.x, time.y + n / 4))
  var (tracker, a) = lone_stage(order.of(aside(n) + front + late(n)))
  for time in order.of(waiting + front) { tracker.watch(a, time) }

  tracker.apply(order.of(front).map(time => consumed(a, time)))
  due = tracker.collect()
  expect due.size == front.size and Set.of(due) == Set.of(front.map(time => watch(a, time)))
}

// Each graph's work starts at stage 0, and takes so long to reach stage 2 that any of it might be
// to blame for any time there.
type Route = straight | forked | looping | merging

fn Route.links(self, n: Size) -> List<Link<Pair>> {
  further: List<Link<Pair>> = match self {
    :straight => [link(1, 2, :add(0, 0))]
    :forked => [link(1, 2, :add(0, 1)), link(0, 2, :add(3 * n, 0))]
    :looping => [link(1, 2, :add(0, 0)), link(1, 0, :add(1, 0)), link(2, 1, :add(0, 1))]
    :merging => [link(1, 2, :raise_y(n + n / 4))]
  }

  [link<Pair>(0, 1, :add(n, n))] + further
}

test "nor does any way from wide work to a stage, when its holdups are asked for" {
  n = 2000
  times = each(Shape.row, :scattered).times(n)
  model = Model { links: each(Route.all).links(n) }

  (graph, stages) = graph_of(3, model.links)
  tracker = Tracker.start(graph, times.map(time => created(stages[0], time)))

  arrivals = times.map(time => (time, model.arrivals(0, time, 2)))
  holdups = tracker.holdups(stages[2])
  expect has_earliest(tracker, stages[2], arrivals.flat_map(item => item.1))
  expect holdups.map(holdup => holdup.time) == tracker.frontier(stages[2])
  for holdup in holdups {
    in_time = arrivals.filter_map(((time, at_end)) => {
      if at_end.any(arrival => arrival.is_at_or_before(holdup.time)) { time } else { none }
    })

    expect holdup.work.map(work => work.time) == in_time
  }
}
