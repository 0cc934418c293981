// The holdups of frontiers with thousands of times.

import progress { Graph, Holdup, Timestamp, Tracker, Work, created }
import ../model { Model }
import ../support/graphs { Link, graph_of, link }
import ../support/pairs { Pair, early, pair }
import ../support/shapes { Shape, has_earliest }

test "each time in a wide frontier is blamed on its own item, after a long step" {
  var graph = Graph<Pair>.new()
  a = graph.add_stage("A")
  b = graph.add_stage("B")
  graph.connect(a, b, :add(4000, 4000))
  tracker = Tracker.start(graph, early(4000).map(time => created(a, time)))

  expect tracker.holdups(b).sorted_by(holdup => holdup.time.x) == List.filled_by(4000, x => Holdup {
    time: pair(x + 4000, 8000 - x),
    work: [Work { stage: a, time: pair(x, 4000 - x), count: 1 }],
  })
}

// Each graph's work starts at stage 0, and takes so long to reach stage 2 that any of it might be
// to blame for any time there.
type Route = straight | forked | looping | merging

fn Route.links(self, n: Size) -> List<Link<Pair>> {
  further: List<Link<Pair>> = match self {
    :straight => [link(1, 2, :add(0, 0))]
    :forked => [link(1, 2, :add(0, 1)), link(0, 2, :add(3 * n, 0))]
    :looping => [link(1, 2, :add(0, 0)), link(1, 0, :add(1, 0)), link(2, 1, :add(0, 1))]
    :merging => [link(1, 2, :raise_y(n + n / 4))]
  }

  [link<Pair>(0, 1, :add(n, n))] + further
}

test "no way from wide work to a stage makes its holdups take cubic time" {
  n = 2000
  times = each(Shape.row, :scattered).times(n)
  model = Model { links: each(Route.all).links(n) }

  (graph, stages) = graph_of(3, model.links)
  tracker = Tracker.start(graph, times.map(time => created(stages[0], time)))

  arrivals = times.map(time => (time, model.arrivals(0, time, 2)))
  holdups = tracker.holdups(stages[2])
  expect has_earliest(tracker, stages[2], arrivals.flat_map(item => item.1))
  expect holdups.map(holdup => holdup.time) == tracker.frontier(stages[2])
  for holdup in holdups {
    in_time = arrivals.filter_map(((time, at_end)) => {
      if at_end.any(arrival => arrival.is_at_or_before(holdup.time)) { time } else { none }
    })

    expect holdup.work.map(work => work.time) == in_time
  }
}
