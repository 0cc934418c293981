// Thousands of reminders and watches.

import progress { Graph, Tracker, consumed, created, reminder_asked, reminder_finished }
import ../support/graphs { a_to_b, lone_stage }
import ../support/notices { reminder, watch }
import ../support/pairs { early, late, pair }
import ../support/shapes { Order, Shape, aside, replacing }

test "neither a batch nor a collection goes through every stage's reminder" {
  var graph = Graph<Int>.new()
  stages = List.filled_by(200_000, _ => graph.add_stage(""))
  var tracker = Tracker.start(
    graph,
    stages.map(stage => created(stage, 0)) + stages.map(stage => reminder_asked(stage, 0)),
  )
  for stage in stages {
    tracker.apply([consumed(stage, 0)])
    expect tracker.collect() == [reminder(stage, 0)]
  }
}

test "neither a batch nor a collection goes through all the reminders and watches at one stage" {
  (graph, source, sink) = a_to_b(0)
  times = List.filled_by(200_000, time => time)
  var tracker =
    Tracker.start(graph, times.map(time => reminder_asked(sink, time)) + [created(source, 0)])
  for time in times { tracker.watch(sink, time) }
  for time in times {
    tracker.apply([consumed(source, time), created(source, time + 1)])
    expect tracker.collect() == [reminder(sink, time)]
    tracker.apply([reminder_finished(sink, time)])
    expect tracker.collect() == [watch(sink, time)]
  }
}

test "watches that aren't due don't hold up a batch on a wide frontier" {
  set_time_limit(120s)
  var (tracker, a) = lone_stage(early(10_000))
  watched = List.filled_by(10_000, x => pair(x, 12_500 - x))
  for time in watched { tracker.watch(a, time) }

  next = List.filled_by(10_000, x => pair(x, 10_001 - x))
  tracker.apply(replacing(a, early(10_000), next))
  expect tracker.collect().is_empty()

  tracker.apply(replacing(a, next, []))
  expect tracker.collect().sorted_by(notice => notice.time.x) == watched.map(time => watch(a, time))
}

test "no shape of watches that come due, beside others that don't, takes cubic time" {
  set_time_limit(60s)
  n = 4000
  front = each(Shape.all).times(n)
  order = each(Order.forward, :shuffled)

  // Each watch that stays waiting is after all the work that goes, and some of the late work.
  waiting = late(n).map(time => pair(time.x, time.y + n / 4))
  var (tracker, a) = lone_stage(order.of(aside(n) + front + late(n)))
  for time in order.of(waiting + front) { tracker.watch(a, time) }

  tracker.apply(order.of(front).map(time => consumed(a, time)))
  due = tracker.collect()
  expect due.size == front.size and Set.of(due) == Set.of(front.map(time => watch(a, time)))
}
