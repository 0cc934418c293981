// Adding a stage while tracking is under way.

import progress {
  Graph, Refusal, Shortcut, StalledLoop, Tracker, Work, consumed, created, reminder_asked,
  reminder_finished,
}
import ./support/graphs { a_to_b, stalled_stages }
import ./support/notices { reminder, watch }
import ./support/pairs { Pair, pair }

test "a probe has its frontier at once, and is then like any other stage" {
  (graph, gate, wire) = a_to_b(3)
  var tracker = Tracker.start(graph, [created(gate, 10)])
  probe = tracker.add_stage("probe", [:from(wire, 2)])
  expect probe.index == 2 and tracker.graph.name_of(probe) == "probe"
  expect tracker.frontier(probe) == [15]
  expect tracker.blockers(probe, 15) == [Work { stage: gate, time: 10, count: 1 }]
  expect tracker.apply([created(probe, 14)]) fails Refusal {
    position: 0,
    reason: :already_complete,
  }

  moved = tracker.apply([consumed(gate, 10), created(wire, 20)])
  expect moved.sorted_by(stage => stage.index) == [gate, wire, probe]
  expect tracker.frontier(probe) == [22]

  tracker.apply([reminder_asked(probe, 22)])
  tracker.watch(probe, 22)
  expect tracker.collect().is_empty()
  tracker.apply([consumed(wire, 20)])
  expect tracker.collect() == [reminder(probe, 22)]
  tracker.apply([reminder_finished(probe, 22)])
  expect tracker.collect() == [watch(probe, 22)]
}

test "the old stages keep their reminders and watches, and none is handed over twice" {
  (graph, a, b) = a_to_b(0)
  var tracker = Tracker.start(graph, [reminder_asked(a, 3)])
  expect tracker.collect() == [reminder(a, 3)]
  for time in [2, 3] { tracker.watch(b, time) }

  probe = tracker.add_stage("probe", [:from(b, 4), :from(b, 1)])
  expect tracker.frontier(probe) == [4]
  expect tracker.blockers(probe, 4) == [Work { stage: a, time: 3, count: 1, kind: :reminder }]
  expect tracker.collect() == [watch(b, 2)]
  tracker.apply([reminder_finished(a, 3)])
  expect tracker.collect() == [watch(b, 3)]
}

test "a stage with no connections has finished with every time" {
  var graph = Graph<Int>.new()
  a = graph.add_stage("A")
  var tracker = Tracker.start(graph, [created(a, 0)])
  lone = tracker.add_stage("lone", [])
  expect tracker.frontier(lone).is_empty()
  expect tracker.apply([created(lone, 9)]) fails Refusal { position: 0, reason: :already_complete }
}

test "an empty graph can gain its first stage" {
  var tracker = Tracker.start(Graph<Int>.new(), [])
  first = tracker.add_stage("first", [])
  expect first.index == 0 and tracker.graph.stages() == [first]
}

test "a worker between two stages holds the second back" {
  (graph, a, b) = a_to_b(1)
  var tracker = Tracker.start(graph, [created(a, 5)])
  worker = tracker.add_stage("worker", [:from(a, 2), :to(b, 2)])
  expect tracker.frontier(worker) == [7] and tracker.frontier(b) == [6]

  moved = tracker.apply([consumed(a, 5), created(worker, 7)])
  expect moved.sorted_by(stage => stage.index) == [a, b]
  expect tracker.frontier(b) == [9]
  expect tracker.blockers(b, 9) == [Work { stage: worker, time: 7, count: 1 }]
}

test "a new stage may close a loop" {
  var graph = Graph<Pair>.new()
  body = graph.add_stage("body")
  times = [pair(0, 1), pair(1, 0)]
  var tracker = Tracker.start(graph, times.map(time => created(body, time)))
  feedback = tracker.add_stage("feedback", [:from(body, :add(0, 0)), :to(body, :add(0, 1))])
  for stage in [body, feedback] {
    expect tracker.frontier(stage).sorted_by(time => time.x) == times
  }

  expect tracker.apply([consumed(body, pair(0, 1)), created(feedback, pair(0, 1))]) == [body]
  expect tracker.frontier(body).sorted_by(time => time.x) == [pair(0, 2), pair(1, 0)]
}

test "a new stage may have a connection to itself, which empties when the work goes" {
  (graph, a, _) = a_to_b(1)
  var tracker = Tracker.start(graph, [created(a, 5)])
  counter = tracker.add_stage("counter", [:to_itself(1), :from(a, 2)])
  expect tracker.frontier(counter) == [7]

  tracker.apply([consumed(a, 5), created(counter, 9)])
  expect tracker.frontier(counter) == [9]
  tracker.apply([consumed(counter, 9)])
  expect tracker.frontier(counter).is_empty()
}

test "a stage on a loop with no delay is refused, and uses up no number" {
  var graph = Graph<Int>.new()
  a = graph.add_stage("A")
  var tracker = Tracker.start(graph, [created(a, 5)])
  expect stalled_stages(tracker, [:from(a, 0), :to(a, 0)]) == [0, 1]
  expect stalled_stages(tracker, [:from(a, 2), :to_itself(0)]) == [1]
  expect tracker.add_stage("back", [:from(a, 0), :to(a, 0)]) fails StalledLoop { .. }
  expect tracker.graph.stages() == [a]

  back = tracker.add_stage("back", [:from(a, 0), :to(a, 1)])
  expect back.index == 1 and tracker.frontier(a) == [5] and tracker.frontier(back) == [5]
  tracker.apply([consumed(a, 5)])
  expect tracker.frontier(a).is_empty() and tracker.frontier(back).is_empty()
}

test "a stalled loop is reported even if the stage is a shortcut too" {
  var (graph, a, b) = a_to_b(0)
  source = graph.add_stage("source")
  tracker = Tracker.start(graph, [created(source, 5)])
  expect stalled_stages(tracker, [:from(source, 1), :to(a, 0), :from(b, 0)]) == [0, 1, 3]
}

test "a loop with no delay may be added where no work can reach it" {
  (graph, a, b) = a_to_b(0)
  var tracker = Tracker.start(graph, [created(b, 5)])
  idle = tracker.add_stage("idle", [:from(a, 0), :to(a, 0), :to_itself(0)])
  expect tracker.frontier(idle).is_empty()
  expect tracker.add_stage("feed", [:from(b, 1), :to(idle, 1)]) fails Shortcut {
    position: 1,
    stage: idle,
  }
}

test "a loop is caught at any time in the new frontier, even one that an old stage hides" {
  var graph = Graph<Pair>.new()
  low = graph.add_stage("low")
  hidden = Tracker.start(graph, [created(low, pair(0, 0))])
  expect stalled_stages(hidden, [:from(low, :raise_y(3)), :to(low, :add(0, 0))]) == [0, 1]

  wide = Tracker.start(graph, [pair(0, 5), pair(2, 2), pair(5, 0)].map(time => created(low, time)))
  expect stalled_stages(wide, [:from(low, :add(0, 0)), :to(low, :level)]) == [0, 1]
}

test "a shortcut that would reopen a complete time is refused, but a tie isn't" {
  (graph, a, b) = a_to_b(5)
  var tracker = Tracker.start(graph, [created(a, 0)])
  expect tracker.add_stage("quick", [:from(a, 2), :to(b, 2)]) fails Shortcut {
    position: 1,
    stage: b,
  }

  expect tracker.graph.stages() == [a, b] and tracker.is_complete(b, 4)
  shortcut = Shortcut { position: 1, stage: b }
  expect "{shortcut}"
    == "connection 1 could bring work to stage 1 at a time that's complete, or whose reminder is due"

  expect tracker.add_stage("as quick", [:from(a, 2), :to(b, 3)]).index == 2
}

test "a quicker way may be added while other work keeps its times open" {
  (graph, a, b) = a_to_b(5)
  var tracker = Tracker.start(graph, [created(a, 0), created(b, 1)])
  _ = tracker.add_stage("quick", [:from(a, 1), :to(b, 1)])
  tracker.apply([consumed(b, 1)])
  expect tracker.frontier(b) == [2]
}

test "a tie with a due reminder is refused, whether or not it has been collected" {
  (graph, a, b) = a_to_b(5)
  var tracker = Tracker.start(graph, [created(a, 0), reminder_asked(b, 3)])
  if each(false, true) { expect tracker.collect() == [reminder(b, 3)] }
  expect tracker.add_stage("tie", [:to(b, 3), :from(a, 0)]) fails Shortcut { position: 0, stage: b }

  _ = tracker.add_stage("later", [:to(b, 4), :from(a, 0)])
  expect tracker.notices_at(b).map(status => status.is_due) == [true]
}

test "a reminder that isn't due yet waits for work that comes by the new stage" {
  (graph, a, b) = a_to_b(5)
  var tracker = Tracker.start(graph, [created(a, 0), created(b, 3), reminder_asked(b, 3)])
  _ = tracker.add_stage("tie", [:from(a, 0), :to(b, 3)])
  tracker.apply([consumed(b, 3)])
  expect tracker.collect().is_empty()
  tracker.apply([consumed(a, 0)])
  expect tracker.collect() == [reminder(b, 3)]
}
