// Adding a stage while tracking is under way.

import progress {
  Graph, Refusal, Tracker, Work, consumed, created, reminder_asked, reminder_finished,
}
import ./reminders { a_to_b, reminder }
import ./watches { watch }

test "a probe has its frontier at once, and is then like any other stage" {
  (graph, gate, wire) = a_to_b(3)
  var tracker = Tracker.start(graph, [created(gate, 10)])
  probe = tracker.add_stage("probe", [:from(wire, 2)])
  expect probe.index == 2 and tracker.graph.name_of(probe) == "probe"
  expect tracker.frontier(probe) == [15]
  expect tracker.blockers(probe, 15) == [Work { stage: gate, time: 10, count: 1 }]
  expect tracker.apply([created(probe, 14)]) fails Refusal {
    position: 0,
    reason: :already_complete,
  }

  moved = tracker.apply([consumed(gate, 10), created(wire, 20)])
  expect moved.sorted_by(stage => stage.index) == [gate, wire, probe]
  expect tracker.frontier(probe) == [22]

  tracker.apply([reminder_asked(probe, 22)])
  tracker.watch(probe, 22)
  expect tracker.collect().is_empty()
  tracker.apply([consumed(wire, 20)])
  expect tracker.collect() == [reminder(probe, 22)]
  tracker.apply([reminder_finished(probe, 22)])
  expect tracker.collect() == [watch(probe, 22)]
}

test "the old stages keep their reminders and watches, and none is handed over twice" {
  (graph, a, b) = a_to_b(0)
  var tracker = Tracker.start(graph, [reminder_asked(a, 3)])
  expect tracker.collect() == [reminder(a, 3)]
  for time in [2, 3] { tracker.watch(b, time) }

  probe = tracker.add_stage("probe", [:from(b, 4), :from(b, 1)])
  expect tracker.frontier(probe) == [4]
  expect tracker.blockers(probe, 4) == [Work { stage: a, time: 3, count: 1, kind: :reminder }]
  expect tracker.collect() == [watch(b, 2)]
  tracker.apply([reminder_finished(a, 3)])
  expect tracker.collect() == [watch(b, 3)]
}

test "a stage with no connections has finished with every time" {
  var graph = Graph<Int>.new()
  a = graph.add_stage("A")
  var tracker = Tracker.start(graph, [created(a, 0)])
  lone = tracker.add_stage("lone", [])
  expect tracker.frontier(lone).is_empty()
  expect tracker.apply([created(lone, 9)]) fails Refusal { position: 0, reason: :already_complete }
}

test "an empty graph can gain its first stage" {
  var tracker = Tracker.start(Graph<Int>.new(), [])
  first = tracker.add_stage("first", [])
  expect first.index == 0 and tracker.graph.stages() == [first]
}
