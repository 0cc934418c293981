import progress {
  Notice, NoticeStatus, Graph, Refusal, Tracker, Work, consumed, created, reminder_asked,
  reminder_finished,
}
import ./support/graphs { a_to_b, lone_stage }
import ./support/notices { reminder, watch }
import ./support/pairs { Pair, early, pair }

test "a watch is handed over once its time is complete, and holds nothing back" {
  (graph, gate, probe) = a_to_b(3)
  var tracker = Tracker.start(graph, [created(gate, 10)])
  for time in [12, 13, 13, 14, 20] { tracker.watch(probe, time) }
  expect tracker.collect() == [watch(probe, 12)]

  tracker.apply([consumed(gate, 10), created(probe, 15)])
  tracker.cancel_watch(probe, 14)
  expect tracker.collect() == [watch(probe, 13)]

  tracker.watch(probe, 12)
  tracker.apply([consumed(probe, 15)])
  expect tracker.frontier(probe).is_empty()
  expect tracker.apply([created(probe, 20)]) fails Refusal {
    position: 0,
    reason: :already_complete,
  }

  expect tracker.collect().sorted_by(notice => notice.time) == [watch(probe, 12), watch(probe, 20)]
}

test "a watch waits for a reminder, which isn't handed over if it's finished first" {
  (graph, a, b) = a_to_b(1)
  var tracker = Tracker.start(graph, [created(a, 4, 2), reminder_asked(a, 4)])
  tracker.watch(b, 5)
  reminder_work = Work { stage: a, time: 4, count: 1, kind: :reminder }
  expect tracker.count(a, 4) == 2
  expect tracker.blockers(b, 5) == [Work { stage: a, time: 4, count: 2 }, reminder_work]

  tracker.apply([consumed(a, 4, 2)])
  expect tracker.count(a, 4) == 0 and tracker.blockers(b, 5) == [reminder_work]
  expect tracker.notices_at(a) == [NoticeStatus { time: 4, kind: :reminder, is_due: true }]
  expect tracker.notices_at(b) == [NoticeStatus { time: 5, kind: :watch, is_due: false }]

  tracker.apply([reminder_finished(a, 4)])
  expect tracker.collect() == [watch(b, 5)]
}

test "canceling a watch that isn't there does nothing, even if a reminder is" {
  (graph, a, _) = a_to_b(0)
  var tracker = Tracker.start(graph, [reminder_asked(a, 4)])
  tracker.cancel_watch(a, 4)
  expect tracker.collect() == [Notice { stage: a, time: 4, kind: :reminder }]
}

test "a watch doesn't wait behind one that it can't be compared with" {
  var graph = Graph<Pair>.new()
  stage = graph.add_stage("stage")
  var tracker = Tracker.start(graph, [created(stage, pair(0, 0))])
  for time in [pair(0, 1), pair(2, 1), pair(2, 0), pair(1, 0)] { tracker.watch(stage, time) }

  tracker.apply([consumed(stage, pair(0, 0)), created(stage, pair(0, 1))])
  expect tracker.collect().sorted_by(notice => notice.time.x)
    == [watch(stage, pair(1, 0)), watch(stage, pair(2, 0))]
}

test "canceling an early watch and some that it hid leaves the others to come due" {
  var (tracker, a) = lone_stage([pair(0, 0)])
  for time in [pair(0, 1)] + early(100) { tracker.watch(a, time) }
  for time in [pair(0, 1)] + early(100).filter(one => one.x % 2 == 1) {
    tracker.cancel_watch(a, time)
  }

  kept = early(100).filter(time => time.x % 2 == 0).map(time => watch(a, time))
  tracker.apply([consumed(a, pair(0, 0)), created(a, pair(50, 0))])
  expect tracker.collect().sorted_by(notice => notice.time.x) == kept[..25]
  tracker.apply([consumed(a, pair(50, 0))])
  expect tracker.collect().sorted_by(notice => notice.time.x) == kept[25..]
}

test "a copy of a tracker has its own reminders and watches" {
  var graph = Graph<Int>.new()
  a = graph.add_stage("A")
  var original = Tracker.start(graph, [reminder_asked(a, 5)])
  original.watch(a, 5)
  var copied = copy original

  expect original.collect() == [reminder(a, 5)]
  original.apply([reminder_finished(a, 5)])
  expect original.collect() == [watch(a, 5)]

  expect copied.frontier(a) == [5]
  expect copied.collect() == [reminder(a, 5)]
  expect copied.collect().is_empty()
}
