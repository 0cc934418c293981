import progress {
  Graph, NoticeStatus, Refusal, Stage, Tracker, Work, consumed, created, reminder_asked,
  reminder_finished,
}
import ./support/graphs { a_to_b }
import ./support/notices { reminder }
import ./support/pairs { Pair, early, late, pair }

test "a reminder keeps times open, and lets new work follow, until it's finished" {
  (graph, a, b) = a_to_b(2)
  var tracker = Tracker.start(graph, [reminder_asked(a, 5)])
  expect tracker.frontier(a) == [5] and tracker.frontier(b) == [7]
  expect tracker.apply([reminder_finished(a, 5), created(b, 7)]) == [a]
  expect tracker.frontier(a).is_empty()
}

test "a reminder is blamed apart from the items, and isn't counted among them" {
  (graph, a, b) = a_to_b(1)
  most = Int.max_value()
  tracker = Tracker.start(graph, [created(a, 4, most), reminder_asked(a, 4)])
  items = Work { stage: a, time: 4, count: most }
  expect tracker.count(a, 4) == most and tracker.work_at(a) == [items]
  expect tracker.blockers(b, 5) == [items, Work { stage: a, time: 4, count: 1, kind: :reminder }]
}

test "a nearer reminder is blamed before a farther item" {
  (graph, a, b) = a_to_b(1)
  tracker = Tracker.start(graph, [created(a, 0), reminder_asked(b, 1)])
  expect tracker.blockers(b, 1).map(work => work.stage) == [b, a]
}

test "asking again adds nothing, so a reminder can only be finished once" {
  (graph, a, b) = a_to_b(0)
  ask = reminder_asked(b, 3)
  finish = reminder_finished(b, 3)
  var tracker = Tracker.start(graph, [created(a, 0), ask, ask])
  expect tracker.apply([ask, finish, ask, finish]) fails Refusal {
    position: 1,
    reason: :negative_count,
  }

  tracker.apply([finish, ask])
  expect tracker.apply([finish]) fails Refusal { position: 0, reason: :negative_count }
}

test "an item can't be finished, nor a reminder consumed, and the first such change is named" {
  (graph, a, b) = a_to_b(0)
  initial = [created(a, 0), reminder_asked(b, 0)].list()
  wrong = [reminder_finished(a, 0), consumed(b, 0)].list()
  batch = each(wrong, wrong.reversed())
  expect Tracker.start(graph, initial + batch) fails Refusal {
    position: 2,
    reason: :negative_count,
  }

  var tracker = Tracker.start(graph, initial)
  expect tracker.apply(batch) fails Refusal { position: 0, reason: :negative_count }
}

test "once a reminder is due, new work may follow from it but not join it" {
  (graph, a, b) = a_to_b(0)
  var tracker = Tracker.start(graph, [created(a, 5), reminder_asked(b, 5)])
  tracker.apply([consumed(a, 5), reminder_asked(b, 5)])

  late = each(created(b, 5), reminder_asked(b, 5))
  expect tracker.apply([reminder_finished(b, 5), late]) fails Refusal {
    position: 1,
    reason: :already_complete,
  }

  expect tracker.apply([created(b, 5, 0), created(b, 6), reminder_asked(b, 6)]) succeeds
}

// A stage that has consumed both of its inputs at time 5, and been handed its reminder.
fn sum_and_out() -> (Tracker<Int>, Stage, Stage) {
  var (graph, source, sum) = a_to_b(0)
  out = graph.add_stage("out")
  graph.connect(sum, out, 2)

  var tracker = Tracker.start(graph, [created(source, 5)])
  tracker.apply([consumed(source, 5), created(sum, 5, 2)])
  tracker.apply([consumed(sum, 5), reminder_asked(sum, 5)])
  expect tracker.collect().is_empty()

  expect tracker.apply([consumed(sum, 5), reminder_asked(sum, 5)]).is_empty()
  expect tracker.frontier(sum) == [5] and tracker.frontier(out) == [7]
  expect tracker.collect() == [reminder(sum, 5)]
  expect tracker.collect().is_empty()
  (tracker, sum, out)
}

test "a stage is reminded when its input is all in, and may then send its total" {
  var (tracker, sum, out) = sum_and_out()
  expect tracker.apply([reminder_finished(sum, 5), created(out, 7)]) == [sum]
}

test "a reminder that was handed over stays due, and isn't handed over again" {
  var (tracker, sum, out) = sum_and_out()
  finish = reminder_finished(sum, 5)
  complete = Refusal { position: 0, reason: :already_complete }
  expect tracker.apply([created(sum, 5)]) fails complete
  expect tracker.apply([reminder_asked(sum, 5)]) fails complete
  expect tracker.apply([reminder_asked(out, 6)]) fails complete
  expect tracker.apply([finish, created(sum, 5)]) fails Refusal {
    position: 1,
    reason: :already_complete,
  }

  negative = Refusal { position: 0, reason: :negative_count }
  expect tracker.apply([reminder_finished(sum, 6)]) fails negative
  expect tracker.apply([finish, finish]) fails negative

  tracker.apply([created(sum, 6)])
  expect tracker.notices_at(sum) == [NoticeStatus { time: 5, kind: :reminder, is_due: true }]
  expect tracker.collect().is_empty()
}

test "a reminder waits for the others that could reach it" {
  (graph, a, b) = a_to_b(0)
  var tracker =
    Tracker.start(graph, [reminder_asked(a, 3), reminder_asked(a, 4), reminder_asked(b, 3)])
  expect tracker.collect() == [reminder(a, 3)]
  tracker.apply([reminder_finished(a, 3)])
  expect tracker.collect().sorted_by(notice => notice.stage.index)
    == [reminder(a, 4), reminder(b, 3)]

  tracker.apply([reminder_finished(b, 9), reminder_asked(b, 9)])
  expect tracker.notices_at(b).map(status => status.time) == [3]
}

test "a reminder in a loop doesn't wait for itself, or for times that can't be compared" {
  var graph = Graph<Pair>.new()
  body = graph.add_stage("body")
  graph.connect(body, body, :add(0, 1))

  asked = [pair(0, 2), pair(1, 0), pair(1, 1)].map(time => reminder_asked(body, time))
  var tracker = Tracker.start(graph, asked + [created(body, pair(0, 1))])
  expect tracker.collect() == [reminder(body, pair(1, 0))]
  tracker.apply([consumed(body, pair(0, 1))])
  expect tracker.collect() == [reminder(body, pair(0, 2))]
  tracker.apply([reminder_finished(body, pair(1, 0))])
  expect tracker.collect() == [reminder(body, pair(1, 1))]
}

test "a reminder that's withdrawn is only handed over if it's asked for again" {
  (graph, a, b) = a_to_b(0)
  var tracker = Tracker.start(graph, [created(a, 0), reminder_asked(b, 1), reminder_asked(b, 2)])
  tracker.apply([reminder_finished(b, 1), reminder_finished(b, 2)])
  tracker.apply([consumed(a, 0), reminder_asked(b, 2)])
  expect tracker.collect() == [reminder(b, 2)]
}

test "reminders that can't be compared come due when the last of those before them is finished" {
  var graph = Graph<Pair>.new()
  a = graph.add_stage("A")
  var tracker = Tracker.start(graph, (late(100) + early(100)).map(time => reminder_asked(a, time)))
  expect tracker.collect().sorted_by(notice => notice.time.x)
    == early(100).map(time => reminder(a, time))

  last = pair(50, 50)
  tracker.apply(early(100).filter(time => time != last).map(time => reminder_finished(a, time)))
  expect tracker.collect().is_empty()
  tracker.apply([reminder_finished(a, last)])
  expect tracker.collect().sorted_by(notice => notice.time.x)
    == late(100).map(time => reminder(a, time))
}
