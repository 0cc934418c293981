import progress {
  Graph, Refusal, Stage, Tracker, Work, consumed, created, reminder_asked, reminder_finished,
}

fn a_to_b(delay: Int) -> (Graph<Int>, Stage, Stage) {
  var graph = Graph<Int>.new()
  a = graph.add_stage("a")
  b = graph.add_stage("b")
  graph.connect(a, b, delay)
  (graph, a, b)
}

test "a reminder keeps times open, and lets new work follow, until it's finished" {
  (graph, a, b) = a_to_b(2)
  var tracker = Tracker.start(graph, [reminder_asked(a, 5)])
  expect tracker.frontier(a) == [5] and tracker.frontier(b) == [7]
  expect tracker.apply([reminder_finished(a, 5), created(b, 7)]) == [a]
  expect tracker.frontier(a).is_empty()
}

test "a reminder is blamed apart from the items, and isn't counted among them" {
  (graph, a, b) = a_to_b(1)
  most = Int.max_value()
  tracker = Tracker.start(graph, [created(a, 4, most), reminder_asked(a, 4)])
  items = Work { stage: a, time: 4, count: most }
  expect tracker.count(a, 4) == most and tracker.work_at(a) == [items]
  expect tracker.blockers(b, 5) == [items, Work { stage: a, time: 4, count: 1, kind: :reminder }]
}

test "a nearer reminder is blamed before a farther item" {
  (graph, a, b) = a_to_b(1)
  tracker = Tracker.start(graph, [created(a, 0), reminder_asked(b, 1)])
  expect tracker.blockers(b, 1).map(work => work.stage) == [b, a]
}

test "asking again adds nothing, so a reminder can only be finished once" {
  (graph, a, b) = a_to_b(0)
  ask = reminder_asked(b, 3)
  finish = reminder_finished(b, 3)
  var tracker = Tracker.start(graph, [created(a, 0), ask, ask])
  expect tracker.apply([ask, finish, ask, finish]) fails Refusal {
    position: 1,
    reason: :negative_count,
  }

  tracker.apply([finish, ask])
  expect tracker.apply([finish]) fails Refusal { position: 0, reason: :negative_count }
}

test "an item can't be finished, nor a reminder consumed, and the first such change is named" {
  (graph, a, b) = a_to_b(0)
  initial = [created(a, 0), reminder_asked(b, 0)].list()
  wrong = [reminder_finished(a, 0), consumed(b, 0)].list()
  batch = each(wrong, wrong.reversed())
  expect Tracker.start(graph, initial + batch) fails Refusal {
    position: 2,
    reason: :negative_count,
  }

  var tracker = Tracker.start(graph, initial)
  expect tracker.apply(batch) fails Refusal { position: 0, reason: :negative_count }
}

test "once a reminder is due, new work may follow from it but not join it" {
  (graph, a, b) = a_to_b(0)
  var tracker = Tracker.start(graph, [created(a, 5), reminder_asked(b, 5)])
  tracker.apply([consumed(a, 5), reminder_asked(b, 5)])

  late = each(created(b, 5), reminder_asked(b, 5))
  expect tracker.apply([reminder_finished(b, 5), late]) fails Refusal {
    position: 1,
    reason: :already_complete,
  }

  expect tracker.apply([created(b, 5, 0), created(b, 6), reminder_asked(b, 6)]) succeeds
}
