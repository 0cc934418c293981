import progress {
  Change, Graph, Refusal, Stage, Tracker, consumed, created, reminder_asked, reminder_finished,
}
import ./support/graphs { a_to_b }
import ./support/nested { Nested, nested }
import ./support/pairs { Pair, pair }

// A gate that leads to a probe, 3 ticks later. The gate holds 2 items at time 10.
fn gate_and_probe() -> (Tracker<Int>, Stage, Stage) {
  (graph, gate, probe) = a_to_b(3)
  (Tracker.start(graph, [created(gate, 10, 2)]), gate, probe)
}

test "a time is complete when the last item that could reach it is consumed" {
  var (tracker, gate, probe) = gate_and_probe()
  expect tracker.apply([consumed(gate, 10)]).is_empty()
  expect tracker.apply([consumed(gate, 10), created(probe, 13)]) == [gate]
  expect not tracker.is_complete(probe, 13)
  expect tracker.apply([consumed(probe, 13)]) == [probe]
  expect tracker.is_complete(probe, 13)
}

test "a stage hasn't moved if work catches up with the time that it's held until" {
  var graph = Graph<Pair>.new()
  source = graph.add_stage("source")
  window = graph.add_stage("window")
  sink = graph.add_stage("sink")
  graph.connect(source, window, :raise_y(3))
  graph.connect(window, sink, :add(0, 0))

  var tracker = Tracker.start(graph, [created(source, pair(0, 2))])
  expect tracker.apply([consumed(source, pair(0, 2)), created(source, pair(0, 3))]) == [source]
  expect tracker.frontier(sink) == [pair(0, 3)]
}

test "an outer round isn't complete while the inner loop of an earlier one has work" {
  var graph = Graph<Nested>.new()
  head = graph.add_stage("head")
  body = graph.add_stage("body")
  graph.connect(head, body, :stay)
  graph.connect(body, body, :next_inner)
  graph.connect(body, head, :next_outer)

  // Both items would come back to the head at the same time, with endless inner rounds between.
  var tracker = Tracker.start(graph, [5, 1 << 60].map(inner => created(body, nested(0, 0, inner))))
  expect tracker.holdups(head).map(holdup => (holdup.time, holdup.work.size))
    == [(nested(0, 1, 0), 2)]
  expect tracker.is_complete(head, nested(0, 0, Int.max_value()))

  expect tracker.apply([consumed(body, nested(0, 0, 5))]) == [body]
  expect tracker.apply([consumed(body, nested(0, 0, 1 << 60))]).size == 2
  expect tracker.frontier(head).is_empty() and tracker.frontier(body).is_empty()
}

test "new work can't arrive sooner than the connections allow, or go against them" {
  var (tracker, gate, probe) = gate_and_probe()
  expect tracker.apply([created(probe, 12)]) fails Refusal {
    position: 0,
    reason: :already_complete,
  }

  tracker.apply([consumed(gate, 10, 2), created(probe, 13)])
  expect tracker.apply([created(gate, 99)]) fails Refusal { position: 0, reason: :already_complete }
}

test "work in a batch can't vouch for other work in it, or be hidden by consuming it" {
  var (tracker, gate, probe) = gate_and_probe()
  expect tracker.apply([created(probe, 3), created(gate, 0)]) fails Refusal {
    position: 0,
    reason: :already_complete,
  }

  expect tracker.apply([consumed(gate, 0), created(gate, 0)]) fails Refusal {
    position: 1,
    reason: :already_complete,
  }
}

test "the good changes in a refused batch aren't made" {
  var (tracker, gate, probe) = gate_and_probe()
  expect tracker.apply([
    created(probe, 13),
    consumed(gate, 10, 2),
    consumed(gate, 10),
  ]) fails Refusal { position: 1, reason: :negative_count }
  expect tracker.count(gate, 10) == 2 and tracker.count(probe, 13) == 0
  expect tracker.frontier(gate) == [10] and tracker.frontier(probe) == [13]
}

test "an item may be consumed before it's created, within one batch" {
  var (tracker, _, probe) = gate_and_probe()
  expect tracker.apply([consumed(probe, 20), created(probe, 20)]).is_empty()
  expect tracker.work_at(probe).is_empty()
}

test "an empty batch, or a change of no items, does nothing" {
  var (tracker, gate, _) = gate_and_probe()
  expect tracker.apply([]).is_empty()
  expect tracker.apply([created(gate, 0, 0), consumed(gate, 1, 0)]).is_empty()
  expect tracker.frontier(gate) == [10]
}

test "only a count that ends up too large is refused" {
  var (tracker, gate, _) = gate_and_probe()
  most = Int.max_value()
  expect tracker.apply([created(gate, 10, most - 1)]) fails Refusal {
    position: 0,
    reason: :count_too_large,
  }

  tracker.apply([created(gate, 10, most), created(gate, 10, most - 2), consumed(gate, 10, most)])
  expect tracker.count(gate, 10) == most
}

expect "{Refusal { position: 2, reason: :negative_count }}"
  == "the batch was refused: change 2 consumes more items than there are, "
    + "or finishes a reminder that isn't there, counting the batch's other changes"

fn refusal_of(tracker: Tracker<Int>, batch: [Change<Int>]) -> Refusal {
  var trial = copy tracker
  _ = trial.apply(batch) catch refusal { return refusal }
  panic("the batch was taken")
}

test "a count that's too large is refused whole, unless the batch has work at a complete time" {
  var graph = Graph<Int>.new()
  a = graph.add_stage("A")
  var tracker = Tracker.start(graph, [created(a, 0, Int.max_value())])
  too_many = [created(a, 1), created(a, 0)]
  expect "{refusal_of(tracker, too_many)}"
    == "the batch was refused: change 1 makes a count too large for an Int"

  expect tracker.apply(too_many) fails Refusal { position: 1, reason: :count_too_large }
  expect tracker.apply([created(a, 0), created(a, -1)]) fails Refusal {
    position: 1,
    reason: :already_complete,
  }

  expect tracker.count(a, 1) == 0
}

test "a negative count's text covers a missing reminder, and too few items" {
  (graph, a, _) = a_to_b(3)
  tracker = Tracker.start(graph, [reminder_asked(a, 0)])
  (batch, cause) = each(
    (List.filled(1, reminder_finished(a, 3)), "a reminder that isn't there"),
    (List.filled(2, reminder_finished(a, 0)), "a reminder that isn't there"),
    (List.filled(1, consumed(a, 0)), "more items than there are"),
  )

  refusal = refusal_of(tracker, batch)
  expect refusal == Refusal { position: 0, reason: :negative_count } and "{refusal}".contains(cause)
}

test "the text for work at a complete time covers a due reminder, and work that doesn't follow" {
  (graph, a, b) = a_to_b(3)
  var tracker = Tracker.start(graph, [reminder_asked(a, 0)])
  (change, cause) = each(
    (created(a, 0), "a reminder that's due"),
    (reminder_asked(a, 0), "a reminder that's due"),
    (created(b, 2), "doesn't follow from any work still held"),
  )

  refusal = refusal_of(tracker, [change])
  expect refusal == Refusal { position: 0, reason: :already_complete }
    and "{refusal}".contains(cause)
  expect tracker.apply([created(b, 3)]) succeeds
}
