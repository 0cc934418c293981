// Times the tracker on large graphs and large amounts of work, and checks its answers as it goes.

import progress {
  Change, Graph, Stage, Timestamp, Tracker, consumed, created, reminder_asked, reminder_finished,
}
import random

data Pair { x: Int, y: Int }

Pair is Timestamp {
  Step = Pair
  fn is_at_or_before(self, other: Pair) -> Bool { @x <= other.x and @y <= other.y }
  fn advance(self, step: Pair) -> Pair? {
    Pair { x: try @x.checked_add(step.x), y: try @y.checked_add(step.y) }
  }
}

fn check(holds: Bool) {
  if not holds { panic("the tracker gave a wrong answer") }
}

fn pipeline<T: Timestamp>(length: Size, step: T.Step) -> (Graph<T>, List<Stage>) {
  var graph = Graph<T>.new()
  stages = List.filled_by(length, index => graph.add_stage("stage {index}"))
  for index in 1..length { graph.connect(stages[index - 1], stages[index], step) }
  (graph, stages)
}

fn item_along_pipeline(length: Size) {
  (graph, stages) = pipeline<Int>(length, 1)
  var tracker = Tracker.start(graph, [created(stages[0], 0)])
  for at in 1..length {
    check(tracker.apply([consumed(stages[at - 1], at - 1), created(stages[at], at)]).size == 1)
  }
}

fn drain_in_order(times: [Int]) {
  (graph, stages) = pipeline<Int>(3, 1)
  var tracker = Tracker.start(graph, [created(stages[0], -1)])
  for time in times { tracker.apply([created(stages[0], time)]) }
  for time in -1..times.size {
    check(tracker.frontier(stages[2]) == [time + 2])
    tracker.apply([consumed(stages[0], time)])
  }
}

fn consume_at_once(length: Size, times: [Int]) {
  (graph, stages) = pipeline<Int>(length, 0)
  var tracker = Tracker.start(graph, times.map(time => created(stages[0], time)))
  check(tracker.apply(times.map(time => consumed(stages[0], time))).size == length)
}

// Each gate drives three others, chosen at random, so there are loops everywhere.
fn circuit(gate_count: Size, event_count: Size) -> (Tracker<Int>, List<Change<Int>>) {
  var graph = Graph<Int>.new(), rng = random.new(1)
  gates = List.filled_by(gate_count, index => graph.add_stage("gate {index}"))
  for gate in gates {
    for _ in 0..3 {
      graph.connect(gate, gates[rng.below(gate_count)], 1 + rng.below(20))
    }
  }

  events = List.filled_by(event_count, _ => created(gates[rng.below(gate_count)], rng.below(100)))
  (Tracker.start(graph, events), events)
}

fn drain_circuit(gate_count: Size, event_count: Size) {
  var (tracker, events) = circuit(gate_count, event_count)
  for event in events.sorted_by(each => each.time) {
    tracker.apply([consumed(event.stage, event.time)])
  }

  check(tracker.graph.stages().all(gate => tracker.frontier(gate).is_empty()))
}

fn blame_in_circuit(gate_count: Size, event_count: Size) {
  (tracker, events) = circuit(gate_count, event_count)
  for deadline in [100, 150, 1000] { check(tracker.blockers(events[0].stage, deadline).size > 0) }
}

fn blame_in_pipeline(length: Size, time_count: Size) {
  (graph, stages) = pipeline<Int>(length, 1)
  tracker = Tracker.start(graph, List.filled_by(time_count, time => created(stages[0], time)))
  check(
    tracker.blockers(stages[length - 1], length - 1 + time_count / 2).size == time_count / 2 + 1
  )
}

fn wide_frontier(length: Size, width: Size) {
  (graph, stages) = pipeline<Pair>(length, Pair { x: 0, y: 1 })
  times = List.filled_by(width, x => Pair { x, y: width - x })
  var tracker = Tracker.start(graph, times.map(time => created(stages[0], time)))
  for time in times {
    tracker.apply([
      consumed(stages[0], time),
      created(stages[0], Pair { ..time, y: time.y + width }),
    ])
  }

  check(tracker.frontier(stages[length - 1]).size == width)
}

fn replace_at_once(width: Size) {
  (graph, stages) = pipeline<Pair>(1, Pair { x: 0, y: 0 })
  times = List.filled_by(width, x => Pair { x, y: width - x })
  var tracker = Tracker.start(graph, times.map(time => created(stages[0], time)))
  tracker.apply(
    times.map(time => consumed(stages[0], time))
      + times.map(time => created(stages[0], Pair { x: time.x + width, y: time.y + width }))
  )
  check(tracker.frontier(stages[0]).size == width)
}

fn wide_holdups(width: Size) {
  (graph, stages) = pipeline<Pair>(2, Pair { x: width, y: width })
  tracker =
    Tracker.start(graph, List.filled_by(width, x => created(stages[0], Pair { x, y: width - x })))
  check(tracker.holdups(stages[1]).count(holdup => holdup.work.size == 1) == width)
}

// The last stage has a reminder and a watch at each time, and finishes each reminder that's due.
fn close_times<T: Timestamp>(times: [T], first: T, step: T.Step) {
  (graph, stages) = pipeline<T>(2, step)
  var tracker = Tracker.start(graph, [created(stages[0], first)]), collected = 0
  for time in times {
    tracker.apply([reminder_asked(stages[1], time)])
    tracker.watch(stages[1], time)
  }

  tracker.apply([consumed(stages[0], first)])
  while collected < 2 * times.size {
    notices = tracker.collect()
    check(not notices.is_empty())
    collected += notices.size
    for notice in notices {
      if notice.kind == :reminder {
        tracker.apply([reminder_finished(notice.stage, notice.time)])
      }
    }
  }
}

// Each new stage is a probe on the one before, or else a worker on a way back to the first.
fn add_stages(count: Size, closes_loops: Bool) {
  (graph, stages) = pipeline<Int>(1, 0)
  var tracker = Tracker.start(graph, [created(stages[0], 0)]), last = stages[0]
  for _ in 0..count {
    last = if closes_loops {
      tracker.add_stage("worker", [:from(last, 1), :to(stages[0], 0)])
    } else {
      tracker.add_stage("probe", [:from(last, 1)])
    }
  }

  check(tracker.frontier(last) == [count])
}

fn timed<E>(title: Str, run: fn() fails E) fails E {
  start = Clock.monotonic()
  run()
  Console.print("{"{(Clock.monotonic() - start).ms()}".pad_start(6)} ms  {title}")
}

fn main() {
  rising = List.filled_by(1_000_000, time => time)
  var shuffled = copy rising, rng = random.new(1)
  rng.shuffle(edit shuffled)

  timed("move an item along 1,000,000 stages", () => item_along_pipeline(1_000_000))
  timed("create and consume 1,000,000 rising times", () => drain_in_order(rising))
  timed("the same, created falling", () => drain_in_order(rising.reversed()))
  timed("the same, created shuffled", () => drain_in_order(shuffled))
  timed("consume them in one batch, ahead of 100 stages", () => consume_at_once(100, rising))
  timed(
    "consume 100,000 events in a circuit of 100,000 gates",
    () => drain_circuit(100_000, 100_000),
  )
  timed("find blockers 3 times in that circuit", () => blame_in_circuit(100_000, 100_000))
  timed("find 500,000 blockers 1,000 stages away", () => blame_in_pipeline(1000, 1_000_000))
  timed("replace a frontier of 1,000 times, through 100 stages", () => wide_frontier(100, 1000))
  timed("replace a frontier of 5,000 times in one batch", () => replace_at_once(5000))
  timed("find the holdups of a frontier of 4,000 times", () => wide_holdups(4000))

  zero = Pair { x: 0, y: 0 }
  grid = List.filled_by(200_000, index => Pair { x: index / 100, y: index % 100 })
  diagonal = List.filled_by(5000, x => Pair { x, y: 5000 - x })
  timed("close 1,000,000 times, each with a reminder and a watch", () => close_times(rising, 0, 0))
  timed("the same for 2,000 epochs of 100 rounds", () => close_times(grid, zero, zero))
  timed("the same for 5,000 times that can't be compared", () => close_times(diagonal, zero, zero))

  timed("add 1,000,000 stages, each after the last", () => add_stages(1_000_000, false))
  timed("the same, each with a way back to the first", () => add_stages(1_000_000, true))
}
