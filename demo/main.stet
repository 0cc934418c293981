// A small stream processor. Numbers arrive in epochs, and each goes round a loop, taking one
// Collatz step in each round, until it reaches 1. An epoch's total is printed once the tracker says
// that nothing more can arrive for it.
//
//   input ──> body ──> output
//             ↑  │
//             └──┘

import progress { Graph, Stage, Timestamp, Tracker, consumed, created }

// A late round of one epoch and an early round of the next can't be compared, so epochs overlap.
data Time { epoch: Int, round: Int }

type Edge = enter | repeat | leave

// Leaving the loop mustn't turn time back, so it goes to a round that's after all the others.
const after_all_rounds = Int.max_value()

Time is Timestamp {
  Step = Edge
  fn is_at_or_before(self, other: Time) -> Bool { @epoch <= other.epoch and @round <= other.round }
  fn advance(self, step: Edge) -> Time? {
    match step {
      :enter => self
      :repeat => Time { epoch: @epoch, round: try @round.checked_add(1) }
      :leave => end_of(@epoch)
    }
  }
}

fn start_of(epoch: Int) -> Time { Time { epoch, round: 0 } }

fn end_of(epoch: Int) -> Time { Time { epoch, round: after_all_rounds } }

data Record { time: Time, number: Int }

fn print_holdups(tracker: Tracker<Time>, stage: Stage) {
  for holdup in tracker.holdups(stage) {
    for work in holdup.work {
      place = "{tracker.graph.name_of(work.stage)}, in round {work.time.round}"
      Console.print("  epoch {holdup.time.epoch} waits for {work.count} at {place}")
    }
  }
}

fn main() {
  var graph = Graph<Time>.new()
  input = graph.add_stage("input")
  body = graph.add_stage("body")
  output = graph.add_stage("output")
  graph.connect(input, body, :enter)
  graph.connect(body, body, :repeat)
  graph.connect(body, output, :leave)

  // The input holds one item, which stands for all that it may yet send.
  var tracker = Tracker.start(graph, [created(input, start_of(0))])

  epochs: List<List<Int>> = [[2, 8], [5, 4], [2]]
  var records = List<Record>(), steps = List.filled(epochs.size, 0), closed = 0, tick = 0
  while closed < epochs.size {
    // Each batch consumes an input and creates its outputs together.
    if epochs.get(tick) is some(numbers) {
      time = start_of(tick)
      var batch = [consumed(input, time), created(body, time, numbers.size)].list()
      if tick + 1 < epochs.size { batch.push(created(input, start_of(tick + 1))) }
      tracker.apply(batch)
      records.append(numbers.map(number => Record { time, number }))
    }

    for Record { time, number } in replace(edit records, []) {
      if number == 1 {
        steps[time.epoch] += time.round
        tracker.apply([consumed(body, time)])
        continue
      }

      next = Time { epoch: time.epoch, round: time.round + 1 }
      tracker.apply([consumed(body, time), created(body, next)])
      records.push(Record {
        time: next,
        number: if number % 2 == 0 { number / 2 } else { 3 * number + 1 },
      })
    }

    Console.print("tick {tick}")
    while closed < epochs.size and tracker.is_complete(output, end_of(closed)) {
      Console.print(
        "  epoch {closed} is complete, after {steps[closed].with_noun("step", "steps")}"
      )
      closed += 1
    }

    print_holdups(tracker, output)
    tick += 1
  }
}
