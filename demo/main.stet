// A small stream processor. Numbers arrive in epochs, and each goes round a loop, taking one
// Collatz step in each round, until it reaches 1.
//
//   input ──> body ──> sum ──> output
//             ↑  │
//             └──┘
//
// `sum` totals each epoch's steps. It has to wait for all its input and then send something, so it
// asks for a reminder. An observer at `output` sends nothing, so it sets a watch.

import progress {
  Graph, Stage, Timestamp, Tracker, consumed, created, reminder_asked, reminder_finished,
}

// A late round of one epoch and an early round of the next can't be compared, so epochs overlap.
data Time { epoch: Int, round: Int }

type Edge = forward | repeat | leave

// Leaving the loop mustn't turn time back, so it goes to a round that's after all the others.
const after_all_rounds = Int.max_value()

Time is Timestamp {
  Step = Edge
  fn is_at_or_before(self, other: Time) -> Bool { @epoch <= other.epoch and @round <= other.round }
  fn advance(self, step: Edge) -> Time? {
    match step {
      :forward => self
      :repeat => Time { epoch: @epoch, round: try @round.checked_add(1) }
      :leave => end_of(@epoch)
    }
  }
}

fn start_of(epoch: Int) -> Time { Time { epoch, round: 0 } }

fn end_of(epoch: Int) -> Time { Time { epoch, round: after_all_rounds } }

data Record { time: Time, number: Int }

fn print_holdups(tracker: Tracker<Time>, stage: Stage) {
  for holdup in tracker.holdups(stage) {
    for work in holdup.work {
      name = tracker.graph.name_of(work.stage)
      cause = match work.kind {
        :item => "{work.count} at {name}, in round {work.time.round}"
        :reminder => "the reminder at {name}"
      }

      Console.print("  epoch {holdup.time.epoch} waits for {cause}")
    }
  }
}

fn main() {
  var graph = Graph<Time>.new()
  input = graph.add_stage("input")
  body = graph.add_stage("body")
  sum = graph.add_stage("sum")
  output = graph.add_stage("output")
  graph.connect(input, body, :forward)
  graph.connect(body, body, :repeat)
  graph.connect(body, sum, :leave)
  graph.connect(sum, output, :forward)

  // The input holds one item, which stands for all that it may yet send.
  var tracker = Tracker.start(graph, [created(input, start_of(0))])

  epochs: List<List<Int>> = [[2, 8], [5, 4], [2]]
  for epoch in 0..epochs.size { tracker.watch(output, end_of(epoch)) }

  var records = List<Record>(), steps = List.filled(epochs.size, 0), closed = 0, tick = 0
  while closed < epochs.size {
    // Each batch consumes an input and creates its outputs together.
    if epochs.get(tick) is some(numbers) {
      time = start_of(tick)
      var batch = [consumed(input, time), created(body, time, numbers.size)].list()
      if tick + 1 < epochs.size { batch.push(created(input, start_of(tick + 1))) }
      tracker.apply(batch)
      records.append(numbers.map(number => Record { time, number }))
    }

    for Record { time, number } in replace(edit records, []) {
      if number == 1 {
        end = end_of(time.epoch)
        tracker.apply([consumed(body, time), created(sum, end)])

        // `sum` asks with each input that it consumes, and gets one reminder for the epoch.
        steps[time.epoch] += time.round
        tracker.apply([consumed(sum, end), reminder_asked(sum, end)])
        continue
      }

      next = Time { epoch: time.epoch, round: time.round + 1 }
      tracker.apply([consumed(body, time), created(body, next)])
      records.push(Record {
        time: next,
        number: if number % 2 == 0 { number / 2 } else { 3 * number + 1 },
      })
    }

    Console.print("tick {tick}")

    // Finishing a reminder can make more come due, so collect until there's nothing.
    loop {
      notices = tracker.collect()
      if notices.is_empty() { break }

      // They come in any order.
      for notice in notices.sorted_by(one => one.time.epoch) {
        time = notice.time
        match notice.kind {
          :reminder => {
            // The reminder is what lets the total be sent, so both go in one batch.
            tracker.apply([reminder_finished(sum, time), created(output, time)])
            total = steps[time.epoch].with_noun("step", "steps")
            Console.print("  reminder: sum sends {total} for epoch {time.epoch}")
            tracker.apply([consumed(output, time)])
          }
          :watch => {
            Console.print("  watch: epoch {time.epoch} is complete at output")
            closed += 1
          }
        }
      }
    }

    print_holdups(tracker, output)
    tick += 1
  }
}
