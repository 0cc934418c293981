# progress
This package tells a program when one of its parts has seen all that it will ever see for some time. You describe how work can move between the parts, and report work as it comes and goes. The package says which times each part has finished with, and which work is holding up the rest. A stream processor can use it to close iterative computations, and a circuit simulator to learn when a component's inputs are final.

## The words that it uses
- A **stage** is a place where work can wait, such as an operator or a gate. Stages are joined by one-way connections to make a graph, which may have loops.
- An **item** is one piece of outstanding work, such as a message or an event. It's at one stage, and has a time. The package only counts items, and you keep what's in them.
- A **time** is a plain number, or a type of your own that need only be partially ordered. Each connection has a **step**, such as a delay, that says what it does to the time of work that crosses it.
- A time is **complete** at a stage when no outstanding work could arrive there at or before it. The stage's own work counts.
- A stage's **frontier** is the earliest times that may still reach it. With plain numbers it has one time at most, but times that can't be compared may share a frontier.
- A **batch** is a list of changes that you report together.

## Tracking work
Add the package to your project with `stet add PATH/TO/progress local/progress`. Then build a graph, start a tracker with the first items, and report each batch as it happens.

```stet
import local/progress { Graph, Tracker, consumed, created }

fn main() {
  var graph = Graph<Int>.new()
  gate = graph.add_stage("gate")
  probe = graph.add_stage("probe")
  graph.connect(gate, probe, 3)  // Work at the gate reaches the probe 3 ticks later.

  var tracker = Tracker.start(graph, [created(gate, 10)])
  Console.print("{tracker.frontier(probe)}")  // [13]
  Console.print("{tracker.is_complete(probe, 12)}")  // true
  for work in tracker.blockers(probe, 13) {
    Console.print("{work.count} at {tracker.graph.name_of(work.stage)}")  // 1 at gate
  }

  // Report an input and its outputs in one batch.
  tracker.apply([consumed(gate, 10), created(probe, 15)])
  Console.print("{tracker.is_complete(probe, 14)}")  // true
}
```

`Tracker.start(graph, changes)` may put work anywhere, and all later work has to follow from it. So give each source an item at the first time that it may produce. If a component's inputs and outputs finish separately, give each its own stage.

`apply(changes)` takes a batch whole, and returns the stages whose frontiers moved. Make each change with `created` or `consumed`, which take a stage, a time, and a count if it isn't 1. If the batch creates work that doesn't follow from work still held, or puts a count out of range, it fails with a `Refusal` and changes nothing. That names a change and a reason, and its text gives each cause that the reason may have.

You can ask these questions at any point:
- `is_complete(stage, time)` says whether the time is complete at the stage.
- `frontier(stage)` returns the stage's frontier. It's empty if no work can reach the stage.
- `blockers(stage, time)` returns all the work that could arrive at the stage at or before the time, from the nearest stages first. That only counts connections through stages that haven't finished with the time, so the order may change with the time that you ask about.
- `holdups(stage)` returns each time in the frontier, with its blockers.
- `count(stage, time)` and `work_at(stage)` say which items the stage holds.

## Reminders and watches
You don't have to poll. A stage that waits for all its input and then sends something asks for a **reminder**. An observer that sends nothing sets a **watch**. `collect()` hands over those that have come due, once each and in any order. Each is a `Notice` with a `stage`, a `time` and a `kind`, which is `:reminder` or `:watch`.

```stet
import local/progress { Graph, Tracker, consumed, created, reminder_asked, reminder_finished }

fn print_due(edit tracker: Tracker<Int>) {
  for notice in tracker.collect() {
    Console.print("{notice.kind.name} at {tracker.graph.name_of(notice.stage)} for {notice.time}")
  }
}

fn main() {
  var graph = Graph<Int>.new()
  sum = graph.add_stage("sum")
  out = graph.add_stage("out")
  graph.connect(sum, out, 2)

  var tracker = Tracker.start(graph, [created(sum, 5, 2)])
  tracker.watch(out, 7)

  // Ask in the batch that consumes each input. Asking again adds nothing.
  tracker.apply([consumed(sum, 5), reminder_asked(sum, 5)])
  print_due(edit tracker)  // Nothing, since there's an input left.
  tracker.apply([consumed(sum, 5), reminder_asked(sum, 5)])
  print_due(edit tracker)  // reminder at sum for 5

  // Finish the reminder in the batch that sends the total.
  tracker.apply([reminder_finished(sum, 5), created(out, 7)])
  tracker.apply([consumed(out, 7)])
  print_due(edit tracker)  // watch at out for 7
}
```

**A reminder is outstanding work,** as an item is. It keeps times open, and lets new work follow from it. `blockers` lists it with the `kind` `:reminder` in place of `:item`, but `count` and `work_at` leave it out.
- Ask for one with `reminder_asked(stage, time)` in any batch, where it's judged like creating an item. A stage and time has one reminder at most.
- It's due when no item and no other reminder could arrive at its stage at or before its time. That can happen where no frontier moves, so collect even if `apply` returns no stages.
- It stays after it's collected, until a batch has `reminder_finished(stage, time)`. That also withdraws one that isn't due, and is refused as `:negative_count` if there's none.
- In a batch, asking counts before finishing, whatever their order. So finishing a reminder and then asking for it again in the same batch leaves none.
- Once it's due, creating an item or asking again at just its stage and time is refused as `:already_complete`, even in the batch that finishes it. `is_complete` stays false there until the reminder is finished.

**A watch isn't work,** so it holds nothing back.
- Set one with `watch(stage, time)`, outside any batch. It's never refused.
- It's due when its time is complete at its stage. Once it's collected it's gone, and may be set again.
- Withdraw it with `cancel_watch(stage, time)`, which does nothing if it isn't there.

`notices_at(stage)` lists a stage's reminders and watches, and says which are due. It changes nothing.

## Attaching a probe, or any other stage
You can add a stage to a running tracker, outside any batch. Give `add_stage` its name and all its connections.

```stet
import local/progress { Graph, Tracker, consumed, created }

fn main() {
  var graph = Graph<Int>.new()
  gate = graph.add_stage("gate")
  wire = graph.add_stage("wire")
  graph.connect(gate, wire, 3)
  var tracker = Tracker.start(graph, [created(gate, 10)])

  // The probe sees what's on the wire 2 ticks later. Its frontier is ready at once.
  probe = tracker.add_stage("probe", [:from(wire, 2)])
  Console.print("{tracker.frontier(probe)}")  // [15]

  // From here on, it's like any other stage.
  tracker.watch(probe, 15)
  tracker.apply([consumed(gate, 10), created(wire, 20)])
  Console.print("{tracker.frontier(probe)}")  // [22]
  Console.print("{tracker.collect().size}")  // 1
}
```

Each connection is `:from(stage, step)`, `:to(stage, step)` or `:to_itself(step)`, and there may be any number of each. So a worker between two stages has `[:from(a, 2), :to(b, 2)]`. The new stage has the next number and holds nothing, and `tracker.graph` shows it. No old stage's frontier moves, so there's nobody to wake.

A call that fails changes nothing, and uses up no number. One with only `:from` connections never fails. There are two failures:
- `StalledLoop` means that a loop through the new stage brings a time in its frontier back unchanged. The loop lists the new stage last, by the number that it would have had.
- `Shortcut` means that work could go by the new stage and reach an old one at a time that's complete there, or whose reminder is due. That would take back what you've been told. It names the first connection at fault, and the old stage.

So a worker can't be quicker than the way that it joins, unless other work is keeping those times open, and it can't bring work to a stage whose frontier is empty. To leave room for one, hold an early item at the stage that it will join, and consume it once the worker is added.

## Your own times
`Int` comes ready to use, with delays as its steps. For another type, say how it's compared, and what a connection does to it. `advance` returns none if work can't get through.

```stet
import local/progress { Graph, Timestamp, Tracker, created }

data Time { epoch: Int, round: Int }
type Edge = forward | repeat

Time is Timestamp {
  Step = Edge
  fn is_at_or_before(self, other: Time) -> Bool { @epoch <= other.epoch and @round <= other.round }
  fn advance(self, step: Edge) -> Time? {
    match step {
      :forward => self
      :repeat => Time { epoch: @epoch, round: try @round.checked_add(1) }
    }
  }
}

fn main() {
  var graph = Graph<Time>.new()
  body = graph.add_stage("body")
  graph.connect(body, body, :repeat)

  // Neither of these is before the other, so both are in the frontier.
  slow = Time { epoch: 0, round: 5 }
  fresh = Time { epoch: 1, round: 0 }
  tracker = Tracker.start(graph, [created(body, slow), created(body, fresh)])
  Console.print("{tracker.frontier(body).size}")  // 2
  Console.print("{tracker.is_complete(body, Time { epoch: 0, round: 4 })}")  // true
}
```

demo/main.stet is a small stream processor with times like these. It shows how to leave a loop, and uses a reminder and a watch. Run it with `stet run demo/main.stet`.

## What it assumes
The answers rest on four assumptions, and meeting them is up to you. `start` and `add_stage` can succeed on a graph that doesn't, and then a time may be called complete too early, or never.
1. **`is_at_or_before` is a partial order.** This isn't checked.
2. **Connections preserve order.** If a time gets through, so does each earlier one, and it doesn't come out later. This isn't checked either.
3. **No connection turns time back.** This is checked each time a connection is followed, and breaking it is a panic.
4. **Every loop strictly advances time.** This is checked in part.
   - `start` fails with `StalledLoop` if a loop brings a time back unchanged, and that time is in the first frontier of each of its stages. That catches a loop with no delay that work can reach.
   - It misses a loop that only stalls at other times, even if one of its stages has such a time in its frontier. Once work has been there, that time is never complete, and `holdups` shows it with no work to blame.
   - `add_stage` checks the loops through the new stage, at the times in its frontier.

## What's proved
These rules are proved of the code itself, for any timestamp type and any graph that meet the assumptions. The proofs also suppose that your two functions return, and that memory doesn't run out. "Work" is items and reminders, and src/paths.stet defines the other words.

**The answers**
- A time is complete at a stage exactly when no path could bring outstanding work there at or before it. A frontier is exactly the earliest times that a path could bring.
- A time that was complete stays complete.
- `blockers` lists exactly the work that some path could bring in time, once each and with its full count. So it's empty exactly when the time is complete. `holdups` gives that list for each time in the frontier.
- `apply` returns exactly the stages whose frontiers moved, once each.

**The batches**
- `apply` refuses a batch exactly when it creates work at a complete time or at a due reminder, or would leave a count negative or too large for an Int. A refused batch changes nothing.
- Apart from a stalled loop, `start` fails exactly when a count would be negative or too large.
- A `Refusal` gives the right reason, and names the first change that creates work at a complete time or a due reminder. If there's none, it names the first that puts a count out of range.
- `created` and `consumed` report just the stage, time and count that they're given. Each count changes by just the sum of the changes in the batch, and is never negative. `count` and `work_at` return those counts.
- `reminder_asked` and `reminder_finished` report just the stage and time that they're given. A stage and time has one reminder at most, and in a batch asking counts before finishing.

**Reminders and watches**
- `collect` hands over exactly those that are due and haven't been handed over, once each. "Due" is by a search of every path, as described above.
- A reminder or watch is never lost: it waits for `collect` until it's handed over, finished or canceled.
- A due reminder stays due until it's finished. If only reminders are outstanding, at least one is due.
- Setting a watch, canceling one and collecting change no count and no frontier.
- `notices_at` lists all of the stage's reminders and watches and no others, and is right about which are due.

**The graph**
- A graph has just the connections that it was given.
- A graph of Int delays meets the assumptions if each connection has a delay above 0, or goes to a stage with a higher number.

**Adding a stage**
- `add_stage` gives the graph one more stage, with the next number and just the connections that it was given. Or it fails and changes nothing.
- No item, reminder or watch comes or goes, and none that was handed over is owed again. No old frontier moves, and the same reminders are due.
- If the larger graph meets the assumptions, all the other rules here hold for it. So its frontiers and blame are those of a search of every path.
- It only fails with `Shortcut` if the new stage would reopen a complete time, or make a due reminder wait again, at the old stage that the failure names.

**Stalled loops**

A loop stalls at a time if it brings that time back unchanged. These rules hold even though such a loop breaks the last assumption.
- A loop that `StalledLoop` names really does stall at some time.
- `start` never accepts a loop that stalls at a time that's in the frontier of each of its stages. That it fails on such a graph, and doesn't run forever, is only tested.
- `add_stage` fails with `StalledLoop` exactly when a loop through the new stage would stall at a time in that stage's frontier. It names such a loop.

**Panics and ending**
- If the stages that you pass are in the graph, a tracker's calls can only panic in two ways, and no real graph comes near either. One is that a time reaches a stage in 2^63 ways straight from its neighbors' frontiers. The other is running out of stack in a recursion that halves a list each time.
- `is_complete`, `frontier`, `count`, `work_at`, `watch`, `cancel_watch`, `collect` and `notices_at` end.
- `apply`, `start` and `add_stage` are proved to end piece by piece: checking and storing the changes, passing them on (src/proofs/settling.stet), finding what's due, and searching for a stalled loop. Only plain `for` loops join the pieces, but no claim covers a whole call.

## What's only tested
- `blockers` and `holdups` end. They list the nearest stages first, counting only connections through stages that haven't finished with the deadline.
- A batch only passes on the frontiers that it starts and ends with, whatever the order of its changes.
- With Int times, `start` catches every loop with no delay that work can reach.
- With Int times, `add_stage` catches every such loop through the new stage, and names no stage twice.
- A `Shortcut` names the first connection that would do harm.
- Adding a probe doesn't go through the rest of the graph or its work, over a run of 100,000.
- `notices_at` lists nothing twice.
- Neither a batch nor a collection goes through all that's waiting, on average over a run of 200,000.
- A heap of 200,000 times doesn't exhaust the stack.
- In a small graph, a call takes no worse than quadratic time, on thousands of times in several shapes and orders (tests/large).
- With Int times, `blockers` doesn't go through a shared bus, clock tree or long wire again for each item (tests/large/blockers.tests).
- A refusal's text includes the true cause for the change that it names.
- `Graph.stages` lists the stages in order, each stage keeps its name, and the other failures have the right text.

Random graphs, batches, new stages, watches and collections are also compared with a model that searches every path (tests/random_runs.tests). They use Int times, pairs, and times for a loop within a loop, with counts from 0 to the largest Int. Nothing limits how long a call takes, apart from the tests of large inputs.

## Speed
- `is_complete` and `frontier` just read the stage's frontier.
- `apply` only visits the stages that its changes name, those whose frontiers move, and their neighbors, who only hear where a frontier ends up. There's one exception. If a step holds work until some time, and the frontier behind it reaches just that time, then the stages that are waiting for that time are visited, though they don't move.
- To find what's due, `apply` only looks up reminders at the times that it touches, and tries the earliest watches of the stages that moved. `collect` only goes through what it hands over, and `notices_at` through what it lists. Watches are kept in a heap, like the times of work, so one call may pay for sorting the many that were set before it.
- `add_stage` only looks at its connections and the frontiers at their other ends. There's one exception. If a connection in and a connection out both leave a time in its frontier unchanged, it searches for a stalled loop, as far as that time can go unchanged.
- Thousands of times that can't be compared with each other are slow, since each is compared with the rest. In a small graph, one call takes quadratic time at worst, which is a second or a few for 10,000. That's so even if every frontier is narrow, as when one batch has them at different stages, or an earlier time hides them at one stage. It goes for reminders and watches too: if a stage's watches can't be compared then all are earliest, and each batch that moves the stage tries them all.
- `blockers` and `holdups` search the graph and the work upstream, so ask them when you want an explanation, and not after every batch. With Int times, one item's search settles most of the others, even if they share a bus. Items whose times can't be compared each need their own.

**What can still take minutes.** These inputs all have times that can't be compared with each other:
- Tens of thousands of such times are slow in any graph. Starting with 50,000 and replacing them in one batch takes about two minutes.
- Thousands of them are slow if they reach hundreds of stages, since each stage pays for its own frontier. Starting with 5,000 and replacing them takes about two minutes in a pipeline of 200 stages.
- `blockers` and `holdups` are slow for thousands of such items that each pass through hundreds of stages, or share a bus. Starting with 4,000, and asking for the holdups 500 stages on, takes over three minutes. Holdups take 20 seconds if 1,000 gates on a bus each have one such item.
- A run of batches is slow if each moves the one earlier item that hides thousands of them. With 3,000 hidden, each batch takes 30 ms, so 3,000 batches take a minute and a half.

With Int times, no one call is known to take minutes in a graph of up to 100,000 or so stages and items, though nothing rules out a large graph in which `blockers` searches much of it again for each item. A run of calls can be slow if each searches for a stalled loop. In a pipeline of 100,000 stages with no delays, adding a worker with no delay beside each connection takes over three minutes in all.

bench/main.stet times graphs of up to a million stages or times. On one core, moving an item to the next stage takes about a microsecond, and consuming an event in a random circuit of 100,000 gates takes 50 to 90. A reminder and a watch together take about 3, from setting them to finishing with them. Adding a stage takes about 1.
