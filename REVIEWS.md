# Reviews

## 2027-01-07, at 1e5f9a9
I found no wrong answer on a graph that meets the assumptions. I found three bugs of speed, each of which takes minutes where a second would do.

### What I tried
All of it was from a separate project that added the package, and the timings are of optimized builds.
- README.md's examples, and its way of leaving room for a quicker worker.
- 100,000 random runs of batches, reminders, watches and new stages, on times that are a set of flags and a tick. About 750,000 steps agreed with my own search of every path. On the graphs with a stalled loop, every call ended with no panic.
- New stages at the ends of Int, 50,000 workers between two stages, and 50,000 refused additions.
- 300,000 times that own memory, with as many watches and new stages. Int times that are multiples of large powers of 2. A grid of 300 by 300 reminders and watches, in order and shuffled.
- Changing one argument, or the order of a batch, and comparing the times taken. That found the bugs.

### Bugs, worst first
All three use `Pair` from bench/main.stet, where a step is a pair that's added to the time. `early` is the n times (x, n - x), for x from 0 to n - 1, and `late` is the n times (x + n, 2n - x).

NOTES.md says that "thousands of times that can't be compared take quadratic time", and that this goes for watches too. In each case here, one call takes cubic time: twice the times take about 8 times as long.

**1. One batch of 10,000 changes at one stage takes two and a half minutes.**
- Input: one stage, with no connections. Start with an item at each of `early`, for n = 5,000. In one batch, consume them all and create an item at each of `late`.
- Right answer: the frontier is `late`, in under a second. The same changes take 0.11 s in all when each item is moved by a batch of its own.
- What it did: it gave that frontier after 153 s. It took 1.3 s for n = 1,000, and 10 s for 2,000.
- `start` does it too, depending on the order of its changes. With items at `early + late` it takes 0.08 s, and with the same items listed as `late + early` it takes 156 s.

**2. Watches that aren't due make one batch take over two minutes.**
- Input: one stage, with no connections. Start with an item at each of `early`, for n = 10,000. Set a watch at (x, n - x + n / 4) for each x. In one batch, consume all the items and create one at each (x, n - x + 1).
- Right answer: nothing comes due, in a second or two. README.md says that the batch tries each watch. It takes 0.7 s with no watches, and 1.6 s with the same number at (x, 2n - x).
- What it did: nothing came due, after 144 s. It took 1.1 s for n = 2,000, and 19 s for 5,000.

**3. `holdups` takes over two minutes for 4,000 items in a graph of two stages.**
- Input: A connects to B with the step (n, n). Start with an item at A at each of `early`, for n = 4,000. Call `holdups(B)`.
- Right answer: 4,000 holdups with one item each, in about a second. With the step (0, 1), an answer of that size takes 0.5 s. README.md only warns of a minute for tens of thousands of items on a long, slow branch.
- What it did: it gave 4,000 holdups after 161 s. It took 2.3 s for n = 1,000, and 19 s for 2,000. With the step (0, n / 2) and n = 4,000, it took 24 s.

### Known gaps that could hurt, for the owner to decide
README.md or NOTES.md names each of these, so I don't count them as bugs.
1. **Adding workers with no delay takes quadratic time.** Take a pipeline of n stages with delay 0, and an item at the first. Beside each connection in turn, add a worker with delay 0 in and out. That took 7 s for 20,000 stages and 215 s for 100,000, though the graph has no loop. A stream processor's forward steps are like this.
2. **A new stage can close a loop that only stalls later.** With the demo's times, start with an item at body at (0, 0), and add a worker with `[:from(body, :forward), :to(body, :leave)]`. It's accepted. Move the item through the worker and back to body, and consume it. No work is left, but epoch 0 is never complete, a watch on it never comes due, and nothing is blamed.
3. **A type of time that breaks an unchecked assumption gets early answers, with no warning.** Both of these are easy slips.
   - A time has a tag that its comparison ignores. A connects to B with delay 0, with an item at A at (5, tag 2) and a reminder at B at (5, tag 1). The reminder is handed over while the item is still on its way.
   - A connection delays even times by 10 and odd times by 1, as a gate with different rise and fall delays might. With items before it at 0 and 1, time 2 is called complete after it, though the second item arrives then.
4. **A quicker worker is refused.** A connects to B with delay 3, and A holds an item at 10. A worker with delays 1 and 1 fails with `Shortcut`. This is the open question in NOTES.md. I agree with refusing it, since 12 was complete at B.
5. **A stage from a copy of the tracker is silently taken as another stage.** Copy a tracker, and add a different probe to each. Asked about the first one's probe, the second answers for its own.

Two refusals also have misleading texts. Finishing a reminder that isn't there says "consumes more items than there are". Creating an item at a due reminder says that it "doesn't follow from any work still held", though the reminder is held there.

## 2027-01-07, at e97b102
This looks where the review above didn't. The code hasn't changed since, so its findings stand. I found no wrong answer, and one more bug of speed.

### What I tried
The callers were in separate projects that added the package, and the timings are of optimized builds.
- Long runs on larger graphs: 1,000 runs of 1,500 steps, on graphs that start with 8 to 27 stages and grow. The times were vector clocks by name, with a last time after all the others, and the steps could tick, hold, filter, round up or close. Frontiers, moved stages, blame, notices, names and the connection that a `Shortcut` names all agreed with my own search.
- Many ties in blame: meshes of up to 160,000 stages with an item on each, and gates that share a bus.
- Narrow partial orders: 120,000 items and watches in 2 or 30 chains, created in six orders and consumed in four. None took much over a second.
- JavaScript and WebAssembly builds of a caller, with a heap 200,000 deep, and a copy of it. A release of the demo as a user's program.
- Eight tasks that share a tracker, moving items and adding probes. Each watch was handed over once.
- 20,000,000 batches behind an item that never moves. Memory stayed at 14 MB.
- An empty graph, and reminder changes built by hand with counts at the ends of Int.
- bench/main.stet before and after `add_stage` came in. One run of each took about as long.

The cases below use `Pair` from bench/main.stet, unless they say Int.

### Bug
**Attaching one probe takes three minutes, or a tenth of a second, depending on the order of its two connections.**
- Input: one stage A, with no connections. Start with an item at (x, n - x) for each x from 0 to n - 1, for n = 5,000. Call `add_stage("probe", [:from(a, Pair { x: n, y: n }), :from(a, Pair { x: 0, y: 0 })])`.
- Right answer: the probe's frontier is those 5,000 times, in under a second. With the two connections swapped, it takes 0.13 s. NOTES.md says that such times take quadratic time.
- What it did: it gave a frontier of 5,000 times after 173 s. It took 1.6 s for n = 1,000, and 14 s for 2,000, so it's cubic. It resembles bug 1 above, but that review only found it in `start` and `apply`.

### Known gaps that could hurt, for the owner to decide
README.md or NOTES.md names each of these, so I don't count them as bugs.
1. **Blame takes minutes on a shallow circuit with Int times.** Each of n gates connects to its own buffer with delay 2, and each buffer to one output with delay 1. Each gate also connects to one bus, and the bus back to each gate, with delay 1. With an item at each gate at 0, `blockers(output, 3)` took 6 s for 8,000 gates, and 202 s for 40,000. With delay 1 to the buffers, `blockers(output, 2)` lists the same 40,000 items in 0.06 s. README.md warns of a minute on "a long, slow branch", which a user with a bus or a clock net wouldn't take to mean them.
2. **One straggler makes each small batch slow, though the frontier is a single time.** One stage holds an item at (0, 0), and one at (x + 1, 2n - x) for each x from 0 to n - 1. Move the first item on by (0, 1), n times, with a batch for each move. That took 5 s for n = 1,000, and 149 s for 3,000, though no batch names the other items. If the straggler starts at (0, 11n), so that it hides nothing and the frontier has 3,001 times, it takes 0.1 s. Each batch is only quadratic, as NOTES.md allows, but the run is cubic.
3. **Finishing a reminder and then asking again in one batch loses it, with no warning.** A connects to B with Int delay 0, with an item at A at 0 and a reminder waiting at B at 5. The batch `[reminder_finished(b, 5), reminder_asked(b, 5)]` is taken, and leaves no reminder. Consume the item, and 5 is complete at B with nothing to collect, so the stage can no longer send its total. Its ticket asked for this, but README.md only mentions the rule under "What's proved", and not where it explains reminders.

`blockers` listed a farther stage before a nearer one in 22 of about 37,000 random calls, counting connections in the whole graph. It listed the right work each time, so I don't count that as a bug either.
