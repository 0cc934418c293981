# Notes

## Rules that must always hold
"Work" is items and reminders. A watch isn't work: it holds nothing back, permits nothing and is never blamed.

1. **The answers are those of a search of every path,** in the graph as it is now. A time is complete at a stage exactly when no outstanding work could arrive there at or before it, and the work that's blamed for a time is exactly that which could.
2. **Nothing that I've been told is taken back.** A complete time stays complete, and a due reminder stays due until I finish it. So a batch is refused if it creates work that doesn't follow from work still held, or at just the stage and time of a due reminder. A new stage is refused as a `Shortcut` if it could bring work to an old stage at such a time.
3. **A change is made whole, or fails and changes nothing,** not even a reminder or a watch. That goes for a batch and for a new stage. A new stage has the next number, just the connections that I gave, and no items, reminders or watches. The old stages keep theirs.
4. **The counts are exactly what I reported.** A batch that would make one negative is refused. A stage and time has one reminder at most, which isn't counted among its items.
5. **I miss nothing by waking only the stages that `apply` returns.** No time becomes complete at any other.
6. **A reminder is due exactly when no other work could arrive at its stage at or before its time.** So if only reminders are outstanding, at least one is due. A watch is due exactly when its time is complete at its stage.
7. **Each reminder or watch is handed over exactly once,** by the first collection at which it's due. One that I finished or canceled first never is.
8. **On a graph that meets the assumptions, no call hangs or panics,** and tracking starts unless a count is out of range.
9. **In a small graph, one call takes no worse than quadratic time** in the times that can't be compared, whatever the order of its changes or connections. That goes for the times of reminders and watches too.
10. **A refusal's text is true of the change that it names.** One sentence may cover both causes of a reason.

## Other rules
- Once tracking has started, the graph only changes by gaining a stage with its connections. Nothing is removed, and two old stages can't be joined directly.
- New work may be at any stage that held work could reach in time, and not just at the next one.
- New work is judged by what was held before its batch. So work that the batch consumes or finishes vouches for it, and work that the batch creates doesn't. Consuming it in the same batch doesn't excuse it.
- A count is judged on the whole batch, so an item may be consumed earlier in a batch than it's created. If a count ends up out of range, each change that pushes it that way is at fault. So of two that finish one reminder, the refusal names the first.
- A change of no items does nothing, even at a complete time or at a due reminder.
- If a new stage is both on a stalled loop and a shortcut, the failure is the stalled loop.
- No reminder or watch is ever due if it's held back by a stalled loop that wasn't reported.
- With Int times, work that a delay would take past the largest Int never arrives.
- A Stage is just a number in its own graph. In any call, one from another graph is a panic if it's out of range, and otherwise means the stage with the same number. In a new stage's connections, the new stage's own number is still out of range.
