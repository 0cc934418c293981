# Notes

## Rules that must always hold
"Work" is items and reminders. A watch isn't work.

1. I'm never told that a time is complete at a stage while outstanding work could still arrive there at or before it.
2. I'm never kept waiting: once no outstanding work could arrive at or before a time, it's complete.
3. A time that was complete stays complete.
4. A batch is taken whole, or refused and changes nothing, not even a reminder or a watch. It's refused if it would make a count negative, if it creates work that doesn't follow from work still held, or if it creates work at just the stage and time of a due reminder.
5. The counts are exactly what I reported, and none is negative. A stage and time has one reminder at most, which isn't counted among its items.
6. The work that's blamed for holding a stage back is exactly that which could arrive in time to do so.
7. If I only wake the stages that `apply` returns, I miss no time that has become complete.
8. On a graph that meets the assumptions, tracking starts unless a count is out of range, and no call hangs or panics.
9. A reminder is due exactly when no item and no other reminder could arrive at its stage at or before its time. A watch is due exactly when its time is complete at its stage.
10. Each reminder or watch that I haven't withdrawn is handed over exactly once, by the first collection at which it's due. One that I finished or canceled first never is.
11. A due reminder stays due until I finish it, and if only reminders are outstanding, at least one is due.
12. A watch holds nothing back, permits nothing and is never blamed.
13. A stage is added to a running tracker whole, with just the connections that I gave, or the call fails and changes nothing. It has the next number, and no items, reminders or watches. The old stages keep theirs.
14. Once it's added, frontiers and blame are what a search of every path in the larger graph would give.
15. A new stage is refused as a `Shortcut` if it could bring work to an old stage at a time that's complete there, or whose reminder is due. So a worker can't be quicker than the way that it joins unless other work keeps those times open, and can't bring work to a stage whose frontier is empty.
16. In a small graph, one call takes no worse than quadratic time in the times that can't be compared, whatever the order of its changes or connections. That goes for the times of reminders and watches too.
17. A refusal's text is true of the change that it names. One sentence may cover both causes of a reason.

## Other rules
- Once tracking has started, the graph only changes by gaining a stage with its connections. Nothing is removed, and two old stages can't be joined directly.
- A new stage is refused if any loop through it brings a time in its own frontier back unchanged. That's each loop through it that starting would report, and also one whose other stages have an earlier time that hides the stall.
- If a new stage is both on a stalled loop and a shortcut, the failure is the stalled loop. That lists the new stage last, by the number that it would have had.
- If several of a new stage's connections are shortcuts, the failure names the first, and the old stage that it goes to.
- A stalled loop doesn't stop a stage from being added if the stage isn't on it, or if no work can reach it.
- Work that a batch consumes or finishes is still held for the work that the same batch creates. Work that a batch creates never vouches for other work in that batch.
- A batch may not create work at a complete time, even if it consumes or finishes it too.
- A count is judged on the whole batch, so an item may be consumed earlier in a batch than it's created.
- A change of no items does nothing, even at a complete time or at a due reminder.
- New work may be at any stage that held work could reach in time, and not just at the next one.
- If a batch both creates work at a complete time and puts a count out of range, the refusal names the first of those reasons. If several changes are at fault, it names the first one, whether it's of items or of a reminder. So of two that finish one reminder, it names the first.
- Asking for a reminder twice doesn't let a batch finish it twice.
- The first batch is refused, like any other, if it leaves a count negative or too large.
- All the work that could arrive at or before a time is responsible for it, and not just the earliest.
- With Int times, work that a delay would take past the largest Int never arrives.
- A Stage is just a number in its own graph. One from another graph is a panic if it's out of range, and otherwise means the stage with the same number. That goes for setting or canceling a watch too, and for a new stage's connections, where the new stage's own number is still out of range.
- A loop that only stalls at some later time isn't reported. Once work has been there, that time is never complete, and `holdups` shows it with no work. No reminder or watch that it holds back is ever due.
