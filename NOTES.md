# Notes

## Open questions about the spec
- **Does work that a batch consumes count as "still held" for the work that the same batch creates?** We say yes, since otherwise a stage couldn't turn its last input into output in one step. Work that a batch creates never vouches for other work in that batch.
- **May a batch create an item at a complete time if it consumes it too?** We say no. The counts would come out the same, but the caller has reported work at a time that it was told was finished.
- **Which items are "responsible" for a time?** We say every item that could arrive at or before it, and not just the earliest, since the time stays open until all of them are gone.
- **Should a loop that only stalls at some later time be reported?** We say no, since the spec assumes that there's none. Once work has been there, that time is never complete, and `holdups` shows it with no work. `apply` could look for such a loop wherever a frontier moves, but it would be slower, and need a new way to fail.
- **How fast does `blockers` have to be?** We only ask users for steps that go forward, so it may search the graph once for each item. One search backward would do, if users also said which times a step brings in by a deadline.
- **Will there be thousands of times that can't be compared?** We suppose not, and they take quadratic time. If users also gave a total order that agrees with their partial one, that would only be so where one stage has them all.

## Rules that must always hold
1. I'm never told that a time is complete at a stage while an outstanding item could still arrive there at or before it.
2. I'm never kept waiting: once no outstanding item could arrive at or before a time, it's complete.
3. A time that was complete stays complete.
4. A batch is taken whole, or refused and changes nothing. It's refused if it would make a count negative, or if it creates work that doesn't follow from work still held.
5. The counts are exactly what I reported, and none is negative.
6. The items that are blamed for holding a stage back are exactly those that could arrive in time to do so.
7. If I only wake the stages that `apply` returns, I miss no time that has become complete.
8. On a graph that meets the assumptions, tracking starts unless a count is out of range, and no call hangs or panics.

## Other rules
- The graph can't change once tracking has started.
- A count is judged on the whole batch, so an item may be consumed earlier in a batch than it's created.
- A change of no items does nothing, even at a complete time.
- New work may be at any stage that held work could reach in time, and not just at the next one.
- If a batch both creates work at a complete time and puts a count out of range, the refusal names the first of those reasons. If several changes are at fault, it names the first one.
- The first batch is refused, like any other, if it leaves a count negative or too large.
- With Int times, work that a delay would take past the largest Int never arrives.
- A Stage is just a number in its own graph. One from another graph is a panic if it's out of range, and otherwise means the stage with the same number.
