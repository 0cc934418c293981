// Ties the counts of outstanding work to the frontiers that follow from them, and to what's due.

part proofs/additions, proofs/due, proofs/notices, proofs/panics, proofs/shortcuts, proofs/tracker

import ./admission
import ./agenda { Agenda, add_reasons }
import ./blame { Holdup, are_blockers }
import ./counts { Change, Refusal, Work, is_listed }
import ./frontiers {
  Frontiers, changed_stages_moved, frontier_follows_reasons, moved_stages, sole_reason_is_own,
}
import ./graph { Connection, Graph, NewConnection, Stage, are_within, stage_at }
import ./held { Held }
import ./loops { StalledLoop, is_stuck, stalls, would_never_stall, would_stall }
import ./notices { Notice, NoticeStatus }
import ./paths {
  Place, Route, brings_work, carries, could_arrive, could_reach, gets_to, is_path, leads,
  loops_advance, meets_all_assumptions, meets_assumptions, never_turns_back, preserves_order,
  reminder_is_due,
}
import ./question { Question }
import ./reminders { Reminders, has_due_reminder, is_named, is_near, stands_alone }
import ./shortcuts { Shortcut, is_shortcut }
import ./time_map { earliest_of, has_at_or_before, has_same_times, is_antichain }
import ./timestamp { Timestamp, is_partial_order }
import ./watches { Watches }

pub type Tracker<T: Timestamp> {
  pub readonly graph: Graph<T>,
  held: Held<T>,
  frontiers: Frontiers<T>,
  reminders: Reminders<T>,
  watches: Watches<T>,
}
  claim @held.has_stages(@graph.outgoing.size) and @frontiers.stage_count() == @graph.outgoing.size
  claim if is_partial_order<T>() { is_settled(@graph, @held, @frontiers) }
  claim every place: Place<T> {
    if meets_all_assumptions(@graph) {
      @reminders.is_right_at(@held, @frontiers, place) and @watches.is_right_at(@frontiers, place)
    }
  }

// Starts tracking. The first batch may create work anywhere, and all later work has to follow from
// it. So give each source an item at the first time that it may produce.
pub fn Tracker.start(take graph: Graph<T>, initial: [Change<T>]) -> Tracker<T>
    fails Refusal | StalledLoop {
  spec nothing = Held<T>.new(old graph.outgoing.size)

  require every change in initial { graph.has(change.stage) }
  claim never panics except [Connection.arrival, Agenda.next, add_reasons, "deep recursion"]

  // On a graph whose loops advance time, it only fails if a count is out of range.
  claim (fails Refusal) == any change in initial {
    not nothing.stays_in_range(initial, change.kind, change.stage.index, change.time)
  }

  claim if loops_advance(old graph) { never fails StalledLoop }

  // A failure names the first change at fault, or a loop that really does stall.
  claim if fails Refusal { position, reason } {
    nothing.is_first_out_of_range(initial, position, reason)
  }

  claim if fails StalledLoop { stages } {
    any time: T { stalls(old graph, stages, time) }
  }

  // It doesn't start if a loop stalls at a time that's in the frontier of each of its stages.
  claim if succeeds {
    every stage: Size {
      every time: T { not is_stuck(result.graph, result.frontiers, stage, time) }
    }
  }

  claim if succeeds { identical(result.graph, old graph) }
  claim if succeeds { result.held.follows(nothing, initial) }
  claim if succeeds {
    every notice: Notice<T> {
      result.owes(notice) == (notice.kind == :reminder and result.has(notice))
    }
  }

  var held = Held<T>.new(graph.outgoing.size), frontiers = Frontiers<T>.new(graph.outgoing.size)
  outcome = held.checked_outcome(initial)
  var reminders = Reminders<T>.new()
  reminders.record(held.reminders, outcome.reminders)
  _ = frontiers.apply(graph, held.store(outcome))
  loops.check(graph, frontiers)
  reminders.find_due(graph, held, frontiers, initial, [])  // This batch names every reminder.
  Tracker { graph, held, frontiers, reminders, watches: Watches.new() }
}

// Takes a batch of changes whole, or refuses it and changes nothing. Their order doesn't matter.
//
// Each new item or reminder has to follow from work that was held before the batch, which includes
// the work that the batch consumes or finishes. So report an input and its outputs together, or the
// outputs first. Once a reminder is due, no new work may be at just its stage and time.
//
// Returns the stages whose frontiers moved, once each and in no particular order. A reminder may
// come due at a stage that didn't move, so call `collect` whatever this returns.
pub fn Tracker.apply(edit self, batch: [Change<T>]) -> ignorable List<Stage> fails Refusal {
  require every change in batch { @graph.has(change.stage) }

  // proofs/panics.stet shows that the first two only panic if an assumption is broken.
  claim never panics except [Connection.arrival, Agenda.next, add_reasons, "deep recursion"]

  // A batch is refused exactly if it creates work at a closed time, or puts a count out of range.
  claim fails == any change in batch {
    (change.delta > 0 and (old self).is_closed(change.stage, change.time))
      or not (old @held).stays_in_range(batch, change.kind, change.stage.index, change.time)
  }

  // A refusal names the first change that creates work at a closed time. If there's none, it
  // names the first that puts a count out of range.
  claim if fails Refusal { position, reason } {
    if batch.find_where(
      change => change.delta > 0 and (old self).is_closed(change.stage, change.time)
    ) is some(first) {
      position == first and reason == :already_complete
    } else {
      (old @held).is_first_out_of_range(batch, position, reason)
    }
  }

  // It's taken whole, or not at all.
  claim if fails { identical(self, old self) }
  claim identical(@graph, old @graph)
  claim if succeeds { @held.follows(old @held, batch) }

  // A time that was complete stays complete.
  claim if meets_assumptions(@graph) {
    every stage: Stage {
      every time: T {
        if @graph.has(stage) and (old self).is_complete(stage, time) { @is_complete(stage, time) }
      }
    }
  }

  // A due reminder stays due until it's finished.
  claim every place: Place<T> {
    if succeeds
        and meets_all_assumptions(@graph)
        and reminder_is_due(@graph, old @held, place)
        and @held.reminders.at(place.stage, place.time) > 0 {
      reminder_is_due(@graph, @held, place)
    }
  } by {
    due_is_exact(old self, place)
    due_stays_due(old self, self, batch, place)
    due_is_exact(self, place)
  }

  // A new reminder is to be handed over, and a finished one isn't. The rest are as they were.
  claim every notice: Notice<T> {
    if succeeds and meets_all_assumptions(@graph) {
      @owes(notice) == match notice.kind {
        :reminder => @has(notice) and ((old self).owes(notice) or not (old self).has(notice))
        :watch => (old self).owes(notice)
      }
    }
  }

  // It returns just the stages that moved, so a caller that only wakes those misses nothing.
  claim if succeeds and is_partial_order<T>() {
    every stage in result {
      not has_same_times(@frontier(stage), (old self).frontier(stage))
    }
  }

  claim if succeeds and is_partial_order<T>() {
    every stage: Stage {
      if @graph.has(stage) and not result.has(stage) {
        has_same_times(@frontier(stage), (old self).frontier(stage)) and every time: T {
          @is_complete(stage, time) == (old self).is_complete(stage, time)
        }
      }
    }
  }

  claim if succeeds {
    result.all_distinct(stage => stage.index) and every stage in result { @graph.has(stage) }
  }

  for position, Change { stage, time, delta, .. } in batch {
    if delta > 0 and @is_closed(stage, time) {
      fail Refusal { position, reason: :already_complete }
    }
  }

  outcome = @held.checked_outcome(batch)
  @reminders.record(@held.reminders, outcome.reminders)
  changed = @frontiers.apply(@graph, @held.store(outcome))
  spec after = without_notices(@graph, @held, @frontiers)
  proof nothing_reopens(old self, after, batch)
  proof due_reminders_are_near(old self, after, batch, changed)
  proof due_watches_are_behind(old self, after, changed)
  @reminders.find_due(@graph, @held, @frontiers, batch, changed)
  @watches.find_due(@frontiers, changed)

  moved = moved_stages(changed)
  proof changed_stages_moved(@frontiers, old @frontiers, changed, moved)
  stages = moved.map(index => stage_at(index))
  prove every stage: Stage { stages.has(stage) == moved.has(stage.index) }
  stages
}

// Adds a stage with all its connections. It holds nothing, and its frontier is ready at once.
//
// It fails, and changes nothing, if the stage is on a loop that brings a time in its frontier back
// unchanged. It also does if the stage could bring work to an old one at a time that's complete
// there, or whose reminder is due. So no old stage's frontier ever moves.
// allow(slow-guard): it goes through the connections anyway.
pub fn Tracker.add_stage(edit self, take name: Text, connections: [NewConnection<T>]) -> Stage
    fails StalledLoop | Shortcut {
  require @graph.has_ends_of(connections)
  claim never panics except [Connection.arrival, Agenda.next, add_reasons, "deep recursion"]

  // It fails with a loop exactly if one would stall at a time in the new stage's frontier.
  claim if fails StalledLoop { stages } {
    any time: T {
      would_stall(old @graph, connections, stages, time)
        and (not is_partial_order<T>() or (old self).would_come_first(connections, time))
    }
  }

  claim every time: T {
    if is_partial_order<T>() and (old self).would_come_first(connections, time) {
      (fails StalledLoop) or would_never_stall(old @graph, connections, time)
    }
  }

  // It only fails with a shortcut if adding the stage would take back what that old one was told.
  claim if fails Shortcut { position, stage } {
    connections[position] is :to(target, _) and target == stage and every larger: Graph<T> {
      if larger.extends(old @graph, connections) and meets_all_assumptions(larger) {
        (old self).would_be_wrong(larger, stage.index)
      }
    }
  }

  // It's added whole, with just these connections and the next number, or nothing changes.
  claim if fails { identical(self, old self) }
  claim if succeeds {
    result.index == old @graph.outgoing.size and @graph.extends(old @graph, connections)
  }

  // No work, reminder or watch comes or goes.
  claim @held.is_same_work_as(old @held)
  claim every notice: Notice<T> {
    @has(notice) == (old self).has(notice) and @owes(notice) == (old self).owes(notice)
  }

  // No old frontier moves, so a complete time stays complete. The same reminders are due.
  claim every stage: Stage {
    if meets_all_assumptions(@graph) and (old @graph).has(stage) {
      has_same_times(@frontier(stage), (old self).frontier(stage)) and every time: T {
        @is_complete(stage, time) == (old self).is_complete(stage, time)
      }
    }
  }

  claim every place: Place<T> {
    if meets_all_assumptions(@graph) {
      reminder_is_due(@graph, @held, place) == reminder_is_due(old @graph, old @held, place)
    }
  } by {
    due_is_exact(old self, place)
    due_is_exact(self, place)
  }

  arrivals = @frontiers.arrivals_by(connections)
  frontier = earliest_of(arrivals)
  proof if is_partial_order<T>() { earliest_come_first(self, connections, frontier) }
  loops.check_new_stage(@graph, connections, frontier)
  proof shortcuts_do_harm(self, connections, frontier)
  shortcuts.check(@held, @frontiers, connections, frontier)

  added = @graph.add_connected_stage(name, connections)
  @held.add_stage()
  proof frontiers.reasons_in_larger(@frontiers, @graph, old @graph, connections)
  @frontiers.add_stage(@graph, arrivals)
  spec after = without_notices(@graph, @held, @frontiers)
  proof old_stages_are_unmoved(Addition { before: old self, after, connections, frontier })
  added
}

// Has `collect` say when the time is complete at the stage, which it may be already. A watch isn't
// work, so it holds nothing back. Setting one that's already there does nothing.
pub fn Tracker.watch(edit self, stage: Stage, time: T) {
  require @graph.has(stage)
  claim never panics
  claim terminates
  claim identical(self, Tracker { ..old self, watches: @watches })
  claim every notice: Notice<T> {
    @owes(notice) == ((old self).owes(notice) or notice == Notice { stage, time, kind: :watch })
  }

  @watches.add(@frontiers, stage.index, time)
}

// Withdraws a watch, even if it's due. Canceling one that isn't there does nothing.
pub fn Tracker.cancel_watch(edit self, stage: Stage, time: T) {
  require @graph.has(stage)
  claim never panics except ["deep recursion"]
  claim terminates
  claim identical(self, Tracker { ..old self, watches: @watches })
  claim every notice: Notice<T> {
    @owes(notice) == ((old self).owes(notice) and notice != Notice { stage, time, kind: :watch })
  }

  @watches.cancel(stage.index, time)
}

// Hands over all that's due and hasn't been handed over yet, in no particular order. A reminder is
// still outstanding afterward, until a batch finishes it. A watch is gone, and may be set again.
pub fn Tracker.collect(edit self) -> List<Notice<T>> {
  claim never panics
  claim terminates
  claim identical(@graph, old @graph)
    and identical(@held, old @held)
    and identical(@frontiers, old @frontiers)

  // It hands over just what's owed and due, once each, and that's then no longer owed.
  claim result.all_distinct(notice => notice)
  claim every notice: Notice<T> {
    if meets_all_assumptions(@graph) {
      result.has(notice) == ((old self).owes(notice) and (old self).is_due(notice))
        and @owes(notice) == ((old self).owes(notice) and not result.has(notice))
    }
  } by {
    due_is_exact(old self, notice.place())
    frontier_is_exact(old self, notice.stage.index, notice.time)
  }

  @reminders.collect() + @watches.collect()
}

// Whether the stage has finished with `time`: no outstanding work could arrive there at or before
// it. Work that the stage itself holds counts as arriving at its own time.
pub fn Tracker.is_complete(self, stage: Stage, time: T) -> Bool {
  require @graph.has(stage)
  claim never panics
  claim terminates
  claim if meets_assumptions(@graph) {
    result == not could_arrive(@graph, @held, stage.index, time)
  } by {
    frontier_is_exact(self, stage.index, time)
  }

  not @frontiers.covers(stage.index, time)
}

// The claims of `apply` rest on this, so it says in the spec's words where new work is refused.
fn Tracker.is_closed(self, stage: Stage, time: T) -> Bool {
  require @graph.has(stage)
  claim never panics
  claim terminates
  claim result == not @admits(Place { stage: stage.index, time })
  claim if meets_all_assumptions(@graph) {
    result
      == (not could_arrive(@graph, @held, stage.index, time)
        or reminder_is_due(@graph, @held, Place { stage: stage.index, time }))
  } by {
    due_is_exact(self, Place { stage: stage.index, time })
  }

  admission.is_closed(@held, @frontiers, stage.index, time)
}

// Returns the earliest times that may still reach the stage, in no particular order. None of them
// is before another. If there are none, the stage has finished with every time.
pub fn Tracker.frontier(self, stage: Stage) -> List<T> {
  require @graph.has(stage)
  claim never panics
  claim terminates
  claim if is_partial_order<T>() { is_antichain(result) }
  claim every time: T {
    if meets_assumptions(@graph) {
      has_at_or_before(result, time) == could_arrive(@graph, @held, stage.index, time)
    }
  } by {
    frontier_is_exact(self, stage.index, time)
  }

  @frontiers.earliest(stage.index)
}

// Returns all the work that could arrive at the stage at or before `time`, from the nearest stages
// first. That only counts connections through stages that haven't finished with `time`.
//
// The time will be complete when that work, and what follows from it, has gone or moved on.
pub fn Tracker.blockers(self, stage: Stage, time: T) -> List<Work<T>> {
  require @graph.has(stage)
  claim never panics except [Connection.arrival, Agenda.next, add_reasons, "deep recursion"]
  claim if meets_all_assumptions(@graph) {
    are_blockers(@graph, @held, Place { stage: stage.index, time }, result)
  }

  // Nobody is kept waiting with no work to blame, or shown work that holds up a complete time.
  claim if meets_all_assumptions(@graph) { result.is_empty() == @is_complete(stage, time) } by {
    blame.blockers_explain_arrivals(@graph, @held, Place { stage: stage.index, time }, result)
  }

  proof question_is_fair(self, Place { stage: stage.index, time })
  blame.blockers(@graph, @held, @frontiers, stage.index, time)
}

// Says what holds the stage back: each time in its frontier, with the work that's responsible.
pub fn Tracker.holdups(self, stage: Stage) -> List<Holdup<T>> {
  require @graph.has(stage)
  claim never panics except [Connection.arrival, Agenda.next, add_reasons, "deep recursion"]
  claim result.map(holdup => holdup.time) == @frontier(stage)
  claim every holdup in result {
    if meets_all_assumptions(@graph) {
      are_blockers(@graph, @held, Place { stage: stage.index, time: holdup.time }, holdup.work)
    }
  }

  prove every goal: Place<T> {
    question = Question { graph: @graph, frontiers: @frontiers, goal }
    (question.is_fair() or not meets_all_assumptions(@graph))
      and (question.expects(@held) or not question.is_fair())
  } by {
    question_is_fair(self, goal)
  }

  blame.holdups(@graph, @held, @frontiers, stage.index)
}

// Returns the number of items that the stage holds at exactly this time.
pub fn Tracker.count(self, stage: Stage, time: T) -> Int {
  require @graph.has(stage)
  claim never panics
  claim terminates
  claim result == @held.items.at(stage.index, time) and result >= 0

  @held.items.get(stage.index, time)
}

// Returns all the items that the stage holds, in no particular order. It leaves out reminders.
pub fn Tracker.work_at(self, stage: Stage) -> List<Work<T>> {
  require @graph.has(stage)
  claim never panics
  claim terminates
  claim @held.are_held(result)
    and every work in result { work.stage == stage and work.kind == :item }
  claim every time: T {
    if @held.items.at(stage.index, time) > 0 { is_listed(result, :item, stage.index, time) }
  }

  @held.items.work_at(stage)
}

// Lists the stage's reminders and watches, in no particular order, and says which are due.
pub fn Tracker.notices_at(self, stage: Stage) -> List<NoticeStatus<T>> {
  require @graph.has(stage)
  claim never panics
  claim terminates
  claim every status: NoticeStatus<T> {
    if meets_all_assumptions(@graph) {
      result.has(status)
        == @has_status(Notice { stage, time: status.time, kind: status.kind }, status.is_due)
    }
  } by {
    due_is_exact(self, Place { stage: stage.index, time: status.time })
    frontier_is_exact(self, stage.index, status.time)
  }

  reminders = @held.reminders.work_at(stage).map(Work { time, .. } => NoticeStatus {
    time,
    kind: :reminder,
    is_due: has_due_reminder(@held, @frontiers, stage.index, time),
  })

  reminders + @watches.statuses(stage.index)
}

// Whether this reminder or watch is there.
spec fn Tracker.has(self, notice: Notice<T>) -> Bool {
  match notice.kind {
    :reminder => @held.reminders.at(notice.stage.index, notice.time) > 0
    :watch => @watches.has(notice.place())
  }
}

// Whether it has yet to be handed over.
spec fn Tracker.owes(self, notice: Notice<T>) -> Bool {
  match notice.kind {
    :reminder => @reminders.has(notice.place())
    :watch => @watches.has(notice.place())
  }
}

spec fn Tracker.is_due(self, notice: Notice<T>) -> Bool {
  match notice.kind {
    :reminder => reminder_is_due(@graph, @held, notice.place())
    :watch => not could_arrive(@graph, @held, notice.stage.index, notice.time)
  }
}

spec fn Tracker.has_status(self, notice: Notice<T>, is_due: Bool) -> Bool {
  @has(notice) and is_due == @is_due(notice)
}

// Whether this is one of the earliest times that the frontiers would lead to at a new stage.
spec fn Tracker.would_come_first(self, connections: [NewConnection<T>], time: T) -> Bool {
  @frontiers.would_feed(connections, time) and every other: T {
    if @frontiers.would_feed(connections, other) and other.is_at_or_before(time) { other == time }
  }
}

// Whether, in the larger graph, a time that's complete at this stage would be open again, or a
// reminder that's due there would have to wait.
spec fn Tracker.would_be_wrong(self, larger: Graph<T>, stage: Size) -> Bool {
  any time: T {
    (not could_arrive(@graph, @held, stage, time) and could_arrive(larger, @held, stage, time))
      or (reminder_is_due(@graph, @held, Place { stage, time })
        and not reminder_is_due(larger, @held, Place { stage, time }))
  }
}

// If only reminders are outstanding, at least one is due.
pub proof fn reminders_never_deadlock<T: Timestamp>(tracker: Tracker<T>, reminder: Place<T>) {
  require meets_all_assumptions(tracker.graph)
  require tracker.held.reminders.at(reminder.stage, reminder.time) > 0
  require every place: Place<T> { tracker.held.items.at(place.stage, place.time) == 0 }
  claim any place: Place<T> { reminder_is_due(tracker.graph, tracker.held, place) }

  work_has_a_source(tracker, reminder)
  prove every place: Place<T> {
    if tracker.is_source(place) { reminder_is_due(tracker.graph, tracker.held, place) }
  } by {
    frontier_follows_reasons(tracker.frontiers, tracker.graph, place)
    alone_means_source(tracker, place)
    due_is_exact(tracker, place)
  }
}
