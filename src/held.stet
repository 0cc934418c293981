// All the outstanding work, which is items and reminders, and which batches keep it in range.

import ./agenda { Update }
import ./counts {
  Change, Counts, Reason, Refusal, Totals, Work, WorkKind, has_no_repeats, is_listed,
}
import ./graph { stage_at }
import ./timestamp { Timestamp }

pub type Held<T: Timestamp> { pub readonly items: Counts<T>, pub readonly reminders: Counts<T> }
  claim @items.kind == :item and @reminders.kind == :reminder
  claim every s: Size {
    every t: T { @reminders.at(s, t) <= 1 }
  }

// What a batch would leave, at each stage and time that it names.
pub data Outcome<T: Timestamp> { items: Totals<T>, reminders: Totals<T> }

pub fn Held.new(stage_count: Size) -> Held<T> {
  claim result.has_stages(stage_count)
  claim every s: Size {
    every t: T {
      result.items.at(s, t) == 0 and result.reminders.at(s, t) == 0
    }
  }

  Held { items: Counts.new(:item, stage_count), reminders: Counts.new(:reminder, stage_count) }
}

pub fn Held.add_stage(edit self) {
  claim terminates
  claim @items.stage_count() == (old @items).stage_count() + 1
  claim @reminders.stage_count() == (old @reminders).stage_count() + 1
  claim @is_same_work_as(old self)

  @items.add_stage()
  @reminders.add_stage()
}

// Works out what a batch would leave, and refuses it if a count would be out of range.
pub fn Held.checked_outcome(self, batch: [Change<T>]) -> Outcome<T> fails Refusal {
  proved require @has_stages(@items.stage_count())
  proved require every change in batch { change.stage.index < @items.stage_count() }
  claim never panics
  claim terminates
  claim fails == any change in batch {
    not @stays_in_range(batch, change.kind, change.stage.index, change.time)
  }

  claim if succeeds { @is_outcome_of(batch, result) and @can_store(result) }
  claim if fails Refusal { position, reason } { @is_first_out_of_range(batch, position, reason) }

  outcome = Outcome { items: @items.totals_after(batch), reminders: @reminders.totals_after(batch) }
  for position, Change { stage, time, delta, kind } in batch {
    invariant every earlier in 0..position { @fault_of(batch, batch[earlier]) is none }

    total = match kind {
      :item => outcome.items[(stage.index, time)]
      :reminder => outcome.reminders[(stage.index, time)]
    }

    prove total == @after(batch, kind, stage.index, time)
    if delta < 0 and total < 0 { fail Refusal { position, reason: :negative_count } }
    if delta > 0 and total > Int.max_value() { fail Refusal { position, reason: :count_too_large } }
  }

  proof faultless_stays_in_range(self, batch)
  outcome
}

// Stores an outcome that has been checked. Returns where items or a reminder have come or gone.
pub fn Held.store(edit self, outcome: Outcome<T>) -> List<Update<T>> {
  spec stage_count = (old @items).stage_count()

  proved require @has_stages(stage_count) and @can_store(outcome)
  claim never panics
  claim terminates
  claim @has_stages(stage_count)
  claim every update in result { update.delta != 0 and update.stage < stage_count }
  claim every s: Size {
    every t: T {
      @items.at(s, t) == (old @items).at_after(outcome.items, s, t)
        and @reminders.at(s, t) == (old @reminders).at_after(outcome.reminders, s, t)
        and result.sum(update => update.at(s, t)) == @kinds_at(s, t) - (old self).kinds_at(s, t)
    }
  }

  var updates = @items.store(outcome.items)
  updates.append(@reminders.store(outcome.reminders))
  updates
}

// Returns all that some stages hold, in the order of the stages.
pub fn Held.work_in(self, stages: [Size]) -> List<Work<T>> {
  proved require @has_stages(@items.stage_count())
  proved require stages.all_distinct(stage => stage)
    and every stage in stages { stage < @items.stage_count() }
  claim never panics
  claim @are_held(result)
  claim every stage in stages { @is_all_listed(result, stage) }

  var all = List<Work<T>>()
  for done, stage in stages {
    invariant @are_held(all) and every work in all { stages[..done].has(work.stage.index) }

    all.append(@items.work_at(stage_at(stage)))
    all.append(@reminders.work_at(stage_at(stage)))
  }

  all
}

pub spec fn Held.has_stages(self, count: Int) -> Bool {
  @items.stage_count() == count and @reminders.stage_count() == count
}

pub spec fn Held.is_same_work_as(self, other: Held<T>) -> Bool {
  every s: Size {
    every t: T {
      @items.at(s, t) == other.items.at(s, t) and @reminders.at(s, t) == other.reminders.at(s, t)
    }
  }
}

pub spec fn Held.at(self, kind: WorkKind, stage: Size, time: T) -> Int {
  match kind {
    :item => @items.at(stage, time)
    :reminder => @reminders.at(stage, time)
  }
}

// Whether there's any work at this stage and time.
pub spec fn Held.has(self, stage: Size, time: T) -> Bool {
  @items.at(stage, time) > 0 or @reminders.at(stage, time) > 0
}

pub spec fn Held.kinds_at(self, stage: Size, time: T) -> Int {
  Int(@items.at(stage, time) > 0) + Int(@reminders.at(stage, time) > 0)
}

// What a count would be after the batch.
pub spec fn Held.after(self, batch: [Change<T>], kind: WorkKind, stage: Size, time: T) -> Int {
  match kind {
    :item => @items.after(batch, stage, time)
    :reminder => @reminders.after(batch, stage, time)
  }
}

// Whether this is just what the batch leaves of the work that there was before it.
pub spec fn Held.follows(self, before: Held<T>, batch: [Change<T>]) -> Bool {
  every s: Size {
    every t: T {
      @items.at(s, t) == before.after(batch, :item, s, t)
        and @reminders.at(s, t) == before.after(batch, :reminder, s, t)
    }
  }
}

pub spec fn Held.stays_in_range(
  self,
  batch: [Change<T>],
  kind: WorkKind,
  stage: Size,
  time: T,
) -> Bool {
  0 <= @after(batch, kind, stage, time) <= Int.max_value()
}

// Whether the change at `position` is the first that pushes a count the way that it ends up out of
// range, and `reason` says which way.
pub spec fn Held.is_first_out_of_range(
  self,
  batch: [Change<T>],
  position: Int,
  reason: Reason,
) -> Bool {
  0 <= position < batch.size
    and @fault_of(batch, batch[position]) == reason
    and every earlier in 0..position { @fault_of(batch, batch[earlier]) is none }
}

spec fn Held.fault_of(self, batch: [Change<T>], change: Change<T>) -> Reason? {
  total = @after(batch, change.kind, change.stage.index, change.time)
  if change.delta < 0 and total < 0 { return :negative_count }
  if change.delta > 0 and total > Int.max_value() { return :count_too_large }
  none
}

// Whether each entry is all of its kind that's held at its stage and time, and none is repeated.
pub spec fn Held.are_held(self, list: [Work<T>]) -> Bool {
  (every work in list {
    work.count > 0 and work.count == @at(work.kind, work.stage.index, work.time)
  }) and has_no_repeats(list)
}

pub spec fn Held.is_all_listed(self, list: [Work<T>], stage: Size) -> Bool {
  every kind: WorkKind {
    every time: T {
      if @at(kind, stage, time) > 0 { is_listed(list, kind, stage, time) }
    }
  }
}

pub spec fn Held.can_store(self, outcome: Outcome<T>) -> Bool {
  @items.can_store(outcome.items) and @reminders.can_store(outcome.reminders) and every s: Size {
    every t: T { @reminders.at_after(outcome.reminders, s, t) <= 1 }
  }
}

pub spec fn Held.is_outcome_of(self, batch: [Change<T>], outcome: Outcome<T>) -> Bool {
  every s: Size {
    every t: T {
      @items.at_after(outcome.items, s, t) == @after(batch, :item, s, t)
        and @reminders.at_after(outcome.reminders, s, t) == @after(batch, :reminder, s, t)
    }
  }
}

// A count can only leave its range if some change pushes it that way.
proof fn faultless_stays_in_range<T: Timestamp>(held: Held<T>, batch: [Change<T>]) {
  require every change in batch { held.fault_of(batch, change) is none }
  claim every s: Size {
    every t: T {
      held.stays_in_range(batch, :item, s, t) and 0 <= held.after(batch, :reminder, s, t) <= 1
    }
  }
}
