// The counts of one kind of outstanding work, and the batches that change them.

import ./agenda { Update }
import ./graph { Stage }
import ./timestamp { Timestamp }

pub type WorkKind = item | reminder

// Says that items were created, if delta is positive, or consumed, if it's negative. For a
// reminder, delta is how many times it's asked for or finished.
pub data Change<T: Timestamp> { stage: Stage, time: T, delta: Int, kind: WorkKind = :item }

// The items that are outstanding at one stage and time, or the reminder there, whose count is 1.
pub data Work<T: Timestamp> { stage: Stage, time: T, count: Int, kind: WorkKind = :item }

// A reason may have several causes, and its explanation has to cover them all.
pub table Reason   | explanation: Str {
  already_complete | "creates work that doesn't follow from any work still held, or that's at the stage and time of a reminder that's due"
  negative_count   | "consumes more items than there are, or finishes a reminder that isn't there, counting the batch's other changes"
  count_too_large  | "makes a count too large for an Int"
}

// `position` is the index in the batch of a change that's at fault.
pub data Refusal { position: Size, reason: Reason }

Refusal is Shown {
  fn text(self) -> Text {
    "the batch was refused: change {@position} {@reason.explanation}"
  }
}

// What the count would be after a batch, for each stage and time that it names. No batch is long
// enough to overflow an i128, so the order of its changes never matters.
pub type Totals<T: Timestamp> = Map<(Size, T), i128>

pub type Counts<T: Timestamp> { pub readonly kind: WorkKind, by_stage: List<Map<T, Int>> }
  claim every counts in @by_stage {
    every _, count in counts { count > 0 }
  }

pub fn Counts.new(kind: WorkKind, stage_count: Size) -> Counts<T> {
  claim result.kind == kind and result.stage_count() == stage_count
  claim every s: Size {
    every t: T { result.at(s, t) == 0 }
  }

  Counts { kind, by_stage: List.filled_by(stage_count, _ => Map<T, Int>()) }
}

pub fn Counts.add_stage(edit self) {
  claim @stage_count() == (old self).stage_count() + 1
  claim every s: Size {
    every t: T { @at(s, t) == (old self).at(s, t) }
  }

  @by_stage.push(Map())
}

pub fn Counts.get(self, stage: Size, time: T) -> Int { @by_stage[stage].get(time) else 0 }

// Stores counts that have been checked. A frontier only depends on whether there's work, and not on
// how much, so this returns 1 for each count that has left 0, and -1 for each that has reached it.
pub fn Counts.store(edit self, totals: Totals<T>) -> List<Update<T>> {
  proved require @can_store(totals)
  claim never panics
  claim terminates
  claim every update in result { update.stage < @stage_count() }
  claim @stage_count() == (old self).stage_count()
  claim every s: Size {
    every t: T { @at(s, t) == (old self).at_after(totals, s, t) }
  }

  claim @differs_by(old self, result)

  var updates = List<Update<T>>()
  for (stage, time), total in totals {
    invariant @stage_count() == (old self).stage_count() and @differs_by(old self, updates)
    invariant every s: Size {
      every t: T {
        @at(s, t)
          == if _rest.has((s, t)) { (old self).at(s, t) } else { (old self).at_after(totals, s, t) }
      }
    }

    edit counts = @by_stage[stage]
    previous = if total > 0 { counts.put(time, Int(total)) } else { counts.swap_remove(time) }
    delta = Int(total > 0) - Int(previous is not none)
    if delta != 0 { updates.push(Update { stage, time, delta }) }
  }

  updates
}

pub fn Counts.work_at(self, stage: Stage) -> List<Work<T>> {
  claim has_no_repeats(result)
  claim every work in result {
    work.stage == stage
      and work.kind == @kind
      and work.count > 0
      and work.count == @at(stage.index, work.time)
  }

  claim every time: T {
    if @at(stage.index, time) > 0 { is_listed(result, @kind, stage.index, time) }
  }

  @by_stage[stage.index].map((time, count) => Work { stage, time, count, kind: @kind })
}

// Works out what a batch would make of these counts. It passes over changes of the other kind.
pub fn Counts.totals_after(self, batch: [Change<T>]) -> Totals<T> {
  proved require every change in batch { change.stage.index < @stage_count() }
  claim never panics
  claim has_every_total(result, batch, @kind)
  claim every s: Size {
    every t: T { @at_after(result, s, t) == @after(batch, s, t) }
  }

  claim every place, _ in result { place.0 < @stage_count() }

  // Asking for a reminder sets its count, and comes before any finishing. The other changes add up.
  var totals = if @kind == :reminder { asked_for(batch) } else { Map<(Size, T), i128>() }
  spec asked = totals
  for done, Change { stage, time, delta, kind } in batch {
    invariant has_every_total(totals, batch[..done], @kind)
    invariant every s: Size {
      every t: T {
        @at_after(totals, s, t)
          == @at_after(asked, s, t) + match @kind {
            :item => net_change(batch[..done], s, t)
            :reminder => -finishes(batch[..done], s, t)
          }
      }
    }

    invariant every place, total in totals {
      place.0 < @stage_count() and -(done + 1) * (1 << 63) <= total <= (done + 1) * (1 << 63)
    }

    if kind == @kind {
      added = if kind == :reminder { min(delta, 0) } else { delta }
      totals.get_or_insert((stage.index, time), @get(stage.index, time)) += added
    }
  }

  totals
}

// Returns a total of 1 for each reminder that the batch asks for, however often it does.
fn asked_for<T: Timestamp>(batch: [Change<T>]) -> Totals<T> {
  claim never panics
  claim every _, total in result { total == 1 }
  claim every s: Size {
    every t: T { result.has((s, t)) == asks(batch, s, t) }
  }

  var totals = Map<(Size, T), i128>()
  for Change { stage, time, delta, kind } in batch {
    if kind == :reminder and delta > 0 { totals[(stage.index, time)] = 1 }
  }

  totals
}

pub spec fn Counts.stage_count(self) -> Int { @by_stage.size }

pub spec fn Counts.at(self, stage: Size, time: T) -> Int {
  if stage < @by_stage.size { @by_stage[stage].get(time) else 0 } else { 0 }
}

pub spec fn Change.is_at(self, kind: WorkKind, stage: Size, time: T) -> Bool {
  @kind == kind and @stage.index == stage and @time == time
}

// What the batch adds to the count of items for a stage and time.
pub spec fn net_change<T: Timestamp>(batch: [Change<T>], stage: Size, time: T) -> Int {
  batch.sum(change => if change.is_at(:item, stage, time) { change.delta } else { 0 })
}

pub spec fn asks<T: Timestamp>(batch: [Change<T>], stage: Size, time: T) -> Bool {
  any change in batch { change.is_at(:reminder, stage, time) and change.delta > 0 }
}

// How many times the batch finishes the reminder for a stage and time.
pub spec fn finishes<T: Timestamp>(batch: [Change<T>], stage: Size, time: T) -> Int {
  batch.sum(change => if change.is_at(:reminder, stage, time) { max(-change.delta, 0) } else { 0 })
}

// What a count would be after the batch. However often a reminder is asked for, there's then just
// one to finish.
pub spec fn Counts.after(self, batch: [Change<T>], stage: Size, time: T) -> Int {
  match @kind {
    :item => @at(stage, time) + net_change(batch, stage, time)
    :reminder =>
      (if asks(batch, stage, time) { 1 } else { @at(stage, time) }) - finishes(batch, stage, time)
  }
}

pub spec fn has_no_repeats<T: Timestamp>(list: [Work<T>]) -> Bool {
  every j in 0..list.size {
    every i in 0..j {
      list[i].stage != list[j].stage or list[i].time != list[j].time or list[i].kind != list[j].kind
    }
  }
}

pub spec fn is_listed<T: Timestamp>(list: [Work<T>], kind: WorkKind, stage: Size, time: T) -> Bool {
  any work in list {
    work.kind == kind and work.stage.index == stage and work.time == time
  }
}

pub spec fn Counts.at_after(self, totals: Totals<T>, stage: Size, time: T) -> Int {
  totals.get((stage, time)) else @at(stage, time)
}

pub spec fn Counts.can_store(self, totals: Totals<T>) -> Bool {
  every s: Size {
    every t: T {
      if totals.get((s, t)) is some(total) { s < @stage_count() and 0 <= total <= Int.max_value() }
    }
  }
}

// Whether the updates say just where work has appeared and disappeared.
pub spec fn Counts.differs_by(self, before: Counts<T>, updates: [Update<T>]) -> Bool {
  (every update in updates { update.delta != 0 }) and every s: Size {
    every t: T {
      updates.sum(update => update.at(s, t)) == Int(@at(s, t) > 0) - Int(before.at(s, t) > 0)
    }
  }
}

pub spec fn has_every_total<T: Timestamp>(
  totals: Totals<T>,
  batch: [Change<T>],
  kind: WorkKind,
) -> Bool {
  every change in batch {
    change.kind != kind or totals.has((change.stage.index, change.time))
  }
}

// A count can only fall if the batch consumes something there, and rise if it creates something.
pub proof fn net_change_has_a_cause<T: Timestamp>(batch: [Change<T>], stage: Size, time: T) {
  claim if net_change(batch, stage, time) < 0 {
    any change in batch { change.is_at(:item, stage, time) and change.delta < 0 }
  }

  claim if net_change(batch, stage, time) > 0 {
    any change in batch { change.is_at(:item, stage, time) and change.delta > 0 }
  }
}

pub proof fn finishes_have_a_cause<T: Timestamp>(batch: [Change<T>], stage: Size, time: T) {
  claim finishes(batch, stage, time) >= 0
  claim if finishes(batch, stage, time) > 0 {
    any change in batch { change.is_at(:reminder, stage, time) and change.delta < 0 }
  }
}
