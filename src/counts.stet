// The outstanding work, and the batches that change it.

import ./agenda { Update }
import ./graph { Stage, stage_at }
import ./timestamp { Timestamp }

// Says that items were created, if delta is positive, or consumed, if it's negative.
pub data Change<T: Timestamp> { stage: Stage, time: T, delta: Int }

// The items that are outstanding at one stage and time.
pub data Work<T: Timestamp> { stage: Stage, time: T, count: Int }

pub table Reason   | explanation: Str {
  already_complete | "creates work that doesn't follow from any work still held"
  negative_count   | "consumes more items than there are"
  count_too_large  | "makes a count too large for an Int"
}

// `position` is the index in the batch of a change that's at fault.
pub data Refusal { position: Size, reason: Reason }

Refusal is Shown {
  fn text(self) -> Text {
    "the batch was refused: change {@position} {@reason.explanation}"
  }
}

// What the count would be after a batch, for each stage and time that it names. No batch is long
// enough to overflow an i128, so the order of its changes never matters.
pub type Totals<T: Timestamp> = Map<(Size, T), i128>

pub type Counts<T: Timestamp> { by_stage: List<Map<T, Int>> }
  claim every counts in @by_stage {
    every _, count in counts { count > 0 }
  }

pub fn Counts.new(stage_count: Size) -> Counts<T> {
  claim result.stage_count() == stage_count
  claim every s: Size {
    every t: T { result.at(s, t) == 0 }
  }

  Counts { by_stage: List.filled_by(stage_count, _ => Map<T, Int>()) }
}

pub fn Counts.get(self, stage: Size, time: T) -> Int { @by_stage[stage].get(time) else 0 }

// Stores counts that have been checked. A frontier only depends on whether there's work, and not on
// how much, so this returns 1 for each count that has left 0, and -1 for each that has reached it.
pub fn Counts.store(edit self, totals: Totals<T>) -> List<Update<T>> {
  proved require @can_store(totals)
  claim never panics
  claim terminates
  claim every update in result { update.stage < @stage_count() }
  claim @stage_count() == (old self).stage_count()
  claim every s: Size {
    every t: T { @at(s, t) == (old self).at_after(totals, s, t) }
  }

  claim @differs_by(old self, result)

  var updates = List<Update<T>>()
  for (stage, time), total in totals {
    invariant @stage_count() == (old self).stage_count() and @differs_by(old self, updates)
    invariant every s: Size {
      every t: T {
        @at(s, t)
          == if _rest.has((s, t)) { (old self).at(s, t) } else { (old self).at_after(totals, s, t) }
      }
    }

    edit counts = @by_stage[stage]
    previous = if total > 0 { counts.put(time, Int(total)) } else { counts.swap_remove(time) }
    delta = Int(total > 0) - Int(previous is not none)
    if delta != 0 { updates.push(Update { stage, time, delta }) }
  }

  updates
}

pub fn Counts.work_at(self, stage: Stage) -> List<Work<T>> {
  claim @are_held(result) and every work in result { work.stage == stage }
  claim every time: T {
    if @at(stage.index, time) > 0 { is_listed(result, stage.index, time) }
  }

  @by_stage[stage.index].map((time, count) => Work { stage, time, count })
}

// Returns all that some stages hold, in the order of the stages.
pub fn Counts.work_in(self, stages: [Size]) -> List<Work<T>> {
  proved require stages.all_distinct(stage => stage)
    and every stage in stages { stage < @stage_count() }
  claim never panics
  claim @are_held(result)
  claim every stage in stages {
    every time: T {
      if @at(stage, time) > 0 { is_listed(result, stage, time) }
    }
  }

  var all = List<Work<T>>()
  for done, stage in stages {
    invariant @are_held(all) and every work in all { stages[..done].has(work.stage.index) }

    all.append(@work_at(stage_at(stage)))
  }

  all
}

// Works out what the counts would be after a batch, and refuses it if one would be out of range.
pub fn Counts.checked_totals(self, batch: [Change<T>]) -> Totals<T> fails Refusal {
  proved require every change in batch { change.stage.index < @stage_count() }
  claim never panics
  claim terminates
  claim fails == any change in batch { not @stays_in_range(batch, change.stage.index, change.time) }
  claim if succeeds { @are_totals_after(batch, result) and @can_store(result) }

  claim if fails Refusal { position, reason } { @is_first_out_of_range(batch, position, reason) }

  totals = @totals_after(batch)
  for position, Change { stage, time, delta } in batch {
    total = totals[(stage.index, time)]
    if delta < 0 and total < 0 { fail Refusal { position, reason: :negative_count } }
    if delta > 0 and total > Int.max_value() { fail Refusal { position, reason: :count_too_large } }
  }

  prove every s: Size {
    every t: T { @stays_in_range(batch, s, t) }
  }

  totals
}

fn Counts.totals_after(self, batch: [Change<T>]) -> Totals<T> {
  proved require every change in batch { change.stage.index < @stage_count() }
  claim never panics
  claim @are_totals_after(batch, result)
  claim every place, _ in result { place.0 < @stage_count() }

  var totals = Map<(Size, T), i128>()
  for done, Change { stage, time, delta } in batch {
    invariant @are_totals_after(batch[..done], totals)
    invariant every place, total in totals {
      place.0 < @stage_count() and -(done + 1) * (1 << 63) <= total <= (done + 1) * (1 << 63)
    }

    totals.get_or_insert((stage.index, time), @get(stage.index, time)) += delta
  }

  totals
}

pub spec fn Counts.stage_count(self) -> Int { @by_stage.size }

pub spec fn Counts.at(self, stage: Size, time: T) -> Int {
  if stage < @by_stage.size { @by_stage[stage].get(time) else 0 } else { 0 }
}

// What the batch adds to the count for a stage and time.
pub spec fn net_change<T: Timestamp>(batch: [Change<T>], stage: Size, time: T) -> Int {
  batch.sum(change => if change.stage.index == stage and change.time == time {
    change.delta
  } else {
    0
  })
}

pub spec fn Counts.stays_in_range(self, batch: [Change<T>], stage: Size, time: T) -> Bool {
  0 <= @at(stage, time) + net_change(batch, stage, time) <= Int.max_value()
}

// Whether the change at `position` is the first that pushes a count the way that it ends up out of
// range, and `reason` says which way.
pub spec fn Counts.is_first_out_of_range(
  self,
  batch: [Change<T>],
  position: Int,
  reason: Reason,
) -> Bool {
  0 <= position < batch.size
    and @fault_of(batch, batch[position]) == reason
    and every earlier in 0..position { @fault_of(batch, batch[earlier]) is none }
}

spec fn Counts.fault_of(self, batch: [Change<T>], change: Change<T>) -> Reason? {
  total = @at(change.stage.index, change.time) + net_change(batch, change.stage.index, change.time)
  if change.delta < 0 and total < 0 { return :negative_count }
  if change.delta > 0 and total > Int.max_value() { return :count_too_large }
  none
}

// Whether each entry is all the items that are held at its stage and time, and none is repeated.
pub spec fn Counts.are_held(self, list: [Work<T>]) -> Bool {
  (every work in list {
    work.count > 0 and work.count == @at(work.stage.index, work.time)
  }) and has_no_repeats(list)
}

pub spec fn has_no_repeats<T: Timestamp>(list: [Work<T>]) -> Bool {
  every j in 0..list.size {
    every i in 0..j {
      list[i].stage != list[j].stage or list[i].time != list[j].time
    }
  }
}

pub spec fn is_listed<T: Timestamp>(list: [Work<T>], stage: Size, time: T) -> Bool {
  any work in list { work.stage.index == stage and work.time == time }
}

pub spec fn Counts.at_after(self, totals: Totals<T>, stage: Size, time: T) -> Int {
  totals.get((stage, time)) else @at(stage, time)
}

pub spec fn Counts.can_store(self, totals: Totals<T>) -> Bool {
  every s: Size {
    every t: T {
      if totals.get((s, t)) is some(total) { s < @stage_count() and 0 <= total <= Int.max_value() }
    }
  }
}

// Whether the updates say just where work has appeared and disappeared.
pub spec fn Counts.differs_by(self, before: Counts<T>, updates: [Update<T>]) -> Bool {
  (every update in updates { update.delta != 0 }) and every s: Size {
    every t: T {
      updates.sum(update => update.at(s, t)) == Int(@at(s, t) > 0) - Int(before.at(s, t) > 0)
    }
  }
}

pub spec fn Counts.are_totals_after(self, batch: [Change<T>], totals: Totals<T>) -> Bool {
  (every change in batch { totals.has((change.stage.index, change.time)) }) and every s: Size {
    every t: T {
      @at_after(totals, s, t) == @at(s, t) + net_change(batch, s, t)
    }
  }
}

// A count can only fall if the batch consumes something there, and rise if it creates something.
pub proof fn net_change_has_a_cause<T: Timestamp>(batch: [Change<T>], stage: Size, time: T) {
  claim if net_change(batch, stage, time) < 0 {
    any change in batch {
      change.stage.index == stage and change.time == time and change.delta < 0
    }
  }

  claim if net_change(batch, stage, time) > 0 {
    any change in batch {
      change.stage.index == stage and change.time == time and change.delta > 0
    }
  }
}
