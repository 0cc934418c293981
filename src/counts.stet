// The outstanding work, and the batches that change it.

import ./graph { Stage }
import ./timestamp { Timestamp }

// Says that items were created, if delta is positive, or consumed, if it's negative.
pub data Change<T: Timestamp> { stage: Stage, time: T, delta: Int }

// The items that are outstanding at one stage and time.
pub data Work<T: Timestamp> { stage: Stage, time: T, count: Int }

pub table Reason   | explanation: Str {
  already_complete | "creates work that doesn't follow from any work still held"
  negative_count   | "consumes more items than there are"
  count_too_large  | "makes a count too large for an Int"
}

// `position` is the index in the batch of the first change that's at fault.
pub data Refusal { position: Size, reason: Reason }

Refusal is Shown {
  fn text(self) -> Text {
    "the batch was refused: change {@position} {@reason.explanation}"
  }
}

// What the count would be after a batch, for each stage and time that it names. No batch is long
// enough to overflow an i128, so the order of its changes never matters.
pub type Totals<T: Timestamp> = Map<(Size, T), i128>

// Only positive counts are stored.
pub type Counts<T: Timestamp> { by_stage: List<Map<T, Int>> }

pub fn Counts.new(stage_count: Size) -> Counts<T> {
  Counts { by_stage: List.filled_by(stage_count, _ => Map<T, Int>()) }
}

pub fn Counts.get(self, stage: Size, time: T) -> Int { @by_stage[stage].get(time) else 0 }

pub fn Counts.set(edit self, stage: Size, time: T, count: Int) {
  if count > 0 { @by_stage[stage][time] = count } else { _ = @by_stage[stage].swap_remove(time) }
}

pub fn Counts.work_at(self, stage: Stage) -> List<Work<T>> {
  @by_stage[stage.index].map((time, count) => Work { stage, time, count })
}

pub fn Counts.totals_after(self, batch: [Change<T>]) -> Totals<T> {
  var totals = Map<(Size, T), i128>()
  for Change { stage, time, delta } in batch {
    totals.get_or_insert((stage.index, time), @get(stage.index, time)) += delta
  }

  totals
}

// Says what's wrong with a change that helps to bring a count to `total`, if anything is.
pub fn count_problem(delta: Int, total: i128) -> Reason? {
  if delta < 0 and total < 0 { return :negative_count }
  if delta > 0 and total > Int.max_value() { return :count_too_large }
  none
}
