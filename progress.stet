// Counts outstanding work in a graph of stages and loops, and works out which times each stage has
// finished with. Times need only be partially ordered.

pub module

import ./src/blame
import ./src/counts
import ./src/graph
import ./src/loops
import ./src/notices
import ./src/shortcuts
import ./src/timestamp
import ./src/tracker

pub trait Timestamp = timestamp.Timestamp
pub type Delay = timestamp.Delay

pub type Graph<T: Timestamp> = graph.Graph<T>
pub type Stage = graph.Stage
pub type NewConnection<T: Timestamp> = graph.NewConnection<T>
pub type Tracker<T: Timestamp> = tracker.Tracker<T>

pub type Change<T: Timestamp> = counts.Change<T>
pub type Work<T: Timestamp> = counts.Work<T>
pub type WorkKind = counts.WorkKind
pub type Holdup<T: Timestamp> = blame.Holdup<T>
pub type Notice<T: Timestamp> = notices.Notice<T>
pub type NoticeKind = notices.NoticeKind
pub type NoticeStatus<T: Timestamp> = notices.NoticeStatus<T>
pub type Refusal = counts.Refusal
pub type Reason = counts.Reason
pub type StalledLoop = loops.StalledLoop
pub type Shortcut = shortcuts.Shortcut

// A number of items. It may be 0, and then the change does nothing.
pub type Count = Int where it >= 0

pub fn created<T: Timestamp>(stage: Stage, take time: T, count: Count = 1) -> Change<T> {
  claim result.stage == stage and result.time == old time and result.delta == count
  claim result.kind == :item

  Change { stage, time, delta: count }
}

pub fn consumed<T: Timestamp>(stage: Stage, take time: T, count: Count = 1) -> Change<T> {
  claim result.stage == stage and result.time == old time and result.delta == -count
  claim result.kind == :item

  Change { stage, time, delta: -count }
}

// Asks for a reminder, which is outstanding work until it's finished. If one is already waiting at
// this stage and time, this adds nothing.
pub fn reminder_asked<T: Timestamp>(stage: Stage, take time: T) -> Change<T> {
  claim result.stage == stage and result.time == old time and result.delta == 1
  claim result.kind == :reminder

  Change { stage, time, delta: 1, kind: :reminder }
}

// Finishes a reminder, or withdraws it if it isn't due. In a batch, this counts after any asking.
pub fn reminder_finished<T: Timestamp>(stage: Stage, take time: T) -> Change<T> {
  claim result.stage == stage and result.time == old time and result.delta == -1
  claim result.kind == :reminder

  Change { stage, time, delta: -1, kind: :reminder }
}
