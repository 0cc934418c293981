// How reminders and watches are reported.

import ./graph { Stage }
import ./paths { Place }
import ./timestamp { Timestamp }

pub type NoticeKind = reminder | watch

// A reminder or a watch that has come due.
pub data Notice<T: Timestamp> { stage: Stage, time: T, kind: NoticeKind }

// One of a stage's reminders or watches.
pub data NoticeStatus<T: Timestamp> { time: T, kind: NoticeKind, is_due: Bool }

internal spec fn Notice.place(self) -> Place<T> { Place { stage: @stage.index, time: @time } }
