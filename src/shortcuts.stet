// Keeps a new stage from taking back what the old stages have been told.

import ./frontiers { Frontiers }
import ./graph { Connection, NewConnection, Stage }
import ./held { Held }
import ./reminders { has_due_reminder }
import ./timestamp { Timestamp }

// The new connection at `position` could bring work to an old stage at a time that's complete
// there, or whose reminder is due.
pub data Shortcut { position: Size, stage: Stage }

Shortcut is Shown {
  fn text(self) -> Text {
    "connection {@position} could bring work to stage {@stage.index} "
      + "at a time that's complete, or whose reminder is due"
  }
}

// `times` is the frontier that the new stage would have.
pub fn check<T: Timestamp>(
  held: Held<T>,
  frontiers: Frontiers<T>,
  connections: [NewConnection<T>],
  times: [T],
) fails Shortcut {
  for position, connection in connections {
    :to(stage, step) = connection else continue
    to = stage.index
    arrivals = Connection<T> { to, step }.arrivals(times)
    for time in arrivals {
      if not frontiers.covers(to, time) or has_due_reminder(held, frontiers, to, time) {
        fail Shortcut { position, stage }
      }
    }
  }
}
