// Works out which reminders are due.

import ./frontiers { Frontiers }
import ./held { Held }
import ./timestamp { Timestamp }

// A reminder is one reason to expect its time. Any other work that could arrive by then would be a
// second, or would put an earlier time in the frontier. Its own way round a loop is always later.
pub fn has_due_reminder<T: Timestamp>(
  held: Held<T>,
  frontiers: Frontiers<T>,
  stage: Size,
  time: T,
) -> Bool {
  held.reminders.get(stage, time) > 0 and frontiers.has_sole_reason(stage, time)
}
