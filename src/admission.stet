// Where new work may be, whether a batch creates it or a new stage brings it.

import ./frontiers { Frontiers }
import ./held { Held }
import ./paths { Place }
import ./reminders { has_due_reminder, stands_alone }
import ./time_map { has_at_or_before }
import ./timestamp { Timestamp }

// Whether new work is refused here, because it would take back what the stage has been told: that
// the time is complete, or that its reminder is due.
pub fn is_closed<T: Timestamp>(
  held: Held<T>,
  frontiers: Frontiers<T>,
  stage: Size,
  time: T,
) -> Bool {
  proved require held.has_stages(frontiers.stage_count()) and stage < frontiers.stage_count()
  claim never panics
  claim terminates
  claim result == not admits(held, frontiers, Place { stage, time })

  not frontiers.covers(stage, time) or has_due_reminder(held, frontiers, stage, time)
}

pub spec fn admits<T: Timestamp>(held: Held<T>, frontiers: Frontiers<T>, place: Place<T>) -> Bool {
  has_at_or_before(frontiers.at(place.stage), place.time)
    and not stands_alone(held, frontiers, place)
}
