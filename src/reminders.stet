// Works out which reminders are due, and keeps them until they're collected.

import ./counts { Change, Counts, Totals }
import ./frontiers { Frontiers }
import ./graph { Connection, Graph, stage_at }
import ./held { Held }
import ./notices { Notice }
import ./paths { Place }
import ./timestamp { Timestamp }

// The reminders that haven't been handed over. Held has all of them, until they're finished.
pub type Reminders<T: Timestamp> { waiting: Set<(Size, T)>, due: Set<(Size, T)> }

pub fn Reminders.new() -> Reminders<T> { Reminders { waiting: Set(), due: Set() } }

// Adds the reminders that are new in a batch's totals, and drops those that it finishes.
pub fn Reminders.record(edit self, before: Counts<T>, totals: Totals<T>) {
  proved require before.can_store(totals)
  claim never panics
  claim terminates

  for place, total in totals {
    if total == 0 {
      @waiting.swap_remove(place)
      @due.swap_remove(place)
    } else if before.get(place.0, place.1) == 0 {
      @waiting.add(place)
    }
  }
}

// Finds the reminders that a batch has made due. Each is new, has lost a reason or has joined its
// frontier. So the batch names it, or it's at a place that `changed` or one connection after.
pub fn Reminders.find_due(
  edit self,
  graph: Graph<T>,
  held: Held<T>,
  frontiers: Frontiers<T>,
  batch: [Change<T>],
  changed: [(Size, T)],
) {
  proved require held.has_stages(graph.outgoing.size)
    and frontiers.stage_count() == graph.outgoing.size
  proved require every change in batch { change.stage.index < graph.outgoing.size }
  proved require every place in changed { place.0 < graph.outgoing.size }
  claim never panics except [Connection.arrival]
  claim terminates

  if @waiting.is_empty() { return }
  for change in batch { @check(held, frontiers, change.stage.index, change.time) }
  for (stage, time) in changed {
    @check(held, frontiers, stage, time)
    for connection in graph.outgoing[stage] {
      arrival = connection.arrival(time) else continue
      @check(held, frontiers, connection.to, arrival)
    }
  }
}

fn Reminders.check(edit self, held: Held<T>, frontiers: Frontiers<T>, stage: Size, time: T) {
  proved require held.has_stages(frontiers.stage_count()) and stage < frontiers.stage_count()
  claim never panics

  if has_due_reminder(held, frontiers, stage, time) and @waiting.swap_remove((stage, time)) {
    @due.add((stage, time))
  }
}

pub fn Reminders.collect(edit self) -> List<Notice<T>> {
  replace(edit @due, Set())
    .map(((stage, time)) => Notice { stage: stage_at(stage), time, kind: :reminder })
}

// A reminder is one reason to expect its time. Any other work that could arrive by then would be a
// second, or would put an earlier time in the frontier. Its own way round a loop is always later.
pub fn has_due_reminder<T: Timestamp>(
  held: Held<T>,
  frontiers: Frontiers<T>,
  stage: Size,
  time: T,
) -> Bool {
  claim result == stands_alone(held, frontiers, Place { stage, time })

  held.reminders.get(stage, time) > 0 and frontiers.has_sole_reason(stage, time)
}

// Whether a reminder is the sole reason for a time in a frontier.
pub spec fn stands_alone<T: Timestamp>(
  held: Held<T>,
  frontiers: Frontiers<T>,
  place: Place<T>,
) -> Bool {
  held.reminders.at(place.stage, place.time) > 0 and frontiers.is_sole(place)
}
