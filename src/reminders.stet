// Works out which reminders are due, and keeps them until they're collected.

import ./counts { Change, Counts, Totals }
import ./frontiers { Frontiers }
import ./graph { Connection, Graph, stage_at }
import ./held { Held }
import ./notices { Notice }
import ./paths { Place, leads }
import ./timestamp { Timestamp }

// The reminders that haven't been handed over. Held has all of them, until they're finished.
pub type Reminders<T: Timestamp> { waiting: Set<(Size, T)>, due: Set<(Size, T)> }

pub fn Reminders.new() -> Reminders<T> {
  claim every place: Place<T> { not result.has(place) }

  Reminders { waiting: Set(), due: Set() }
}

// Adds the reminders that are new in a batch's totals, and drops those that it finishes.
pub fn Reminders.record(edit self, before: Counts<T>, totals: Totals<T>) {
  proved require before.can_store(totals)
  claim never panics
  claim terminates
  claim every place: Place<T> {
    @has_recorded(old self, before, totals.get((place.stage, place.time)), place)
  }

  for place, total in totals {
    invariant every other: Place<T> {
      @has_recorded(
        old self,
        before,
        if _rest.has((other.stage, other.time)) {
          none
        } else {
          totals.get((other.stage, other.time))
        },
        other,
      )
    }

    if total == 0 {
      @waiting.swap_remove(place)
      @due.swap_remove(place)
    } else if before.get(place.0, place.1) == 0 {
      @waiting.add(place)
    }
  }
}

// Finds the reminders that a batch has made due. Each is new, has lost a reason or has joined its
// frontier. So the batch names it, or it's at a place that `changed` or one connection after.
pub fn Reminders.find_due(
  edit self,
  graph: Graph<T>,
  held: Held<T>,
  frontiers: Frontiers<T>,
  batch: [Change<T>],
  changed: [(Size, T)],
) {
  proved require held.has_stages(graph.outgoing.size)
    and frontiers.stage_count() == graph.outgoing.size
  proved require every change in batch { change.stage.index < graph.outgoing.size }
  proved require every place in changed { place.0 < graph.outgoing.size }
  claim never panics except [Connection.arrival]
  claim terminates
  claim @has_found(old self, held, frontiers)
  claim every place: Place<T> {
    if @has_missed(held, frontiers, place) {
      not is_named(batch, place) and not is_near(graph, changed, place)
    }
  }

  if @waiting.is_empty() { return }
  for change in batch { @check(held, frontiers, change.stage.index, change.time) }

  for (stage, time) in changed { @check_near(graph, held, frontiers, stage, time) }
}

fn Reminders.check_near(
  edit self,
  graph: Graph<T>,
  held: Held<T>,
  frontiers: Frontiers<T>,
  stage: Size,
  time: T,
) {
  spec from = Place { stage, time }

  proved require held.has_stages(graph.outgoing.size)
    and frontiers.stage_count() == graph.outgoing.size
  proved require stage < graph.outgoing.size
  claim never panics except [Connection.arrival]
  claim @has_found(old self, held, frontiers)
  claim every place: Place<T> {
    if @has_missed(held, frontiers, place) { place != from and not leads(graph, from, place) }
  }

  @check(held, frontiers, stage, time)
  for done, connection in graph.outgoing[stage] {
    invariant every earlier in graph.connections_from(stage)[..done] {
      if time.advance(earlier.step) is some(t) {
        not @has_missed(held, frontiers, Place { stage: earlier.to, time: t })
      }
    }

    arrival = connection.arrival(time) else continue
    @check(held, frontiers, connection.to, arrival)
  }
}

fn Reminders.check(edit self, held: Held<T>, frontiers: Frontiers<T>, stage: Size, time: T) {
  proved require held.has_stages(frontiers.stage_count()) and stage < frontiers.stage_count()
  claim never panics
  claim @has_found(old self, held, frontiers)
    and not @has_missed(held, frontiers, Place { stage, time })

  if has_due_reminder(held, frontiers, stage, time) and @waiting.swap_remove((stage, time)) {
    @due.add((stage, time))
  }
}

pub fn Reminders.collect(edit self) -> List<Notice<T>> {
  claim never panics
  claim terminates
  claim every place: Place<T> {
    not @is_due(place) and @is_waiting(place) == (old self).is_waiting(place)
  }

  claim result.all_distinct(notice => notice)
  claim every notice: Notice<T> {
    result.has(notice) == (notice.kind == :reminder and (old self).is_due(notice.place()))
  }

  replace(edit @due, Set())
    .map(((stage, time)) => Notice { stage: stage_at(stage), time, kind: :reminder })
}

// A reminder is one reason to expect its time. Any other work that could arrive by then would be a
// second, or would put an earlier time in the frontier. Its own way round a loop is always later.
pub fn has_due_reminder<T: Timestamp>(
  held: Held<T>,
  frontiers: Frontiers<T>,
  stage: Size,
  time: T,
) -> Bool {
  claim result == stands_alone(held, frontiers, Place { stage, time })

  held.reminders.get(stage, time) > 0 and frontiers.has_sole_reason(stage, time)
}

// Whether a reminder is the sole reason for a time in a frontier.
pub spec fn stands_alone<T: Timestamp>(
  held: Held<T>,
  frontiers: Frontiers<T>,
  place: Place<T>,
) -> Bool {
  held.reminders.at(place.stage, place.time) > 0 and frontiers.is_sole(place)
}

pub spec fn Reminders.is_waiting(self, place: Place<T>) -> Bool {
  @waiting.has((place.stage, place.time))
}

pub spec fn Reminders.is_due(self, place: Place<T>) -> Bool { @due.has((place.stage, place.time)) }

pub spec fn Reminders.has(self, place: Place<T>) -> Bool { @is_waiting(place) or @is_due(place) }

// Whether any reminder that's kept for this place is held, and is kept as due just if it stands
// alone.
pub spec fn Reminders.is_right_at(
  self,
  held: Held<T>,
  frontiers: Frontiers<T>,
  place: Place<T>,
) -> Bool {
  if not @has(place) { return true }
  should_be_due = stands_alone(held, frontiers, place)
  held.reminders.at(place.stage, place.time) > 0
    and @is_due(place) == should_be_due
    and @is_waiting(place) != should_be_due
}

// Whether this place is as a batch's total for it should leave it.
pub spec fn Reminders.has_recorded(
  self,
  before: Reminders<T>,
  counts: Counts<T>,
  total: i128?,
  place: Place<T>,
) -> Bool {
  is_new = total is not none and counts.at(place.stage, place.time) == 0
  @is_waiting(place) == (total != 0 and (is_new or before.is_waiting(place)))
    and @is_due(place) == (total != 0 and before.is_due(place))
}

// Whether the only change is that some reminders that stand alone have stopped waiting.
pub spec fn Reminders.has_found(
  self,
  before: Reminders<T>,
  held: Held<T>,
  frontiers: Frontiers<T>,
) -> Bool {
  every place: Place<T> {
    @has(place) == before.has(place)
      and (before.is_waiting(place) or not @is_waiting(place))
      and (before.is_due(place) or not @is_due(place) or stands_alone(held, frontiers, place))
  }
}

pub spec fn Reminders.has_missed(
  self,
  held: Held<T>,
  frontiers: Frontiers<T>,
  place: Place<T>,
) -> Bool {
  @is_waiting(place) and stands_alone(held, frontiers, place)
}

pub spec fn is_named<T: Timestamp>(batch: [Change<T>], place: Place<T>) -> Bool {
  any change in batch {
    change.stage.index == place.stage and change.time == place.time
  }
}

// Whether a place is one of these, or one connection after.
pub spec fn is_near<T: Timestamp>(graph: Graph<T>, changed: [(Size, T)], place: Place<T>) -> Bool {
  any from in changed {
    from == (place.stage, place.time) or leads(graph, Place { stage: from.0, time: from.1 }, place)
  }
}
