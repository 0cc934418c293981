// Keeps watches until their times are complete, and then until they're collected.

import ./frontiers { Frontiers }
import ./graph { stage_at }
import ./notices { Notice, NoticeStatus }
import ./paths { Place }
import ./time_map { TimeMap, has_at_or_before }
import ./timestamp { Timestamp, is_partial_order }

// Both are by stage, and leave out the stages that have never had a watch.
pub type Watches<T: Timestamp> { waiting: Map<Size, TimeMap<T, ()>>, due: Map<Size, Set<T>> }

pub fn Watches.new() -> Watches<T> {
  claim every place: Place<T> { not result.has(place) }

  Watches { waiting: Map(), due: Map() }
}

pub fn Watches.add(edit self, frontiers: Frontiers<T>, stage: Size, time: T) {
  spec added = Place { stage, time }

  proved require stage < frontiers.stage_count()
  claim never panics
  claim terminates
  claim every place: Place<T> {
    @is_waiting(place)
        == ((old self).is_waiting(place) or (place == added and is_open(frontiers, place)))
      and @is_due(place)
        == ((old self).is_due(place) or (place == added and not is_open(frontiers, place)))
  }

  if frontiers.covers(stage, time) {
    edit waiting = @waiting.get_or_insert(stage, TimeMap.new())
    if waiting.get(time) is none { waiting.insert(time, ()) }
  } else {
    @due.get_or_insert(stage, Set()).add(time)
  }
}

pub fn Watches.cancel(edit self, stage: Size, time: T) {
  claim never panics except ["deep recursion"]
  claim terminates
  claim every place: Place<T> {
    @is_waiting(place) == ((old self).is_waiting(place) and place != Place { stage, time })
      and @is_due(place) == ((old self).is_due(place) and place != Place { stage, time })
  }

  if edit @waiting.get(stage) is some(waiting) and waiting.get(time) is not none {
    waiting.remove(time)
  }

  if edit @due.get(stage) is some(due) { due.swap_remove(time) }
}

// Finds the watches that a batch has made due. Each was held back by a time that has left its
// stage's frontier, and so is among those that `changed`. A stage's watches are tried for all of
// those at once, since each try may go through its whole frontier.
pub fn Watches.find_due(edit self, frontiers: Frontiers<T>, changed: [(Size, T)]) {
  proved require every place in changed { place.0 < frontiers.stage_count() }
  claim never panics except ["deep recursion"]
  claim if is_partial_order<T>() { @has_found(old self, frontiers) }
  claim if is_partial_order<T>() and (old self).is_accounted_for(frontiers, changed) {
    @is_accounted_for(frontiers, [])
  }

  var by_stage = Map<Size, List<T>>()
  for done, (stage, time) in changed {
    invariant every watched, _ in by_stage { watched < frontiers.stage_count() }
    invariant every place in changed[..done] {
      if @waiting.has(place.0) { by_stage.get(place.0) is some(times) and times.has(place.1) }
    }

    if @waiting.has(stage) { by_stage.get_or_insert(stage, []).push(time) }
  }

  for stage, times in by_stage {
    invariant if is_partial_order<T>() { @has_found(old self, frontiers) }
    invariant every place: Place<T> {
      if is_partial_order<T>()
          and (old self).is_accounted_for(frontiers, changed)
          and @has_missed(frontiers, place) {
        _rest.has(place.stage)
      }
    }

    @release(frontiers, stage, times)
  }
}

fn Watches.release(edit self, frontiers: Frontiers<T>, stage: Size, changed: [T]) {
  proved require stage < frontiers.stage_count()
  claim never panics except ["deep recursion"]
  claim if is_partial_order<T>() { @has_found(old self, frontiers) }

  // A complete time is only left if it's behind one that none of those that changed held back.
  claim every time: T {
    if is_partial_order<T>() and @has_missed(frontiers, Place { stage, time }) {
      any first: T {
        @has_missed(frontiers, Place { stage, time: first })
          and first.is_at_or_before(time)
          and not has_at_or_before(changed, first)
      }
    }
  }

  edit waiting = @waiting.get(stage) else return
  complete = take_complete(edit waiting, frontiers, stage, changed)
  proof if is_partial_order<T>() { time_map.frontier_is_earliest(waiting) }
  if not complete.is_empty() { @due.get_or_insert(stage, Set()).extend(complete) }
}

// Removes the earliest times for as long as they're complete, since none that's after an open time
// can be. It only asks the frontier about those that a time that changed could have held back.
fn take_complete<T: Timestamp>(
  edit waiting: TimeMap<T, ()>,
  frontiers: Frontiers<T>,
  stage: Size,
  changed: [T],
) -> List<T> {
  proved require stage < frontiers.stage_count()
  claim never panics except ["deep recursion"]
  claim every time: T {
    if is_partial_order<T>() {
      (old waiting).has(time) == (waiting.has(time) or result.has(time))
    }
  }

  claim every time in result { not is_open(frontiers, Place { stage, time }) }
  claim every time in waiting.frontier() {
    if is_partial_order<T>() and has_at_or_before(changed, time) {
      is_open(frontiers, Place { stage, time })
    }
  }

  var taken = List<T>(), start: Size = 0
  loop {
    // The loop ends. This stands for a `decreases`, which couldn't depend on the assumptions.
    invariant if is_partial_order<T>() { taken.size + waiting.size() <= (old waiting).size() }

    (at, complete) = waiting.find_earliest_where(start, time => {
      changed.any(from => from.is_at_or_before(time)) and not frontiers.covers(stage, time)
    }) else return taken

    waiting.remove(complete)
    taken.push(complete)
    start = at
  }
}

pub fn Watches.collect(edit self) -> List<Notice<T>> {
  claim never panics
  claim terminates
  claim every place: Place<T> {
    not @is_due(place) and @is_waiting(place) == (old self).is_waiting(place)
  }

  claim result.all_distinct(notice => notice)
  claim every notice: Notice<T> {
    result.has(notice) == (notice.kind == :watch and (old self).is_due(notice.place()))
  }

  var notices = List<Notice<T>>()
  for stage, times in @due {
    invariant every notice: Notice<T> {
      notices.has(notice)
        == (notice.kind == :watch
          and (old self).is_due(notice.place())
          and not _rest.has(notice.stage.index))
    }

    notices.append(times.map(time => Notice { stage: stage_at(stage), time, kind: :watch }))
  }

  @due = Map()
  notices
}

pub fn Watches.statuses(self, stage: Size) -> List<NoticeStatus<T>> {
  claim never panics
  claim terminates
  claim every status: NoticeStatus<T> {
    result.has(status)
      == (status.kind == :watch
        and if status.is_due {
          @is_due(Place { stage, time: status.time })
        } else {
          @is_waiting(Place { stage, time: status.time })
        })
  }

  waiting = @waiting.get(stage)?.keys() else []
  due = @due.get(stage)?.keys() else []
  waiting.map(time => NoticeStatus { time, kind: :watch, is_due: false })
    + due.map(time => NoticeStatus { time, kind: :watch, is_due: true })
}

pub spec fn Watches.is_waiting(self, place: Place<T>) -> Bool {
  @waiting.get(place.stage) is some(times) and times.has(place.time)
}

pub spec fn Watches.is_due(self, place: Place<T>) -> Bool {
  @due.get(place.stage) is some(times) and times.has(place.time)
}

pub spec fn Watches.has(self, place: Place<T>) -> Bool { @is_waiting(place) or @is_due(place) }

spec fn is_open<T: Timestamp>(frontiers: Frontiers<T>, place: Place<T>) -> Bool {
  has_at_or_before(frontiers.at(place.stage), place.time)
}

// Whether any watch at this place is at a stage that exists, and is kept as due just if its time is
// complete.
pub spec fn Watches.is_right_at(self, frontiers: Frontiers<T>, place: Place<T>) -> Bool {
  if not @has(place) { return true }
  should_be_due = not is_open(frontiers, place)
  place.stage < frontiers.stage_count()
    and @is_due(place) == should_be_due
    and @is_waiting(place) != should_be_due
}

// Whether the only change is that some watches whose times are complete have stopped waiting.
pub spec fn Watches.has_found(self, before: Watches<T>, frontiers: Frontiers<T>) -> Bool {
  every place: Place<T> {
    @has(place) == before.has(place)
      and (before.is_waiting(place) or not @is_waiting(place))
      and (before.is_due(place) or not @is_due(place) or not is_open(frontiers, place))
  }
}

pub spec fn Watches.has_missed(self, frontiers: Frontiers<T>, place: Place<T>) -> Bool {
  @is_waiting(place) and not is_open(frontiers, place)
}

// Whether each watch that waits at a complete time is at or after one of these places.
pub spec fn Watches.is_accounted_for(self, frontiers: Frontiers<T>, changed: [(Size, T)]) -> Bool {
  every place: Place<T> {
    if @has_missed(frontiers, place) {
      any from in changed { from.0 == place.stage and from.1.is_at_or_before(place.time) }
    }
  }
}
