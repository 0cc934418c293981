// Keeps watches until their times are complete, and then until they're collected.

import ./frontiers { Frontiers }
import ./graph { stage_at }
import ./notices { Notice, NoticeStatus }
import ./time_map { TimeMap }
import ./timestamp { Timestamp }

// Both are by stage, and leave out the stages that have never had a watch.
pub type Watches<T: Timestamp> { waiting: Map<Size, TimeMap<T, ()>>, due: Map<Size, Set<T>> }

pub fn Watches.new() -> Watches<T> { Watches { waiting: Map(), due: Map() } }

pub fn Watches.add(edit self, frontiers: Frontiers<T>, stage: Size, time: T) {
  if frontiers.covers(stage, time) {
    edit waiting = @waiting.get_or_insert(stage, TimeMap.new())
    if waiting.get(time) is none { waiting.insert(time, ()) }
  } else {
    @due.get_or_insert(stage, Set()).add(time)
  }
}

pub fn Watches.cancel(edit self, stage: Size, time: T) {
  if edit @waiting.get(stage) is some(waiting) and waiting.get(time) is not none {
    waiting.remove(time)
  }

  if edit @due.get(stage) is some(due) { due.swap_remove(time) }
}

// Finds the watches that a batch has made due. Each was held back by a time that has left its
// stage's frontier, and so is among those that `changed`.
pub fn Watches.find_due(edit self, frontiers: Frontiers<T>, changed: [(Size, T)]) {
  proved require every place in changed { place.0 < frontiers.stage_count() }
  claim never panics except ["deep recursion"]

  for (stage, time) in changed { @release(frontiers, stage, time) }
}

fn Watches.release(edit self, frontiers: Frontiers<T>, stage: Size, from: T) {
  edit waiting = @waiting.get(stage) else return
  complete = take_complete(edit waiting, frontiers, stage, from)
  if not complete.is_empty() { @due.get_or_insert(stage, Set()).extend(complete) }
}

// Removes the earliest times for as long as they're complete, since none that's after an open time
// can be. It doesn't ask the frontier about those that `from` couldn't have held back.
fn take_complete<T: Timestamp>(
  edit waiting: TimeMap<T, ()>,
  frontiers: Frontiers<T>,
  stage: Size,
  from: T,
) -> List<T> {
  var taken = List<T>()
  loop {
    complete = waiting.earliest()
      .filter(time => from.is_at_or_before(time) and not frontiers.covers(stage, time))
    if complete.is_empty() { return taken }
    for time in complete { waiting.remove(time) }
    taken.append(complete)
  }
}

pub fn Watches.collect(edit self) -> List<Notice<T>> {
  var notices = List<Notice<T>>()
  for stage, times in replace(edit @due, Map()) {
    notices.append(times.map(time => Notice { stage: stage_at(stage), time, kind: :watch }))
  }

  notices
}

pub fn Watches.statuses(self, stage: Size) -> List<NoticeStatus<T>> {
  waiting = @waiting.get(stage)?.keys() else []
  due = @due.get(stage)?.keys() else []
  waiting.map(time => NoticeStatus { time, kind: :watch, is_due: false })
    + due.map(time => NoticeStatus { time, kind: :watch, is_due: true })
}
