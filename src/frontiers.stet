// Keeps each stage's frontier: the earliest times that may still reach it.
//
// Each stage counts its reasons to expect each time. It has one if it holds work at that time, and
// one for each time in a neighbor's frontier that a connection turns into that time. Its frontier
// is the earliest times that have a reason. A change is passed on only if it moves a frontier, so
// the rest of the graph costs nothing.
//
// Counting is enough in spite of loops, because every loop advances time. So no time can be its own
// reason.

import ./agenda { Agenda, Update }
import ./graph { Connection, Graph }
import ./time_map { TimeMap }
import ./timestamp { Timestamp }

pub type Frontiers<T: Timestamp> { reasons: List<TimeMap<T, Int>> }

pub fn Frontiers.new(stage_count: Size) -> Frontiers<T> {
  Frontiers { reasons: List.filled_by(stage_count, _ => TimeMap<T, Int>.new()) }
}

pub fn Frontiers.earliest(self, stage: Size) -> List<T> { @reasons[stage].earliest() }

// Whether a time in the stage's frontier is at or before `time`.
pub fn Frontiers.covers(self, stage: Size, time: T) -> Bool { @reasons[stage].covers(time) }

// Makes the agenda's updates and all that follow from them. Returns the stages whose frontiers were
// touched.
pub fn Frontiers.settle(edit self, graph: Graph<T>, take updates: Agenda<T>) -> Set<Size> {
  var agenda = take updates, moved = Set<Size>()
  while agenda.next() is some(update) {
    if count(edit @reasons[update.stage], update, graph.outgoing[update.stage], edit agenda) {
      moved.add(update.stage)
    }
  }

  moved
}

// Makes one update to a stage's reasons. If that moves its frontier, this puts the effects on its
// neighbors on the agenda, and returns true.
fn count<T: Timestamp>(
  edit reasons: TimeMap<T, Int>,
  update: Update<T>,
  outgoing: [Connection<T>],
  edit agenda: Agenda<T>,
) -> Bool {
  Update { time, delta, .. } = update
  if edit reasons.get(time) is some(total) {
    total += delta
    if total != 0 { return false }
    reasons.remove(time)
    return announce(reasons, time, -1, outgoing, edit agenda)
  }

  has_moved = announce(reasons, time, 1, outgoing, edit agenda)
  reasons.insert(time, delta)
  has_moved
}

// Tells a stage's neighbors that `time` has come (1) or gone (-1), unless an earlier time hides it.
// The times that it hides in turn go the other way. `others` is the stage's reasons without `time`.
fn announce<T: Timestamp>(
  others: TimeMap<T, Int>,
  time: T,
  delta: Int,
  outgoing: [Connection<T>],
  edit agenda: Agenda<T>,
) -> Bool {
  if others.covers(time) { return false }
  send(time, delta, outgoing, edit agenda)
  for other in others.earliest() {
    if time.is_at_or_before(other) { send(other, -delta, outgoing, edit agenda) }
  }

  true
}

fn send<T: Timestamp>(time: T, delta: Int, outgoing: [Connection<T>], edit agenda: Agenda<T>) {
  for connection in outgoing {
    if connection.arrival(time) is some(arrival) { agenda.add(connection.to, arrival, delta) }
  }
}
